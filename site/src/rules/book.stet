// Everything that is saved: the formulas, and the kitchen that they are made in.
import json { Json }
import ./all_of_it { follow_totals }
import ./figures { Declined }
import ./formula { Formula, Scale }
import ./names { distinct_name, new_name }
import ./old_book { BookV1, with_real_eggs }
import ./samples
import ./units { Step, kilogram }

pub data Book {
  formulas: List<Formula>,
  open: Size = 0,
  scale: Scale = :one,
  // The most dough that the mixer takes in one load.
  mixer: Step = 3 * kilogram,
} where open < formulas.size

pub Book is Json {
  is_saved = true
  version = 2

  fn upgrade(take old: BookV1) -> Book {
    formulas = old.formulas.map(formula => with_real_eggs(formula, old.scale))
    Book { formulas, open: old.open, scale: old.scale, mixer: old.mixer }
  }
}

pub fn first_book() -> Book {
  Book { formulas: [samples.brioche(), samples.country_loaf()] }
}

pub fn Book.formula(self) -> Formula { @formulas[@open] }

// The same book, turned to the formula of this name if it has one.
pub fn Book.opened_at(self, name: Str) -> Book {
  Book { ..self, open: @formulas.find_where(it => it.name == name) else @open }
}

// Adds a formula at the end, and opens it.
pub fn Book.add(edit self, formula: Formula) {
  name = distinct_name(formula.name, @formulas.map(it => it.name))
  @formulas.push(Formula { ..formula, name })
  @open = @formulas.size - 1
}

// The book is never empty, so removing the last formula leaves a blank one.
pub fn Book.remove(edit self, at: Size) {
  var formulas = @formulas
  _ = formulas.remove(at)
  if formulas.is_empty() { formulas.push(samples.blank()) }

  open = if @open > at { @open - 1 } else { min(@open, formulas.size - 1) }
  self = Book { ..self, formulas, open }
}

// Every change to the open formula's figures comes through here.
pub fn Book.change(edit self, make_change: fn(edit Formula) fails Declined) {
  make_change(edit @formulas[@open])
  follow_totals(edit @formulas[@open], @scale)
}

pub fn Book.set_scale(edit self, scale: Scale) {
  if scale == @scale { return }

  var formulas = @formulas
  for edit formula in formulas { follow_totals(edit formula, scale, keeps_counts: true) }
  self = Book { ..self, formulas, scale }
}

pub fn Book.rename(edit self, text: Str) {
  @formulas[@open].name = new_name(text, @open, @formulas.map(it => it.name))
}

// Adds the formulas of a book that was downloaded, apart from those that are here already. The
// scale and the mixer stay as they are, since the file may come from another kitchen.
pub fn Book.add_from(edit self, file: Str) {
  var other = json.try_decode<Book>(file)
    else fail Declined { reason: "That file isn't a formula book from this page." }

  other.set_scale(@scale)
  new = other.formulas.filter(formula => not @formulas.any(it => is_added_from(it, formula)))
  if new.is_empty() {
    fail Declined { reason: "Every formula in that file is already here." }
  }

  for formula in new { @add(formula) }
}

// A formula gets a number as it's added, if its name is taken.
fn is_added_from(ours: Formula, theirs: Formula) -> Bool {
  number = ours.name.strip_prefix("{theirs.name} ")?.to_int()
  (ours.name == theirs.name or number is not none)
    and Formula { ..ours, name: theirs.name } == theirs
}
