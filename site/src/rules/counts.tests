// Types counts and grams in the brioche's row of eggs, among other changes, and notes which of them
// still stand. Saying what one egg weighs has to leave each of those as it was typed.
import json
import ./book { Book }
import ./entries { enter, fix_batch, typed_in }
import ./figures { Declined, read_amount }
import ./formula { Cell, Formula, Ingredient, Scale }
import ./helpers { column_of, egg_row }
import ./ingredients { describe_ingredient }
import ./outcome { work_out }
import ./samples
import ./sheet { Sheet }
import ./stages { add_stage, remove_stage }
import ./units { gram }

type Few = Int where 0 <= it <= 24
type EggTenths = Int where 150 <= it <= 800

// Columns wrap around, and 0 is the whole dough. Grams are drawn as so many eggs' worth.
type Change =
  | type_in(column: u8, eggs: Few, is_count: Bool)
  | type_all(stage: u8, is_count: Bool)
  | weigh(EggTenths)
  | add_column(before: u8)
  | merge(stage: u8)
  | fix_pieces(Few)
  | new_scale(Scale)
  | reload

type Typed = eggs(Int) | grams(Int) | other

fn Typed.weight(self, each: Int) -> Int? {
  match self {
    :eggs(count) => count * each
    :grams(weight) => weight
    :other => none
  }
}

// `typed` has an entry for each column.
data Bench { book: Book, typed: List<Typed> }

fn fresh_bench() -> Bench {
  Bench { book: Book { formulas: [samples.brioche()] }, typed: [:other, :grams(0), :other, :other] }
}

fn Bench.each(self) -> Int { @book.formula().ingredients[egg_row].step(@book.scale) }

fn Bench.shown(self) -> Sheet? { work_out(@book.formula(), @book.scale).sheet() }

fn Bench.change(edit self, make_change: fn(edit Formula, Sheet?) fails Declined) {
  shown = @shown()
  @book.change(formula => make_change(edit formula, shown))
}

fn Bench.type_in(edit self, at: Size, eggs: Int, is_count: Bool) {
  each = @each()
  text = if is_count { "{eggs} eggs" } else { "{F64(eggs * each) / 1000.0}" }
  amount = read_amount(text, :grams, noun: "egg", each: each)
  @change((formula, shown) => enter(edit formula, egg_row, column_of(at), amount, shown))
  @typed[at] = if is_count { :eggs(eggs) } else { :grams(eggs * each) }
}

// Whether the cell holds what was typed there. "All of it" follows its row instead.
fn Bench.stands(self, at: Size) -> Bool {
  weight = @typed[at].weight(@each()) else return false
  typed_in(@book.formula(), egg_row, column_of(at))?.weight_at(0) == weight
    and not (at > 0 and @book.formula().all_in_cells().has(Cell { row: egg_row, stage: at - 1 }))
}

fn Bench.weigh(edit self, tenths: Int) {
  (row, scale) = (@book.formula().ingredients[egg_row], @book.scale)
  eggs = Ingredient { ..row, weighing: :whole_units("egg", tenths * gram / 10) }
  @change((formula, shown) => describe_ingredient(edit formula, egg_row, eggs, scale, shown))

  for at, typed in @typed {
    expect typed == :other or @stands(at)
    if typed is :eggs(count) and at > 0 and @shown() is some(sheet) {
      expect sheet.rows[egg_row].stages[at - 1] == count * tenths * gram / 10
    }
  }
}

fn Bench.merge(edit self, stage: Size) {
  @change((formula, shown) => remove_stage(edit formula, stage, shown))
  moved = @typed.remove(stage + 1)
  last = @typed.size - 1
  @typed[last] = match (moved, @typed[last]) {
    (:eggs(0) | :grams(0), only) | (only, :eggs(0) | :grams(0)) => only
    (:eggs(a), :eggs(b)) => :eggs(a + b)
    else => :other
  }
}

fn Bench.make(edit self, change: Change) {
  stages = @typed.size - 1
  match change {
    :type_in(column, eggs, is_count) => @type_in(column % @typed.size, eggs, is_count)
    :type_all(stage, is_count) => if stages > 1 and @shown() is some(sheet) {
      (row, at) = (sheet.rows[egg_row], stage % (stages - 1))
      @type_in(at + 1, max(0, row.stages[at] + row.in_final()) / row.step(), is_count)
    }
    :weigh(tenths) => @weigh(tenths)
    :add_column(before) => if stages < 6 {
      @change((formula, _) => add_stage(edit formula, before % stages))
      @typed.insert(before % stages + 1, :grams(0))
    }
    :merge(stage) => if stages > 1 { @merge(stage % (stages - 1)) }
    :fix_pieces(more) =>
      @change((formula, shown) => fix_batch(edit formula, :pieces(40 + more), shown))
    :new_scale(scale) => @book.set_scale(scale)
    :reload => @book = json.decode<Book>(json.encode(@book))
  }

  for at in 0..@typed.size {
    if not @stands(at) { @typed[at] = :other }
  }
}

test "saying what one egg weighs keeps each typed count, and each typed weight" (
  changes: List<Change>,
  last: EggTenths,
) {
  set_time_limit(120s)
  var bench = fresh_bench()
  for change in changes { bench.make(change) }
  bench.weigh(last)
}

test "until then, a count gives just the weights that its grams would" (changes: List<Change>) {
  set_time_limit(120s)
  var counting = fresh_bench(), weighing = fresh_bench()
  for change in changes {
    if change is :weigh(_) { continue }

    counting.make(typed_as(change, true))
    weighing.make(typed_as(change, false))
    expect counting.shown()?.rows.map(it => it.stages)
      == weighing.shown()?.rows.map(it => it.stages)
    expect counting.book.formula().all_in_cells() == weighing.book.formula().all_in_cells()
  }
}

fn typed_as(change: Change, is_count: Bool) -> Change {
  match change {
    :type_in(column, eggs, _) => :type_in(column, eggs, is_count)
    :type_all(stage, _) => :type_all(stage, is_count)
    else => change
  }
}
