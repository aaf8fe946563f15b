import ./figures { read_on_hand }
import ./formula { Ingredient, Weighing }
import ./helpers { brioche, egg_row, kilo_brioche }
import ./ingredients { describe_ingredient }
import ./outcome { work_out }
import ./units { gram }

test "the open formula stays open when another is removed" {
  var book = first_book()
  book.add(samples.blank())
  book.add(samples.blank())
  book.open = 2
  book.remove(each(0, 1, 3))
  expect book.formula().name == "New formula"
}

type Eggs = Int where 4 <= it <= 200
type EggGrams = Int where 15 <= it <= 80

// Everything that might change what one egg is taken to weigh.
type Upheaval = new_scale(Scale) | new_eggs(EggGrams) | new_kitchen(Scale)

test "a batch uses just the eggs that were counted, whatever one is taken to weigh" (
  count: Eggs,
  upheavals: List<Upheaval>,
) {
  on_hand = read_on_hand("{count}", kilo_brioche().ingredients[egg_row], :one, true)
  var book = Book { formulas: [brioche(:scarce(egg_row, on_hand)), samples.blank()] }
  for upheaval in upheavals {
    at = book.formulas.find_where(it => it.name == "Brioche") else panic("it has gone")
    match upheaval {
      :new_scale(scale) => {
        book.open = 1 - at
        book.set_scale(scale)
      }
      :new_eggs(grams) => {
        weighing = Weighing.whole_units("egg", grams * gram)
        eggs = Ingredient { ..book.formulas[at].ingredients[egg_row], weighing }
        describe_ingredient(edit book.formulas[at], egg_row, eggs, book.scale, none)
      }
      :new_kitchen(scale) => {
        file = json.encode(Book { formulas: [book.formulas[at]], scale: book.scale })
        book = Book { formulas: [samples.blank()], scale }
        book.add_from(file)
      }
    }

    formula = book.formulas.first_where(it => it.name == "Brioche") else panic("it has gone")
    eggs = work_out(formula, book.scale).sheet()?.rows[egg_row] else panic("there is no batch")
    expect eggs.to_weigh() == count * eggs.step()
  }
}

type EggTenths = Int where 10 <= it <= 800

test "an old book keeps the counts that it had, on hand and in the grid" (
  on_hand: Eggs,
  typed: Eggs,
  tenths: EggTenths,
  scale: Scale,
) {
  // An egg counted as the nearest whole number of steps, and at least one.
  steps = (F64(tenths * 100) / F64(scale.step) + 0.5).floor().to_int_clamped(1, 800)
  (was, real) = (steps * scale.step, tenths * 100)
  file = json.encode(BookV1 { formulas: [with_eggs(on_hand, typed, real, was)], scale })

  book = json.try_decode<Book>(file) else panic("it can't be read")
  expect book == Book { formulas: [with_eggs(on_hand, typed, real, real)], scale }
  expect json.try_decode<Book>(json.encode(book)) == book
}

// The starter's eggs are a milligram, which is no count at all.
fn with_eggs(on_hand: Int, typed: Int, real: Int, counted_as: Int) -> Formula {
  var formula = brioche(:scarce(egg_row, on_hand * counted_as))
  formula.ingredients[egg_row] = Ingredient {
    name: "Eggs",
    weighing: :whole_units("egg", real),
    early: [:weight(1), :weight(typed * counted_as)],
    closing: :final(:weight(counted_as)),
  }

  formula
}

// Few names and few sizes, so that formulas often share one or both.
type Page = Int where 0 <= it < 9

fn book_of(pages: [Page]) -> Book {
  var book = first_book()
  for page in pages[..min(pages.size, 8)] {
    name = ["Brioche", "brioche", "Brioche 2"][page % 3]
    book.add(Formula { ..brioche(:pieces(page / 3 + 1)), name })
  }

  book
}

test "adding a file loses nothing, and adding it again adds nothing" (
  ours: List<Page>,
  theirs: List<Page>,
) {
  (before, other) = (book_of(ours), book_of(theirs))
  var book = copy before
  book.add_from(json.encode(other)) catch _ { expect book == before }
  expect book.formulas[..before.formulas.size] == before.formulas
  for formula in other.formulas {
    expect book.formulas.any(it => it.name.starts_with(formula.name) and it.batch == formula.batch)
  }

  expect book.add_from(json.encode(other)) fails Declined { .. }
}

test "any book reads back as it was saved" (book: Book) {
  expect json.try_decode<Book>(json.encode(book)) == book
}
