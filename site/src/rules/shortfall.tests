import ./book { Book }
import ./entries { enter }
import ./helpers { egg_row, g, saturday, water_row, with_order }
import ./samples
import ./units { gram, kilogram, percent }

fn said(formula: Formula) -> Text? {
  :scarce(row, _) = formula.batch else return none
  need_of(formula, :one, work_out(formula, :one))?.in_words(formula.ingredients[row], :one)
}

test "nothing is said while nothing is short, or there is one product, or it's refused" {
  expect said(saturday(batch: :scarce(egg_row, 1200 * gram))) is none
  expect said(Formula { ..samples.brioche(), batch: :scarce(egg_row, 0) }) is none

  var refused = saturday(batch: :scarce(egg_row, 900 * gram))
  refused.ingredients[3].early[1] = g(900)
  expect said(refused) is none
}

test "with no eggs at all, it still says how many the order takes" {
  expect said(saturday(batch: :scarce(egg_row, 0))) == "The whole order takes 24 eggs."
}

test "eggs that are kept back are counted too" {
  var formula = saturday(batch: :scarce(egg_row, 900 * gram))
  formula.ingredients[egg_row].early[0] = :share(5 * percent)
  expect said(formula) == "The whole order takes 25 eggs, counting the 1 egg kept back."
}

test "no amount would do for an order that takes over a tonne of flour" {
  order = [("Loaves", 900, 9000), ("Rolls", 70, 30)]
  formula = with_order(samples.brioche(), order, batch: :scarce(egg_row, 900 * gram))
  expect said(formula) == "No amount of Eggs would make the whole order."
}

test "no amount would do for an order that takes over a tonne of what's scarce" {
  order = [("Pancakes", 200, 9000), ("Crumpets", 70, 30)]
  var formula = with_order(samples.brioche(), order, batch: :scarce(water_row, kilogram))
  formula.ingredients[water_row].closing = :total(:share(500 * percent))
  expect said(formula) == "No amount of Water would make the whole order."
}

test "the amount allows for a typed weight that will scale when it's typed" {
  var book = Book { formulas: [saturday(batch: :scarce(water_row, 190 * gram))] }
  before = work_out(book.formula(), :one).sheet()
  book.change(formula => enter(edit formula, water_row, :stage(0), g(110), before))

  outcome = work_out(book.formula(), :one)
  some(:takes(weight, _)) = need_of(book.formula(), :one, outcome) else panic("nothing is said")
  for (on_hand, is_enough) in [(Int(weight), true), (weight - gram, false)] {
    var typed = copy book
    typed.change(formula => fix_batch(edit formula, :scarce(water_row, on_hand), outcome.sheet()))
    portions = work_out(typed.formula(), :one).sheet()?.portions() else panic("there is no batch")
    expect portions.all(it => it.short() == 0) == is_enough
  }
}
