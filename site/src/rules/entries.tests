import ./helpers { brioche, butter_row, easy_brioche, egg_row, flour_row, g, milk_row, pct, shown }
import ./helpers { shown_totals, water_row }
import ./sizing { size_batch }
import ./units { gram, percent }

fn type_in(edit formula: Formula, row: Size, column: Column, amount: Amount) {
  enter(edit formula, row, column, amount, shown(formula))
}

fn fix(edit formula: Formula, batch: Batch) { fix_batch(edit formula, batch, shown(formula)) }

test "typing the final mix lets the total follow, and typing the total does the reverse" {
  var formula = easy_brioche()
  type_in(edit formula, milk_row, :stage(2), g(20))
  expect shown_totals(formula)[milk_row] == 170.0 and typed_in(formula, milk_row, :total) is none

  type_in(edit formula, milk_row, :total, g(180))
  expect shown(formula)?.rows[milk_row].stages == [0, 150 * gram, 30 * gram]
  expect typed_in(formula, milk_row, :stage(2)) is none
}

test "correcting the flour leaves typed weights alone, but fixing the batch scales them" {
  var formula = easy_brioche()
  type_in(edit formula, butter_row, :total, g(300))
  type_in(edit formula, flour_row, :total, g(1188))
  expect shown_totals(formula)[butter_row] == 300.0

  fix(edit formula, :scarce(flour_row, 2376 * gram))
  expect shown_totals(formula)[butter_row] == 600.0
  expect typed_in(formula, butter_row, :total) == pct(25)
}

test "a weight typed while the pieces are fixed holds, and so do the pieces" {
  var formula = brioche(:pieces(30))
  type_in(edit formula, butter_row, :total, g(500))
  expect shown_totals(formula)[butter_row] == 500.0 and shown(formula)?.pieces() == 30

  set_piece_weight(edit formula, 200 * gram, shown(formula))
  expect (shown_totals(formula)[butter_row] - 1000.0).abs() < 10.0
}

test "retyping a total as a count leaves all of it where it is" {
  var formula = easy_brioche()
  type_in(edit formula, egg_row, :total, g(400))
  type_in(edit formula, egg_row, :stage(1), g(400))
  type_in(edit formula, egg_row, :total, :counted(400 * gram))
  expect formula.all_in_cells() == [Cell { row: egg_row, stage: 1 }]
}

test "a row of thirds that adds up still does once it's scaled" {
  var formula = brioche(:flour_in_total(2970 * gram))
  for stage in 0..2 { type_in(edit formula, milk_row, :stage(stage), g(100)) }
  type_in(edit formula, milk_row, :total, g(200))
  fix(edit formula, :pieces(9000))
  expect size_batch(formula, :tenth).negative_row() is none
}

test "the main flour takes no percentage for its total" {
  var formula = easy_brioche()
  expect type_in(edit formula, flour_row, :total, pct(80)) fails Declined { .. }
  expect formula == easy_brioche()
}

test "typing over what is scarce changes how much there is" {
  var formula = brioche(:scarce(butter_row, 500 * gram))
  type_in(edit formula, butter_row, :total, g(1000))
  expect shown_totals(formula) == [1980.0, 40.0, 260.0, 400.0, 800.0, 1000.0]
}

test "a weight in the final mix of what is scarce hands the batch to the flour" {
  var formula = brioche(:scarce(butter_row, 500 * gram))
  type_in(edit formula, butter_row, :stage(2), g(400))
  expect formula.batch == :flour_in_total(990 * gram) and shown_totals(formula)[butter_row] == 400.0
}

test "an emptied total is the sum of the earlier stages" {
  var formula = easy_brioche()
  clear(edit formula, milk_row, :total, shown(formula))
  expect shown_totals(formula)[milk_row] == 150.0
}

test "the hydration is taken up by the wettest liquid, and can be let go" {
  var formula = easy_brioche()
  release_hydration(edit formula, shown(formula))
  expect typed_in(formula, water_row, :total) == pct(13) and typed_hydration(formula) is none

  set_hydration(edit formula, 75 * percent, shown(formula))
  expect shown_totals(formula)[water_row] == 180.0
}

test "letting the hydration go doesn't leave a rounded total below the earlier stages" {
  // With 1,080 g of flour the stages ask for 86.4 g, and the total that is shown is 86 g.
  var formula = brioche(:flour_in_total(1069 * gram))
  set_hydration(edit formula, 65 * percent, shown(formula))
  expect shown(formula)?.rows[water_row].stages == [54 * gram, 32 * gram, 0]

  release_hydration(edit formula, shown(formula))
  expect shown_totals(formula)[water_row] == 86.0
  fix(edit formula, :pieces(500))
  expect shown(formula)?.rows[water_row].in_final() == 0
}

test "handing the batch to the flour doesn't round it below its earlier stages" {
  var formula = brioche(:flour_in_final(0))
  formula.ingredients[flour_row].early = [g(50), g(942)]
  release_batch(edit formula, size_batch(formula, :five))
  fix_batch(edit formula, :pieces(500), size_batch(formula, :five))
  expect size_batch(formula, :five).rows[flour_row].in_final() == 0
}

test "a hydration needs a liquid" {
  var formula = Formula { ..easy_brioche(), ingredients: easy_brioche().ingredients[..2] }
  expect set_hydration(edit formula, 70 * percent, shown(formula)) fails Declined { .. }
}

test "what's on the fine scale only makes up a hydration from 80% water, even if it did before" {
  (water, chosen) = each((799, egg_row), (800, water_row))
  var formula = easy_brioche()
  formula.ingredients[milk_row].water = 500
  formula.ingredients[water_row].water = water
  formula.ingredients[water_row].weighing = :fine_scale
  if each(true, false) { release_hydration(edit formula, shown(formula)) }

  before = shown_totals(formula)[water_row]
  set_hydration(edit formula, 80 * percent, shown(formula))
  expect typed_hydration(formula)?.0 == chosen
  expect (shown_totals(formula)[water_row] == before) == (chosen != water_row)
}

test "a liquid that follows the hydration goes on doing so, though a wetter one has come" {
  var formula = easy_brioche()
  formula.ingredients[water_row].water = 600
  set_hydration(edit formula, 80 * percent, shown(formula))
  expect typed_hydration(formula)?.0 == water_row
}

test "a total typed for what is scarce is what reaches the dough" {
  var formula = Formula { ..brioche(:scarce(flour_row, 500 * gram)), kept_back: 60 * gram }
  type_in(edit formula, flour_row, :total, g(990))
  expect (shown_totals(formula)[flour_row] - 990.0).abs() <= 1.0
}
