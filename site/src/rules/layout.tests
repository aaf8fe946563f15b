import ./entries { typed_hydration }
import ./helpers { brioche, butter_row, easy_brioche, egg_row, g, milk_row, pct, shown }
import ./helpers { shown_totals, water_row }
import ./units { gram }

test "a new ingredient starts empty, and a second of the same name gets a number" {
  var formula = easy_brioche()
  add_ingredient(edit formula, Ingredient { name: " water ", water: 1000 })
  expect formula.ingredients[6].name == "water 2" and shown_totals(formula)[6] == 0.0
  expect add_ingredient(edit formula, Ingredient { name: " " }) fails Declined { .. }
}

test "there is a limit to the rows and the columns" {
  var formula = easy_brioche()
  for _ in 6..30 { add_ingredient(edit formula, Ingredient { name: "Spice" }) }
  expect add_ingredient(edit formula, Ingredient { name: "Spice" }) fails Declined { .. }
  for _ in 3..6 { add_stage(edit formula, 1) }
  expect add_stage(edit formula, 1) fails Declined { .. }
}

test "what is scarce stays scarce as rows move and go" {
  var formula = brioche(:scarce(butter_row, 500 * gram))
  swap_ingredients(edit formula, egg_row, butter_row)
  remove_ingredient(edit formula, milk_row, shown(formula))
  expect formula.batch is :scarce(row, _) and formula.ingredients[row].name == "Butter"

  remove_ingredient(edit formula, 3, shown(formula))
  expect formula.batch == :flour_in_total(990 * gram)
}

test "a liquid that is no longer wet stops following the hydration" {
  var formula = easy_brioche()
  describe_ingredient(edit formula, water_row, Ingredient { name: "Oil" }, :one, shown(formula))
  expect typed_hydration(formula) is none and shown_totals(formula)[water_row] == 130.0
}

test "removing a stage leaves the whole dough as it was" {
  var formula = brioche(:flour_in_final(690 * gram))
  formula.ingredients[milk_row].closing = :final(g(50))
  remove_stage(edit formula, each(0, 1), shown(formula))
  expect shown_totals(formula) == [990.0, 20.0, 130.0, 200.0, 400.0, 500.0]
}

test "merging a stage leaves typed weights as they are, though it frees some flour" {
  var formula = brioche(:flour_in_final(0))
  formula.ingredients[0].early = [g(50), g(940)]
  remove_stage(edit formula, 0, shown(formula))
  expect formula.ingredients[0].early == [g(940)]
}

test "the batch keeps its flour when the last row with a weight of flour goes" {
  var formula = brioche(:flour_in_final(0))
  formula.ingredients[0].early[1] = pct(94)
  formula.ingredients[1].early[0] = g(20)
  if each(true, false) {
    remove_ingredient(edit formula, 1, shown(formula))
  } else {
    describe_ingredient(edit formula, 1, Ingredient { name: "Malt" }, :one, shown(formula))
  }

  expect formula.batch is :flour_in_total(flour) and flour > 900 * gram
}

test "a new stage is empty, and only a new starter resets what is kept back" {
  var formula = Formula { ..easy_brioche(), kept_back: 60 * gram }
  add_stage(edit formula, 1)
  expect shown(formula)?.rows[0].stages == [50 * gram, 0, 250 * gram, 690 * gram]
  expect formula.kept_back == 60 * gram

  add_stage(edit formula, 0)
  expect formula.kept_back == 0 and formula.stages[0].name == "New stage 2"
}

test "a stage whose next stage is merged still ends up where that one went" {
  var formula = easy_brioche()
  add_stage(edit formula, 2)
  formula.stages[1].skips_to_final = true
  remove_stage(edit formula, 1, shown(formula))
  expect formula.goes_into(0) == formula.final_stage() and formula.final_stage() == 2
}
