import ./entries { typed_hydration }
import ./helpers { brioche, butter_row, easy_brioche, egg_row, g, milk_row, pct, shown }
import ./helpers { shown_totals, water_row }
import ./units { gram }

test "a new ingredient starts empty, and a second of the same name gets a number" {
  var formula = easy_brioche()
  add_ingredient(edit formula, Ingredient { name: " water ", water: 1000 })
  expect formula.ingredients[6].name == "water 2" and shown_totals(formula)[6] == 0.0
  expect add_ingredient(edit formula, Ingredient { name: " " }) fails Declined { .. }
}

test "there is a limit to the rows" {
  var formula = easy_brioche()
  for _ in 6..30 { add_ingredient(edit formula, Ingredient { name: "Spice" }) }
  expect add_ingredient(edit formula, Ingredient { name: "Spice" }) fails Declined { .. }
}

test "what is scarce stays scarce as rows move and go" {
  var formula = brioche(:scarce(butter_row, 500 * gram))
  swap_ingredients(edit formula, egg_row, butter_row)
  remove_ingredient(edit formula, milk_row, shown(formula))
  expect formula.batch is :scarce(row, _) and formula.ingredients[row].name == "Butter"

  remove_ingredient(edit formula, 3, shown(formula))
  expect formula.batch == :flour_in_total(990 * gram)
}

test "a liquid that is no longer wet stops following the hydration" {
  var formula = easy_brioche()
  describe_ingredient(edit formula, water_row, Ingredient { name: "Oil" }, :one, shown(formula))
  expect typed_hydration(formula) is none and shown_totals(formula)[water_row] == 130.0
}

test "the batch keeps its flour when the last row with a weight of flour goes" {
  var formula = brioche(:flour_in_final(0))
  formula.ingredients[0].early[1] = pct(94)
  formula.ingredients[1].early[0] = g(20)
  if each(true, false) {
    remove_ingredient(edit formula, 1, shown(formula))
  } else {
    describe_ingredient(edit formula, 1, Ingredient { name: "Malt" }, :one, shown(formula))
  }

  expect formula.batch is :flour_in_total(flour) and flour > 900 * gram
}
