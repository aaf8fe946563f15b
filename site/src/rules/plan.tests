import ./formula { Formula, nothing }
import ./helpers { kilo_brioche, milk_row, pct, water_row }
import ./units { gram, kilogram, percent }

fn plan(formula: Formula) -> Plan { Plan.of(Sheet.at(formula, :one, kilogram)) }

test "a sponge may take all of the milk, and no more" {
  var formula = kilo_brioche()
  formula.ingredients[milk_row].early[1] = pct(20)
  expect plan(formula).sheet.rows[milk_row].stages == [0, 200 * gram, 0]

  formula.ingredients[milk_row].early[1] = pct(21)
  expect plan(formula) fails :negative(milk_row)
}

test "a hydration that the milk and eggs leave no room for is refused" {
  var formula = kilo_brioche()
  formula.ingredients[water_row].closing = :hydration(65 * percent)
  expect plan(formula).sheet.rows[water_row].stages == [50 * gram, 30 * gram, 0]

  formula.ingredients[water_row].closing = :hydration(64 * percent)
  expect plan(formula) fails :negative(water_row)
}

test "nothing can be kept back from an empty starter" {
  var formula = Formula { ..kilo_brioche(), kept_back: 50 * gram }
  for edit ingredient in formula.ingredients { ingredient.early[0] = nothing }
  expect plan(formula) fails :nothing_to_keep
}
