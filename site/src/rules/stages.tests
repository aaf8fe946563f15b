import ./helpers { brioche, easy_brioche, g, milk_row, shown, shown_totals }
import ./units { gram }

test "there is a limit to the stages" {
  var formula = easy_brioche()
  for _ in 3..6 { add_stage(edit formula, 1) }
  expect add_stage(edit formula, 1) fails Declined { .. }
}

test "removing a stage leaves the whole dough as it was" {
  var formula = brioche(:flour_in_final(690 * gram))
  formula.ingredients[milk_row].closing = :final(g(50))
  remove_stage(edit formula, each(0, 1), shown(formula))
  expect shown_totals(formula) == [990.0, 20.0, 130.0, 200.0, 400.0, 500.0]
}

test "merging a stage leaves typed weights as they are, though it frees some flour" {
  var formula = brioche(:flour_in_final(0))
  formula.ingredients[0].early = [g(50), g(940)]
  remove_stage(edit formula, 0, shown(formula))
  expect formula.ingredients[0].early == [g(940)]
}

test "a new stage is empty, and only a new starter resets what is kept back" {
  var formula = Formula { ..easy_brioche(), kept_back: 60 * gram }
  add_stage(edit formula, 1)
  expect shown(formula)?.rows[0].stages == [50 * gram, 0, 250 * gram, 690 * gram]
  expect formula.kept_back == 60 * gram

  add_stage(edit formula, 0)
  expect formula.kept_back == 0 and formula.stages[0].name == "New stage 2"
}

test "a stage whose next stage is merged still ends up where that one went" {
  var formula = easy_brioche()
  add_stage(edit formula, 2)
  formula.stages[1].skips_to_final = true
  remove_stage(edit formula, 1, shown(formula))
  expect formula.goes_into(0) == formula.final_stage() and formula.final_stage() == 2
}
