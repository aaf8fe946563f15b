import ./helpers { kilo_brioche }
import ./units { gram, kilogram, pure }

fn dough(weight: Int, flour: Int, water: Int) -> Dough {
  Dough { weight: weight * gram, flour: flour * gram * pure, water: water * gram * pure }
}

test "the starter goes through the sponge, and its flour is counted once" {
  sheet = Sheet.at(Formula { ..kilo_brioche(), kept_back: 60 * gram }, :one, kilogram)
  expect dough_after(sheet, 0) == dough(120, 60, 60)
  expect dough_after(sheet, 1) == dough(550, 310, 225)
  expect dough_after(sheet, 2) == dough(2240, 1000, 700)
  expect sources(sheet.formula, 2) == [1]
  expect flour_before_final(sheet) == 310 * gram * pure
}

test "a stage can skip to the final mix" {
  var formula = kilo_brioche()
  formula.stages[0].skips_to_final = true
  sheet = Sheet.at(formula, :one, kilogram)
  expect dough_after(sheet, 1) == dough(430, 250, 165)
  expect dough_after(sheet, 2) == dough(2240, 1000, 700)
  expect sources(formula, 1) == [] and sources(formula, 2) == [0, 1]
  expect flour_before_final(sheet) == 310 * gram * pure
}
