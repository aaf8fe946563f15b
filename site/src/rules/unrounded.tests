import ./formula { Batch }
import ./helpers { brioche, egg_row, flour_row, g, milk_row, water_row }
import ./units { gram, percent }

test "the batch's flour is found with no rounding, however the batch is set" {
  batch = each<Batch>(:flour_in_total(990 * gram), :flour_in_final(690 * gram), :pieces(28))
  formula = Formula { ..brioche(batch), piece_weight: 76 * gram, bowl_loss: 5 * percent }
  expect Unrounded.of(formula).flour == 1000 * gram
}

test "part of an egg counts, and so does the starter that is kept back" {
  expect Unrounded.of(brioche(:scarce(egg_row, 640 * gram))).flour == 1600 * gram + 1

  formula = Formula { ..brioche(:scarce(flour_row, 1015 * gram)), kept_back: 60 * gram }
  expect Unrounded.of(formula).flour == 1000 * gram + 1
}

test "a millionth of the flour is the difference between none, some and too little" {
  (sponge, is_negative, is_none) =
    each((939_999, false, false), (940_000, false, true), (940_001, true, false))
  var formula = brioche(:pieces(10))
  formula.ingredients[flour_row].early[1] = :share(sponge)
  found = Unrounded.of(formula)
  expect found.is_negative[flour_row] == is_negative and found.leaves_no_flour == is_none
}

test "the water in milk and eggs counts against a hydration" {
  (hydration, is_negative) = each((65 * percent, false), (65 * percent - 1, true))
  var formula = brioche(:pieces(10))
  formula.ingredients[water_row].closing = :hydration(hydration)
  expect Unrounded.of(formula).is_negative == [false, false, is_negative, false, false, false]
}

test "a typed weight is set against the percentages of the unrounded flour" {
  (sponge, is_negative) = each((320, false), (321, true))
  var formula = brioche(:scarce(egg_row, 640 * gram))
  formula.ingredients[milk_row].early[1] = g(sponge)
  expect Unrounded.of(formula).is_negative[milk_row] == is_negative
}
