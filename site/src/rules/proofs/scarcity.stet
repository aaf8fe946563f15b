part of scarcity

import ../formula { Amount, one_liquid_follows }
import ../specs/rounded { asked_of, early_asked, kept_of, milligrams, own_asked, rounds_within }
import ../specs/rounded { to_step }
import ../units { Step }

// These three are rounded.stet's, with one weight of flour for the row and another for the rest.
spec fn least_of(
  formula: Formula,
  scale: Scale,
  unrounded: Unrounded,
  row: Size,
  low: Int,
  high: Int,
) -> Int {
  require row < formula.ingredients.size

  early = early_weight(formula.ingredients[row], scale, low)
  asked = least_asked_of(formula, scale, row, low, high)
  least_kept_of(formula, scale, row, low, high)
    + if row == 0 and unrounded.leaves_no_flour and not unrounded.rests_on_weights {
      early
    } else if unrounded.is_negative.get(row) == true {
      asked
    } else {
      max(asked, early)
    }
}

spec fn least_asked_of(formula: Formula, scale: Scale, row: Size, low: Int, high: Int) -> Int {
  require row < formula.ingredients.size

  (ingredient, others) = (formula.ingredients[row], formula.ingredients[1..])
  if row == 0 {
    return (low * pure - flour_weighed(others, scale, high)).floor_div(pure)
  }

  :hydration(hydration) = ingredient.closing else return own_asked(ingredient, low)
  (milligrams(:share(hydration), low) * pure - water_weighed(others, scale, high)).floor_div(
    ingredient.water
  )
}

spec fn least_kept_of(formula: Formula, scale: Scale, row: Size, low: Int, high: Int) -> Int {
  require row < formula.ingredients.size

  (ingredient, starter) = (formula.ingredients[row], starter_of(formula.ingredients, scale, high))
  if starter <= 0 { return 0 }

  step = ingredient.step(scale)
  (starter_part(ingredient, scale, low) * formula.kept_back).ceil_div(starter * step) * step
}

proof fn rules_out(formula: Formula, scale: Scale, unrounded: Unrounded, from: Int, to: Int) {
  require unrounded.is_negative.size == formula.ingredients.size and 0 <= from <= to
  claim if formula.batch is :scarce(row, on_hand) {
    (step, own_step) = (formula.ingredients[0].step(scale), formula.ingredients[row].step(scale))
    if least_of(formula, scale, unrounded, row, from * step, to * step)
        > on_hand / own_step * own_step {
      every steps in from..=to { reaches(formula, scale, unrounded, steps) }
    } else {
      from < to or not reaches(formula, scale, unrounded, from)
    }
  }

  :scarce(row, on_hand) = formula.batch else return
  spec (step, own_step) = (formula.ingredients[0].step(scale), formula.ingredients[row].step(scale))
  if least_of(formula, scale, unrounded, row, from * step, to * step)
      > on_hand / own_step * own_step {
    prove every steps in from..=to { reaches(formula, scale, unrounded, steps) } by {
      is_least(formula, scale, unrounded, row, from * step, steps * step, to * step)
      is_exact_at_one_size(formula, scale, unrounded, row, on_hand, steps * step)
    }
  }
}

proof fn is_exact_at_one_size(
  formula: Formula,
  scale: Scale,
  unrounded: Unrounded,
  row: Size,
  on_hand: Weight,
  flour: Int,
) {
  require unrounded.is_negative.size == formula.ingredients.size
  require formula.batch == :scarce(row, on_hand)

  spec step = formula.ingredients[row].step(scale)
  claim needs_more(formula, scale, unrounded, flour, row, on_hand)
    == (least_of(formula, scale, unrounded, row, flour, flour) > on_hand / step * step)

  spec asked = asked_of(formula, scale, row, flour)
  spec early = early_weight(formula.ingredients[row], scale, flour)
  spec for_dough = on_hand / step * step - kept_of(formula, scale, row, flour)
  prove for_dough % step == 0
  if asked <= for_dough { rounds_within(asked, for_dough, step) }
  prove if early > to_step(asked, step) { early > asked }
}

proof fn is_least(
  formula: Formula,
  scale: Scale,
  unrounded: Unrounded,
  row: Size,
  low: Int,
  flour: Int,
  high: Int,
) {
  require row < formula.ingredients.size and 0 <= low <= flour <= high
  claim least_of(formula, scale, unrounded, row, low, high)
    <= least_of(formula, scale, unrounded, row, flour, flour)

  spec (ingredient, others) = (formula.ingredients[row], formula.ingredients[1..])
  row_grows(ingredient, scale, low, flour)
  rows_grow(others, scale, flour, high)
  if row > 0 and ingredient.closing is :hydration(hydration) {
    quotient_grows(
      milligrams(:share(hydration), low) * pure - water_weighed(others, scale, high),
      milligrams(:share(hydration), flour) * pure - water_weighed(others, scale, flour),
      ingredient.water,
    )
  }

  kept_is_least(formula, scale, row, low, flour, high)
}

proof fn kept_is_least(formula: Formula, scale: Scale, row: Size, low: Int, flour: Int, high: Int) {
  require row < formula.ingredients.size and 0 <= low <= flour <= high
  claim least_kept_of(formula, scale, row, low, high)
    <= least_kept_of(formula, scale, row, flour, flour)

  spec ingredient = formula.ingredients[row]
  spec (less, part) = (starter_part(ingredient, scale, low), starter_part(ingredient, scale, flour))
  spec (starter, more) =
    (starter_of(formula.ingredients, scale, flour), starter_of(formula.ingredients, scale, high))
  row_grows(ingredient, scale, low, flour)
  rows_grow(formula.ingredients, scale, flour, high)
  prove every it in formula.ingredients { starter_part(it, scale, flour) >= 0 }

  prove part <= starter
  if starter > 0 {
    part_grows(
      less * formula.kept_back,
      part * formula.kept_back,
      starter,
      more,
      ingredient.step(scale),
    )
  }
}

proof fn part_grows(less: Int, part: Int, starter: Int, more: Int, step: Int) {
  require 0 <= less <= part and 0 < starter <= more and step > 0
  claim less.ceil_div(more * step) * step <= part.ceil_div(starter * step) * step
}

proof fn is_ceiling(quotient: Int, part: Int, divisor: Int) {
  require divisor > 0 and quotient == (part + divisor - 1).floor_div(divisor)
  claim quotient == part.ceil_div(divisor)
}

proof fn quotient_grows(low: Int, high: Int, divisor: Int) {
  require low <= high and divisor > 0
  claim low.floor_div(divisor) <= high.floor_div(divisor)
}

proof fn rounding_grows(low: Int, high: Int, step: Step) {
  require low <= high
  claim to_step(low, step) <= to_step(high, step)
}

proof fn row_grows(ingredient: Ingredient, scale: Scale, low: Int, high: Int) {
  require 0 <= low <= high
  claim own_asked(ingredient, low) <= own_asked(ingredient, high)
  claim own_weight(ingredient, scale, low) <= own_weight(ingredient, scale, high)
  claim early_weight(ingredient, scale, low) <= early_weight(ingredient, scale, high)
  claim 0 <= starter_part(ingredient, scale, low) <= starter_part(ingredient, scale, high)

  spec step = ingredient.step(scale)
  prove every it in ingredient.early { 0 <= milligrams(it, low) <= milligrams(it, high) }

  sum_le(ingredient.early, it => milligrams(it, low), it => milligrams(it, high))
  if ingredient.early.first() is some(first) {
    rounding_grows(milligrams(first, low), milligrams(first, high), step)
  }
}

proof fn rows_grow(rows: [Ingredient], scale: Scale, low: Int, high: Int) {
  require 0 <= low <= high
  claim flour_weighed(rows, scale, low) <= flour_weighed(rows, scale, high)
  claim water_weighed(rows, scale, low) <= water_weighed(rows, scale, high)
  claim starter_of(rows, scale, low) <= starter_of(rows, scale, high)

  last = rows.last() else return
  rows_grow(rows[..rows.size - 1], scale, low, high)
  row_grows(last, scale, low, high)
}
