// What each row weighs once it's rounded, for any weight of all the flour. Like exact.stet this is
// only for the claims, which can use it to speak of sizes that the code never tried.
import ../formula { Amount, Formula, Ingredient, Scale }
import ../unrounded { Unrounded }
import ../units { Step, pure, whole }
import ./exact { exact_amount }

// The nearest whole number of steps. A half goes up.
pub spec fn to_step(weight: Int, step: Step) -> Int {
  claim result % step == 0 and -step < 2 * (result - weight) <= step

  (weight + step / 2).floor_div(step) * step
}

pub proof fn rounds_within(weight: Int, limit: Int, step: Step) {
  require weight <= limit and limit % step == 0
  claim to_step(weight, step) <= limit
}

pub spec fn milligrams(amount: Amount, flour: Int) -> Int {
  exact_amount(amount, flour).floor_div(whole)
}

pub spec fn early_asked(ingredient: Ingredient, flour: Int) -> Int {
  ingredient.early.sum(amount => milligrams(amount, flour))
}

// What the stages before the final mix weigh together.
pub spec fn early_weight(ingredient: Ingredient, scale: Scale, flour: Int) -> Int {
  to_step(early_asked(ingredient, flour), ingredient.step(scale))
}

// What the starter weighs of this. With only one stage there is no starter.
pub spec fn starter_part(ingredient: Ingredient, scale: Scale, flour: Int) -> Int {
  amount = ingredient.early.first() else return 0
  to_step(milligrams(amount, flour), ingredient.step(scale))
}

// The total of a row that doesn't make up the flour or the water, before and after it's rounded.
pub spec fn own_asked(ingredient: Ingredient, flour: Int) -> Int {
  match ingredient.closing {
    :total(amount) => milligrams(amount, flour)
    :final(amount) => milligrams(amount, flour) + early_asked(ingredient, flour)
    :hydration(_) => 0
  }
}

pub spec fn own_weight(ingredient: Ingredient, scale: Scale, flour: Int) -> Int {
  to_step(own_asked(ingredient, flour), ingredient.step(scale))
}

pub spec fn flour_weighed(others: [Ingredient], scale: Scale, flour: Int) -> Int {
  others.sum(it => own_weight(it, scale, flour) * it.flour_content())
}

pub spec fn water_weighed(others: [Ingredient], scale: Scale, flour: Int) -> Int {
  others.sum(it => own_weight(it, scale, flour) * it.water_content())
}

// The main flour and a liquid make up what the other rows don't bring once those are rounded.
pub spec fn asked_of(formula: Formula, scale: Scale, row: Int, flour: Int) -> Int {
  require 0 <= row < formula.ingredients.size

  (ingredient, others) = (formula.ingredients[row], formula.ingredients[1..])
  if row == 0 {
    return (flour * pure - flour_weighed(others, scale, flour)).floor_div(pure)
  }

  :hydration(hydration) = ingredient.closing else return own_asked(ingredient, flour)
  (milligrams(:share(hydration), flour) * pure - water_weighed(others, scale, flour)).floor_div(
    ingredient.water
  )
}

pub spec fn total_of(formula: Formula, scale: Scale, row: Int, flour: Int) -> Int {
  require 0 <= row < formula.ingredients.size

  to_step(asked_of(formula, scale, row, flour), formula.ingredients[row].step(scale))
}

// Whether the final mix adds none of a row, though its figures don't call for a negative addition.
pub spec fn is_left_out(
  formula: Formula,
  scale: Scale,
  unrounded: Unrounded,
  row: Int,
  flour: Int,
) -> Bool {
  require 0 <= row < formula.ingredients.size

  is_overfilled =
    early_weight(formula.ingredients[row], scale, flour) > total_of(formula, scale, row, flour)
  (row == 0 and has_no_final_flour(formula, unrounded))
    or (is_overfilled and unrounded.is_negative.get(row) == false)
}

pub spec fn has_no_final_flour(formula: Formula, unrounded: Unrounded) -> Bool {
  unrounded.leaves_no_flour
    and (formula.batch is not :pieces(_) | :order or not unrounded.rests_on_weights)
}

// A row that's left out of the final mix is just its earlier stages.
pub spec fn settled_asked(
  formula: Formula,
  scale: Scale,
  unrounded: Unrounded,
  row: Int,
  flour: Int,
) -> Int {
  require 0 <= row < formula.ingredients.size

  if is_left_out(formula, scale, unrounded, row, flour) {
    early_weight(formula.ingredients[row], scale, flour)
  } else {
    asked_of(formula, scale, row, flour)
  }
}

pub spec fn settled_total_of(
  formula: Formula,
  scale: Scale,
  unrounded: Unrounded,
  row: Int,
  flour: Int,
) -> Int {
  require 0 <= row < formula.ingredients.size

  to_step(
    settled_asked(formula, scale, unrounded, row, flour),
    formula.ingredients[row].step(scale),
  )
}

// The weight of the first so many rows, before the sheet is settled and after.
pub spec fn dough_of(formula: Formula, scale: Scale, rows: Int, flour: Int) -> Int {
  require 0 <= rows <= formula.ingredients.size

  if rows == 0 { return 0 }
  dough_of(formula, scale, rows - 1, flour) + total_of(formula, scale, rows - 1, flour)
}

pub spec fn settled_dough_of(
  formula: Formula,
  scale: Scale,
  unrounded: Unrounded,
  rows: Int,
  flour: Int,
) -> Int {
  require 0 <= rows <= formula.ingredients.size

  if rows == 0 { return 0 }
  settled_dough_of(formula, scale, unrounded, rows - 1, flour)
    + settled_total_of(formula, scale, unrounded, rows - 1, flour)
}

pub spec fn starter_of(ingredients: [Ingredient], scale: Scale, flour: Int) -> Int {
  ingredients.sum(it => starter_part(it, scale, flour))
}

// A row's part of the starter that is kept back, rounded up to a step.
pub spec fn kept_of(formula: Formula, scale: Scale, row: Int, flour: Int) -> Int {
  require 0 <= row < formula.ingredients.size

  (ingredient, starter) = (formula.ingredients[row], starter_of(formula.ingredients, scale, flour))
  if starter <= 0 { return 0 }

  step = ingredient.step(scale)
  (starter_part(ingredient, scale, flour) * formula.kept_back).ceil_div(starter * step) * step
}
