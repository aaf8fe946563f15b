// What the typed figures mean when nothing is rounded, for any weight of all the flour. This is
// only for the claims, and shares no arithmetic with the code that they check.
import ../formula { Amount, Formula, Ingredient }
import ../units { pure, whole }

part proofs/exact

// Every weight here is in billionths of a milligram, apart from `flour`, which is in milligrams.
pub const billion = 1_000_000_000

// These three are in millionths, so that the flour or the water in them comes out in billionths.
pub spec fn exact_amount(amount: Amount, flour: Int) -> Int {
  match amount {
    :weight(weight) | :counted(weight) => weight * whole
    :share(share) => flour * share
  }
}

pub spec fn exact_early(ingredient: Ingredient, flour: Int) -> Int {
  ingredient.early.sum(amount => exact_amount(amount, flour))
}

// The total of a row that doesn't make up the flour or the water.
pub spec fn exact_own_total(ingredient: Ingredient, flour: Int) -> Int {
  match ingredient.closing {
    :total(amount) => exact_amount(amount, flour)
    :final(amount) => exact_amount(amount, flour) + exact_early(ingredient, flour)
    :hydration(_) => 0
  }
}

pub spec fn flour_from(others: [Ingredient], flour: Int) -> Int {
  others.sum(it => exact_own_total(it, flour) * it.flour_content())
}

pub spec fn water_from(others: [Ingredient], flour: Int) -> Int {
  others.sum(it => exact_own_total(it, flour) * it.water_content())
}

// The main flour makes the flour up to 100%, and a liquid makes the water up to the hydration.
pub spec fn exact_total(formula: Formula, row: Int, flour: Int) -> Int {
  require 0 <= row < formula.ingredients.size

  (ingredient, others) = (formula.ingredients[row], formula.ingredients[1..])
  if row == 0 { return flour * billion - flour_from(others, flour) }

  :hydration(hydration) = ingredient.closing else return exact_own_total(ingredient, flour) * pure
  ((flour * hydration * pure - water_from(others, flour)) * pure).floor_div(ingredient.water)
}

// What the earlier stages leave for the final mix.
pub spec fn exact_final(formula: Formula, row: Int, flour: Int) -> Int {
  require 0 <= row < formula.ingredients.size

  exact_total(formula, row, flour) - exact_early(formula.ingredients[row], flour) * pure
}

// A row's part of the starter that is kept back.
pub spec fn exact_kept(formula: Formula, row: Int, flour: Int) -> Int {
  require 0 <= row < formula.ingredients.size

  if formula.final_stage() == 0 { return 0 }
  starter = formula.ingredients.sum(it => exact_amount(it.early[0], flour))
  part = exact_amount(formula.ingredients[row].early[0], flour)
  if starter <= 0 { 0 } else { (part * formula.kept_back * billion).floor_div(starter) }
}

// What the fixed pieces weigh together, in milligrams.
pub spec fn exact_order(formula: Formula) -> Int {
  if formula.batch is :pieces(count) { return count * formula.piece_weight }
  formula.products.sum(it => it.wanted * it.each)
}

// Whether this much flour is enough for the batch or, if something is scarce, too much.
pub spec fn is_exactly_enough(formula: Formula, flour: Int) -> Bool {
  match formula.batch {
    :pieces(_) | :order => {
      dough = range_list(0, formula.ingredients.size).sum(row => exact_total(formula, row, flour))
      dough * (whole - formula.bowl_loss) >= exact_order(formula) * billion * whole
    }
    :scarce(row, on_hand) =>
      exact_total(formula, row, flour) + exact_kept(formula, row, flour) > on_hand * billion
    :flour_in_total(weight) => exact_total(formula, 0, flour) >= weight * billion
    :flour_in_final(weight) => exact_final(formula, 0, flour) >= weight * billion
  }
}

pub spec fn is_in_percentages(ingredient: Ingredient) -> Bool {
  ingredient.early.all(is_percentage) and match ingredient.closing {
    :total(amount) | :final(amount) => is_percentage(amount)
    :hydration(_) => true
  }
}

// An empty cell counts as one.
spec fn is_percentage(amount: Amount) -> Bool { amount is :share(_) | :weight(0) }
