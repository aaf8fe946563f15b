// What the typed figures mean when nothing is rounded, for any weight of all the flour. This is
// only for the claims, and shares no arithmetic with the code that they check.
import ./formula { Amount, Formula, Ingredient }
import ./units { pure, whole }

// Every weight here is in billionths of a milligram, apart from `flour`, which is in milligrams.
pub const billion = 1_000_000_000

// These three are in millionths, so that the flour or the water in them comes out in billionths.
pub spec fn exact_amount(amount: Amount, flour: Int) -> Int {
  match amount {
    :weight(weight) => weight * whole
    :share(share) => flour * share
  }
}

pub spec fn exact_early(ingredient: Ingredient, flour: Int) -> Int {
  ingredient.early.sum(amount => exact_amount(amount, flour))
}

// The total of a row that doesn't make up the flour or the water.
pub spec fn own_total(ingredient: Ingredient, flour: Int) -> Int {
  match ingredient.closing {
    :total(amount) => exact_amount(amount, flour)
    :final(amount) => exact_amount(amount, flour) + exact_early(ingredient, flour)
    :hydration(_) => 0
  }
}

pub spec fn flour_from(others: [Ingredient], flour: Int) -> Int {
  others.sum(it => own_total(it, flour) * it.flour_content())
}

pub spec fn water_from(others: [Ingredient], flour: Int) -> Int {
  others.sum(it => own_total(it, flour) * it.water_content())
}

// The main flour makes the flour up to 100%, and a liquid makes the water up to the hydration.
pub spec fn exact_total(formula: Formula, row: Int, flour: Int) -> Int {
  require 0 <= row < formula.ingredients.size

  (ingredient, others) = (formula.ingredients[row], formula.ingredients[1..])
  if row == 0 { return flour * billion - flour_from(others, flour) }

  :hydration(hydration) = ingredient.closing else return own_total(ingredient, flour) * pure
  ((flour * hydration * pure - water_from(others, flour)) * pure).floor_div(ingredient.water)
}

// What the earlier stages leave for the final mix.
pub spec fn exact_final(formula: Formula, row: Int, flour: Int) -> Int {
  require 0 <= row < formula.ingredients.size

  exact_total(formula, row, flour) - exact_early(formula.ingredients[row], flour) * pure
}

// A row's part of the starter that is kept back.
pub spec fn exact_kept(formula: Formula, row: Int, flour: Int) -> Int {
  require 0 <= row < formula.ingredients.size

  if formula.final_stage() == 0 { return 0 }
  starter = formula.ingredients.sum(it => exact_amount(it.early[0], flour))
  part = exact_amount(formula.ingredients[row].early[0], flour)
  if starter <= 0 { 0 } else { (part * formula.kept_back * billion).floor_div(starter) }
}

// Whether this much flour is enough for the batch or, if something is scarce, too much.
pub spec fn is_exactly_enough(formula: Formula, flour: Int) -> Bool {
  match formula.batch {
    :pieces(count) => {
      dough = range_list(0, formula.ingredients.size).sum(row => exact_total(formula, row, flour))
      dough * (whole - formula.bowl_loss) >= count * formula.piece_weight * billion * whole
    }
    :scarce(row, on_hand) =>
      exact_total(formula, row, flour) + exact_kept(formula, row, flour) > on_hand * billion
    :flour_in_total(weight) => exact_total(formula, 0, flour) >= weight * billion
    :flour_in_final(weight) => exact_final(formula, 0, flour) >= weight * billion
  }
}

pub spec fn is_in_percentages(ingredient: Ingredient) -> Bool {
  ingredient.early.all(is_percentage) and match ingredient.closing {
    :total(amount) | :final(amount) => is_percentage(amount)
    :hydration(_) => true
  }
}

// An empty cell counts as one.
spec fn is_percentage(amount: Amount) -> Bool { amount is :share(_) | :weight(0) }

// If everything is in percentages, a row is negative at every size or at none.
pub proof fn size_makes_no_difference(formula: Formula, row: Size, flour: Int) {
  require formula.ingredients.all(is_in_percentages)
    and row < formula.ingredients.size
    and flour >= 0
  claim if flour > 0 {
    (exact_final(formula, row, flour) < 0) == (exact_final(formula, row, 1) < 0)
  }

  claim if row == 0 {
    exact_final(formula, 0, flour) == flour * exact_final(formula, 0, 1)
  }

  spec (ingredient, others) = (formula.ingredients[row], formula.ingredients[1..])
  row_grows(ingredient, flour)
  others_grow(others, flour)
  if row > 0 and ingredient.closing is :hydration(hydration) {
    spec spare =
      hydration * pure - water_from(others, 1) - exact_early(ingredient, 1) * ingredient.water
    prove (exact_final(formula, row, 1) < 0) == (spare < 0)
    prove (exact_final(formula, row, flour) < 0) == (flour * spare < 0)
  }
}

proof fn row_grows(ingredient: Ingredient, flour: Int) {
  require is_in_percentages(ingredient)
  claim exact_early(ingredient, flour) == flour * exact_early(ingredient, 1)
  claim own_total(ingredient, flour) == flour * own_total(ingredient, 1)

  sum_scaled(ingredient.early, flour, it => exact_amount(it, 1), it => exact_amount(it, flour))
}

proof fn others_grow(others: [Ingredient], flour: Int) {
  require others.all(is_in_percentages)
  claim flour_from(others, flour) == flour * flour_from(others, 1)
  claim water_from(others, flour) == flour * water_from(others, 1)

  last = others.last() else return
  others_grow(others[..others.size - 1], flour)
  row_grows(last, flour)
}

// With grams too, what's left of the main flour goes in a straight line, and starts at none or
// less.
pub proof fn main_flour_is_linear(formula: Formula, flour: Int) {
  spec (start, next) = (exact_final(formula, 0, 0), exact_final(formula, 0, 1))
  claim start <= 0 and exact_final(formula, 0, flour) == start + flour * (next - start)

  amounts_are_linear(formula.ingredients[0].early, flour)
  other_flour_is_linear(formula.ingredients[1..], flour)
}

proof fn amounts_are_linear(amounts: [Amount], flour: Int) {
  spec (start, next) =
    (amounts.sum(it => exact_amount(it, 0)), amounts.sum(it => exact_amount(it, 1)))
  claim start >= 0 and amounts.sum(it => exact_amount(it, flour)) == start + flour * (next - start)

  if amounts.size > 0 { amounts_are_linear(amounts[..amounts.size - 1], flour) }
}

proof fn other_flour_is_linear(others: [Ingredient], flour: Int) {
  spec (start, next) = (flour_from(others, 0), flour_from(others, 1))
  claim start >= 0 and flour_from(others, flour) == start + flour * (next - start)

  last = others.last() else return
  other_flour_is_linear(others[..others.size - 1], flour)
  amounts_are_linear(last.early, flour)
  prove own_total(last, flour)
    == own_total(last, 0) + flour * (own_total(last, 1) - own_total(last, 0))
}
