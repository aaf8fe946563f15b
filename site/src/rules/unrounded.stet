// What the typed figures leave for the final mix when nothing is rounded. That, and not the weights
// on the scale, says whether a formula needs a negative addition. The page runs this code, and
// its claims hold it to specs/exact.stet.
import ./formula { Amount, Formula, Ingredient }
import ./specs/exact { billion, exact_amount, exact_final, exact_kept, exact_own_total }
import ./specs/exact { exact_total, flour_from, is_exactly_enough, is_in_percentages }
import ./specs/exact { main_flour_is_linear, size_makes_no_difference, water_from }
import ./units { Weight, max_weight, pure, whole }

part proofs/unrounded

pub type Unrounded {
  // All the flour that the batch takes, rounded up to a milligram. If no batch can be made, it's
  // the most that is allowed.
  pub readonly flour: Weight,
  // For each row, whether the final mix would have to take some away.
  pub readonly is_negative: List<Bool>,
  // Whether exactly none of the main flour is left for the final mix.
  pub readonly leaves_no_flour: Bool,
  // Whether what is left of it depends on flour that was typed as a weight.
  pub readonly rests_on_weights: Bool,
}
  claim not (@leaves_no_flour and @is_negative.first() == true)

pub fn Unrounded.of(formula: Formula) -> Unrounded {
  claim result.is_negative.size == formula.ingredients.size and result.flour > 0

  // The flour is what makes the batch, to a milligram.
  claim if has_batch(formula) {
    is_exactly_enough(formula, result.flour) and not is_exactly_enough(formula, result.flour - 1)
  } else {
    result.flour == max_weight
  }

  // A row is called negative if the typed figures need that there, and only then.
  claim every row, is_negative in result.is_negative {
    is_negative == needs_negative(formula, result.flour, row)
  }

  claim result.rests_on_weights == (exact_final(formula, 0, 0) < 0)
  claim result.leaves_no_flour
    == if result.rests_on_weights {
      not is_exactly_enough(formula, 1)
        and exact_final(formula, 0, just_under(formula, result.flour))
          <= 0
          <= exact_final(formula, 0, result.flour)
    } else {
      0 <= exact_final(formula, 0, result.flour) < result.flour * pure
    }

  // If even no flour is too much, there is no batch to go by, and a row has to fit at every size.
  is_sizeless = makes_batch(formula, 1)
  (low, high) = if is_sizeless { (1, max_weight) } else { flour_for_batch(formula) }
  (under, over) = (finals(formula, low), finals(formula, high))

  // A percentage is kept to a millionth, so percentages alone can't come closer to none than that.
  rests_on_weights = has_flour_weights(formula)
  leaves_no_flour = if rests_on_weights {
    not is_sizeless and under[0] <= 0 <= over[0]
  } else {
    0 <= over[0] < exact(:share(1), high)
  }

  proof main_flour_is_linear(formula, high)
  is_negative = List.filled_by(formula.ingredients.size, row => {
    left = if is_sizeless { min(under[row], over[row]) } else { max(under[row], over[row]) }
    left + excused(formula.ingredients[row]) < 0
  })

  Unrounded { flour: high, is_negative, leaves_no_flour, rests_on_weights }
}

// Whether a milligram of flour is too little for the batch, and the most that is allowed is enough.
spec fn has_batch(formula: Formula) -> Bool {
  not is_exactly_enough(formula, 1) and is_exactly_enough(formula, max_weight)
}

spec fn just_under(formula: Formula, flour: Weight) -> Int {
  if has_batch(formula) { flour - 1 } else { flour }
}

// Whether the typed figures need a negative addition of this row, if `flour` makes the batch.
// A weight that stands for "all of it" never asks for too much, though the row's other stages may.
pub spec fn needs_negative(formula: Formula, flour: Weight, row: Int) -> Bool {
  require 0 <= row < formula.ingredients.size

  least = -formula.ingredients[row].all_in_weight() * billion
  if is_exactly_enough(formula, 1) {
    exact_final(formula, row, 1) < least or exact_final(formula, row, flour) < least
  } else {
    exact_final(formula, row, just_under(formula, flour)) < least
      and exact_final(formula, row, flour) < least
  }
}

// The next two say the same with no search in it. A row that is all in grams or all in percentages
// is negative just if its earlier stages come to more than its total, apart from "all of it".
pub proof fn plain_row_is_negative_if_overfilled(formula: Formula, row: Size) {
  require 0 < row < formula.ingredients.size

  spec ingredient = formula.ingredients[row]
  spec is_negative = Unrounded.of(formula).is_negative[row]
  claim if ingredient.closing is :final(_) { not is_negative }
  claim if ingredient.closing is :total(:weight(total) | :counted(total))
      and ingredient.early.all(it => it is not :share(_)) {
    early = ingredient.early.sum(it => it.fixed() else 0)
    is_negative == (early - ingredient.all_in_weight() > total)
  }

  claim if ingredient.closing is :total(:share(total)) and is_in_percentages(ingredient) {
    is_negative == (ingredient.early.sum(it => if it is :share(share) { share } else { 0 }) > total)
  }

  spec flour = Unrounded.of(formula).flour
  early_is_plain(ingredient.early, 1)
  early_is_plain(ingredient.early, just_under(formula, flour))
  early_is_plain(ingredient.early, flour)
  if ingredient.closing is :total(:share(total)) and is_in_percentages(ingredient) {
    sum_bounds(ingredient.early, it => it.fixed() else 0, 0, 0)
  }
}

// In a formula of percentages, that goes for the main flour and a hydration too, at any size.
pub proof fn percentages_are_negative_at_any_size(formula: Formula, row: Size, flour: Weight) {
  require formula.ingredients.all(is_in_percentages)
    and row < formula.ingredients.size
    and flour > 0
  claim Unrounded.of(formula).is_negative[row] == (exact_final(formula, row, flour) < 0)

  spec found = Unrounded.of(formula).flour
  size_makes_no_difference(formula, row, flour)
  size_makes_no_difference(formula, row, found)
  size_makes_no_difference(formula, row, just_under(formula, found))
}

// `restated` is the same formula, with some figure put as it's shown. Returns whether that rounding
// has made a row negative, or has brought flour into a final mix that had none. The second doesn't
// count if the change was meant to add some.
pub fn Unrounded.is_tipped_in(self, restated: Formula, may_add_flour: Bool = false) -> Bool {
  if @flour == max_weight { return false }

  after = Unrounded.of(restated)
  (@leaves_no_flour and not after.leaves_no_flour and not may_add_flour)
    or @is_negative.size.any_below(row => after.is_negative[row] and not @is_negative[row])
}

// The batch's flour lies between these weights, which are a milligram apart.
fn flour_for_batch(formula: Formula) -> (Weight, Weight) {
  proved require not is_exactly_enough(formula, 1)
  claim result.0 > 0
  claim if has_batch(formula) {
    result.0 == result.1 - 1
      and not is_exactly_enough(formula, result.0)
      and is_exactly_enough(formula, result.1)
  } else {
    result == (max_weight, max_weight)
  }

  var low: Weight = 1, high: Weight = max_weight
  if not makes_batch(formula, high) { return (high, high) }

  while high - low > 1 {
    // The batch stays between the two ends.
    invariant low < high
      and not is_exactly_enough(formula, low)
      and is_exactly_enough(formula, high)

    middle = (low + high) / 2
    if makes_batch(formula, middle) { high = middle } else { low = middle }
  }

  (low, high)
}

// Whether any of the flour was typed as a weight, and so is there however small the batch is.
pub fn has_flour_weights(formula: Formula) -> Bool { finals(formula, 0)[0] < 0 }

// Whether no row needs a negative addition, if the percentages are taken of this much flour. As for
// a refusal, a weight that stands for "all of it" doesn't count.
pub fn fits_in(formula: Formula, flour: Weight) -> Bool {
  claim result == every row, ingredient in formula.ingredients {
    exact_final(formula, row, flour) >= -ingredient.all_in_weight() * billion
  }

  left = finals(formula, flour)
  left.size.all_below(row => left[row] + excused(formula.ingredients[row]) >= 0)
}

fn excused(ingredient: Ingredient) -> i128 { i128(ingredient.all_in_weight()) * milligram }

// How much of each row the final mix would have to take away, rounded up to a milligram.
pub fn shortages(formula: Formula, flour: Weight) -> List<Int> {
  claim result.size == formula.ingredients.size
  claim every row, shortage in result { (shortage > 0) == (exact_final(formula, row, flour) < 0) }

  finals(formula, flour).map(final => Int(max(0, -final.floor_div(milligram))))
}

// The main flour's total, rounded down to a milligram, if this is all the flour.
pub fn main_flour(formula: Formula, flour: Weight) -> Int {
  Int(totals(formula, flour)[0].floor_div(milligram))
}

// What is left of each row for the final mix, as a share of `flour`, rounded down to a millionth.
pub fn shares_left(formula: Formula, flour: Weight = max_weight) -> List<Int> {
  finals(formula, flour).map(final => Int(final.floor_div(exact(:share(1), flour))))
}

// The amounts below are in billionths of a milligram, in which any percentage of the flour is
// whole, and so is the flour or the water in it.
const milligram = whole * pure

fn exact(amount: Amount, flour: Weight) -> i128 {
  claim result == exact_amount(amount, flour) * pure

  match amount {
    :weight(weight) | :counted(weight) => i128(weight) * milligram
    :share(share) => i128(flour) * share * pure
  }
}

fn sum_of(amounts: [Amount], flour: Weight) -> i128 {
  claim result == amounts.sum(amount => exact_amount(amount, flour)) * pure

  amounts.sum(amount => exact(amount, flour))
}

// Each ingredient's total. Only a liquid's may not come out whole, and it's rounded down, which
// can't take it below its earlier stages.
fn totals(formula: Formula, flour: Weight) -> List<i128> {
  claim result.size == formula.ingredients.size
  claim every row, total in result { total == exact_total(formula, row, flour) }

  var found = List<i128>(), other_flour: i128 = 0, other_water: i128 = 0
  for row, ingredient in formula.ingredients {
    invariant every done in 1..row {
      found[done] == exact_own_total(formula.ingredients[done], flour) * pure
    }

    invariant other_flour == flour_from(formula.ingredients[1..max(row, 1)], flour)
    invariant other_water == water_from(formula.ingredients[1..max(row, 1)], flour)

    total: i128 = match ingredient.closing {
      _ if row == 0 => 0
      :total(amount) => exact(amount, flour)
      :final(amount) => exact(amount, flour) + sum_of(ingredient.early, flour)
      :hydration(_) => 0
    }

    found.push(total)
    other_flour += total / pure * ingredient.flour_content()
    other_water += total / pure * ingredient.water_content()
  }

  found[0] = exact(:weight(flour), flour) - other_flour
  for row, liquid in formula.ingredients {
    invariant every at, total in found {
      (at >= row and formula.ingredients[at].closing is :hydration(_))
        or total == exact_total(formula, at, flour)
    }

    :hydration(hydration) = liquid.closing else continue
    found[row] = ((exact(:share(hydration), flour) - other_water) * pure).floor_div(liquid.water)
  }

  found
}

fn finals(formula: Formula, flour: Weight) -> List<i128> {
  claim result.size == formula.ingredients.size
  claim every row, final in result { final == exact_final(formula, row, flour) }

  var left = totals(formula, flour)
  for row, ingredient in formula.ingredients { left[row] -= sum_of(ingredient.early, flour) }
  left
}

// Whether this much flour is enough or, if something is scarce, too much.
fn makes_batch(formula: Formula, flour: Weight) -> Bool {
  claim result == is_exactly_enough(formula, flour)

  match formula.batch {
    :pieces(_) | :order => totals(formula, flour).sum() * (whole - formula.bowl_loss)
      >= i128(formula.ordered_weight()) * milligram * whole
    :scarce(row, on_hand) =>
      totals(formula, flour)[row] + kept(formula, row, flour) > exact(:weight(on_hand), flour)
    :flour_in_total(weight) => totals(formula, flour)[0] >= exact(:weight(weight), flour)
    :flour_in_final(weight) => finals(formula, flour)[0] >= exact(:weight(weight), flour)
  }
}

// This row's part of the starter that is kept back.
fn kept(formula: Formula, row: Size, flour: Weight) -> i128 {
  require row < formula.ingredients.size
  claim result == exact_kept(formula, row, flour)

  if formula.final_stage() == 0 { return 0 }

  starter = formula.ingredients.map(ingredient => exact(ingredient.early[0], flour))
  spec parts = formula.ingredients.sum(it => exact_amount(it.early[0], flour))
  spec part = exact_amount(formula.ingredients[row].early[0], flour)
  prove starter.sum() == parts * pure and starter[row] == part * pure
  prove 0 <= part <= parts
  prove if parts > 0 {
    (part * pure * (formula.kept_back * billion)).floor_div(parts * pure)
      == (part * formula.kept_back * billion).floor_div(parts)
  } by {
    cancels(part * formula.kept_back * billion, parts)
  }

  starter[row].mul_div(exact(:weight(formula.kept_back), flour), starter.sum(), :floor) else 0
}
