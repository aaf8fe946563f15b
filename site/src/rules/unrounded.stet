// What the typed figures leave for the final mix when nothing is rounded. That, and not the weights
// on the scale, says whether a formula needs a negative addition.
import ./formula { Amount, Formula }
import ./units { Weight, max_weight, pure, whole }

pub type Unrounded {
  // All the flour that the batch takes, rounded up to a milligram. If no batch can be made, it's
  // the most that is allowed.
  pub readonly flour: Weight,
  // For each row, whether the final mix would have to take some away.
  pub readonly is_negative: List<Bool>,
  // Whether exactly none of the main flour is left for the final mix.
  pub readonly leaves_no_flour: Bool,
  // Whether what is left of it depends on flour that was typed as a weight.
  pub readonly rests_on_weights: Bool,
}

pub fn Unrounded.of(formula: Formula) -> Unrounded {
  claim result.is_negative.size == formula.ingredients.size

  // If even no flour is too much, there is no batch to go by, and a row has to fit at every size.
  is_sizeless = makes_batch(formula, 1)
  (low, high) = if is_sizeless { (1, max_weight) } else { flour_for_batch(formula) }
  (under, over) = (finals(formula, low), finals(formula, high))

  // A percentage is kept to a millionth, so percentages alone can't come closer to none than that.
  rests_on_weights = has_flour_weights(formula)
  leaves_no_flour = if rests_on_weights {
    not is_sizeless and under[0] <= 0 <= over[0]
  } else {
    0 <= over[0] < exact(:share(1), high)
  }

  is_negative = List.filled_by(formula.ingredients.size, row => {
    if is_sizeless { min(under[row], over[row]) < 0 } else { max(under[row], over[row]) < 0 }
  })

  Unrounded { flour: high, is_negative, leaves_no_flour, rests_on_weights }
}

// `restated` is the same formula, with some figure put as it's shown. Returns whether that rounding
// has made a row negative, or has brought flour into a final mix that had none.
pub fn Unrounded.is_tipped_in(self, restated: Formula) -> Bool {
  if @flour == max_weight { return false }

  after = Unrounded.of(restated)
  (@leaves_no_flour and not after.leaves_no_flour)
    or @is_negative.size.any_below(row => after.is_negative[row] and not @is_negative[row])
}

// The batch's flour lies between these weights, which are a milligram apart.
fn flour_for_batch(formula: Formula) -> (Weight, Weight) {
  var low: Weight = 1, high: Weight = max_weight
  if not makes_batch(formula, high) { return (high, high) }

  while high - low > 1 {
    middle = (low + high) / 2
    if makes_batch(formula, middle) { high = middle } else { low = middle }
  }

  (low, high)
}

// Whether any of the flour was typed as a weight, and so is there however small the batch is.
pub fn has_flour_weights(formula: Formula) -> Bool { finals(formula, 0)[0] < 0 }

// Whether no row needs a negative addition, if the percentages are taken of this much flour.
pub fn fits_in(formula: Formula, flour: Weight) -> Bool {
  finals(formula, flour).all(final => final >= 0)
}

// The main flour's total, rounded down to a milligram, if this is all the flour.
pub fn main_flour(formula: Formula, flour: Weight) -> Int {
  Int(totals(formula, flour)[0].floor_div(milligram))
}

// What a formula in percentages leaves of each row for the final mix, rounded down to a millionth.
pub fn shares_left(formula: Formula) -> List<Int> {
  finals(formula, max_weight).map(final => Int(final.floor_div(exact(:share(1), max_weight))))
}

// The amounts below are in billionths of a milligram, in which any percentage of the flour is
// whole, and so is the flour or the water in it.
const milligram = whole * pure

fn exact(amount: Amount, flour: Weight) -> i128 {
  match amount {
    :weight(weight) => i128(weight) * milligram
    :share(share) => i128(flour) * share * pure
  }
}

fn sum_of(amounts: [Amount], flour: Weight) -> i128 { amounts.sum(amount => exact(amount, flour)) }

// Each ingredient's total. Only a liquid's may not come out whole, and it's rounded down, which
// can't take it below its earlier stages.
fn totals(formula: Formula, flour: Weight) -> List<i128> {
  var found = List<i128>(), other_flour: i128 = 0, other_water: i128 = 0
  for row, ingredient in formula.ingredients {
    total: i128 = match ingredient.closing {
      _ if row == 0 => 0
      :total(amount) => exact(amount, flour)
      :final(amount) => exact(amount, flour) + sum_of(ingredient.early, flour)
      :hydration(_) => 0
    }

    found.push(total)
    other_flour += total / pure * ingredient.flour_content()
    other_water += total / pure * ingredient.water_content()
  }

  found[0] = exact(:weight(flour), flour) - other_flour
  for row, liquid in formula.ingredients {
    :hydration(hydration) = liquid.closing else continue
    found[row] = ((exact(:share(hydration), flour) - other_water) * pure).floor_div(liquid.water)
  }

  found
}

fn finals(formula: Formula, flour: Weight) -> List<i128> {
  var left = totals(formula, flour)
  for row, ingredient in formula.ingredients { left[row] -= sum_of(ingredient.early, flour) }
  left
}

// Whether this much flour is enough or, if something is scarce, too much.
fn makes_batch(formula: Formula, flour: Weight) -> Bool {
  match formula.batch {
    :pieces(count) => totals(formula, flour).sum() * (whole - formula.bowl_loss)
      >= i128(count) * formula.piece_weight * milligram * whole
    :scarce(row, on_hand) =>
      totals(formula, flour)[row] + kept(formula, row, flour) > exact(:weight(on_hand), flour)
    :flour_in_total(weight) => totals(formula, flour)[0] >= exact(:weight(weight), flour)
    :flour_in_final(weight) => finals(formula, flour)[0] >= exact(:weight(weight), flour)
  }
}

// This row's part of the starter that is kept back.
fn kept(formula: Formula, row: Size, flour: Weight) -> i128 {
  if formula.final_stage() == 0 { return 0 }

  starter = formula.ingredients.map(ingredient => exact(ingredient.early[0], flour))
  starter[row].mul_div(exact(:weight(formula.kept_back), flour), starter.sum(), :floor) else 0
}
