// A slow model of a formula with no rounding at all, in floating point. It's written from the words
// of README.md, and shares no arithmetic with the rules.
import ./formula { Amount, Formula }

// What the typed figures leave of a row for the final mix, as a fraction of all the flour.
// If even no flour is too much for the batch, it's the least that they leave at any size.
pub fn left_for_final(formula: Formula, row: Size, excused: F64 = 0.0) -> F64 {
  if is_enough(formula, 1.0) {
    return min(final_of(formula, row, 1.0) + excused, (final_of(formula, row, 1e9) + excused) / 1e9)
  }

  flour = flour_for_batch(formula)
  (final_of(formula, row, flour) + excused) / flour
}

// The same, but a weight that means "all of it" isn't held against the row.
pub fn room_in(formula: Formula, row: Size) -> F64 {
  ingredient = formula.ingredients[row]
  amount = ingredient.early.get(ingredient.all_in else ingredient.early.size)
  left_for_final(
    formula,
    row,
    excused: if amount is some(:weight(all) | :counted(all)) { F64(all) } else { 0.0 },
  )
}

// The weight of all the flour that makes just the batch, in milligrams.
pub fn flour_for_batch(formula: Formula) -> F64 {
  var low = 1.0, high = 1e9
  if not is_enough(formula, high) { return high }

  for _ in 0..80 {
    middle = (low + high) / 2.0
    if is_enough(formula, middle) { high = middle } else { low = middle }
  }

  high
}

// Whether some typed figure says how large the batch is. A weight of no flour doesn't.
pub fn has_size(formula: Formula) -> Bool {
  formula.batch is :pieces(_) | :order | :scarce(_, _)
    or not is_enough(formula, 0.0)
    or final_of(formula, 0, 0.0) < 0.0
}

// Whether a larger batch takes more of this row.
pub fn grows_with_flour(formula: Formula, row: Size) -> Bool {
  total_of(formula, row, 1e9) > total_of(formula, row, 0.0)
}

fn is_enough(formula: Formula, flour: F64) -> Bool {
  match formula.batch {
    :flour_in_total(weight) => total_of(formula, 0, flour) >= F64(weight)
    :flour_in_final(weight) => final_of(formula, 0, flour) >= F64(weight)
    :scarce(row, on_hand) =>
      total_of(formula, row, flour) + kept_of(formula, row, flour) > F64(on_hand)
    :pieces(count) => on_the_bench(formula, flour) >= F64(count) * F64(formula.piece_weight)
    :order => {
      var order = 0.0
      for product in formula.products { order += F64(product.wanted) * F64(product.each) }
      on_the_bench(formula, flour) >= order
    }
  }
}

fn on_the_bench(formula: Formula, flour: F64) -> F64 {
  var dough = 0.0
  for row in 0..formula.ingredients.size { dough += total_of(formula, row, flour) }
  dough * (1.0 - F64(formula.bowl_loss) / 1e6)
}

fn weight_of(amount: Amount, flour: F64) -> F64 {
  match amount {
    :weight(weight) | :counted(weight) => F64(weight)
    :share(share) => flour * F64(share) / 1e6
  }
}

fn early_of(formula: Formula, row: Size, flour: F64) -> F64 {
  var sum = 0.0
  for amount in formula.ingredients[row].early { sum += weight_of(amount, flour) }
  sum
}

pub fn final_of(formula: Formula, row: Size, flour: F64) -> F64 {
  total_of(formula, row, flour) - early_of(formula, row, flour)
}

fn total_of(formula: Formula, row: Size, flour: F64) -> F64 {
  if row == 0 {
    var rest = flour
    for at, other in formula.ingredients {
      if at == 0 or other.kind == :other { continue }
      wetness = if other.kind == :culture { F64(other.water) / 1e3 } else { 0.0 }
      rest -= total_of(formula, at, flour) * (1.0 - wetness)
    }

    return rest
  }

  match formula.ingredients[row].closing {
    :total(amount) => weight_of(amount, flour)
    :final(amount) => weight_of(amount, flour) + early_of(formula, row, flour)
    :hydration(hydration) => {
      var water = flour * F64(hydration) / 1e6
      for at, other in formula.ingredients {
        if at == row or other.kind == :flour { continue }
        water -= total_of(formula, at, flour) * F64(other.water) / 1e3
      }

      water * 1e3 / F64(formula.ingredients[row].water)
    }
  }
}

fn kept_of(formula: Formula, row: Size, flour: F64) -> F64 {
  if formula.stages.size == 1 { return 0.0 }

  var starter = 0.0
  for ingredient in formula.ingredients { starter += weight_of(ingredient.early[0], flour) }
  if starter == 0.0 { return 0.0 }
  F64(formula.kept_back) * weight_of(formula.ingredients[row].early[0], flour) / starter
}
