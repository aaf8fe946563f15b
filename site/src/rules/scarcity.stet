// Finds the largest batch that what's scarce allows. More flour doesn't always take more of it: one
// more egg leaves less for the water to make up, and rounding moves the proportions of the starter
// that is kept back. So halving could stop short, and this rules out sizes from the top down.
import ./formula { Formula, Ingredient, Scale }
import ./sheet { typed_total }
import ./span { Span }
import ./specs/batch_size { most_steps, needs_more, reaches }
import ./specs/rounded { early_weight, flour_weighed, own_weight, starter_of, starter_part }
import ./specs/rounded { water_weighed }
import ./steps { nearest }
import ./unrounded { Unrounded }
import ./units { Weight, max_weight, pure, share_of }

part proofs/scarcity

// Most formulas take under 200 tries. One in which what's scarce hardly grows with the flour could
// take millions, and would hold up the page.
const max_tries = 20_000

// The largest batch has at least `low` steps of flour, and fewer than `high`. It's for the caller
// to see that the most flour is too much. Unless this runs out of tries, the two ends are next to
// each other. If nothing is scarce, it rules nothing out.
pub fn narrow(formula: Formula, scale: Scale, unrounded: Unrounded) -> Span {
  require unrounded.is_negative.size == formula.ingredients.size
  claim 0 <= result.low < result.high <= most_steps(formula, scale)
  claim result.low == 0 or not reaches(formula, scale, unrounded, result.low)
  claim every steps in result.high..most_steps(formula, scale) {
    reaches(formula, scale, unrounded, steps)
  }

  step = formula.ingredients[0].step(scale)
  var high = max_weight / step, stride = high
  :scarce(row, on_hand) = formula.batch else return Span { low: 0, high }

  for _ in 0..max_tries {
    invariant every steps in high..most_steps(formula, scale) {
      reaches(formula, scale, unrounded, steps)
    }

    if high == 1 { break }

    from = max(1, high - stride)
    is_short = least_needed(formula, scale, unrounded, row, from * step, (high - 1) * step)
      > on_hand.round_down(formula.ingredients[row].step(scale))
    proof rules_out(formula, scale, unrounded, from, high - 1)
    if is_short {
      (high, stride) = (from, 2 * (high - from))
    } else if high - from == 1 {
      return Span { low: from, high }
    } else {
      stride = (high - from) / 2
    }
  }

  Span { low: 0, high }
}

// A row takes at least this much with any flour from `low` to `high`, and just this much if they
// are the same. What it makes up for, and what it's a part of, are taken at their largest.
fn least_needed(
  formula: Formula,
  scale: Scale,
  unrounded: Unrounded,
  row: Size,
  low: Weight,
  high: Weight,
) -> Int {
  require row < formula.ingredients.size and unrounded.is_negative.size == formula.ingredients.size
  claim result == least_of(formula, scale, unrounded, row, low, high)

  ingredient = formula.ingredients[row]
  early = nearest(ingredient.early.sum(it => it.weight_at(low)), ingredient.step(scale))
  asked = least_asked(formula, scale, row, low, high)
  in_dough = if row == 0 and unrounded.leaves_no_flour and not unrounded.rests_on_weights {
    early
  } else if unrounded.is_negative[row] {
    asked
  } else {
    max(asked, early)
  }

  in_dough + least_kept(formula, scale, row, low, high)
}

fn least_asked(formula: Formula, scale: Scale, row: Size, low: Weight, high: Weight) -> Int {
  require row < formula.ingredients.size
  claim result == least_asked_of(formula, scale, row, low, high)

  (ingredient, others) = (formula.ingredients[row], formula.ingredients[1..])
  if row == 0 {
    flour = others.sum(it => weighed_total(it, scale, high) * it.flour_content())
    return (low * pure - flour).floor_div(pure)
  }

  :hydration(hydration) = ingredient.closing else return typed_total(ingredient, low)
  water = others.sum(it => weighed_total(it, scale, high) * it.water_content())
  (share_of(low, hydration) * pure - water).floor_div(ingredient.water)
}

fn weighed_total(ingredient: Ingredient, scale: Scale, flour: Weight) -> Int {
  claim result == own_weight(ingredient, scale, flour)

  nearest(typed_total(ingredient, flour), ingredient.step(scale))
}

fn least_kept(formula: Formula, scale: Scale, row: Size, low: Weight, high: Weight) -> Int {
  require row < formula.ingredients.size
  claim result == least_kept_of(formula, scale, row, low, high)

  ingredient = formula.ingredients[row]
  starter = formula.ingredients.sum(it => in_starter(it, scale, high))
  if starter <= 0 { return 0 }

  step = ingredient.step(scale)
  part = i128(in_starter(ingredient, scale, low)) * formula.kept_back
  per_step = i128(starter) * step
  steps = Int((part + per_step - 1).floor_div(per_step))
  prove starter == starter_of(formula.ingredients, scale, high)
  proof is_ceiling(steps, starter_part(ingredient, scale, low) * formula.kept_back, starter * step)
  steps * step
}

fn in_starter(ingredient: Ingredient, scale: Scale, flour: Weight) -> Int {
  claim result == starter_part(ingredient, scale, flour)

  amount = ingredient.early.first() else return 0
  nearest(amount.weight_at(flour), ingredient.step(scale))
}
