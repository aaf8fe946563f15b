// Keeps the eggs that were counted, when a row's way of weighing changes. A count is saved as what
// it weighs, so it has to be weighed anew.
import ./figures { Declined, grams }
import ./formula { Amount, Formula, Ingredient, Scale, Weighing, nothing }
import ./units { Weight, max_weight }

pub fn set_weighing(edit formula: Formula, row: Size, weighing: Weighing, scale: Scale) {
  claim if succeeds {
    keeps_counts(old formula.ingredients[row], formula.ingredients[row], scale)
  }

  before = copy formula.ingredients[row]
  after = Ingredient { ..before, weighing }
  var recounted = copy after
  recounted.change_amounts((amount, _) => recount(amount, before, after, scale))

  if formula.batch is :scarce(scarce, on_hand)
      and scarce == row
      and formula.count_on_hand(scale) is not none {
    formula.batch = :scarce(row, reweighed(on_hand, before, after, scale) else on_hand)
  }

  formula.ingredients[row] = recounted
}

// A count in a row that's no longer counted out becomes the grams that it weighed.
fn recount(amount: Amount, before: Ingredient, after: Ingredient, scale: Scale) -> Amount
    fails Declined {
  claim if succeeds { is_as_typed(amount, before, result, after, scale) }

  :counted(weight) = amount else return amount
  Amount.of_weight(reweighed(weight, before, after, scale) else return :weight(weight), true)
}

// What the eggs that came to `weight` now weigh, if the row is counted out both before and after.
fn reweighed(weight: Weight, before: Ingredient, after: Ingredient, scale: Scale) -> Weight?
    fails Declined {
  if before.noun() is none or after.noun() is none { return none }

  Weight.of(weight * after.step(scale) / before.step(scale))
    else fail Declined { reason: "That many would then weigh over {grams(max_weight / 1000)} kg." }
}

// In the grid, a count is the same count afterward, and grams and percentages are as they were.
pub spec fn keeps_counts(was: Ingredient, now: Ingredient, scale: Scale) -> Bool {
  now.early.size == was.early.size
    and (every stage, amount in was.early {
      is_as_typed(amount, was, now.early[stage], now, scale)
    })
    and match (was.closing, now.closing) {
      (:total(before), :total(after)) | (:final(before), :final(after)) =>
        is_as_typed(before, was, after, now, scale)
      else => was.closing is :hydration(_)
    }
}

spec fn is_as_typed(
  before: Amount,
  was: Ingredient,
  after: Amount,
  now: Ingredient,
  scale: Scale,
) -> Bool {
  :counted(weight) = before else return after == before
  if weight == 0 { return after == nothing }
  if was.weighing is not :whole_units(_, _) or now.weighing is not :whole_units(_, _) {
    return after == :weight(weight)
  }

  weight % was.step(scale) != 0
    or (after is :counted(new) and new == weight / was.step(scale) * now.step(scale))
}
