// Says how much of what's scarce the whole order takes.
import ./all_of_it { follow_totals }
import ./entries { fix_batch }
import ./figures { grams }
import ./formula { Batch, Formula, Ingredient, Scale }
import ./outcome { Outcome, work_out }
import ./readout { count_of }
import ./sheet { Sheet }
import ./units { Weight }

// `kept` is the part of the weight that goes into the starter that's kept back.
pub type Need = takes(weight: Weight, kept: Int) | no_amount

// Returns none unless a product is short while something is scarce.
pub fn need_of(formula: Formula, scale: Scale, outcome: Outcome) -> Need? {
  :scarce(row, on_hand) = formula.batch else return none
  is_short = outcome is :no_batch(:too_scarce(_)) or (outcome is :ready(_) and not fills(outcome))
  if not formula.has_products() or not is_short { return none }

  shown = outcome.sheet()
  ordered = if_fixed(formula, :order, scale, shown)
  if ordered is :no_batch(:out_of_reach) { return :no_amount }

  // That's nearly always just what the order's own batch weighs. But typing it scales the weights
  // in the grid, which may round anew, so the amount is tried before it's given.
  own = ordered.sheet()?.rows[row]
  step = formula.ingredients[row].step(scale)
  var amount = max(own?.to_weigh() else 0, on_hand.round_down(step) + step), stride: Int = step
  while Weight.of(amount) is some(weight) {
    if fills(if_fixed(copy formula, :scarce(row, weight), scale, shown)) {
      return :takes(weight, own?.kept else 0)
    }

    amount += stride
    stride *= 2
  }

  :no_amount
}

fn fills(outcome: Outcome) -> Bool { outcome is :ready(plan) and plan.sheet.makes_order() }

// What the page would show if this batch were typed now.
fn if_fixed(take formula: Formula, batch: Batch, scale: Scale, shown: Sheet?) -> Outcome {
  fix_batch(edit formula, batch, shown)
  follow_totals(edit formula, scale)
  work_out(formula, scale)
}

pub fn Need.in_words(self, scarce: Ingredient, scale: Scale) -> Text {
  :takes(weight, kept) = self else return "No amount of {scarce.name} would make the whole order."

  is_counted = scarce.noun() is not none
  (all, part) = if is_counted {
    (count_of(scarce, weight, scarce.step(scale)), count_of(scarce, kept, scarce.step(scale)))
  } else {
    ("{grams(weight)} g of {scarce.name}", "{grams(kept)} g")
  }

  "The whole order takes {all}{if kept > 0 { ", counting the {part} kept back" } else { "" }}."
}
