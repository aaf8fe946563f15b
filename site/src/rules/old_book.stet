// The book as it was saved while an egg was taken to weigh whole steps of the main scale.
import json { Json }
import ./formula { Amount, Batch, Closing, Formula, Ingredient, Scale }
import ./units { Step, Weight, kilogram, max_weight }

pub data BookV1 {
  formulas: List<Formula>,
  open: Size = 0,
  scale: Scale = :one,
  mixer: Step = 3 * kilogram,
} where open < formulas.size

pub BookV1 is Json

// Counts are saved as weights, so those on hand and those in the grid are put at the real weight.
pub fn with_real_eggs(formula: Formula, scale: Scale) -> Formula {
  batch: Batch = if formula.batch is :scarce(row, on_hand) {
    :scarce(row, real_weight(on_hand, formula.ingredients[row], scale))
  } else {
    formula.batch
  }

  Formula { ..formula, ingredients: formula.ingredients.map(it => real_row(it, scale)), batch }
}

fn real_row(row: Ingredient, scale: Scale) -> Ingredient {
  closing: Closing = match row.closing {
    :total(amount) => :total(real_amount(amount, row, scale))
    :final(amount) => :final(real_amount(amount, row, scale))
    :hydration(share) => :hydration(share)
  }

  Ingredient { ..row, early: row.early.map(amount => real_amount(amount, row, scale)), closing }
}

fn real_amount(amount: Amount, row: Ingredient, scale: Scale) -> Amount {
  if amount is :weight(weight) { :weight(real_weight(weight, row, scale)) } else { amount }
}

// A weight that was no whole number of eggs was typed in grams, and stays as it is.
fn real_weight(weight: Weight, row: Ingredient, scale: Scale) -> Weight {
  :whole_units(_, each) = row.weighing else return weight
  taken = max(1, (each + scale.step / 2) / scale.step) * scale.step
  if weight % taken != 0 { return weight }

  min(weight / taken, max_weight / row.step(scale)) * row.step(scale)
}
