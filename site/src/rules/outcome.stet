// All that can come of working a formula out.
import ./formula { Formula, Scale }
import ./plan { Plan, Refusal }
import ./sheet { Sheet }
import ./sizing { NoBatch, covered_order, keeps_to_batch, size_batch }
import ./specs/batch_size { allows_no_more_than, has_batch_size, is_beyond_reach, is_true_of }
import ./specs/drift { has_flour_as_typed, has_totals_as_typed, has_water_as_typed, stays_near }
import ./specs/exact { exact_final, is_in_percentages }
import ./unrounded { Unrounded, needs_negative }

part proofs/outcome

pub type Outcome = ready(Plan) | refused(Sheet, Refusal) | no_batch(NoBatch)

pub fn work_out(formula: Formula, scale: Scale) -> Outcome {
  claim if result is :ready(plan) { plan.sheet.formula == formula and keeps_to_batch(plan.sheet) }
  claim if result is :ready(plan) { plan.sheet.is_settled(Unrounded.of(formula)) }

  // A batch is found unless there is a reason, and it's the size that batch_size.stet says, or else
  // the order's own.
  spec own = covered_order(formula, scale)
  claim match result {
    :ready(plan) => has_batch_size(plan.sheet, scale) or own == plan.sheet
    :refused(sheet, _) =>
      has_batch_size(sheet, scale) or is_beyond_reach(formula, scale) or own == sheet
    :no_batch(cause) => is_true_of(cause, formula, scale)
  }

  // No larger batch would fit what's scarce, and there is only too little of it if none would.
  claim if result is :ready(plan) {
    allows_no_more_than(plan.sheet.basis, formula, scale) or own == plan.sheet
  }

  claim if result is :no_batch(:too_scarce(_)) { allows_no_more_than(0, formula, scale) }

  // The number of pieces that's shown, and that the cards cut, is the number that was fixed.
  claim if result is :ready(plan) and formula.batch is :pieces(count) {
    if plan.sheet.pieces() returns made { made == count }
  }

  // When the order sets the batch, exactly the order is made.
  claim if result is :ready(plan) and formula.batch == :order {
    every it in plan.sheet.portions() { it.made() == it.product.wanted }
  }

  // With enough of what's scarce for the order's own batch, there's at least that one.
  claim if own is some(least) {
    result.sheet() is some(sheet)
      and sheet.basis >= least.basis
      and every it in sheet.portions() { it.made() >= it.product.wanted }
  }

  // Accepted or not, what's shown is this formula, on the scale that was asked for.
  claim if result.sheet() is some(sheet) {
    sheet.formula == formula and sheet.is_worked_out(scale, Unrounded.of(formula))
  }

  // Its totals, all its flour and a typed hydration are as near to what was typed as drift.stet
  // says.
  claim if result.sheet() is some(sheet) {
    has_totals_as_typed(sheet, scale)
      and has_flour_as_typed(sheet, scale, Unrounded.of(formula))
      and every row in 0..sheet.rows.size {
        has_water_as_typed(sheet, scale, Unrounded.of(formula), row)
      }
  }

  // Rounding alone never gets a formula refused for a negative addition.
  claim if result is :refused(_, :negative(row) | :negative_unrounded(row)) {
    Unrounded.of(formula).is_negative[row]
  }

  // Nor does rounding get one accepted. A row that needs a negative addition is only accepted if
  // grams stand beside percentages, and they do fit at the size that's shown.
  claim if result is :ready(plan) {
    every row in 0..plan.sheet.rows.size {
      if needs_negative(formula, Unrounded.of(formula).flour, row) {
        exact_final(formula, row, plan.sheet.basis) >= 0
      }
    }
  }

  // So in a formula of percentages, such a row is accepted at no size and on no scale.
  claim if result is :ready(_) and formula.ingredients.all(is_in_percentages) {
    every row in 0..formula.ingredients.size { exact_final(formula, row, 1) >= 0 }
  }

  sheet = size_batch(formula, scale) catch cause { return :no_batch(cause) }
  proof stays_near(sheet, scale, Unrounded.of(formula))
  plan = Plan.of(sheet) catch cause { return :refused(sheet, cause) }
  proof fit_at_every_size(formula, sheet.basis)
  :ready(plan)
}

pub fn Outcome.sheet(self) -> Sheet? {
  match self {
    :ready(plan) => plan.sheet
    :refused(sheet, _) => sheet
    :no_batch(_) => none
  }
}
