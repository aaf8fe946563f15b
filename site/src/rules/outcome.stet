// All that can come of working a formula out.
import ./formula { Formula, Scale }
import ./plan { Plan, Refusal }
import ./sheet { Sheet }
import ./sizing { NoBatch, keeps_to_batch, size_batch }
import ./unrounded { Unrounded }

pub type Outcome = ready(Plan) | refused(Sheet, Refusal) | no_batch(NoBatch)

pub fn work_out(formula: Formula, scale: Scale) -> Outcome {
  claim if result is :ready(plan) { plan.sheet.formula == formula and keeps_to_batch(plan.sheet) }
  claim if result is :ready(plan) { plan.sheet.is_settled(Unrounded.of(formula)) }

  // Accepted or not, what's shown is this formula, on the scale that was asked for.
  claim if result.sheet() is some(sheet) {
    sheet.formula == formula and sheet.is_worked_out(scale, Unrounded.of(formula))
  }

  // Rounding alone never gets a formula refused for a negative addition.
  claim if result is :refused(_, :negative(row)) { Unrounded.of(formula).is_negative[row] }

  sheet = size_batch(formula, scale) catch cause { return :no_batch(cause) }
  :ready(Plan.of(sheet) catch cause { return :refused(sheet, cause) })
}

pub fn Outcome.sheet(self) -> Sheet? {
  match self {
    :ready(plan) => plan.sheet
    :refused(sheet, _) => sheet
    :no_batch(_) => none
  }
}
