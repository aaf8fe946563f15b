// Finds how much flour the batch calls for. Rounding makes the dough grow in uneven jumps, so this
// searches among sheets that are already rounded, and what it promises holds for the real weights.
import ./formula { Formula, Scale }
import ./row { Row }
import ./sheet { Sheet }
import ./steps { nearest }
import ./unrounded { Unrounded, fits_in }
import ./units { Weight, kilogram, max_share, max_weight, share_of, whole }

// Why no batch can be made.
pub type NoBatch =
  | out_of_reach                // Even the most flour that is allowed wouldn't get there.
  | too_scarce(row: Size)       // Even the smallest batch needs more than there is.
  | outweighs_flour(row: Size)  // A typed weight is over ten times the flour.

pub fn size_batch(formula: Formula, scale: Scale) -> Sheet fails NoBatch {
  claim if succeeds {
    result.formula == formula and result.is_settled(Unrounded.of(formula))
  }

  claim if succeeds { result.is_worked_out(scale, Unrounded.of(formula)) }
  claim if succeeds and result.negative_row() is none { keeps_to_batch(result) }

  unrounded = Unrounded.of(formula)
  step = formula.ingredients[0].step(scale)
  most = Sheet.at(formula, scale, max_weight.round_down(step))
  if not has_reached(most, unrounded) { return explain_reach(most, scale, unrounded) }

  // The batch is never reached with `low` steps of flour, and always with `high`.
  var low = 0, high = max_weight / step
  var under: Sheet? = none, over = most
  while high - low > 1 {
    invariant over.formula == formula and over.is_as_asked(scale) and has_reached(over, unrounded)
    invariant if under is some(sheet) {
      sheet.formula == formula and sheet.is_as_asked(scale) and not has_reached(sheet, unrounded)
    }

    middle = (low + high) / 2
    sheet = Sheet.at(formula, scale, middle * step)
    if has_reached(sheet, unrounded) {
      (high, over) = (middle, sheet)
    } else {
      (low, under) = (middle, sheet)
    }
  }

  found = if formula.batch is :scarce(row, _) { under else fail :too_scarce(row) } else { over }
  if found.rows.find_where(row => outweighs(row, found.basis)) is some(row) {
    fail :outweighs_flour(row)
  }

  found.settled(unrounded)
}

// There is dough for every piece after the bowl has had its share, and nothing scarce runs out.
pub spec fn keeps_to_batch(sheet: Sheet) -> Bool {
  match sheet.formula.batch {
    :pieces(count) => sheet.rows.sum(row => row.total) * (whole - sheet.formula.bowl_loss)
      >= count * sheet.formula.piece_weight * whole
    :scarce(row, on_hand) => sheet.rows[row].stages.sum() + sheet.rows[row].kept <= on_hand
    :flour_in_total(_) | :flour_in_final(_) => true
  }
}

// Whether this much flour is enough or, if something is scarce, too much. The settled weights are
// what count. But settling would pass off earlier stages that were typed in grams as a batch of any
// size, so where there are such stages, the weights from before it count too.
fn has_reached(sheet: Sheet, unrounded: Unrounded) -> Bool {
  settled = sheet.settled(unrounded)
  flour = if unrounded.rests_on_weights { sheet.rows[0] } else { settled.rows[0] }
  match sheet.formula.batch {
    :pieces(count) => {
      needed = count * sheet.formula.piece_weight
      settled.to_divide() >= needed
        and (sheet.to_divide() >= needed or fits_in(sheet.formula, sheet.basis))
    }
    :scarce(row, on_hand) =>
      runs_out(settled.rows[row], on_hand) or (row == 0 and runs_out(flour, on_hand))
    :flour_in_total(weight) => flour.total >= nearest(weight, flour.step())
    :flour_in_final(weight) => flour.in_final() >= nearest(weight, flour.step())
  }
}

// The unrounded total counts too. Otherwise twelve eggs would be stretched over the flour for
// twelve and a half.
fn runs_out(row: Row, on_hand: Weight) -> Bool {
  claim result or row.total + row.kept <= on_hand

  max(row.asked, row.total) + row.kept > on_hand.round_down(row.step())
}

// A batch may be out of reach because the percentages need a negative addition at every size. That
// is the cause to name, and a kilogram of flour shows it in figures that are easy to read.
fn explain_reach(most: Sheet, scale: Scale, unrounded: Unrounded) -> Sheet fails NoBatch {
  claim if succeeds {
    result.formula == most.formula
      and result.negative_row() is not none
      and result.is_settled(unrounded)
      and result.is_worked_out(scale, unrounded)
  }

  sample = Sheet.at(most.formula, scale, kilogram).settled(unrounded)
  if most.settled(unrounded).negative_row() is none or sample.negative_row() is none {
    fail :out_of_reach
  }

  sample
}

fn outweighs(row: Row, flour: Weight) -> Bool {
  limit = share_of(flour, max_share)
  row.ingredient.amounts().any(amount => amount is :weight(weight) and weight > limit)
}
