// Finds how much flour the batch calls for. Rounding makes the dough grow in uneven jumps, so this
// searches among sheets that are already rounded, and what it promises holds for the real weights.
import ./formula { Formula, Scale }
import ./row { Row }
import ./scarcity { Span, narrow }
import ./sheet { Sheet, after_loss, keeps_as_specified }
import ./specs/batch_size { allows_no_more_than, counted_dough_of, covers, has_batch_size }
import ./specs/batch_size { has_weight_over, is_batch_size, is_beyond_reach, is_true_of }
import ./specs/batch_size { most_steps, reaches }
import ./specs/rounded { dough_of, kept_of, rounds_within, settled_dough_of }
import ./steps { nearest }
import ./unrounded { Unrounded, fits_in }
import ./units { Weight, kilogram, max_share, max_weight, share_of }

part proofs/sizing

// Why no batch can be made.
pub type NoBatch =
  | out_of_reach                // Even the most flour that is allowed wouldn't get there.
  | too_scarce(row: Size)       // Even the smallest batch needs more than there is.
  | outweighs_flour(row: Size)  // A typed weight is over ten times the flour.

pub fn size_batch(formula: Formula, scale: Scale) -> Sheet fails NoBatch {
  claim if succeeds {
    result.formula == formula and result.is_settled(Unrounded.of(formula))
  }

  claim if succeeds {
    result.is_worked_out(scale, Unrounded.of(formula)) and result.basis > 0
  }

  claim if succeeds and result.negative_row() is none { keeps_to_batch(result) }

  claim if succeeds {
    has_batch_size(result, scale)
      or (is_beyond_reach(formula, scale) and result.negative_row() is not none)
      or covered_order(formula, scale) == result
  }

  claim if fails cause { is_true_of(cause, formula, scale) }
  claim if succeeds and (result.negative_row() is none or not is_beyond_reach(formula, scale)) {
    allows_no_more_than(result.basis, formula, scale) or covered_order(formula, scale) == result
  }

  claim if fails :too_scarce(_) { allows_no_more_than(0, formula, scale) }
  claim if covered_order(formula, scale) is some(own) {
    succeeds and result.makes_order() and result.basis >= own.basis
  }

  // What's scarce isn't stretched by rounding down, but the order's own batch may have been. And
  // a little more flour can make a little less dough.
  own = covered_order(formula, scale) else return search(formula, scale)
  found = search(formula, scale) catch _ { return own }
  if found.basis >= own.basis and found.makes_order() { found } else { own }
}

// The batch that the order would set, if something is scarce and yet there's enough of it for that.
pub fn covered_order(formula: Formula, scale: Scale) -> Sheet? {
  claim if result is some(own) {
    formula.has_products()
      and formula.batch is :scarce(_, _)
      and own.formula == formula
      and own.basis > 0
      and own.is_settled(Unrounded.of(formula))
      and own.is_worked_out(scale, Unrounded.of(formula))
      and keeps_to_batch(own)
      and own.makes_order()
  }

  claim if result is some(own) and formula.has_products() {
    (ordered, step) = (Formula { ..formula, batch: :order }, formula.ingredients[0].step(scale))
    if Unrounded.of(ordered) returns unrounded {
      is_batch_size(ordered, scale, unrounded, own.basis / step) or is_beyond_reach(ordered, scale)
    }
  }

  :scarce(row, on_hand) = formula.batch else return none
  if not formula.has_products() { return none }

  ordered = search(Formula { ..formula, batch: :order }, scale) catch _ { return none }
  own = Sheet.at(formula, scale, ordered.basis).settled(Unrounded.of(formula))
  if own.makes_order() and own.rows[row].to_weigh() <= on_hand { own } else { none }
}

// Goes by the one figure that sets the batch.
fn search(formula: Formula, scale: Scale) -> Sheet fails NoBatch {
  claim if succeeds {
    result.formula == formula and result.is_settled(Unrounded.of(formula))
  }

  claim if succeeds {
    result.is_worked_out(scale, Unrounded.of(formula)) and result.basis > 0
  }

  claim if succeeds and result.negative_row() is none { keeps_to_batch(result) }

  claim if succeeds {
    has_batch_size(result, scale)
      or (is_beyond_reach(formula, scale) and result.negative_row() is not none)
  }

  claim if fails cause { is_true_of(cause, formula, scale) }
  claim if succeeds and (result.negative_row() is none or not is_beyond_reach(formula, scale)) {
    allows_no_more_than(result.basis, formula, scale)
  }

  claim if fails :too_scarce(_) { allows_no_more_than(0, formula, scale) }

  unrounded = Unrounded.of(formula)
  step = formula.ingredients[0].step(scale)
  most = Sheet.at(formula, scale, max_weight / step * step)
  if not has_reached(most, unrounded) { return explain_reach(most, scale, unrounded) }

  prove reaches(formula, scale, unrounded, most_steps(formula, scale))
  span = rough_size(formula, scale, unrounded) else narrow(formula, scale, unrounded)
  (low, high) = find_edge(formula, scale, unrounded, span)
  if formula.batch is :scarce(row, _) and low == 0 { fail :too_scarce(row) }

  steps = if formula.batch is :scarce(_, _) { low } else { high }
  found = Sheet.at(formula, scale, steps * step)
  if found.rows.find_where(row => outweighs(row, found.basis)) is some(row) {
    fail :outweighs_flour(row)
  }

  settled = found.settled(unrounded)
  proof keeps_to_its_size(settled, scale, unrounded, steps)
  settled
}

// Several sizes within a gram may each just make the pieces, and a saved formula has to go on
// getting the same one. For one product that's what the counted dough alone finds, if it will do.
fn rough_size(formula: Formula, scale: Scale, unrounded: Unrounded) -> Span? {
  require unrounded.is_negative.size == formula.ingredients.size
  claim if result is some(span) {
    formula.batch is :pieces(_) and brackets(formula, scale, unrounded, span.low, span.high, false)
  }

  if formula.batch is not :pieces(_) { return none }

  step = formula.ingredients[0].step(scale)
  all = Span { low: 0, high: max_weight / step }
  (low, high) = find_edge(formula, scale, unrounded, all, is_rough: true)
  if has_reached(Sheet.at(formula, scale, high * step), unrounded) {
    Span { low, high }
  } else {
    none
  }
}

// Whether that size won't do. The little that a weight for "all of it" has over its total can lose
// a gram more in the bowl, and that costs a piece.
pub fn costs_a_piece(formula: Formula, scale: Scale) -> Bool {
  formula.batch is :pieces(_) and rough_size(formula, scale, Unrounded.of(formula)) is none
}

// Returns two numbers of steps that are next to each other. The batch is reached with `high`, and
// not with `low`, which may be none at all. If `is_rough`, `high` may only seem to reach it.
fn find_edge(
  formula: Formula,
  scale: Scale,
  unrounded: Unrounded,
  span: Span,
  is_rough: Bool = false,
) -> (Int, Int) {
  require unrounded.is_negative.size == formula.ingredients.size
  proved require brackets(formula, scale, unrounded, span.low, span.high, is_rough)
  claim span.low <= result.0 and result.1 <= span.high and result.1 == result.0 + 1
  claim brackets(formula, scale, unrounded, result.0, result.1, is_rough)

  step = formula.ingredients[0].step(scale)
  var low = span.low, high = span.high
  while high - low > 1 {
    invariant brackets(formula, scale, unrounded, low, high, is_rough)

    middle = (low + high) / 2
    if has_reached(Sheet.at(formula, scale, middle * step), unrounded, is_rough: is_rough) {
      high = middle
    } else {
      low = middle
    }
  }

  (low, high)
}

spec fn brackets(
  formula: Formula,
  scale: Scale,
  unrounded: Unrounded,
  low: Int,
  high: Int,
  is_rough: Bool,
) -> Bool {
  0 <= low < high <= most_steps(formula, scale)
    and (low == 0 or not reaches(formula, scale, unrounded, low))
    and (is_rough or reaches(formula, scale, unrounded, high))
}

// There is dough for every piece after the bowl has had its share, and nothing scarce runs out.
pub spec fn keeps_to_batch(sheet: Sheet) -> Bool {
  match sheet.formula.batch {
    :pieces(_) | :order => covers(sheet.rows.sum(row => row.total), sheet.formula)
    :scarce(row, on_hand) => sheet.rows[row].stages.sum() + sheet.rows[row].kept <= on_hand
    :flour_in_total(_) | :flour_in_final(_) => true
  }
}

// Whether this much flour is enough or, if something is scarce, too much. The settled weights are
// what count. But settling would pass off earlier stages that were typed in grams as a batch of any
// size, so where there are such stages, the weights from before it count too.
fn has_reached(sheet: Sheet, unrounded: Unrounded, is_rough: Bool = false) -> Bool {
  spec scale = sheet.rows[0].scale
  spec step = sheet.formula.ingredients[0].step(scale)
  proved require sheet.is_as_asked(scale) and sheet.basis % step == 0
  claim result == reaches(sheet.formula, scale, unrounded, sheet.basis / step)
    or (is_rough and result)

  settled = sheet.settled(unrounded)
  prove sheet.basis / step * step == sheet.basis and settled.is_worked_out(scale, unrounded)
  proof totals_add_up(sheet, scale, unrounded, sheet.rows.size)
  proof totals_add_up(settled, scale, unrounded, sheet.rows.size)
  prove every at, it in settled.rows {
    it.kept == kept_of(sheet.formula, scale, at, sheet.basis) and it.kept == sheet.rows[at].kept
  } by {
    keeps_as_specified(sheet, scale, at)
  }

  flour = if unrounded.rests_on_weights { sheet.rows[0] } else { settled.rows[0] }
  match sheet.formula.batch {
    :pieces(_) | :order => {
      // A tenth of a gram more dough can lose a gram more, so the real dough is checked too.
      counted = counted_dough(sheet, settled, unrounded)
      is_enough = after_loss(counted, sheet.formula) >= sheet.formula.ordered_weight()
      prove is_enough == covers(counted, sheet.formula)
      is_enough
        and (sheet.makes_order() or fits_in(sheet.formula, sheet.basis))
        and (is_rough or settled.makes_order())
    }
    :scarce(row, on_hand) =>
      runs_out(settled.rows[row], on_hand) or (row == 0 and runs_out(flour, on_hand))
    :flour_in_total(weight) => flour.total >= nearest(weight, flour.step())
    :flour_in_final(weight) => flour.in_final() >= nearest(weight, flour.step())
  }
}

// The settled dough, apart from what a weight for "all of it" has over its row's total.
fn counted_dough(sheet: Sheet, settled: Sheet, unrounded: Unrounded) -> Int {
  spec scale = sheet.rows[0].scale
  proved require sheet.is_as_asked(scale) and settled.is_worked_out(scale, unrounded)
  proved require settled.formula == sheet.formula and settled.basis == sheet.basis
  claim result == counted_dough_of(sheet.formula, scale, unrounded, sheet.rows.size, sheet.basis)

  var dough = 0
  for at, row in settled.rows {
    invariant dough == counted_dough_of(sheet.formula, scale, unrounded, at, sheet.basis)

    is_all_in = row.ingredient.all_in_weight() > 0
    dough += if is_all_in { min(row.total, sheet.rows[at].total) } else { row.total }
  }

  dough
}

// The unrounded total counts too. Otherwise twelve eggs would be stretched over the flour for
// twelve and a half.
fn runs_out(row: Row, on_hand: Weight) -> Bool {
  claim result or row.total + row.kept <= on_hand
  claim result == (row.asked + row.kept > on_hand / row.step() * row.step())

  max(row.asked, row.total) + row.kept > on_hand.round_down(row.step())
}

// A batch may be out of reach because the percentages need a negative addition at every size. That
// is the cause to name, and a kilogram of flour shows it in figures that are easy to read.
fn explain_reach(most: Sheet, scale: Scale, unrounded: Unrounded) -> Sheet fails NoBatch {
  claim if succeeds {
    result.formula == most.formula
      and result.basis > 0
      and result.negative_row() is not none
      and result.is_settled(unrounded)
      and result.is_worked_out(scale, unrounded)
  }

  claim if fails cause { cause == :out_of_reach }

  sample = Sheet.at(most.formula, scale, kilogram).settled(unrounded)
  if most.settled(unrounded).negative_row() is none or sample.negative_row() is none {
    fail :out_of_reach
  }

  sample
}

fn outweighs(row: Row, flour: Weight) -> Bool {
  claim result == has_weight_over(row.ingredient, 10 * flour)

  limit = share_of(flour, max_share)
  row.ingredient.amounts().any(amount => amount.fixed() is some(weight) and weight > limit)
}
