// Finds how much flour the batch calls for. Rounding makes the dough grow in uneven jumps, so this
// searches among sheets that are already rounded, and what it promises holds for the real weights.
// The rule for the size is is_batch_size, in specs/batch_size.stet.
import ./formula { Formula, Scale }
import ./row { Row }
import ./scarcity { narrow }
import ./sheet { Sheet, after_loss, keeps_as_specified }
import ./span { Span }
import ./specs/batch_size { allows_no_more_than, counted_dough_of, covers, fills_pieces }
import ./specs/batch_size { has_batch_size, has_weight_over, is_batch_size, is_beyond_reach }
import ./specs/batch_size { is_true_of, most_steps, reaches }
import ./specs/rounded { dough_of, kept_of, rounds_within, settled_dough_of }
import ./steps { nearest }
import ./unrounded { Unrounded, fits_in }
import ./units { Weight, kilogram, max_share, max_weight, share_of }

part proofs/sizing

// Why no batch can be made.
pub type NoBatch =
  | out_of_reach                // Even the most flour that is allowed wouldn't get there.
  | too_scarce(row: Size)       // Even the smallest batch needs more than there is.
  | outweighs_flour(row: Size)  // A typed weight is over ten times the flour.

pub fn size_batch(formula: Formula, scale: Scale) -> Sheet fails NoBatch {
  claim if succeeds {
    result.formula == formula and result.is_settled(Unrounded.of(formula))
  }

  claim if succeeds {
    result.is_worked_out(scale, Unrounded.of(formula)) and result.basis > 0
  }

  claim if succeeds and result.negative_row() is none { keeps_to_batch(result) }

  claim if succeeds {
    has_batch_size(result, scale)
      or (is_beyond_reach(formula, scale) and result.negative_row() is not none)
      or covered_order(formula, scale) == result
  }

  claim if fails cause { is_true_of(cause, formula, scale) }
  claim if succeeds and (result.negative_row() is none or not is_beyond_reach(formula, scale)) {
    allows_no_more_than(result.basis, formula, scale) or covered_order(formula, scale) == result
  }

  claim if fails :too_scarce(_) { allows_no_more_than(0, formula, scale) }
  claim if covered_order(formula, scale) is some(own) {
    succeeds and result.makes_order() and result.basis >= own.basis
  }

  // What's scarce isn't stretched by rounding down, but the order's own batch may have been. And
  // a little more flour can make a little less dough.
  own = covered_order(formula, scale) else return search(formula, scale)
  found = search(formula, scale) catch _ { return own }
  if found.basis >= own.basis and found.makes_order() { found } else { own }
}

// The batch that the order would set, if something is scarce and yet there's enough of it for that.
pub fn covered_order(formula: Formula, scale: Scale) -> Sheet? {
  claim if result is some(own) {
    formula.has_products()
      and formula.batch is :scarce(_, _)
      and own.formula == formula
      and own.basis > 0
      and own.is_settled(Unrounded.of(formula))
      and own.is_worked_out(scale, Unrounded.of(formula))
      and keeps_to_batch(own)
      and own.makes_order()
  }

  claim if result is some(own) and formula.has_products() {
    (ordered, step) = (Formula { ..formula, batch: :order }, formula.ingredients[0].step(scale))
    if Unrounded.of(ordered) returns unrounded {
      is_batch_size(ordered, scale, unrounded, own.basis / step) or is_beyond_reach(ordered, scale)
    }
  }

  :scarce(row, on_hand) = formula.batch else return none
  if not formula.has_products() { return none }

  ordered = search(Formula { ..formula, batch: :order }, scale) catch _ { return none }
  own = Sheet.at(formula, scale, ordered.basis).settled(Unrounded.of(formula))
  if own.makes_order() and own.rows[row].to_weigh() <= on_hand { own } else { none }
}

// Goes by the one figure that sets the batch.
fn search(formula: Formula, scale: Scale) -> Sheet fails NoBatch {
  claim if succeeds {
    result.formula == formula and result.is_settled(Unrounded.of(formula))
  }

  claim if succeeds {
    result.is_worked_out(scale, Unrounded.of(formula)) and result.basis > 0
  }

  claim if succeeds and result.negative_row() is none { keeps_to_batch(result) }

  claim if succeeds {
    has_batch_size(result, scale)
      or (is_beyond_reach(formula, scale) and result.negative_row() is not none)
  }

  claim if fails cause { is_true_of(cause, formula, scale) }
  claim if succeeds and (result.negative_row() is none or not is_beyond_reach(formula, scale)) {
    allows_no_more_than(result.basis, formula, scale)
  }

  claim if fails :too_scarce(_) { allows_no_more_than(0, formula, scale) }

  unrounded = Unrounded.of(formula)
  most = with_steps(formula, scale, max_weight / formula.ingredients[0].step(scale))
  if not has_reached(most, unrounded) { return explain_reach(most, scale, unrounded) }

  prove reaches(formula, scale, unrounded, most_steps(formula, scale))
  edge = find_edge(formula, scale, unrounded, narrow(formula, scale, unrounded))
  if formula.batch is :scarce(row, _) and edge.low == 0 { fail :too_scarce(row) }

  steps = if formula.batch is :scarce(_, _) { edge.low } else { edge.high }
  found = with_steps(formula, scale, steps)
  if found.rows.find_where(row => outweighs(row, found.basis)) is some(row) {
    fail :outweighs_flour(row)
  }

  settled = found.settled(unrounded)
  proof keeps_to_its_size(settled, scale, unrounded, steps)
  settled
}

// Returns two sizes a step apart. The batch is reached with `high`, and not with `low`, which may
// be no flour at all.
//
// A tenth of a gram more dough can lose a gram more in the bowl, so fixed pieces may have several
// such edges, close together. Each meets the rule, but a saved formula has to go on getting the
// same one. An order has always been searched for with has_reached. One product has been searched
// for by its counted dough alone, in which "all of it" weighs no more than its row's total, and it
// keeps that edge unless a piece would be short there. So "Add a product" may move the batch.
fn find_edge(formula: Formula, scale: Scale, unrounded: Unrounded, span: Span) -> Span {
  require unrounded.is_negative.size == formula.ingredients.size
  proved require brackets(formula, scale, unrounded, span)
  claim brackets(formula, scale, unrounded, result) and result.high == result.low + 1
  claim formula.batch is :pieces(_) or (span.low <= result.low and result.high <= span.high)

  if formula.batch is :pieces(_) {
    edge = counted_edge(formula, scale, unrounded)
    if has_reached(with_steps(formula, scale, edge.high), unrounded) { return edge }
  }

  span.halved(steps => has_reached(with_steps(formula, scale, steps), unrounded))
}

spec fn brackets(formula: Formula, scale: Scale, unrounded: Unrounded, span: Span) -> Bool {
  0 <= span.low < span.high <= most_steps(formula, scale)
    and (span.low == 0 or not reaches(formula, scale, unrounded, span.low))
    and reaches(formula, scale, unrounded, span.high)
}

// Where the counted dough comes to fill the pieces. The real dough nearly always does there too.
fn counted_edge(formula: Formula, scale: Scale, unrounded: Unrounded) -> Span {
  require formula.has_fixed_pieces() and unrounded.is_negative.size == formula.ingredients.size
  claim 0 <= result.low and result.high == result.low + 1 <= most_steps(formula, scale)
  claim result.low == 0 or not reaches(formula, scale, unrounded, result.low)

  Span { low: 0, high: max_weight / formula.ingredients[0].step(scale) }.halved(steps => {
    sheet = with_steps(formula, scale, steps)
    fills_as_counted(sheet, sheet.settled(unrounded), unrounded)
  })
}

// Whether one product is a piece short at the size that its counted dough calls for. The little
// that a weight for "all of it" has over its total can lose a gram more in the bowl.
pub fn costs_a_piece(formula: Formula, scale: Scale) -> Bool {
  if formula.batch is not :pieces(_) { return false }

  unrounded = Unrounded.of(formula)
  edge = counted_edge(formula, scale, unrounded)
  not has_reached(with_steps(formula, scale, edge.high), unrounded)
}

// The sheet for so many steps of flour, before it's settled.
fn with_steps(formula: Formula, scale: Scale, steps: Int) -> Sheet {
  spec step = formula.ingredients[0].step(scale)
  claim result.formula == formula and result.is_as_asked(scale) and result.rows[0].scale == scale
  claim result.basis == steps * step and result.basis % step == 0 and result.basis / step == steps

  Sheet.at(formula, scale, steps * formula.ingredients[0].step(scale))
}

// There is dough for every piece after the bowl has had its share, and nothing scarce runs out.
pub spec fn keeps_to_batch(sheet: Sheet) -> Bool {
  match sheet.formula.batch {
    :pieces(_) | :order => covers(sheet.rows.sum(row => row.total), sheet.formula)
    :scarce(row, on_hand) => sheet.rows[row].stages.sum() + sheet.rows[row].kept <= on_hand
    :flour_in_total(_) | :flour_in_final(_) => true
  }
}

// Whether this much flour is enough or, if something is scarce, too much. The settled weights are
// what count. But settling would pass off earlier stages that were typed in grams as a batch of any
// size, so where there are such stages, the weights from before it count too.
fn has_reached(sheet: Sheet, unrounded: Unrounded) -> Bool {
  spec scale = sheet.rows[0].scale
  spec step = sheet.formula.ingredients[0].step(scale)
  proved require sheet.is_as_asked(scale) and sheet.basis % step == 0
  claim result == reaches(sheet.formula, scale, unrounded, sheet.basis / step)

  settled = sheet.settled(unrounded)
  prove sheet.basis / step * step == sheet.basis and settled.is_worked_out(scale, unrounded)
  proof totals_add_up(settled, scale, unrounded, sheet.rows.size)
  prove every at, it in settled.rows {
    it.kept == kept_of(sheet.formula, scale, at, sheet.basis) and it.kept == sheet.rows[at].kept
  } by {
    keeps_as_specified(sheet, scale, at)
  }

  flour = if unrounded.rests_on_weights { sheet.rows[0] } else { settled.rows[0] }
  match sheet.formula.batch {
    :pieces(_) | :order => fills_as_counted(sheet, settled, unrounded) and settled.makes_order()
    :scarce(row, on_hand) =>
      runs_out(settled.rows[row], on_hand) or (row == 0 and runs_out(flour, on_hand))
    :flour_in_total(weight) => flour.total >= nearest(weight, flour.step())
    :flour_in_final(weight) => flour.in_final() >= nearest(weight, flour.step())
  }
}

// Whether the counted dough is enough for the pieces. The real dough may still not be.
fn fills_as_counted(sheet: Sheet, settled: Sheet, unrounded: Unrounded) -> Bool {
  spec scale = sheet.rows[0].scale
  proved require sheet.is_as_asked(scale) and settled.is_worked_out(scale, unrounded)
  proved require settled.formula == sheet.formula and settled.basis == sheet.basis
  claim if sheet.formula.has_fixed_pieces() {
    result == fills_pieces(sheet.formula, scale, unrounded, sheet.basis)
  }

  proof totals_add_up(sheet, scale, unrounded, sheet.rows.size)
  counted = counted_dough(sheet, settled, unrounded)
  after_loss(counted, sheet.formula) >= sheet.formula.ordered_weight()
    and (sheet.makes_order() or fits_in(sheet.formula, sheet.basis))
}

// The settled dough, apart from what a weight for "all of it" has over its row's total.
fn counted_dough(sheet: Sheet, settled: Sheet, unrounded: Unrounded) -> Int {
  spec scale = sheet.rows[0].scale
  proved require sheet.is_as_asked(scale) and settled.is_worked_out(scale, unrounded)
  proved require settled.formula == sheet.formula and settled.basis == sheet.basis
  claim result == counted_dough_of(sheet.formula, scale, unrounded, sheet.rows.size, sheet.basis)

  var dough = 0
  for at, row in settled.rows {
    invariant dough == counted_dough_of(sheet.formula, scale, unrounded, at, sheet.basis)

    is_all_in = row.ingredient.all_in_weight() > 0
    dough += if is_all_in { min(row.total, sheet.rows[at].total) } else { row.total }
  }

  dough
}

// The unrounded total counts too. Otherwise twelve eggs would be stretched over the flour for
// twelve and a half.
fn runs_out(row: Row, on_hand: Weight) -> Bool {
  claim result or row.total + row.kept <= on_hand
  claim result == (row.asked + row.kept > on_hand / row.step() * row.step())

  max(row.asked, row.total) + row.kept > on_hand.round_down(row.step())
}

// A batch may be out of reach because the percentages need a negative addition at every size. That
// is the cause to name, and a kilogram of flour shows it in figures that are easy to read.
fn explain_reach(most: Sheet, scale: Scale, unrounded: Unrounded) -> Sheet fails NoBatch {
  claim if succeeds {
    result.formula == most.formula
      and result.basis > 0
      and result.negative_row() is not none
      and result.is_settled(unrounded)
      and result.is_worked_out(scale, unrounded)
  }

  claim if fails cause { cause == :out_of_reach }

  sample = Sheet.at(most.formula, scale, kilogram).settled(unrounded)
  if most.settled(unrounded).negative_row() is none or sample.negative_row() is none {
    fail :out_of_reach
  }

  sample
}

fn outweighs(row: Row, flour: Weight) -> Bool {
  claim result == has_weight_over(row.ingredient, 10 * flour)

  limit = share_of(flour, max_share)
  row.ingredient.amounts().any(amount => amount.fixed() is some(weight) and weight > limit)
}
