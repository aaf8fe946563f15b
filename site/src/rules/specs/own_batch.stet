// Ties "what the order takes" to the batch that the order sets when nothing is scarce. This is only
// for the claims.
import ../formula { Formula, Scale }
import ../sheet { Sheet, keeps_as_specified }
import ../sizing { covered_order, size_batch }
import ../unrounded { Unrounded, percentages_are_negative_at_any_size }
import ../units { Weight, pure }
import ./batch_size { covers }
import ./exact { exact_final, is_in_percentages, size_makes_no_difference }
import ./rounded { kept_of, settled_asked }

// In a formula of percentages, having what the order's own batch weighs makes the whole order.
pub proof fn what_it_weighs_is_enough(formula: Formula, scale: Scale, row: Size, on_hand: Weight) {
  require formula.has_products() and formula.ingredients.all(is_in_percentages)
  require formula.batch == :scarce(row, on_hand)

  spec ordered = Formula { ..formula, batch: :order }
  claim if size_batch(ordered, scale) returns own
      and own.negative_row() is none
      and own.rows[row].total + own.rows[row].kept <= on_hand {
    if covered_order(formula, scale) returns found {
      found is some(sheet) and sheet.basis == own.basis
    }
  }

  if size_batch(ordered, scale) returns own {
    weigh_the_same(own, Sheet.at(formula, scale, own.basis).settled(Unrounded.of(formula)), scale)
  }
}

// Percentages of the same flour weigh the same, whatever set the batch.
proof fn weigh_the_same(a: Sheet, b: Sheet, scale: Scale) {
  require a.formula.ingredients == b.formula.ingredients
    and a.formula.kept_back == b.formula.kept_back
  require a.formula.ingredients.all(is_in_percentages) and a.basis == b.basis
  require a.is_worked_out(scale, Unrounded.of(a.formula))
  require b.is_worked_out(scale, Unrounded.of(b.formula))
  claim every at, row in a.rows {
    row.total == b.rows[at].total and row.kept == b.rows[at].kept
  }

  claim a.rows.sum(row => row.total) == b.rows.sum(row => row.total)

  prove every at in 0..a.rows.size { a.rows[at].total == b.rows[at].total } by {
    settle_alike(a.formula, b.formula, scale, at, a.basis)
  }

  prove every at in 0..a.rows.size { a.rows[at].kept == b.rows[at].kept } by {
    keeps_as_specified(a, scale, at)
    keeps_as_specified(b, scale, at)
  }
}

proof fn settle_alike(a: Formula, b: Formula, scale: Scale, row: Size, flour: Int) {
  require a.ingredients == b.ingredients and a.ingredients.all(is_in_percentages)
  require row < a.ingredients.size
  claim settled_asked(a, scale, Unrounded.of(a), row, flour)
    == settled_asked(b, scale, Unrounded.of(b), row, flour)

  goes_by_percentages(a, row)
  goes_by_percentages(b, row)
}

proof fn goes_by_percentages(formula: Formula, row: Size) {
  require formula.ingredients.all(is_in_percentages) and row < formula.ingredients.size

  spec unrounded = Unrounded.of(formula)
  claim unrounded.is_negative[row] == (exact_final(formula, row, 1) < 0)
  claim not unrounded.rests_on_weights
  claim unrounded.leaves_no_flour == (0 <= exact_final(formula, 0, 1) < pure)

  percentages_are_negative_at_any_size(formula, row, 1)
  size_makes_no_difference(formula, 0, 0)
  size_makes_no_difference(formula, 0, unrounded.flour)
}
