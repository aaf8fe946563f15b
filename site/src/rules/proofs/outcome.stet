part of outcome

import ../unrounded { percentages_are_negative_at_any_size }
import ../units { Weight }

proof fn fit_at_every_size(formula: Formula, flour: Weight) {
  require flour > 0
  require every row, is_negative in Unrounded.of(formula).is_negative {
    not is_negative or exact_final(formula, row, flour) >= 0
  }

  claim if formula.ingredients.all(is_in_percentages) {
    every row in 0..formula.ingredients.size { exact_final(formula, row, 1) >= 0 }
  }

  if not formula.ingredients.all(is_in_percentages) { return }
  prove every row in 0..formula.ingredients.size { exact_final(formula, row, 1) >= 0 } by {
    // A row that's negative with a milligram of flour is negative with this much too.
    percentages_are_negative_at_any_size(formula, row, 1)
    percentages_are_negative_at_any_size(formula, row, flour)
  }
}
