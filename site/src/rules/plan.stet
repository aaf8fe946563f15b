// The gate between a worked-out sheet and the scale.
import ./sheet { Sheet }
import ./specs/exact { exact_final }
import ./unrounded { Unrounded, shortages }

// A sheet that can be weighed out. Weighing cards are made from nothing else.
pub type Plan { pub readonly sheet: Sheet }
  // No stage ever has to take an ingredient away.
  claim every row in @sheet.rows {
    every weight in row.stages { weight >= 0 }
  }

// The typed figures need a negative addition of this row, both for just the batch and at this size.
// Those two can only differ where grams stand beside percentages.
spec fn is_short(sheet: Sheet, unrounded: Unrounded, row: Int) -> Bool {
  require 0 <= row < sheet.rows.size

  unrounded.is_negative.get(row) == true and exact_final(sheet.formula, row, sheet.basis) < 0
}

pub type Refusal =
  | negative(row: Size)
  | negative_unrounded(row: Size)  // The figures need it, though the rounded weights hide that.
  | nothing_to_keep                // Some starter is to be kept back, but it's empty.

pub fn Plan.of(sheet: Sheet) -> Plan fails Refusal {
  spec is_negative = any row in sheet.rows {
    any weight in row.stages { weight < 0 }
  }

  spec has_short_row = any row in 0..sheet.rows.size {
    is_short(sheet, Unrounded.of(sheet.formula), row)
  }

  claim fails == (is_negative or has_short_row or has_nothing_to_keep(sheet))
  claim if succeeds { result.sheet == sheet }

  // The ingredient that is blamed really would have to be taken away.
  claim if fails :negative(row) {
    any weight in sheet.rows[row].stages { weight < 0 }
  }

  claim if fails :negative_unrounded(row) {
    row < sheet.rows.size and is_short(sheet, Unrounded.of(sheet.formula), row)
  }

  if sheet.negative_row() is some(row) { fail :negative(row) }
  if short_row(sheet, Unrounded.of(sheet.formula)) is some(row) { fail :negative_unrounded(row) }
  if has_nothing_to_keep(sheet) { fail :nothing_to_keep }
  Plan { sheet }
}

fn short_row(sheet: Sheet, unrounded: Unrounded) -> Size? {
  require unrounded.is_negative.size == sheet.rows.size
  claim if result is some(row) {
    row < sheet.rows.size and is_short(sheet, unrounded, row)
  } else {
    every row in 0..sheet.rows.size { not is_short(sheet, unrounded, row) }
  }

  for row, shortage in shortages(sheet.formula, sheet.basis) {
    if shortage > 0 and unrounded.is_negative[row] { return row }
  }

  none
}

fn has_nothing_to_keep(sheet: Sheet) -> Bool {
  sheet.formula.final_stage() > 0
    and sheet.formula.kept_back > 0
    and sheet.rows.all(row => row.stages[0] == 0)
}
