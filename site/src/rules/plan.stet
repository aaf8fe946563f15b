// The gate between a worked-out sheet and the scale.
import ./sheet { Sheet }

// A sheet that can be weighed out. Weighing cards are made from nothing else.
pub type Plan { pub readonly sheet: Sheet }
  // No stage ever has to take an ingredient away.
  claim every row in @sheet.rows {
    every weight in row.stages { weight >= 0 }
  }

pub type Refusal =
  | negative(row: Size)
  | nothing_to_keep  // Some starter is to be kept back, but it's empty.

pub fn Plan.of(sheet: Sheet) -> Plan fails Refusal {
  spec is_negative = any row in sheet.rows {
    any weight in row.stages { weight < 0 }
  }

  claim fails == (is_negative or has_nothing_to_keep(sheet))
  claim if succeeds { result.sheet == sheet }

  // The ingredient that is blamed really would have to be taken away.
  claim if fails :negative(row) {
    any weight in sheet.rows[row].stages { weight < 0 }
  }

  if sheet.negative_row() is some(row) { fail :negative(row) }
  if has_nothing_to_keep(sheet) { fail :nothing_to_keep }
  Plan { sheet }
}

fn has_nothing_to_keep(sheet: Sheet) -> Bool {
  sheet.formula.final_stage() > 0
    and sheet.formula.kept_back > 0
    and sheet.rows.all(row => row.stages[0] == 0)
}
