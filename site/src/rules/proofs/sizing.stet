part of sizing

proof fn keeps_to_its_size(sheet: Sheet, scale: Scale, unrounded: Unrounded, steps: Int) {
  require sheet.is_worked_out(scale, unrounded)
    and is_batch_size(sheet.formula, scale, unrounded, steps)
  require sheet.basis == steps * sheet.formula.ingredients[0].step(scale)
  claim keeps_to_batch(sheet)

  totals_add_up(sheet, scale, unrounded, sheet.rows.size)
  if sheet.formula.batch is :scarce(at, on_hand) {
    spec row = sheet.rows[at]
    keeps_as_specified(sheet, scale, at)
    prove row.asked <= on_hand / row.step() * row.step() - row.kept
    rounds_within(row.asked, on_hand / row.step() * row.step() - row.kept, row.step())
  }
}

proof fn totals_add_up(sheet: Sheet, scale: Scale, unrounded: Unrounded, rows: Size) {
  require rows <= sheet.rows.size

  spec dough = sheet.rows[..rows].sum(row => row.total)
  claim if sheet.is_as_asked(scale) { dough == dough_of(sheet.formula, scale, rows, sheet.basis) }
  claim if sheet.is_worked_out(scale, unrounded) {
    dough == settled_dough_of(sheet.formula, scale, unrounded, rows, sheet.basis)
  }

  if rows > 0 { totals_add_up(sheet, scale, unrounded, rows - 1) }
}
