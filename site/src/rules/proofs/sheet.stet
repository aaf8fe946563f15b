part of sheet

proof fn own_rows_bring(rows: [Row], ingredients: [Ingredient], scale: Scale, basis: Weight) {
  require rows.size == ingredients.size
  require every at, row in rows {
    row.ingredient == ingredients[at]
      and row.scale == scale
      and row.asked == own_asked(row.ingredient, basis)
  }

  claim rows.sum(row => row.flour) == flour_weighed(ingredients, scale, basis)
  claim rows.sum(row => row.water) == water_weighed(ingredients, scale, basis)

  if rows.size > 0 {
    own_rows_bring(rows[..rows.size - 1], ingredients[..rows.size - 1], scale, basis)
  }
}

pub proof fn keeps_as_specified(sheet: Sheet, scale: Scale, at: Size) {
  require at < sheet.rows.size and every row in sheet.rows { row.scale == scale }
  claim sheet.rows[at].kept == kept_of(sheet.formula, scale, at, sheet.basis)

  spec (row, starter) = (sheet.rows[at], starter_weight(sheet.rows, sheet.formula))
  if sheet.formula.final_stage() > 0 {
    starter_adds_up(sheet.rows, sheet.formula.ingredients, scale, sheet.basis)
  }

  if starter > 0 {
    is_ceiling(row.kept, row.step(), row.stages[0] * sheet.formula.kept_back, starter)
  }
}

proof fn starter_adds_up(rows: [Row], ingredients: [Ingredient], scale: Scale, basis: Weight) {
  require rows.size == ingredients.size
  require every at, row in rows { row.stages[0] == starter_part(ingredients[at], scale, basis) }
  claim rows.sum(row => row.stages[0]) == starter_of(ingredients, scale, basis)

  if rows.size > 0 {
    starter_adds_up(rows[..rows.size - 1], ingredients[..rows.size - 1], scale, basis)
  }
}

proof fn is_ceiling(kept: Int, step: Int, part: Int, starter: Int) {
  require step > 0
    and starter > 0
    and kept % step == 0
    and (kept - step) * starter < part <= kept * starter
  claim kept == part.ceil_div(starter * step) * step
}

proof fn parts_add_up(rows: [Row], starter: Int, kept_back: Weight) {
  require starter > 0
  require every row in rows {
    row.stages[0] >= 0 and keeps_its_part(row, starter, kept_back)
  }

  spec kept = rows.sum(row => row.kept)
  spec steps = rows.sum(row => if row.stages[0] > 0 { row.step() } else { 0 })
  claim (kept - steps) * starter <= rows.sum(row => row.stages[0]) * kept_back <= kept * starter

  if rows.size > 0 { parts_add_up(rows[..rows.size - 1], starter, kept_back) }
}

spec fn Sheet.settles_to(self, row: Row, at: Int, unrounded: Unrounded) -> Bool {
  require 0 <= at < @rows.size and unrounded.is_negative.size == @rows.size

  before = @rows[at]
  if not @adds_none(at, unrounded) { return row == before }
  row.is_without_final(before)
    and row.asked == row.total
    and row.total == before.total - before.in_final()
}

// All that a settled sheet has to show of one row.
spec fn Sheet.is_sound_as(self, row: Row, at: Int, unrounded: Unrounded) -> Bool {
  require 0 <= at < @rows.size and unrounded.is_negative.size == @rows.size

  before = @rows[at]
  (row.ingredient, row.scale, row.kept) == (before.ingredient, before.scale, before.kept)
    and row.stages.size == before.stages.size
    and (row.stages.size == 1 or row.stages[0] == before.stages[0])
    and has_stages_as_typed(row, @basis)
    and (unrounded.is_negative[at] or every weight in row.stages { weight >= 0 })
    and (at > 0 or not @takes_no_flour(unrounded) or row.in_final() == 0)
    and (before.asked != asked_of(@formula, row.scale, at, @basis)
      or row.asked == settled_asked(@formula, row.scale, unrounded, at, @basis))
}

proof fn settles_soundly(sheet: Sheet, row: Row, at: Size, unrounded: Unrounded) {
  require at < sheet.rows.size and unrounded.is_negative.size == sheet.rows.size
  require sheet.settles_to(row, at, unrounded)
  claim sheet.is_sound_as(row, at, unrounded)

  spec before = sheet.rows[at]
  prove has_stages_as_typed(before, sheet.basis)
    and before.ingredient == sheet.formula.ingredients[at]
  prove every stage in 0..before.stages.size - 1 { row.stages[stage] == before.stages[stage] }
  prove row.in_final() == if sheet.adds_none(at, unrounded) { 0 } else { before.in_final() }
}

proof fn keeps_its_starter(before: [Row], rows: [Row], formula: Formula) {
  require rows.size == before.size
  require every at, row in rows {
    formula.final_stage() == 0 or row.stages[0] == before[at].stages[0]
  }

  claim starter_weight(rows, formula) == starter_weight(before, formula)

  if rows.size > 0 {
    keeps_its_starter(before[..rows.size - 1], rows[..rows.size - 1], formula)
  }
}
