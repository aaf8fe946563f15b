// What is in the bowl at each stage, counting the earlier stages that go into it.
import ./formula { Formula }
import ./row { Row }
import ./sheet { Dough, Sheet }

// How much of one ingredient a stage holds, given how much each adds. The final mix holds all of
// it. Any other holds its own, and the stage before unless that skips to the final mix.
pub spec fn held_in(stage: Int, added: [Int], formula: Formula) -> Int {
  require 0 <= stage < added.size and added.size == formula.stages.size

  if stage == formula.final_stage() { return added.sum() }
  has_earlier = stage > 0 and not formula.stages[stage - 1].skips_to_final
  added[stage] + if has_earlier { held_in(stage - 1, added, formula) } else { 0 }
}

fn carry_forward(added: [Int], formula: Formula) -> List<Int> {
  require added.size == formula.stages.size
  claim result.size == added.size and result[formula.final_stage()] == added.sum()
  claim every stage in 0..added.size { result[stage] == held_in(stage, added, formula) }

  var held = added.list()
  for stage in 0..formula.final_stage() {
    invariant held.size == added.size and held[stage..].sum() == added.sum()
    invariant every at in 0..formula.final_stage() {
      held[at] == if at <= stage { held_in(at, added, formula) } else { added[at] }
    }

    held[formula.goes_into(stage)] += held[stage]
  }

  held
}

// How much of one ingredient a stage holds once it's mixed, apart from any that is kept back.
pub fn held_after(sheet: Sheet, stage: Size, row: Size) -> Int {
  require stage < sheet.formula.stages.size and row < sheet.rows.size
  claim result == held_in(stage, sheet.rows[row].stages, sheet.formula)

  carry_forward(sheet.rows[row].stages, sheet.formula)[stage]
}

// What a stage comes to once it's mixed, apart from any starter that is kept back.
pub fn dough_after(sheet: Sheet, stage: Size) -> Dough {
  require stage < sheet.formula.stages.size

  // The starter's flour passes through every later bowl, and still counts once in the end.
  claim if stage == sheet.formula.final_stage() { result == sheet.dough() }
  claim is_held_in(stage, result, sheet.rows, sheet.formula)

  var dough = Dough { weight: 0, flour: 0, water: 0 }
  for at, row in sheet.rows {
    invariant if stage == sheet.formula.final_stage() {
      dough.weight == sheet.rows[..at].sum(it => it.total)
        and dough.flour == sheet.rows[..at].sum(it => it.flour)
        and dough.water == sheet.rows[..at].sum(it => it.water)
    }

    invariant is_held_in(stage, dough, sheet.rows[..at], sheet.formula)

    held = carry_forward(row.stages, sheet.formula)[stage]
    dough.weight += held
    dough.flour += held * row.ingredient.flour_content()
    dough.water += held * row.ingredient.water_content()
  }

  dough
}

// `dough` is the weight, the flour and the water of what these rows have put in a stage's bowl.
spec fn is_held_in(stage: Size, dough: Dough, rows: [Row], formula: Formula) -> Bool {
  require stage < formula.stages.size
  require every row in rows { row.stages.size == formula.stages.size }

  dough.weight == rows.sum(row => held_in(stage, row.stages, formula))
    and dough.flour
      == rows.sum(row => held_in(stage, row.stages, formula) * row.ingredient.flour_content())
    and dough.water
      == rows.sum(row => held_in(stage, row.stages, formula) * row.ingredient.water_content())
}

// The stages that are mixed into this one.
pub fn sources(formula: Formula, stage: Size) -> List<Size> {
  claim every earlier: Size { result.has(earlier) == is_source(formula, earlier, stage) }
  claim every at, earlier in result { not result[..at].has(earlier) }

  var found = List<Size>()
  for earlier in 0..min(stage, formula.final_stage()) {
    invariant every it: Size {
      found.has(it) == (it < earlier and is_source(formula, it, stage))
    }

    if formula.goes_into(earlier) == stage { found.push(earlier) }
  }

  found
}

pub spec fn is_source(formula: Formula, earlier: Size, stage: Size) -> Bool {
  earlier < formula.final_stage() and formula.goes_into(earlier) == stage
}

// The flour that goes through a stage before the final mix, in micrograms.
pub fn flour_before_final(sheet: Sheet) -> Int {
  sources(sheet.formula, sheet.formula.final_stage()).sum(stage => dough_after(sheet, stage).flour)
}
