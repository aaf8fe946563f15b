// What is in the bowl at each stage, counting the earlier stages that go into it.
import ./formula { Formula }
import ./row { Row }
import ./sheet { Dough, Sheet }

// How much of one ingredient each stage holds, given how much each adds.
fn carry_forward(added: [Int], formula: Formula) -> List<Int> {
  require added.size == formula.stages.size
  claim result.size == added.size and result[formula.final_stage()] == added.sum()

  var held = added.list()
  for stage in 0..formula.final_stage() {
    invariant held.size == added.size and held[stage..].sum() == added.sum()

    held[formula.goes_into(stage)] += held[stage]
  }

  held
}

// What a stage comes to once it's mixed, apart from any starter that is kept back.
pub fn dough_after(sheet: Sheet, stage: Size) -> Dough {
  require stage < sheet.formula.stages.size

  // The starter's flour passes through every later bowl, and still counts once in the end.
  claim if stage == sheet.formula.final_stage() { result == sheet.dough() }

  var dough = Dough { weight: 0, flour: 0, water: 0 }
  for at, row in sheet.rows {
    invariant if stage == sheet.formula.final_stage() {
      dough.weight == sheet.rows[..at].sum(it => it.total)
        and dough.flour == sheet.rows[..at].sum(it => it.flour)
        and dough.water == sheet.rows[..at].sum(it => it.water)
    }

    held = carry_forward(row.stages, sheet.formula)[stage]
    dough.weight += held
    dough.flour += held * row.ingredient.flour_content()
    dough.water += held * row.ingredient.water_content()
  }

  dough
}

// The stages that are mixed into this one.
pub fn sources(formula: Formula, stage: Size) -> List<Size> {
  var found = List<Size>()
  for earlier in 0..min(stage, formula.final_stage()) {
    if formula.goes_into(earlier) == stage { found.push(earlier) }
  }

  found
}

// The flour that goes through a stage before the final mix, in micrograms.
pub fn flour_before_final(sheet: Sheet) -> Int {
  sources(sheet.formula, sheet.formula.final_stage()).sum(stage => dough_after(sheet, stage).flour)
}
