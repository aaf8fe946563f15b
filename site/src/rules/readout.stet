// What each cell of the grid reads.
import ./entries { Column, typed_hydration, typed_in }
import ./figures { Unit, exact_percentage, grams, percentage, plural }
import ./formula { Amount, Formula, Ingredient }
import ./sheet { Sheet }
import ./units { Step, as_share, pure }

// One ingredient in one column, as a percentage and as a weight.
pub data Readout {
  share: Text = "",
  weight: Text = "",
  // Which of the two was typed, if either.
  typed: Unit? = none,
  // What was typed, if rounding has moved the figure visibly.
  asked: Text = "",
  // The weight in eggs or the like.
  count: Text = "",
  is_negative: Bool = false,
}

// With no sheet, only what was typed can be shown.
pub fn readout(formula: Formula, shown: Sheet?, row: Size, column: Column) -> Readout {
  typed = typed_in(formula, row, column)
  sheet = shown else return as_typed(typed)

  line = sheet.rows[row]
  weight = if column is :stage(stage) { line.stages[stage] } else { line.total }
  if weight == 0 and column != :total and is_nothing(typed) { return Readout {} }

  share = share_of_flour(weight * pure, sheet)
  Readout {
    share: percentage(share),
    weight: grams(weight),
    typed: as_typed(typed).typed,
    asked: asked_note(line.ingredient, typed, share, weight),
    count: count_of(line.ingredient, weight, line.step()),
    is_negative: weight < 0,
  }
}

// Percentages are always of the flour that is really weighed, and so they follow any rounding.
pub fn share_of_flour(micrograms: Int, sheet: Sheet) -> Int {
  as_share(micrograms, sheet.dough().flour) else 0
}

// The hydration that was typed, if rounding has moved the whole dough's visibly.
pub fn hydration_note(sheet: Sheet) -> Text {
  (_, asked) = typed_hydration(sheet.formula) else return ""
  dough = sheet.dough()
  share = as_share(dough.water, dough.flour) else return ""
  if percentage(share) == percentage(asked) { "" } else { "asked {percentage(asked)}" }
}

// Returns "3 eggs", or nothing if this isn't counted out or the weight isn't a whole number of
// them.
pub fn count_of(ingredient: Ingredient, weight: Int, each: Step) -> Text {
  noun = ingredient.noun() else return ""
  if weight <= 0 or weight % each != 0 { return "" }
  (weight / each).with_noun(noun, plural(noun))
}

fn is_nothing(typed: Amount?) -> Bool { typed is none | some(:weight(0)) | some(:share(0)) }

fn as_typed(typed: Amount?) -> Readout {
  match typed {
    some(:weight(weight)) if weight > 0 => Readout { weight: grams(weight), typed: :grams }
    some(:share(share)) if share > 0 => Readout {
      share: exact_percentage(share),
      typed: :percentage,
    }
    else => Readout {}
  }
}

// A gram either way isn't worth a note, but part of an egg is, and so is a fiftieth of anything.
fn asked_note(ingredient: Ingredient, typed: Amount?, share: Int, weight: Int) -> Text {
  match typed {
    some(:weight(asked)) if asked != weight => "asked {grams(asked)}"
    some(:share(asked)) if percentage(share) != percentage(asked) => {
      is_notable = ingredient.noun() is not none or (share - asked).abs() * 50 > asked
      if is_notable { "asked {percentage(asked)}" } else { "" }
    }
    else => ""
  }
}
