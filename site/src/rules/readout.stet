// What each cell of the grid reads, and each product's line in "Where it all goes".
import ./entries { Column, typed_hydration, typed_in }
import ./figures { Unit, count_and_weight, exact_percentage, grams, percentage, pieces_of, plural }
import ./figures { whole_grams }
import ./formula { Amount, Cell, Formula, Ingredient }
import ./mixes { dough_after, sources }
import ./order { Portion }
import ./sheet { Dough, Sheet }
import ./units { Step, as_share, has_no_share, is_share, pure }

// One ingredient in one column, as a percentage and as a weight.
pub data Readout {
  share: Text = "",
  weight: Text = "",
  // Which of the two was typed, if either.
  typed: Unit? = none,
  // What was typed, if rounding has moved the figure visibly.
  asked: Text = "",
  // The weight in eggs or the like.
  count: Text = "",
  is_negative: Bool = false,
}

// With no sheet, only what was typed can be shown.
pub fn readout(formula: Formula, shown: Sheet?, row: Size, column: Column) -> Readout {
  // Whatever was typed, a cell shows what is weighed and that weight's percentage. So rounding to
  // whole eggs moves the percentage. Only a stage that adds nothing may be blank.
  claim if shown is some(sheet) {
    weight = if column is :stage(stage) {
      sheet.rows[row].stages[stage]
    } else {
      sheet.rows[row].total
    }

    (result == Readout {} and weight == 0 and column != :total)
      or (result.weight == grams(weight)
        and shows_share(result.share, weight * pure, weighed_flour(sheet))
        and result.is_negative == (weight < 0))
  }

  typed = typed_in(formula, row, column)
  sheet = shown else return as_typed(typed)

  line = sheet.rows[row]
  weight = if column is :stage(stage) { line.stages[stage] } else { line.total }
  if weight == 0 and column != :total and is_nothing(typed) { return Readout {} }

  share = share_of_flour(weight * pure, sheet)
  is_all_in = column is :stage(at) and formula.all_in_cells().has(Cell { row, stage: at })
  Readout {
    share: percentage(share),
    weight: grams(weight),
    typed: as_typed(typed).typed,
    asked: if is_all_in { "" } else { asked_note(line.ingredient, typed, share, weight) },
    count: count_of(line.ingredient, weight, line.step()),
    is_negative: weight < 0,
  }
}

// Percentages are always of the flour that is really weighed, and so they follow any rounding.
pub fn share_of_flour(micrograms: Int, sheet: Sheet) -> Int {
  spec flour = weighed_flour(sheet)
  claim is_share(result, micrograms, flour) or (result == 0 and has_no_share(micrograms, flour))

  proof sum_same(
    sheet.rows,
    row => row.flour,
    row => row.stages.sum() * row.ingredient.flour_content(),
  )
  as_share(micrograms, sheet.dough().flour) else 0
}

// The flour in all that the stages weigh, in micrograms.
spec fn weighed_flour(sheet: Sheet) -> Int {
  sheet.rows.sum(row => row.stages.sum() * row.ingredient.flour_content())
}

spec fn shows_share(text: Str, part: Int, all: Int) -> Bool {
  has_no_share(part, all)
    or any share: Int { is_share(share, part, all) and text == percentage(share) }
}

// The rows at the foot of the grid.
pub table Total | label: Str       | hint: Str {
  carried       | "Earlier stages" | "carried in"
  dough         | "Dough"          | "once it's mixed"
  flour         | "All the flour"  | "each gram counted once"
  water         | "Hydration"      | "counting milk and eggs"
}

// A percentage and a weight, for a stage with the earlier ones mixed in, or for the whole dough.
pub fn foot_readout(total: Total, sheet: Sheet, column: Column) -> (Text, Text) {
  require bowl_of(column, sheet.formula) < sheet.formula.stages.size

  // The figures are those of what is weighed into that bowl, whatever hydration was typed.
  claim total == :carried
    or reads_as(result, total, dough_after(sheet, bowl_of(column, sheet.formula)), sheet)

  stage = bowl_of(column, sheet.formula)
  if total != :carried { return figures(total, dough_after(sheet, stage), sheet) }
  if column == :total { return ("", "") }

  weight = sources(sheet.formula, stage).sum(source => dough_after(sheet, source).weight)
  figures(:dough, Dough { weight, flour: 0, water: 0 }, sheet)
}

// The whole dough is what the final mix holds.
fn bowl_of(column: Column, formula: Formula) -> Size {
  if column is :stage(stage) { stage } else { formula.final_stage() }
}

// A stage's hydration is of its own flour, as bakers quote it.
fn figures(total: Total, dough: Dough, sheet: Sheet) -> (Text, Text) {
  claim reads_as(result, total, dough, sheet)

  if dough.weight == 0 { return ("", "") }

  match total {
    :carried | :dough =>
      (percentage(share_of_flour(dough.weight * pure, sheet)), grams(dough.weight))
    :flour => (percentage(share_of_flour(dough.flour, sheet)), whole_grams(dough.flour))
    :water => (as_share(dough.water, dough.flour).map(percentage) else "", whole_grams(dough.water))
  }
}

spec fn reads_as(texts: (Text, Text), total: Total, dough: Dough, sheet: Sheet) -> Bool {
  (share, weight) = texts
  if dough.weight == 0 { return share == "" and weight == "" }

  match total {
    :carried | :dough => shows_share(share, dough.weight * pure, weighed_flour(sheet))
      and weight == grams(dough.weight)
    :flour =>
      shows_share(share, dough.flour, weighed_flour(sheet)) and weight == whole_grams(dough.flour)
    :water => shows_share(share, dough.water, dough.flour) and weight == whole_grams(dough.water)
  }
}

// The hydration that was typed, if rounding has moved the whole dough's visibly.
pub fn hydration_note(sheet: Sheet) -> Text {
  (_, asked) = typed_hydration(sheet.formula) else return ""
  dough = sheet.dough()
  share = as_share(dough.water, dough.flour) else return ""
  if percentage(share) == percentage(asked) { "" } else { "asked {percentage(asked)}" }
}

// One of several products has no line if none of it is made.
pub fn account_label(portion: Portion, formula: Formula) -> Text? {
  (made, product) = (portion.made(), portion.product)
  if not formula.has_products() { return pieces_of(made, product.each) }
  if made == 0 { none } else { "{product.name}, {count_and_weight(made, product.each)}" }
}

// Returns "3 eggs", or nothing if this isn't counted out or the weight isn't a whole number of
// them.
pub fn count_of(ingredient: Ingredient, weight: Int, each: Step) -> Text {
  noun = ingredient.noun() else return ""
  if weight <= 0 or weight % each != 0 { return "" }
  (weight / each).with_noun(noun, plural(noun))
}

fn is_nothing(typed: Amount?) -> Bool { typed is none | some(:weight(0)) | some(:share(0)) }

fn as_typed(typed: Amount?) -> Readout {
  match typed {
    some(:weight(weight) | :counted(weight)) if weight > 0 => Readout {
      weight: grams(weight),
      typed: :grams,
    }
    some(:share(share)) if share > 0 => Readout {
      share: exact_percentage(share),
      typed: :percentage,
    }
    else => Readout {}
  }
}

// A gram either way isn't worth a note, but part of an egg is, and so is a fiftieth of anything.
fn asked_note(ingredient: Ingredient, typed: Amount?, share: Int, weight: Int) -> Text {
  match typed {
    some(:weight(asked) | :counted(asked)) if asked != weight => "asked {grams(asked)}"
    some(:share(asked)) if percentage(share) != percentage(asked) => {
      is_notable = ingredient.noun() is not none or (share - asked).abs() * 50 > asked
      if is_notable { "asked {percentage(asked)}" } else { "" }
    }
    else => ""
  }
}
