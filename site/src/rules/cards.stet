// The weighing cards, with one for each load of each stage, in the order that they are mixed.
import ./figures { grams }
import ./loads { Line, Loads, MixerTooSmall }
import ./mixes { dough_after }
import ./plan { Plan }
import ./readout { count_of }
import ./row { Row }
import ./sheet { Sheet }
import ./units { Weight }

pub data CardLine { name: Text, weight: Int, note: Text }

pub data Card {
  stage: Size,
  // This counts from 1.
  load: Int,
  loads: Size,
  lines: List<CardLine>,
  weight: Int,
  // What becomes of the stage once it's mixed.
  next: Text,
}

// A stage with nothing in it has no card.
pub fn cards_for(plan: Plan, mixer: Weight) -> List<Card> fails MixerTooSmall {
  claim if succeeds {
    every card in result { card.weight <= mixer }
  }

  var cards = List<Card>()
  for stage in 0..plan.sheet.formula.stages.size {
    loads = Loads.of(plan, stage, mixer)
    for load in 0..loads.count {
      if loads.weight_of(load) > 0 { cards.push(card_for(plan.sheet, stage, loads, load)) }
    }
  }

  cards
}

fn card_for(sheet: Sheet, stage: Size, loads: Loads, load: Size) -> Card {
  require load < loads.count
  claim result.weight <= loads.capacity

  var lines = List<CardLine>()
  for line in loads.lines {
    if line.parts[load] > 0 { lines.push(card_line(sheet, line, load)) }
  }

  next = next_step(sheet, stage, loads.count)
  Card { stage, load: load + 1, loads: loads.count, lines, weight: loads.weight_of(load), next }
}

fn card_line(sheet: Sheet, line: Line, load: Size) -> CardLine {
  weight = line.parts[load]
  match line.addition.item {
    :earlier_stage(source) => {
      is_last = load == line.parts.size - 1
      is_all = load == 0 and (source > 0 or sheet.kept_back() == 0)
      note = if not is_last { "" } else if is_all { "all of it" } else { "the rest" }
      CardLine { name: sheet.formula.stages[source].name, weight, note }
    }
    :ingredient(at) => {
      row = sheet.rows[at]
      CardLine { name: row.ingredient.name, weight, note: how_to_weigh(row, weight) }
    }
  }
}

fn how_to_weigh(row: Row, weight: Int) -> Text {
  match row.ingredient.weighing {
    :main_scale => ""
    :fine_scale => "fine scale"
    :whole_units(_, _) if weight % row.step() != 0 => "beaten"
    :whole_units(_, _) => count_of(row.ingredient, weight, row.step())
  }
}

fn next_step(sheet: Sheet, stage: Size, loads: Size) -> Text {
  formula = sheet.formula
  opening = if loads > 1 { "Put the {loads} loads together. " } else { "" }
  if stage == formula.final_stage() {
    pieces = sheet.pieces().with_noun("piece", "pieces")
    return "{opening}Divide into {pieces} of {grams(formula.piece_weight)} g."
  }

  kept = sheet.kept_back()
  keeping = if stage == 0 and kept > 0 { "Keep back {grams(kept)} g. " } else { "" }
  target = formula.stages[formula.goes_into(stage)].name
  "{opening}{keeping}{grams(dough_after(sheet, stage).weight)} g goes into {target}."
}
