// The weighing cards, with one for each load of each stage, in the order that they are mixed.
import ./cuts { Cut, cut_loads, is_covered, lots_made }
import ./evenness { Uneven, are_due, warnings_for }
import ./figures { grams, pieces_of }
import ./formula { Formula }
import ./loads { Item, Line, Loads, MixerTooSmall, are_whole, due_in, is_in_steps, item_weight }
import ./mixes { dough_after }
import ./plan { Plan }
import ./readout { count_of }
import ./row { Row }
import ./sheet { Sheet }
import ./units { Weight }

part proofs/cards

pub data CardLine { item: Item, name: Text, weight: Int, note: Text }

// What becomes of a load once it's mixed.
pub type Next = words(Text) | cut(Cut)

pub data Card {
  stage: Size,
  // This counts from 1.
  load: Int,
  loads: Size,
  lines: List<CardLine>,
  weight: Int,
  next: Next,
  // An earlier stage's loads are put together, so only a final load has any.
  warnings: List<Uneven>,
}

// A stage with nothing in it has no card.
pub fn cards_for(plan: Plan, mixer: Weight) -> List<Card> fails MixerTooSmall {
  claim if succeeds {
    every card in result { card.weight <= mixer and is_fit_to_weigh(card, plan.sheet) }
  }

  // Nothing is missing, and nothing is extra: a stage's cards have just what is due of each thing.
  claim if succeeds {
    every stage in 0..plan.sheet.formula.stages.size {
      every item: Item {
        on_cards(item, stage, result) == due_in(stage, item, plan.sheet)
      }
    }
  }

  // No card has her cut dough that she doesn't have.
  claim if succeeds { cut_only_what_is_there(result, plan.sheet) }

  // A final load that's over a third from its share of anything says so, and no other card does.
  claim if succeeds {
    every card in result { warns_as_due(card, plan.sheet) }
  }

  var cards = List<Card>()
  for stage in 0..plan.sheet.formula.stages.size {
    invariant stage > plan.sheet.formula.final_stage() or are_early(cards, plan.sheet)
    invariant every card in cards { card.stage < stage }
    invariant every done in 0..stage {
      every item: Item {
        on_cards(item, done, cards) == due_in(done, item, plan.sheet)
      }
    }

    cards.append(stage_cards(plan.sheet, stage, Loads.of(plan, stage, mixer)))
  }

  cards
}

spec fn warns_as_due(card: Card, sheet: Sheet) -> Bool {
  if card.stage != sheet.formula.final_stage() { return card.warnings.is_empty() }
  are_due(card.warnings, card.lines, sheet)
}

// The cards up to any load never cut more than the final loads so far, less their part of the loss.
spec fn cut_only_what_is_there(cards: [Card], sheet: Sheet) -> Bool {
  all = in_final(cards, sheet)
  every load: Size {
    is_covered(cut_by(load, cards), mixed_by(load, cards, sheet), all, sheet.lost_in_bowl())
  }
}

spec fn cut_by(load: Int, cards: [Card]) -> Int {
  cards.sum(card => if card.load <= load { weight_to_cut(card.next) } else { 0 })
}

spec fn weight_to_cut(next: Next) -> Int {
  if next is :cut(cut) { cut.lots.sum(lot => lot.count * lot.each) } else { 0 }
}

spec fn in_final(cards: [Card], sheet: Sheet) -> Int {
  cards.sum(card => if card.stage == sheet.formula.final_stage() { card.weight } else { 0 })
}

spec fn mixed_by(load: Int, cards: [Card], sheet: Sheet) -> Int {
  final = sheet.formula.final_stage()
  cards.sum(card => if card.stage == final and card.load <= load { card.weight } else { 0 })
}

// The lines come to the weight that's in the bowl, and each has the right name and some weight.
spec fn is_fit_to_weigh(card: Card, sheet: Sheet) -> Bool {
  card.stage < sheet.formula.stages.size
    and card.lines.sum(line => line.weight) == card.weight
    and every line in card.lines { is_weighable(line, sheet, card.load == card.loads) }
}

// A line is in whole steps of its scale, or is a count of eggs. Only the last load's may be
// neither, if it says that it takes what's left of an earlier stage or of beaten eggs.
spec fn is_weighable(line: CardLine, sheet: Sheet, is_last: Bool) -> Bool {
  if line.weight <= 0 or line.name != name_of(line.item, sheet.formula) { return false }

  :ingredient(at) = line.item
    else return line.weight % sheet.rows[0].scale.step == 0
      or (is_last and (line.note == "the rest" or line.note == "all of it"))

  row = sheet.rows[at]
  line.weight % row.ingredient.scale_step(row.scale) == 0
    or (row.ingredient.weighing is :whole_units(_, _)
      and ((is_last and line.note == "beaten, the rest")
        or (line.weight % row.step() == 0
          and line.note == count_of(row.ingredient, line.weight, row.step()))))
}

spec fn name_of(item: Item, formula: Formula) -> Text? {
  match item {
    :earlier_stage(stage) => formula.stages.get(stage)?.name
    :ingredient(row) => formula.ingredients.get(row)?.name
  }
}

spec fn on_cards(item: Item, stage: Int, cards: [Card]) -> Int {
  cards.sum(card => if card.stage == stage { on_lines(item, card.lines) } else { 0 })
}

spec fn on_lines(item: Item, lines: [CardLine]) -> Int {
  lines.sum(line => if line.item == item { line.weight } else { 0 })
}

fn stage_cards(sheet: Sheet, stage: Size, loads: Loads) -> List<Card> {
  require stage < sheet.formula.stages.size
  proved require every line in loads.lines { is_in_steps(line.addition, sheet) }
  claim every card in result {
    card.stage == stage and card.weight <= loads.capacity and is_fit_to_weigh(card, sheet)
  }

  claim every item: Item {
    on_cards(item, stage, result) == item_weight(item, loads.lines)
  }

  claim every card in result { warns_as_due(card, sheet) }
  claim cut_only_what_is_there(result, sheet)
  claim stage == sheet.formula.final_stage() or are_early(result, sheet)

  weights = List.filled_by(loads.count, load => Size(loads.weight_of(load)))
  steps = next_steps(sheet, stage, weights)
  var cards = List<Card>()
  for load in 0..loads.count {
    invariant if stage == sheet.formula.final_stage() {
      follow(cards, steps[..load], weights[..load], sheet)
    } else {
      are_early(cards, sheet)
    }

    invariant every item: Item {
      on_cards(item, stage, cards) == dealt(item, load, loads.lines)
    }

    card = card_for(sheet, stage, loads, load, steps[load])
    prove every item: Item {
      dealt(item, load + 1, loads.lines)
        == dealt(item, load, loads.lines) + on_lines(item, card.lines)
    } by {
      deals_one_more(item, load, loads.lines)
    }

    if not card.lines.is_empty() { cards.push(card) }
  }

  cards
}

fn card_for(sheet: Sheet, stage: Size, loads: Loads, load: Size, next: Next) -> Card {
  require load < loads.count and stage < sheet.formula.stages.size
  proved require every line in loads.lines { is_in_steps(line.addition, sheet) }
  claim result.weight <= loads.capacity and result.stage == stage
  claim (result.load, result.weight, result.next) == (load + 1, loads.weight_of(load), next)
  claim is_fit_to_weigh(result, sheet)
  claim warns_as_due(result, sheet)
  claim every item: Item {
    on_lines(item, result.lines) == in_load(item, load, loads.lines)
  }

  var lines = List<CardLine>()
  for at, line in loads.lines {
    invariant every it in lines { is_weighable(it, sheet, load + 1 == loads.count) }
    invariant lines.sum(it => it.weight) == loads.lines[..at].sum(it => it.parts[load])
    invariant every item: Item {
      on_lines(item, lines) == in_load(item, load, loads.lines[..at])
    }

    if line.parts[load] > 0 { lines.push(card_line(sheet, line, load)) }
  }

  warnings = if stage == sheet.formula.final_stage() { warnings_for(lines, sheet) } else { [] }
  weight = loads.weight_of(load)
  Card { stage, load: load + 1, loads: loads.count, lines, weight, next, warnings }
}

fn card_line(sheet: Sheet, line: Line, load: Size) -> CardLine {
  claim result.item == line.addition.item and result.weight == line.parts[load]
  claim if result.weight > 0 and is_in_steps(line.addition, sheet) {
    is_weighable(result, sheet, load == line.parts.size - 1)
  }

  (item, weight) = (line.addition.item, line.parts[load])
  match item {
    :earlier_stage(source) => {
      is_last = load == line.parts.size - 1
      is_all = load == 0 and (source > 0 or sheet.kept_back() == 0)
      note = if not is_last { "" } else if is_all { "all of it" } else { "the rest" }
      CardLine { item, name: sheet.formula.stages[source].name, weight, note }
    }
    :ingredient(at) => {
      row = sheet.rows[at]
      CardLine {
        item,
        name: row.ingredient.name,
        weight,
        note: how_to_weigh(row, line.parts, load),
      }
    }
  }
}

fn how_to_weigh(row: Row, parts: [Int], load: Size) -> Text {
  match row.ingredient.weighing {
    :main_scale => ""
    :fine_scale => "fine scale"
    :whole_units(_, _) if are_whole(parts, row.step()) =>
      count_of(row.ingredient, parts[load], row.step())
    :whole_units(_, _) => if load == parts.size - 1 { "beaten, the rest" } else { "beaten" }
  }
}

// A final mix of several loads is cut as each is mixed. Any other stage is dealt with as a whole.
fn next_steps(sheet: Sheet, stage: Size, loads: [Size]) -> List<Next> {
  claim result.size == loads.size
  claim stage == sheet.formula.final_stage() or every next in result { next is :words(_) }
  claim every mixed in 0..=loads.size {
    is_covered(
      result[..mixed].sum(weight_to_cut),
      loads[..mixed].sum(),
      loads.sum(),
      sheet.lost_in_bowl(),
    )
  }

  if stage == sheet.formula.final_stage() and loads.size > 1 {
    return cut_loads(lots_made(sheet), loads, sheet.lost_in_bowl()).map(it => :cut(it))
  }

  List.filled(loads.size, :words(next_for_stage(sheet, stage, loads.size)))
}

fn next_for_stage(sheet: Sheet, stage: Size, loads: Size) -> Text {
  formula = sheet.formula
  if stage == formula.final_stage() {
    [only] = sheet.portions() else return "Divide as the Dividing card says."
    return "Divide into {pieces_of(only.made(), only.product.each)}."
  }

  opening = if loads > 1 { "Put the {loads} loads together. " } else { "" }
  kept = sheet.kept_back()
  keeping = if stage == 0 and kept > 0 { "Keep back {grams(kept)} g. " } else { "" }
  target = formula.stages[formula.goes_into(stage)].name
  "{opening}{keeping}{grams(dough_after(sheet, stage).weight)} g goes into {target}."
}

spec fn in_load(item: Item, load: Int, lines: [Line]) -> Int {
  lines.sum(line => if line.addition.item == item { line.parts.get(load) else 0 } else { 0 })
}
