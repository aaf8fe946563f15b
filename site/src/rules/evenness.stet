// Finds what a final load has far too little or too much of. Loads are weighed in whole steps, so a
// few steps of yeast can't be shared out evenly, and each load is cut without the others.
import big { Integer }
import ./cards { CardLine }
import ./causes { listed }
import ./loads { Item }
import ./mixes { dough_after, held_after, held_in }
import ./row { Row }
import ./sheet { Sheet }

pub table Fault | words: Str {
  missing       | "no"
  too_little    | "too little"
  too_much      | "too much"
}

pub data Uneven { row: Size, fault: Fault }

pub fn warnings_for(lines: [CardLine], sheet: Sheet) -> List<Uneven> {
  claim are_due(result, lines, sheet)

  var warnings = List<Uneven>()
  for row in 0..sheet.rows.size {
    if fault_in(lines, row, sheet) is some(fault) { warnings.push(Uneven { row, fault }) }
  }

  warnings
}

fn fault_in(lines: [CardLine], row: Size, sheet: Sheet) -> Fault? {
  require row < sheet.rows.size
  claim every fault: Fault {
    (result == fault) == is_true_of(Uneven { row, fault }, lines, sheet)
  }

  (over, under) = held_exactly(lines, row, sheet)
  held = over.mul_int(sheet.dough().weight)
  share = under.mul_int(sheet.rows[row].total).mul_int(lines.sum(line => line.weight))
  if held.sub(share).abs().mul_int(3).compare(share) <= 0 { return none }

  if held.is_zero() { :missing } else if held.compare(share) < 0 { :too_little } else { :too_much }
}

// Each earlier stage brings a fraction, and five of those don't fit in an i128.
fn held_exactly(lines: [CardLine], row: Size, sheet: Sheet) -> (Integer, Integer) {
  require row < sheet.rows.size
  claim (result.0.value(), result.1.value()) == held_by(lines, row, sheet)

  var over = Integer.from_int(0), under = Integer.from_int(1)
  for at, line in lines {
    invariant (over.value(), under.value()) == held_by(lines[..at], row, sheet)

    if line.item is :earlier_stage(stage) {
      all = dough_after(sheet, stage).weight
      over =
        over.mul_int(all).add(under.mul_int(line.weight).mul_int(held_after(sheet, stage, row)))
      under = under.mul_int(all)
    } else if line.item == :ingredient(row) {
      over = over.add(under.mul_int(line.weight))
    }
  }

  (over, under)
}

// What the chef can do about a card's warnings. A single load is always even.
pub fn advice_for(warnings: [Uneven], sheet: Sheet) -> Text {
  rows = warnings.map(it => sheet.rows[it.row]).filter(row => row.scale != :tenth)
  for_fine_scale = rows.filter(suits_fine_scale).map(row => row.ingredient.name)

  var ways = List<Text>()
  if not for_fine_scale.is_empty() {
    ways.push("weigh {listed(for_fine_scale)} on the fine scale")
  }

  if rows.any(needs_finer_main_scale) { ways.push("use a finer main scale") }
  if ways.is_empty() { return "To even it out, make a batch that fits in one load." }

  "To even it out, {ways.join(" and ")}, or make a batch that fits in one load."
}

fn suits_fine_scale(row: Row) -> Bool {
  row.ingredient.weighing == :main_scale and row.in_final() > 0
}

// Beaten eggs and earlier stages can only go on the main scale.
fn needs_finer_main_scale(row: Row) -> Bool {
  not suits_fine_scale(row) and (row.ingredient.noun() is not none or row.in_final() < row.total)
}

// The warnings for a final load of these lines are just those that are due.
pub spec fn are_due(warnings: [Uneven], lines: [CardLine], sheet: Sheet) -> Bool {
  every warning: Uneven {
    warnings.has(warning) == (warning.row < sheet.rows.size and is_true_of(warning, lines, sheet))
  }
}

// A load's share is the whole dough's total, in proportion to the load's weight, and it may be a
// third off that. Both sides are multiplied out, so that nothing is rounded.
spec fn is_true_of(warning: Uneven, lines: [CardLine], sheet: Sheet) -> Bool {
  require warning.row < sheet.rows.size

  (over, under) = held_by(lines, warning.row, sheet)
  held = over * sheet.rows.sum(row => row.total)
  share = under * sheet.rows[warning.row].total * lines.sum(line => line.weight)
  3 * (held - share).abs() > share and match warning.fault {
    :missing => held == 0
    :too_little => held != 0 and held < share
    :too_much => held != 0 and held >= share
  }
}

// How much of a row these lines put in the bowl, as one number over another.
spec fn held_by(lines: [CardLine], row: Size, sheet: Sheet) -> (Int, Int) {
  require row < sheet.rows.size

  last = lines.last() else return (0, 1)
  (over, under) = held_by(lines[..lines.size - 1], row, sheet)
  (part, all) = part_in(last.item, row, sheet)
  (over * all + under * last.weight * part, under * all)
}

// How much of an item is that row's ingredient. An earlier stage is the same all through.
spec fn part_in(item: Item, row: Size, sheet: Sheet) -> (Int, Int) {
  require row < sheet.rows.size

  :earlier_stage(stage) = item else return (if item == :ingredient(row) { 1 } else { 0 }, 1)
  if stage >= sheet.formula.stages.size { return (0, 1) }

  (
    held_in(stage, sheet.rows[row].stages, sheet.formula),
    sheet.rows.sum(it => held_in(stage, it.stages, sheet.formula)),
  )
}
