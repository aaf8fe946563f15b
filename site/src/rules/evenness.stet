// Finds what a final load has far too little or too much of. Loads are weighed in whole steps, so a
// few steps of yeast can't be shared out evenly, and each load is cut without the others.
import ./cards { CardLine }
import ./loads { Item }
import ./mixes { held_in }
import ./sheet { Sheet }

pub table Fault | words: Str {
  missing       | "no"
  too_little    | "too little"
  too_much      | "too much"
}

pub data Uneven { row: Size, fault: Fault }

// The warnings for a final load of these lines are just those that are due.
pub spec fn are_due(warnings: [Uneven], lines: [CardLine], sheet: Sheet) -> Bool {
  every warning: Uneven {
    warnings.has(warning) == (warning.row < sheet.rows.size and is_true_of(warning, lines, sheet))
  }
}

// A load's share is the whole dough's total, in proportion to the load's weight, and it may be a
// third off that. Both sides are multiplied out, so that nothing is rounded.
spec fn is_true_of(warning: Uneven, lines: [CardLine], sheet: Sheet) -> Bool {
  require warning.row < sheet.rows.size

  (over, under) = held_by(lines, warning.row, sheet)
  held = over * sheet.rows.sum(row => row.total)
  share = under * sheet.rows[warning.row].total * lines.sum(line => line.weight)
  3 * (held - share).abs() > share and match warning.fault {
    :missing => held == 0
    :too_little => held != 0 and held < share
    :too_much => held != 0 and held > share
  }
}

// How much of a row these lines put in the bowl, as one number over another.
spec fn held_by(lines: [CardLine], row: Size, sheet: Sheet) -> (Int, Int) {
  require row < sheet.rows.size

  last = lines.last() else return (0, 1)
  (over, under) = held_by(lines[..lines.size - 1], row, sheet)
  (part, all) = part_in(last.item, row, sheet)
  (over * all + under * last.weight * part, under * all)
}

// How much of an item is that row's ingredient. An earlier stage is the same all through.
spec fn part_in(item: Item, row: Size, sheet: Sheet) -> (Int, Int) {
  require row < sheet.rows.size

  :earlier_stage(stage) = item else return (if item == :ingredient(row) { 1 } else { 0 }, 1)
  (
    held_in(stage, sheet.rows[row].stages, sheet.formula),
    sheet.rows.sum(it => held_in(stage, it.stages, sheet.formula)),
  )
}
