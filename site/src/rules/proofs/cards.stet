part of cards

// How much of something is in the first `count` loads.
spec fn dealt(item: Item, count: Int, lines: [Line]) -> Int {
  lines.sum(line => if line.addition.item == item {
    line.parts[..count.clamp(0, line.parts.size)].sum()
  } else {
    0
  })
}

proof fn deals_one_more(item: Item, load: Size, lines: [Line]) {
  require every line in lines { load < line.parts.size }
  claim dealt(item, load + 1, lines) == dealt(item, load, lines) + in_load(item, load, lines)

  if lines.size > 0 { deals_one_more(item, load, lines[..lines.size - 1]) }
}

// None of these cards is for the final mix, or cuts anything.
spec fn are_early(cards: [Card], sheet: Sheet) -> Bool {
  in_final(cards, sheet) == 0 and every load: Size {
    cut_by(load, cards) == 0 and mixed_by(load, cards, sheet) == 0
  }
}

// The cards are for these final loads. One that's empty has no card, and so cuts nothing.
spec fn follow(cards: [Card], steps: [Next], weights: [Size], sheet: Sheet) -> Bool {
  in_final(cards, sheet) == weights.sum() and every load: Size {
    cut_by(load, cards) <= steps[..min(load, steps.size)].sum(weight_to_cut)
      and mixed_by(load, cards, sheet) == weights[..min(load, weights.size)].sum()
  }
}
