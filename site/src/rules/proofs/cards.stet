part of cards

// How much of something is in the first `count` loads.
spec fn dealt(item: Item, count: Int, lines: [Line]) -> Int {
  lines.sum(line => if line.addition.item == item {
    line.parts[..count.clamp(0, line.parts.size)].sum()
  } else {
    0
  })
}

proof fn deals_one_more(item: Item, load: Size, lines: [Line]) {
  require every line in lines { load < line.parts.size }
  claim dealt(item, load + 1, lines) == dealt(item, load, lines) + in_load(item, load, lines)

  if lines.size > 0 { deals_one_more(item, load, lines[..lines.size - 1]) }
}
