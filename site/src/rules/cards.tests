// What the claims on the cards leave out: their order and numbers, how evenly the loads are
// divided, and that a mixer is only refused if it's too small.
import ./formula { Scale }
import ./helpers { egg_row }
import ./loads { max_loads }
import ./outcome { work_out }
import ./samples
import ./units { gram }

type Count = Int where 1 <= it <= 300
type EggTenths = Int where 150 <= it <= 800
type Mixer = Int where 200 <= it <= 20_000

test "a stage's cards are numbered in order, and each is the same dough" (
  is_brioche: Bool,
  pieces: Count,
  egg: EggTenths,
  grams: Mixer,
  scale: Scale,
) {
  var sample = if is_brioche { samples.brioche() } else { samples.country_loaf() }
  if is_brioche {
    sample.ingredients[egg_row].weighing = :whole_units("egg", egg * gram / 10)
  }

  :ready(plan) = work_out(Formula { ..sample, batch: :pieces(pieces + 2) }, scale)
    else panic("a sample was refused")

  // A load may be heavier than its share by a step of each thing in it.
  mixer = grams * gram
  room = mixer - (sample.ingredients.size + 2) * scale.step
  cards = cards_for(plan, mixer) catch _ {
    expect plan.sheet.dough().weight > max_loads * room
    return
  }

  stages = cards.map(card => card.stage)
  expect stages == stages.sorted()
  for stage in 0..sample.stages.size {
    of_stage = cards.filter(card => card.stage == stage)
    for at, card in of_stage { expect (card.load, card.loads) == (at + 1, of_stage.size) }
    expect (of_stage.size - 1) * room < of_stage.sum(card => card.weight)
    check_same_dough(of_stage, scale)
  }
}

// Each line is its load's share of all that the stage takes of that thing. Every load but the last
// rounds down, so a line may be out by a step for each load, and a load by that for each line.
fn check_same_dough(cards: [Card], scale: Scale) {
  lines = cards.flat_map(card => card.lines)
  all = F64(cards.sum(card => card.weight))
  for card in cards {
    for line in card.lines {
      part = F64(lines.filter(it => it.item == line.item).sum(it => it.weight)) / all
      slack = F64(cards.size * scale.step) * (1.0 + part * F64(card.lines.size))
      expect (F64(line.weight) - part * F64(card.weight)).abs() <= slack
    }
  }
}
