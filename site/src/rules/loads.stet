// Divides a stage into loads that fit the mixer. Each load gets a weighing card.
import ./formula { Scale }
import ./mixes { dough_after, held_in, is_source, sources }
import ./plan { Plan }
import ./row { weights_are_whole_steps }
import ./sheet { Sheet }
import ./units { Step, Weight }

pub const max_loads = 40

pub type Item = earlier_stage(Size) | ingredient(row: Size)

// Something that goes into a stage's bowl, and the step of the scale that it's weighed on. `unit`
// is one egg if it's counted out, and is otherwise the step too.
pub data Addition { item: Item, weight: Size, step: Step, unit: Step }

// An addition, with its part in each load.
pub type Line { pub readonly addition: Addition, pub readonly parts: List<Int> }
  claim @parts.sum() == @addition.weight
  claim every part in @parts { part >= 0 }
  claim are_whole(@parts, @addition.unit) or are_weighed(@parts, @addition.weight, @addition.step)

pub fn are_whole(parts: [Int], unit: Step) -> Bool { parts.all(part => part % unit == 0) }

// An earlier stage or beaten eggs may not come to whole steps. Then the last load takes the rest.
spec fn are_weighed(parts: [Int], weight: Int, step: Step) -> Bool {
  every load, part in parts {
    part % step == 0 or (load == parts.size - 1 and weight % step != 0)
  }
}

pub type Loads {
  pub readonly count: Size,
  pub readonly capacity: Weight,
  pub readonly lines: List<Line>,
}
  claim every line in @lines { line.parts.size == @count }
  // No load is more than the mixer holds.
  claim every load in 0..@count { load_weight(@lines, load) <= @capacity }

pub data MixerTooSmall { stage: Size }

// Uses as few loads as it can. They are sized to whole eggs if that fits, and are otherwise equal.
pub fn Loads.of(plan: Plan, stage: Size, capacity: Weight) -> Loads fails MixerTooSmall {
  require stage < plan.sheet.formula.stages.size
  claim if succeeds { result.capacity == capacity and result.count > 0 }
  claim if succeeds {
    result.lines.map(line => line.addition) == additions(plan, stage)
  }

  claim if succeeds {
    every item: Item {
      item_weight(item, result.lines) == due_in(stage, item, plan.sheet)
    }
  }

  claim if succeeds {
    every line in result.lines { is_in_steps(line.addition, plan.sheet) }
  }

  // A stage that fits in the mixer is one load.
  claim if additions(plan, stage).sum(it => it.weight) <= capacity {
    succeeds and result.count == 1
  }

  wanted = additions(plan, stage)
  eggs = counted_units(plan.sheet, stage)
  for count in 1..=max_loads {
    invariant count == 1 or wanted.sum(it => it.weight) > capacity

    for attempt, portions in [max(eggs, count), count] {
      invariant (count, attempt) == (1, 0) or wanted.sum(it => it.weight) > capacity

      lines = divide_all(wanted, count, portions)
      if count.all_below(load => load_weight(lines, load) <= capacity) {
        return Loads { count, capacity, lines }
      }
    }
  }

  fail MixerTooSmall { stage }
}

pub fn Loads.weight_of(self, load: Size) -> Int { load_weight(@lines, load) }

fn load_weight(lines: [Line], load: Int) -> Int { lines.sum(line => line.parts[load]) }

// How much of something has to go into a stage's bowl. That's what the grid shows for an
// ingredient, with any that is kept back, and all of an earlier stage that is mixed into this one.
pub spec fn due_in(stage: Size, item: Item, sheet: Sheet) -> Int {
  require stage < sheet.formula.stages.size

  match item {
    :ingredient(at) if at < sheet.rows.size => sheet.rows[at].stages[stage]
      + if stage == 0 { sheet.rows[at].kept } else { 0 }
    :earlier_stage(source) if is_source(sheet.formula, source, stage) =>
      sheet.rows.sum(row => held_in(source, row.stages, sheet.formula))
    else => 0
  }
}

pub spec fn item_weight(item: Item, lines: [Line]) -> Int {
  lines.sum(line => if line.addition.item == item { line.addition.weight } else { 0 })
}

// An ingredient comes to whole eggs, or to whole steps of its scale.
pub spec fn is_in_steps(addition: Addition, sheet: Sheet) -> Bool {
  :ingredient(at) = addition.item
    else return addition.step == sheet.rows[0].scale.step and addition.unit == addition.step

  row = sheet.rows.get(at) else return false
  addition.step == row.ingredient.scale_step(row.scale)
    and addition.unit == row.step()
    and addition.weight % addition.unit == 0
}

spec fn added(item: Item, additions: [Addition]) -> Int {
  additions.sum(addition => if addition.item == item { addition.weight } else { 0 })
}

// The earlier stages that go into this one, and then each ingredient that it adds.
fn additions(plan: Plan, stage: Size) -> List<Addition> {
  require stage < plan.sheet.formula.stages.size
  claim every item: Item { added(item, result) == due_in(stage, item, plan.sheet) }
  claim every addition in result { is_in_steps(addition, plan.sheet) }

  sheet = plan.sheet
  var found = List<Addition>()
  earlier = sources(sheet.formula, stage)
  for at, source in earlier {
    invariant every item: Item {
      added(item, found)
        == if item is :earlier_stage(it) and earlier[..at].has(it) {
          due_in(stage, item, sheet)
        } else {
          0
        }
    }

    (weight, step) = (dough_after(sheet, source).weight, sheet.rows[0].scale.step)
    found.push(Addition { item: :earlier_stage(source), weight, step, unit: step })
  }

  for at, row in sheet.rows {
    invariant every item: Item {
      added(item, found)
        == if item is :ingredient(it) and it >= at { 0 } else { due_in(stage, item, sheet) }
    }

    proof weights_are_whole_steps(row, stage)
    (step, unit) = (row.ingredient.scale_step(row.scale), row.step())
    found.push(Addition { item: :ingredient(at), weight: row.weighed_in(stage), step, unit })
  }

  found.filter(addition => addition.weight > 0)
}

// How many eggs the stage has, or of whatever it has most of that is counted out.
fn counted_units(sheet: Sheet, stage: Size) -> Int {
  counted = sheet.rows.filter(row => row.ingredient.weighing is :whole_units(_, _))
  heaviest = counted.max_by(row => row.weighed_in(stage)) else return 0
  heaviest.weighed_in(stage) / heaviest.step()
}

fn divide_all(wanted: [Addition], count: Size, portions: Size) -> List<Line> {
  require 0 < count <= portions
  claim result.map(line => line.addition) == wanted
  claim every line in result { line.parts.size == count }
  claim if count == 1 {
    result.sum(line => line.parts[0]) == wanted.sum(it => it.weight)
  }

  var lines = List<Line>()
  for addition in wanted { lines.push(divide(addition, count, portions)) }
  lines
}

// Eggs are counted out if every load's share of them is whole, and are otherwise beaten and
// weighed.
fn divide(addition: Addition, count: Size, portions: Size) -> Line {
  require 0 < count <= portions
  claim result.addition == addition and result.parts.size == count

  shares = deal(addition.weight, 1, count, portions)
  if are_whole(shares, addition.unit) { return Line { addition, parts: shares } }
  Line { addition, parts: deal(addition.weight, addition.step, count, portions) }
}

// The stage is cut into equal portions, which are dealt out among the loads. With a portion for
// each egg, a load that has seven eggs of thirteen gets seven thirteenths of everything.
fn deal(weight: Size, step: Step, count: Size, portions: Size) -> List<Int> {
  require 0 < count <= portions
  claim result.size == count and result.sum() == weight and result.all(part => part >= 0)
  claim are_weighed(result, weight, step)

  var parts = List<Int>(), left = weight, portions_left = portions
  for load in 0..count - 1 {
    dealt = portions_left / (count - load)
    part = Int(i128(left) * dealt / portions_left).round_down(step)
    parts.push(part)
    left -= part
    portions_left -= dealt
  }

  parts.push(left)
  parts
}
