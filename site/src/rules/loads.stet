// Divides a stage into loads that fit the mixer. Each load gets a weighing card.
import ./formula { Scale }
import ./mixes { dough_after, sources }
import ./plan { Plan }
import ./sheet { Sheet }
import ./units { Step, Weight }

pub const max_loads = 40

pub type Item = earlier_stage(Size) | ingredient(row: Size)

// Something that goes into a stage's bowl, and the step of the scale that it's weighed on.
pub data Addition { item: Item, weight: Size, step: Step }

// An addition, with its part in each load.
pub type Line { pub readonly addition: Addition, pub readonly parts: List<Int> }
  claim @parts.sum() == @addition.weight
  claim every part in @parts { part >= 0 }
  // An earlier stage may not come to whole steps. Then the last load takes what is left of it.
  claim if @addition.weight % @addition.step == 0 {
    every part in @parts { part % @addition.step == 0 }
  }

pub type Loads {
  pub readonly count: Size,
  pub readonly capacity: Weight,
  pub readonly lines: List<Line>,
}
  claim every line in @lines { line.parts.size == @count }
  // No load is more than the mixer holds.
  claim every load in 0..@count { load_weight(@lines, load) <= @capacity }

pub data MixerTooSmall { stage: Size }

// Uses as few loads as it can. They are sized to whole eggs if that fits, and are otherwise equal.
pub fn Loads.of(plan: Plan, stage: Size, capacity: Weight) -> Loads fails MixerTooSmall {
  require stage < plan.sheet.formula.stages.size
  claim if succeeds { result.capacity == capacity and result.count > 0 }
  claim if succeeds {
    result.lines.map(line => line.addition) == additions(plan, stage)
  }

  wanted = additions(plan, stage)
  eggs = counted_units(plan.sheet, stage)
  for count in 1..=max_loads {
    for portions in [max(eggs, count), count] {
      lines = divide_all(wanted, count, portions)
      if count.all_below(load => load_weight(lines, load) <= capacity) {
        return Loads { count, capacity, lines }
      }
    }
  }

  fail MixerTooSmall { stage }
}

pub fn Loads.weight_of(self, load: Size) -> Int { load_weight(@lines, load) }

fn load_weight(lines: [Line], load: Int) -> Int { lines.sum(line => line.parts[load]) }

// The earlier stages that go into this one, and then each ingredient that it adds.
fn additions(plan: Plan, stage: Size) -> List<Addition> {
  sheet = plan.sheet
  var found = List<Addition>()
  for source in sources(sheet.formula, stage) {
    weight = dough_after(sheet, source).weight
    found.push(Addition { item: :earlier_stage(source), weight, step: sheet.rows[0].scale.step })
  }

  for at, row in sheet.rows {
    step = row.ingredient.scale_step(row.scale)
    found.push(Addition { item: :ingredient(at), weight: row.weighed_in(stage), step })
  }

  found.filter(addition => addition.weight > 0)
}

// How many eggs the stage has, or of whatever it has most of that is counted out.
fn counted_units(sheet: Sheet, stage: Size) -> Int {
  counted = sheet.rows.filter(row => row.ingredient.weighing is :whole_units(_, _))
  heaviest = counted.max_by(row => row.weighed_in(stage)) else return 0
  heaviest.weighed_in(stage) / heaviest.step()
}

fn divide_all(wanted: [Addition], count: Size, portions: Size) -> List<Line> {
  require 0 < count <= portions
  claim result.map(line => line.addition) == wanted
  claim every line in result { line.parts.size == count }

  var lines = List<Line>()
  for addition in wanted { lines.push(divide(addition, count, portions)) }
  lines
}

// The stage is cut into equal portions, which are dealt out among the loads. With a portion for
// each egg, a load that has seven eggs of thirteen gets seven thirteenths of everything.
fn divide(addition: Addition, count: Size, portions: Size) -> Line {
  require 0 < count <= portions
  claim result.addition == addition and result.parts.size == count

  var parts = List<Int>(), left = addition.weight, portions_left = portions
  for load in 0..count - 1 {
    dealt = portions_left / (count - load)
    part = Int(i128(left) * dealt / portions_left).round_down(addition.step)
    parts.push(part)
    left -= part
    portions_left -= dealt
  }

  parts.push(left)
  Line { addition, parts }
}
