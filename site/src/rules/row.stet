// One ingredient's line of the grid, in weights that a scale can show.
import ./formula { Ingredient, Scale }
import ./steps { in_steps, nearest }
import ./units { Step }

pub type Row {
  pub readonly ingredient: Ingredient,
  pub readonly scale: Scale,
  // The total that the formula asks for, before it is rounded.
  pub readonly asked: Int,
  pub readonly total: Int,
  // What each stage adds. The last may be negative, and then the formula is refused.
  pub readonly stages: List<Int>,
  // What the starter needs on top of its share of the dough, to have some to keep back.
  pub readonly kept: Int = 0,
}
  // The stage weights add up to the total.
  claim @stages.size > 0 and @stages.sum() == @total
  // The total is the nearest to what was asked for that can be weighed, or counted out in eggs.
  claim @total == nearest(@asked, @ingredient.step(@scale))
  claim every weight in @stages { weight % @ingredient.step(@scale) == 0 }
  claim @kept >= 0 and @kept % @ingredient.step(@scale) == 0

// The final mix gets whatever the `early` stages leave of the total that is `asked` for.
pub fn Row.new(ingredient: Ingredient, scale: Scale, early: [Int], asked: Int) -> Row {
  claim result.ingredient == ingredient and result.scale == scale and result.asked == asked
  claim result.stages.size == early.size + 1 and result.kept == 0

  step = ingredient.step(scale)
  stages = in_steps(early + [asked - early.sum()], step)
  Row { ingredient, scale, asked, total: nearest(asked, step), stages }
}

pub fn Row.step(self) -> Step { @ingredient.step(@scale) }

// Builds at least `extra` more of this into the starter.
pub fn Row.keep(edit self, extra: Size) {
  claim extra <= @kept < extra + @step()
  claim identical(self, Row { ..old self, kept: @kept })

  @kept = extra.round_up(@step())
}

// What goes on the scale for a stage.
pub fn Row.weighed_in(self, stage: Size) -> Int {
  @stages[stage] + if stage == 0 { @kept } else { 0 }
}

// All that has to come out of the store.
pub fn Row.to_weigh(self) -> Int { @total + @kept }

// Whatever goes on the scale is a whole number of its steps, even if it's counted out in eggs.
pub proof fn weights_are_whole_scale_steps(row: Row, stage: Size) {
  require stage < row.stages.size

  spec step = row.ingredient.scale_step(row.scale)
  claim row.stages[stage] % step == 0 and row.weighed_in(stage) % step == 0
  claim row.total % step == 0 and row.to_weigh() % step == 0
}

test "the final mix takes what the earlier stages leave" {
  row = Row(Ingredient { name: "Water" }, :five, [52_000, 101_000], 301_000)
  expect row.stages == [50_000, 105_000, 145_000] and row.total == 300_000
}

test "eggs are whole in every stage" {
  eggs = Ingredient { name: "Eggs", weighing: :whole_units("egg", 50_000) }
  expect Row(eggs, :one, [0, 130_000], 520_000).stages == [0, 150_000, 350_000]
}

test "what is kept back is weighed into the starter alone" {
  var row = Row(Ingredient { name: "Flour" }, :one, [100_000, 300_000], 1_000_000)
  row.keep(24_100)
  expect [0, 1, 2].map(stage => row.weighed_in(stage)) == [125_000, 300_000, 600_000]
  expect row.to_weigh() == 1_025_000
}
