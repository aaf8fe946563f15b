// One ingredient's line of the grid, in weights that a scale can show.
import ./formula { Ingredient, Scale, fine_step }
import ./specs/rounded { to_step }
import ./steps { in_steps, nearest }
import ./units { Step }

pub type Row {
  pub readonly ingredient: Ingredient,
  pub readonly scale: Scale,
  // The total that the formula asks for, before it is rounded.
  pub readonly asked: Int,
  pub readonly total: Int,
  // What each stage adds. The last may be negative, and then the formula is refused.
  pub readonly stages: List<Int>,
  // What the starter needs on top of its share of the dough, to have some to keep back.
  pub readonly kept: Int = 0,
  // The flour and the water in the total, in micrograms.
  pub readonly flour: Int,
  pub readonly water: Int,
}
  // The stage weights add up to the total.
  claim @stages.size == @ingredient.early.size + 1 and @stages.sum() == @total
  // The total is the nearest to what was asked for that can be weighed, or counted out in eggs.
  claim @total == to_step(@asked, @ingredient.step(@scale))
  claim every stage in 0..@stages.size - 1 { @stages[stage] >= 0 }
  claim every weight in @stages { weight % @ingredient.step(@scale) == 0 }
  claim @kept >= 0 and @kept % @ingredient.step(@scale) == 0
  claim @flour == @total * @ingredient.flour_content()
  claim @water == @total * @ingredient.water_content()

// The final mix gets whatever the `early` stages leave of the total that is `asked` for.
pub fn Row.new(ingredient: Ingredient, scale: Scale, early: [Int], asked: Int) -> Row {
  require early.size == ingredient.early.size and early.all(amount => amount >= 0)
  claim result.ingredient == ingredient and result.scale == scale and result.asked == asked
  claim result.kept == 0
  claim result.total - result.in_final() == to_step(early.sum(), result.step())
  claim if early.size > 0 { result.stages[0] == to_step(early[0], result.step()) }
  claim every stage, amount in early { (result.stages[stage] - amount).abs() < result.step() }

  // Rounding is never the reason for a negative addition.
  claim if early.sum() <= asked {
    every weight in result.stages { weight >= 0 }
  }

  step = ingredient.step(scale)
  stages = in_steps(early + [asked - early.sum()], step)
  prove stages[..early.size].sum() == to_step(early.sum(), step)
  prove if early.size > 0 { stages[..1].sum() == to_step(early[0], step) }
  total = nearest(asked, step)
  (flour, water) = (total * ingredient.flour_content(), total * ingredient.water_content())
  Row { ingredient, scale, asked, total, stages, flour, water }
}

pub fn Row.step(self) -> Step { @ingredient.step(@scale) }

pub fn Row.in_final(self) -> Int { @stages[@stages.size - 1] }

// The final mix adds none of this, so all that is asked for is what the earlier stages weigh.
pub fn Row.leave_out_of_final(edit self) {
  claim @is_without_final(old self) and @in_final() == 0
  claim @asked == @total and @total == old (@total - @in_final())

  early = @total - @in_final()
  prove early % @step() == 0
  (@asked, @total) = (early, nearest(early, @step()))
  @stages[@stages.size - 1] = 0
  @flour = @total * @ingredient.flour_content()
  @water = @total * @ingredient.water_content()
}

pub spec fn Row.is_without_final(self, other: Row) -> Bool {
  @stages == other.stages[..other.stages.size - 1] + [0]
    and (@ingredient, @scale, @kept) == (other.ingredient, other.scale, other.kept)
}

// They differ only in what is kept back.
pub spec fn Row.has_dough_of(self, other: Row) -> Bool { self == Row { ..other, kept: @kept } }

// Builds at least `extra` more of this into the starter.
pub fn Row.keep(edit self, extra: Size) {
  claim extra <= @kept < extra + @step()
  claim identical(self, Row { ..old self, kept: @kept })

  @kept = extra.round_up(@step())
}

// What goes on the scale for a stage.
pub fn Row.weighed_in(self, stage: Size) -> Int {
  @stages[stage] + if stage == 0 { @kept } else { 0 }
}

// All that has to come out of the store.
pub fn Row.to_weigh(self) -> Int { @total + @kept }

// A stage takes a whole number of eggs, and whole scale steps of anything that isn't counted out.
pub proof fn weights_are_whole_steps(row: Row, stage: Size) {
  require stage < row.stages.size

  spec step = if row.ingredient.weighing is :whole_units(_, _) {
    row.step()
  } else {
    row.ingredient.scale_step(row.scale)
  }

  claim row.stages[stage] % step == 0 and row.weighed_in(stage) % step == 0
  claim row.total % step == 0 and row.to_weigh() % step == 0
}

// Counting out a row's eggs gives the weight that it shows, to half of 0.1 g for each. One that is
// said to weigh under 0.1 g counts as that much.
pub proof fn counted_weights_are_real(row: Row, stage: Size) {
  require stage < row.stages.size

  spec count = row.stages[stage] / row.step()
  claim if row.ingredient.weighing is :whole_units(_, each) and count >= 0 {
    2 * (row.stages[stage] - count * max(each, fine_step)).abs() <= count * fine_step
  }
}

// So a count that was typed, which is saved as a weight, is the same count on every scale.
pub proof fn counts_ignore_the_scale(ingredient: Ingredient, scale: Scale, other: Scale) {
  claim if ingredient.weighing is :whole_units(_, _) {
    ingredient.step(scale) == ingredient.step(other)
  }
}
