// What it means for a weight of flour to be the size of the batch. This is only for the claims.
import ../formula { Amount, Formula, Ingredient, Scale }
import ../scarcity { narrow }
import ../sheet { Sheet }
import ../sizing { NoBatch }
import ../unrounded { Unrounded }
import ../units { Weight, gram, max_weight, whole }
import ./exact { billion, exact_final, exact_order }
import ./rounded { asked_of, dough_of, early_weight, kept_of, settled_asked, settled_dough_of }
import ./rounded { settled_total_of, to_step, total_of }

// Batches are tried in whole steps of the main flour, up to this many.
pub spec fn most_steps(formula: Formula, scale: Scale) -> Int {
  max_weight / formula.ingredients[0].step(scale)
}

// Whether this many steps of flour are enough or, if something is scarce, too many.
pub spec fn reaches(formula: Formula, scale: Scale, unrounded: Unrounded, steps: Int) -> Bool {
  opaque

  step = formula.ingredients[0].step(scale)
  flour = steps * step
  match formula.batch {
    :pieces(_) | :order => {
      dough = settled_dough_of(formula, scale, unrounded, formula.ingredients.size, flour)
      fills_pieces(formula, scale, unrounded, flour) and covers(dough, formula)
    }
    :scarce(row, on_hand) => needs_more(formula, scale, unrounded, flour, row, on_hand)
    :flour_in_total(weight) =>
      main_weight(formula, scale, unrounded, flour) >= to_step(weight, step)
    :flour_in_final(weight) => main_weight(formula, scale, unrounded, flour)
        - early_weight(formula.ingredients[0], scale, flour)
      >= to_step(weight, step)
  }
}

// Leaving rows out of the final mix adds to the dough. That only counts if the figures fit this
// size.
pub spec fn fills_pieces(formula: Formula, scale: Scale, unrounded: Unrounded, flour: Int) -> Bool {
  rows = formula.ingredients.size
  covers(counted_dough_of(formula, scale, unrounded, rows, flour), formula)
    and (covers(dough_of(formula, scale, rows, flour), formula)
      or every row, ingredient in formula.ingredients {
        exact_final(formula, row, flour) >= -ingredient.all_in_weight() * billion
      })
}

// The first so many rows of the settled dough. A weight that stands for "all of it" counts for no
// more than the total that it stands for, so that typing it leaves the batch's size alone.
pub spec fn counted_dough_of(
  formula: Formula,
  scale: Scale,
  unrounded: Unrounded,
  rows: Int,
  flour: Int,
) -> Int {
  require 0 <= rows <= formula.ingredients.size
  claim result <= settled_dough_of(formula, scale, unrounded, rows, flour)

  if rows == 0 { return 0 }

  settled = settled_total_of(formula, scale, unrounded, rows - 1, flour)
  counted_dough_of(formula, scale, unrounded, rows - 1, flour)
    + if formula.ingredients[rows - 1].all_in_weight() > 0 {
      min(settled, total_of(formula, scale, rows - 1, flour))
    } else {
      settled
    }
}

// The bowl's loss is rounded up to a gram.
pub spec fn covers(dough: Int, formula: Formula) -> Bool {
  claim if result {
    dough * (whole - formula.bowl_loss) >= exact_order(formula) * whole
  }

  dough - (dough * formula.bowl_loss).ceil_div(whole).ceil_div(gram) * gram >= exact_order(formula)
}

// What's asked for counts before it's rounded down, and only whole steps of what's on hand are of
// use.
pub spec fn needs_more(
  formula: Formula,
  scale: Scale,
  unrounded: Unrounded,
  flour: Int,
  row: Size,
  on_hand: Weight,
) -> Bool {
  require row < formula.ingredients.size

  step = formula.ingredients[row].step(scale)
  for_dough = on_hand / step * step - kept_of(formula, scale, row, flour)
  settled_asked(formula, scale, unrounded, row, flour) > for_dough
    or (row == 0 and unrounded.rests_on_weights and asked_of(formula, scale, 0, flour) > for_dough)
}

// Earlier stages that are typed in grams are there at any size, so they can't say what size it is.
spec fn main_weight(formula: Formula, scale: Scale, unrounded: Unrounded, flour: Int) -> Int {
  if unrounded.rests_on_weights {
    total_of(formula, scale, 0, flour)
  } else {
    settled_total_of(formula, scale, unrounded, 0, flour)
  }
}

// What's scarce doesn't run out, and would with one more step of flour. Any other batch is reached,
// and wouldn't be with one step less.
pub spec fn is_batch_size(
  formula: Formula,
  scale: Scale,
  unrounded: Unrounded,
  steps: Int,
) -> Bool {
  1 <= steps <= most_steps(formula, scale)
    and if formula.batch is :scarce(_, _) {
      not reaches(formula, scale, unrounded, steps)
        and reaches(formula, scale, unrounded, steps + 1)
    } else {
      reaches(formula, scale, unrounded, steps)
        and (steps == 1 or not reaches(formula, scale, unrounded, steps - 1))
    }
}

pub spec fn has_batch_size(sheet: Sheet, scale: Scale) -> Bool {
  step = sheet.formula.ingredients[0].step(scale)
  sheet.basis % step == 0
    and is_batch_size(sheet.formula, scale, Unrounded.of(sheet.formula), sheet.basis / step)
}

// What's scarce runs out in every batch with more flour than this, unless the search gave up.
pub spec fn allows_no_more_than(flour: Int, formula: Formula, scale: Scale) -> Bool {
  unrounded = Unrounded.of(formula)
  span = narrow(formula, scale, unrounded)
  if formula.batch is :scarce(_, _) and span.high == span.low + 1 {
    every steps in 1..=most_steps(formula, scale) {
      steps * formula.ingredients[0].step(scale) <= flour
        or reaches(formula, scale, unrounded, steps)
    }
  } else {
    true
  }
}

pub spec fn is_beyond_reach(formula: Formula, scale: Scale) -> Bool {
  not reaches(formula, scale, Unrounded.of(formula), most_steps(formula, scale))
}

// The reason that is given for having no batch really holds.
pub spec fn is_true_of(cause: NoBatch, formula: Formula, scale: Scale) -> Bool {
  unrounded = Unrounded.of(formula)
  match cause {
    :out_of_reach => is_beyond_reach(formula, scale)
    :too_scarce(row) => formula.batch is :scarce(scarce, _)
      and scarce == row
      and reaches(formula, scale, unrounded, 1)
    :outweighs_flour(row) => row < formula.ingredients.size and any steps in 1..=max_weight {
      is_batch_size(formula, scale, unrounded, steps)
        and has_weight_over(
          formula.ingredients[row],
          10 * steps * formula.ingredients[0].step(scale),
        )
    }
  }
}

pub spec fn has_weight_over(ingredient: Ingredient, limit: Int) -> Bool {
  (ingredient.closing is :total(closing) | :final(closing) and is_over(closing, limit))
    or any amount in ingredient.early { is_over(amount, limit) }
}

spec fn is_over(amount: Amount, limit: Int) -> Bool {
  amount is :weight(weight) | :counted(weight) and weight > limit
}
