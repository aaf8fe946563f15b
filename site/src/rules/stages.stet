// Adds, changes and merges the grid's stages.
import ./all_of_it { insert_early, remove_early }
import ./entries { keep_batch_sized, release_batch }
import ./figures { Declined }
import ./formula { Amount, Formula, Stage, add_up, max_preferments }
import ./names { distinct_name, new_name }
import ./scaling { to_share, weights_to_shares }
import ./sheet { Sheet }
import ./unrounded { Unrounded }
import ./units { Weight, kilogram }

// Puts an empty stage before the one at `before`. A new first stage has nothing to keep back yet.
pub fn add_stage(edit formula: Formula, before: Size) {
  if formula.final_stage() == max_preferments {
    fail Declined { reason: "A formula can have at most {max_preferments + 1} stages." }
  }

  var stages = formula.stages, ingredients = formula.ingredients
  stages.insert(before, Stage { name: distinct_name("New stage", stages.map(it => it.name)) })
  for edit ingredient in ingredients { insert_early(edit ingredient, before) }

  kept_back = if before == 0 { 0 } else { formula.kept_back }
  formula = Formula { ..formula, stages, ingredients, kept_back }
}

pub fn describe_stage(edit formula: Formula, at: Size, details: Stage) {
  name = new_name(details.name, at, formula.stages.map(it => it.name))
  formula.stages[at] = Stage { ..details, name }
}

// What the stage added goes into the final mix instead. The totals may move all the same, since
// what's added up is rounded anew, and a starter that's kept back goes with its stage.
pub fn remove_stage(edit formula: Formula, at: Size, shown: Sheet?) {
  require at < formula.final_stage()

  if formula.batch is :flour_in_final(_) { release_batch(edit formula, shown) }
  flour = shown?.basis else kilogram

  // A weight is added to a percentage at the rounded flour, which can tip a formula that only just
  // adds up. Percentages add exactly, so all of its weights then become those first.
  frees_flour = formula.ingredients[0].early[at].weight_at(flour) > 0
  if shown is not none
      and Unrounded.of(formula)
        .is_tipped_in(merged(formula, at, flour), may_add_flour: frees_flour) {
    weights_to_shares(edit formula, flour)
  }

  formula = merged(formula, at, flour)
  keep_batch_sized(edit formula, shown)
}

fn merged(formula: Formula, at: Size, flour: Weight) -> Formula fails Declined {
  var stages = copy formula.stages, ingredients = copy formula.ingredients
  if stages.remove(at).skips_to_final and at > 0 { stages[at - 1].skips_to_final = true }

  for row, edit ingredient in ingredients {
    moved = remove_early(edit ingredient, at, flour)
    if row > 0 and ingredient.closing is :final(amount) {
      ingredient.closing = :final(combined(amount, moved, flour))
    }
  }

  kept_back = if at == 0 { 0 } else { formula.kept_back }
  Formula { ..copy formula, stages, ingredients, kept_back }
}

// If either is a percentage, the other becomes one, of the flour that's shown.
fn combined(a: Amount, b: Amount, flour: Weight) -> Amount fails Declined {
  has_share = a is :share(_) or b is :share(_)
  add_up([a, b].map(it => if has_share { to_share(it, flour, :half_up) } else { it }))
    else fail Declined { reason: "That would put too much of one ingredient in the final mix." }
}
