// Adds, changes and removes the grid's rows and columns.
import ./all_of_it { insert_early, remove_early }
import ./counts { keeps_counts, set_weighing }
import ./entries { is_scarce, keep_batch_sized, release_batch, release_hydration }
import ./figures { Declined, grams }
import ./formula { Amount, Batch, Formula, Ingredient, Scale, Stage, add_up, max_ingredients }
import ./formula { max_preferments, nothing }
import ./names { distinct_name, new_name, read_name }
import ./scaling { to_share, weights_to_shares }
import ./sheet { Sheet }
import ./unrounded { Unrounded }
import ./units { Weight, kilogram }

pub fn add_ingredient(edit formula: Formula, ingredient: Ingredient) {
  if formula.ingredients.size == max_ingredients {
    fail Declined { reason: "A formula can have at most {max_ingredients} ingredients." }
  }

  name = distinct_name(read_name(ingredient.name), formula.ingredients.map(it => it.name))
  early = List.filled(formula.final_stage(), nothing)
  formula.ingredients.push(Ingredient { ..ingredient, name, early, closing: :final(nothing) })
}

// Takes the name, the make-up and the way of weighing from `details`, and keeps the row's amounts.
pub fn describe_ingredient(
  edit formula: Formula,
  row: Size,
  details: Ingredient,
  scale: Scale,
  shown: Sheet?,
) {
  claim if succeeds {
    keeps_counts(old formula.ingredients[row], formula.ingredients[row], scale)
  }

  name = new_name(details.name, row, formula.ingredients.map(it => it.name))
  if formula.ingredients[row].closing is :hydration(_) and not details.is_liquid() {
    release_hydration(edit formula, shown)
  }

  set_weighing(edit formula, row, details.weighing, scale)
  edit ingredient = formula.ingredients[row]
  ingredient.name = name
  ingredient.kind = if row == 0 { :flour } else { details.kind }
  ingredient.water = details.water
  keep_batch_sized(edit formula, shown)
}

// The main flour stays in the first row, so `row` can't be that.
pub fn remove_ingredient(edit formula: Formula, row: Size, shown: Sheet?) {
  require row > 0

  if is_scarce(formula, row) { release_batch(edit formula, shown) }
  var ingredients = formula.ingredients
  _ = ingredients.remove(row)
  batch = renumbered(formula.batch, at => if at > row { at - 1 } else { at })
  formula = Formula { ..formula, ingredients, batch }
  keep_batch_sized(edit formula, shown)
}

pub fn swap_ingredients(edit formula: Formula, a: Size, b: Size) {
  require a > 0 and b > 0

  var ingredients = formula.ingredients
  ingredients.swap(a, b)
  batch = renumbered(formula.batch, at => if at == a { b } else if at == b { a } else { at })
  formula = Formula { ..formula, ingredients, batch }
}

fn renumbered(batch: Batch, new_row: fn(Size) -> Size) -> Batch {
  if batch is :scarce(row, on_hand) { :scarce(new_row(row), on_hand) } else { batch }
}

// Puts an empty stage before the one at `before`. A new first stage has nothing to keep back yet.
pub fn add_stage(edit formula: Formula, before: Size) {
  if formula.final_stage() == max_preferments {
    fail Declined { reason: "A formula can have at most {max_preferments + 1} stages." }
  }

  var stages = formula.stages, ingredients = formula.ingredients
  stages.insert(before, Stage { name: distinct_name("New stage", stages.map(it => it.name)) })
  for edit ingredient in ingredients { insert_early(edit ingredient, before) }

  kept_back = if before == 0 { 0 } else { formula.kept_back }
  formula = Formula { ..formula, stages, ingredients, kept_back }
}

pub fn describe_stage(edit formula: Formula, at: Size, details: Stage) {
  name = new_name(details.name, at, formula.stages.map(it => it.name))
  formula.stages[at] = Stage { ..details, name }
}

// What the stage added goes into the final mix instead. The totals may move all the same, since
// what's added up is rounded anew, and a starter that's kept back goes with its stage.
pub fn remove_stage(edit formula: Formula, at: Size, shown: Sheet?) {
  require at < formula.final_stage()

  if formula.batch is :flour_in_final(_) { release_batch(edit formula, shown) }
  flour = shown?.basis else kilogram

  // A weight is added to a percentage at the rounded flour, which can tip a formula that only just
  // adds up. Percentages add exactly, so all of its weights then become those first.
  frees_flour = formula.ingredients[0].early[at].weight_at(flour) > 0
  if shown is not none
      and Unrounded.of(formula)
        .is_tipped_in(merged(formula, at, flour), may_add_flour: frees_flour) {
    weights_to_shares(edit formula, flour)
  }

  formula = merged(formula, at, flour)
  keep_batch_sized(edit formula, shown)
}

// What to tell the chef if adding or merging a stage has dropped something.
pub fn what_went(before: Formula, after: Formula) -> Text? {
  var gone = List<Text>()
  if before.final_stage() > 0 and before.kept_back > after.kept_back {
    gone.push("{grams(before.kept_back)} g of {before.stages[0].name} is no longer kept back.")
  }

  for stage in before.stages {
    is_kept = after.stages.any(it => it.name == stage.name and it.notes == stage.notes)
    if not is_kept and not stage.notes.is_blank() {
      gone.push("The method for {stage.name} has gone.")
    }
  }

  if gone.is_empty() { return none }
  "{gone.join(" ")} Undo restores {if gone.size == 1 { "it" } else { "both" }}."
}

fn merged(formula: Formula, at: Size, flour: Weight) -> Formula fails Declined {
  var stages = copy formula.stages, ingredients = copy formula.ingredients
  if stages.remove(at).skips_to_final and at > 0 { stages[at - 1].skips_to_final = true }

  for row, edit ingredient in ingredients {
    moved = remove_early(edit ingredient, at, flour)
    if row > 0 and ingredient.closing is :final(amount) {
      ingredient.closing = :final(combined(amount, moved, flour))
    }
  }

  kept_back = if at == 0 { 0 } else { formula.kept_back }
  Formula { ..copy formula, stages, ingredients, kept_back }
}

// If either is a percentage, the other becomes one, of the flour that's shown.
fn combined(a: Amount, b: Amount, flour: Weight) -> Amount fails Declined {
  has_share = a is :share(_) or b is :share(_)
  add_up([a, b].map(it => if has_share { to_share(it, flour, :half_up) } else { it }))
    else fail Declined { reason: "That would put too much of one ingredient in the final mix." }
}
