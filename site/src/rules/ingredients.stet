// Adds, changes, moves and removes the grid's rows.
import ./counts { keeps_counts, set_weighing }
import ./entries { is_scarce, keep_batch_sized, release_batch, release_hydration }
import ./figures { Declined }
import ./formula { Batch, Formula, Ingredient, Scale, max_ingredients, nothing }
import ./names { distinct_name, new_name, read_name }
import ./sheet { Sheet }

pub fn add_ingredient(edit formula: Formula, ingredient: Ingredient) {
  if formula.ingredients.size == max_ingredients {
    fail Declined { reason: "A formula can have at most {max_ingredients} ingredients." }
  }

  name = distinct_name(read_name(ingredient.name), formula.ingredients.map(it => it.name))
  early = List.filled(formula.final_stage(), nothing)
  formula.ingredients.push(Ingredient { ..ingredient, name, early, closing: :final(nothing) })
}

// Takes the name, the make-up and the way of weighing from `details`, and keeps the row's amounts.
pub fn describe_ingredient(
  edit formula: Formula,
  row: Size,
  details: Ingredient,
  scale: Scale,
  shown: Sheet?,
) {
  claim if succeeds {
    keeps_counts(old formula.ingredients[row], formula.ingredients[row], scale)
  }

  name = new_name(details.name, row, formula.ingredients.map(it => it.name))
  if formula.ingredients[row].closing is :hydration(_) and not details.is_liquid() {
    release_hydration(edit formula, shown)
  }

  set_weighing(edit formula, row, details.weighing, scale)
  edit ingredient = formula.ingredients[row]
  ingredient.name = name
  ingredient.kind = if row == 0 { :flour } else { details.kind }
  ingredient.water = details.water
  keep_batch_sized(edit formula, shown)
}

// The main flour stays in the first row, so `row` can't be that.
pub fn remove_ingredient(edit formula: Formula, row: Size, shown: Sheet?) {
  require row > 0

  if is_scarce(formula, row) { release_batch(edit formula, shown) }
  var ingredients = formula.ingredients
  _ = ingredients.remove(row)
  batch = renumbered(formula.batch, at => if at > row { at - 1 } else { at })
  formula = Formula { ..formula, ingredients, batch }
  keep_batch_sized(edit formula, shown)
}

pub fn swap_ingredients(edit formula: Formula, a: Size, b: Size) {
  require a > 0 and b > 0

  var ingredients = formula.ingredients
  ingredients.swap(a, b)
  batch = renumbered(formula.batch, at => if at == a { b } else if at == b { a } else { at })
  formula = Formula { ..formula, ingredients, batch }
}

fn renumbered(batch: Batch, new_row: fn(Size) -> Size) -> Batch {
  if batch is :scarce(row, on_hand) { :scarce(new_row(row), on_hand) } else { batch }
}
