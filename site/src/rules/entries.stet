// What happens to a formula when a figure is typed. A weight that is typed in the grid is used as
// it is, and it's only scaled when the batch is fixed again, unless it means "all of it".
import ./all_of_it { set_closing, set_early, set_main_flour }
import ./figures { Declined }
import ./formula { Amount, Batch, Cell, Closing, Formula, Ingredient, nothing }
import ./scaling { to_share, weights_to_shares }
import ./sheet { Sheet }
import ./unrounded { Unrounded, has_flour_weights, main_flour }
import ./units { Share, Step, Weight, kilogram, pure }

pub type Column = total | stage(Size)

// What was typed in a cell, or none if the cell follows from others.
pub fn typed_in(formula: Formula, row: Size, column: Column) -> Amount? {
  ingredient = formula.ingredients[row]
  if column is :stage(stage) and stage < formula.final_stage() { return ingredient.early[stage] }

  if row == 0 {
    return match (formula.batch, column) {
      (:flour_in_total(weight), :total) | (:flour_in_final(weight), :stage(_)) => :weight(weight)
      else => none
    }
  }

  match (ingredient.closing, column) {
    (:total(amount), :total) | (:final(amount), :stage(_)) => amount
    else => none
  }
}

// `shown` is the sheet that the chef is looking at, if there is one.
pub fn enter(edit formula: Formula, row: Size, column: Column, amount: Amount, shown: Sheet?) {
  if row == 0 and amount == nothing and not may_empty_flour(formula, column) {
    fail Declined {
      reason: "The main flour makes the flour up to 100%. "
        + "To leave none for the final mix, raise it in an earlier stage.",
    }
  }

  if column == :total
      and amount.fixed() is some(weight)
      and is_scarce(formula, row)
      and can_set_batch(formula, row) {
    // Typing over the total of what is scarce says that there is more of it, or less.
    kept = if shown is some(sheet) { sheet.rows[row].kept } else { 0 }
    return fix_batch(edit formula, :scarce(row, Weight.of(weight + kept) else weight), shown)
  }

  match column {
    :stage(stage) if stage < formula.final_stage() =>
      set_early(edit formula, Cell { row, stage }, amount, shown)
    _ if row == 0 => set_main_flour(edit formula, flour_batch(formula, column, amount))
    :stage(_) => set_closing(edit formula.ingredients[row], :final(amount))
    :total => set_closing(edit formula.ingredients[row], :total(amount))
  }

  if is_scarce(formula, row) and not can_set_batch(formula, row) {
    release_batch(edit formula, shown)
  }

  keep_batch_sized(edit formula, shown)
}

// The main flour's total and final mix set the batch, and no flour can't say how large that is.
fn may_empty_flour(formula: Formula, column: Column) -> Bool {
  (column is :stage(stage) and stage < formula.final_stage())
    or formula.ingredients[0].early.any(amount => amount.has_weight())
}

// An emptied total is the sum of the earlier stages, and an emptied stage adds nothing.
pub fn clear(edit formula: Formula, row: Size, column: Column, shown: Sheet?) {
  stage = if column is :stage(named) { named } else { formula.final_stage() }
  enter(edit formula, row, :stage(stage), nothing, shown)
}

fn flour_batch(formula: Formula, column: Column, amount: Amount) -> Batch fails Declined {
  weight = amount.fixed() else {
    name = formula.ingredients[0].name
    fail Declined { reason: "{name} makes the flour up to 100%, so type a weight for it here." }
  }

  if column == :total { :flour_in_total(weight) } else { :flour_in_final(weight) }
}

pub fn is_scarce(formula: Formula, row: Size) -> Bool {
  formula.batch is :scarce(scarce, _) and scarce == row
}

// A total that is only typed weights can't grow with the flour, so it can't set the batch.
fn can_set_batch(formula: Formula, row: Size) -> Bool {
  ingredient = formula.ingredients[row]
  row == 0 or match ingredient.closing {
    :total(amount) => amount is :share(_)
    :final(_) => ingredient.amounts().any(it => it is :share(_))
    :hydration(_) => true
  }
}

// Lets the main flour set the batch, at the weight that it has now.
pub fn release_batch(edit formula: Formula, shown: Sheet?) {
  flour = if shown is some(sheet) { flour_as_shown(sheet) } else { kilogram }
  formula.batch = :flour_in_total(Weight.of(flour) else kilogram)
  if has_no_size(formula) { formula.batch = :flour_in_total(kilogram) }
}

// Once the last weight of flour has gone, a main flour of none would shrink the batch to a step.
pub fn keep_batch_sized(edit formula: Formula, shown: Sheet?) {
  if has_no_size(formula) { release_batch(edit formula, shown) }
}

fn has_no_size(formula: Formula) -> Bool {
  formula.batch is :flour_in_total(0) | :flour_in_final(0) and not has_flour_weights(formula)
}

// The flour is taken unrounded if the weights that were typed wouldn't add up without that.
fn flour_as_shown(sheet: Sheet) -> Int {
  total = Weight.of(sheet.rows[0].total) else return sheet.rows[0].total
  typed = Unrounded.of(sheet.formula)
  is_tipped = typed.is_tipped_in(Formula { ..sheet.formula, batch: :flour_in_total(total) })
  if is_tipped { main_flour(sheet.formula, typed.flour) } else { total }
}

pub fn fix_batch(edit formula: Formula, batch: Batch, shown: Sheet?) {
  if shown is some(sheet) { weights_to_shares(edit formula, sheet.basis) }
  formula.batch = batch
}

// If the number of pieces is fixed, larger pieces mean more of everything.
pub fn set_piece_weight(edit formula: Formula, weight: Step, shown: Sheet?) {
  if formula.batch is :pieces(count) { fix_batch(edit formula, :pieces(count), shown) }
  formula.piece_weight = weight
}

// The row that follows the hydration, and the hydration that was typed.
pub fn typed_hydration(formula: Formula) -> (Size, Share)? {
  for row, ingredient in formula.ingredients {
    if ingredient.closing is :hydration(share) { return (row, share) }
  }

  none
}

// Of the liquids that may make up a hydration, one that already does goes on doing so. Otherwise
// the wettest does.
pub fn set_hydration(edit formula: Formula, hydration: Share, shown: Sheet?) {
  // Nothing that's weighed on the fine scale makes it up, unless that's at least 80% water.
  claim if succeeds {
    every it in formula.ingredients {
      if it.closing is :hydration(_) and it.weighing == :fine_scale { it.water >= 800 }
    }
  }

  // Some liquid does make it up, and it's only declined if there's none that may.
  claim if succeeds {
    formula.ingredients.any(it => it.closing == :hydration(hydration))
  }

  claim if fails {
    formula == old formula and every it in formula.ingredients {
      not it.is_liquid() or (it.weighing == :fine_scale and it.water < 800)
    }
  }

  following = formula.ingredients.find_where(it => it.closing is :hydration(_) and may_wet(it))
  row = following
    else wettest_liquid(formula.ingredients)
    else fail Declined { reason: "Add water or milk first, so that there is something to adjust." }

  if following is none { release_hydration(edit formula, shown) }
  set_closing(edit formula.ingredients[row], :hydration(hydration))
}

// What goes on the fine scale is used by the pinch, as fresh yeast is, unless it's mostly water.
fn may_wet(ingredient: Ingredient) -> Bool {
  ingredient.is_liquid()
    and (ingredient.weighing != :fine_scale or ingredient.water >= pure * 4 / 5)
}

fn wettest_liquid(ingredients: [Ingredient]) -> Size? {
  most = try ingredients.filter(may_wet).map(it => it.water).max()
  ingredients.find_where(it => may_wet(it) and it.water == most)
}

// Lets the hydration follow again. Its liquid stays at the percentage that it has now.
pub fn release_hydration(edit formula: Formula, shown: Sheet?) {
  (row, _) = typed_hydration(formula) else return
  typed = Unrounded.of(formula)
  formula.ingredients[row].closing = closing_as_shown(row, shown)

  // A total that is only the earlier stages may have been rounded to less than they ask for.
  if shown?.rows[row].in_final() == 0 and typed.is_tipped_in(formula) {
    formula.ingredients[row].closing = :final(nothing)
  }
}

fn closing_as_shown(row: Size, shown: Sheet?) -> Closing {
  sheet = shown else return :final(nothing)
  total = Weight.of(sheet.rows[row].total) else return :final(nothing)
  :total(to_share(:weight(total), sheet.basis, :ceiling))
}
