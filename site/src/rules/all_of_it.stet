// A weight that brings a row's earlier stages to the total that's shown means "all of it". That
// total is rounded, so the weight can't be taken at its word. Its cell is marked instead, and goes
// on taking all that is left of the row.
//
// Only this file sets, moves or clears that mark, which is Ingredient.all_in. It goes when:
// - an earlier stage of its row is typed, and that isn't all of it (set_early);
// - the row's final mix is typed, or a new total or hydration is (set_closing);
// - the main flour's final mix is typed, or its total is typed as none (set_main_flour);
// - its own stage is merged, or another that has some of its row (remove_early).
import ./entries { release_batch, typed_in }
import ./formula { Amount, Batch, Cell, Closing, Formula, Ingredient, Scale, add_up, nothing }
import ./scaling { weights_to_shares, with_shares_left }
import ./sheet { Sheet }
import ./sizing { costs_a_piece, size_batch }
import ./unrounded { Unrounded }
import ./units { Weight }

pub fn set_early(edit formula: Formula, cell: Cell, amount: Amount, shown: Sheet?) {
  is_all = shown is some(seen) and is_all_of_it(seen, cell, amount)
  if is_all and amount != nothing and shown is some(sheet) {
    formula = with_all_of_it(formula, cell, amount is :counted(_), sheet)
    return
  }

  edit ingredient = formula.ingredients[cell.row]
  ingredient.early[cell.stage] = amount
  if not is_all {
    ingredient.all_in = none
  } else if ingredient.all_in is none {
    // Emptying this stage has left all of it in a weight that was typed for another.
    ingredient.all_in = ingredient.early.find_last_where(it => it.has_weight())
  }
}

// Whether typing this would bring the row's earlier stages to just the total that's shown.
fn is_all_of_it(shown: Sheet, cell: Cell, amount: Amount) -> Bool {
  row = shown.rows[cell.row]
  row.total > 0 and amount.fixed() == row.stages[cell.stage] + row.in_final()
}

// A new total is for the final mix to make up, even if an earlier stage had all of the old one.
pub fn set_closing(edit ingredient: Ingredient, closing: Closing) {
  is_new = in_grams(closing) != in_grams(ingredient.closing)
  if is_new or closing is :final(_) | :total(:weight(0)) { ingredient.all_in = none }
  ingredient.closing = closing
}

fn in_grams(closing: Closing) -> Closing {
  if closing is :total(:counted(weight)) { :total(:weight(weight)) } else { closing }
}

// The main flour's total only sizes the batch, so all of it follows a new one.
pub fn set_main_flour(edit formula: Formula, batch: Batch) {
  if batch is :flour_in_final(_) | :flour_in_total(0) { formula.ingredients[0].all_in = none }
  formula.batch = batch
}

// Gives a row an empty cell for a new stage.
pub fn insert_early(edit ingredient: Ingredient, at: Size) {
  ingredient.early.insert(at, nothing)
  if ingredient.all_in is some(stage) and stage >= at { ingredient.all_in = stage + 1 }
}

// Takes out a row's cell for a stage that's merged, and returns what was in it.
pub fn remove_early(edit ingredient: Ingredient, at: Size, flour: Weight) -> Amount {
  removed = ingredient.early.remove(at)
  if ingredient.all_in == at or removed.weight_at(flour) > 0 { ingredient.all_in = none }
  if ingredient.all_in is some(stage) and stage > at { ingredient.all_in = stage - 1 }
  removed
}

// Moves all that the final mix shows of a row into this cell, where it was typed in grams or as a
// count. Of these three ways, it takes the first that works.
fn with_all_of_it(formula: Formula, cell: Cell, is_count: Bool, shown: Sheet) -> Formula {
  moved_as_shown(formula, cell, is_count, shown)
    else already_moved(formula, cell, shown)
    else moved_anew(copy formula, cell, is_count, shown)
}

// Looks for a figure with which the row reads as typed. That's nearly always the typed weight. But
// a later stage may only round as it did if the cell keeps its old fraction of a step, and a row
// that rounding has already left out of the final mix may have to stay as it is.
fn moved_as_shown(formula: Formula, cell: Cell, is_count: Bool, shown: Sheet) -> Formula? {
  // A typed final mix is emptied, which mustn't turn a row of percentages into a weight.
  if typed_final(formula, cell.row) is :share(1..)
      and sum_of_stages(formula.ingredients[cell.row]) is not none {
    return none
  }

  row = shown.rows[cell.row]
  var wanted = row.stages
  wanted[cell.stage] += replace(edit wanted[formula.final_stage()], 0)

  as_it_is = formula.ingredients[cell.row].early[cell.stage]
  with_fraction = as_it_is.weight_at(shown.basis) + row.in_final()
  weights = [wanted[cell.stage], with_fraction].filter_map(weight => Weight.of(weight))

  // If nothing moves, a stage that has all of it already goes on doing so.
  holder = formula.all_in_cells().first_where(it => it.row == cell.row and row.in_final() == 0)
  (taker, before) = (holder else cell, Unrounded.of(formula))
  for amount in weights.map(weight => Amount.of_weight(weight, is_count)) + [as_it_is] {
    restated = with_all_in(copy formula, cell, amount, taker.stage)
    sheet = size_batch(restated, row.scale) catch _ { continue }
    stages = sheet.rows[cell.row].stages
    if stages[cell.stage] == wanted[cell.stage]
        and (stages == wanted or sheet.basis != shown.basis)
        and out_of_step(restated, [taker], row.scale).is_empty()
        and not before.is_tipped_in(restated, may_add_flour: cell.row == 0) {
      return restated
    }
  }

  none
}

// If the final mix shows none of the row, the figures may do as they are.
fn already_moved(formula: Formula, cell: Cell, shown: Sheet) -> Formula? {
  if shown.rows[cell.row].in_final() != 0 { return none }

  // The main flour's final mix may be what sets the batch. Then the mark only comes into play once
  // something else does.
  if cell.row == 0 and formula.has_typed_final(0) { return marked(copy formula, cell) }

  is_fine =
    not asks_for_final(formula, cell.row) and not Unrounded.of(formula).is_negative[cell.row]
  if is_fine { copy formula } else { none }
}

// A typed final mix gives way to a typed total, which may let the row read as shown. Otherwise the
// move itself changes the batch or the total, so the cell takes all of the new one.
fn moved_anew(take formula: Formula, cell: Cell, is_count: Bool, shown: Sheet) -> Formula {
  if asks_for_final(formula, cell.row) {
    type_total(edit formula, cell.row, shown)
    if moved_as_shown(formula, cell, is_count, shown) is some(moved) { return moved }
  }

  with_shares_left(marked(formula, cell), [cell])
}

fn typed_final(formula: Formula, row: Size) -> Amount {
  typed_in(formula, row, :stage(formula.final_stage())) else nothing
}

fn asks_for_final(formula: Formula, row: Size) -> Bool {
  typed_final(formula, row) is :weight(1..) | :counted(1..) | :share(1..)
}

fn marked(take formula: Formula, cell: Cell) -> Formula {
  formula.ingredients[cell.row].all_in = cell.stage
  formula
}

fn with_all_in(take formula: Formula, cell: Cell, amount: Amount, taker: Size) -> Formula {
  formula.ingredients[cell.row].early[cell.stage] = amount
  formula.ingredients[cell.row].all_in = taker
  if not formula.has_typed_final(cell.row) { return formula }

  if cell.row == 0 {
    formula.batch = :flour_in_final(0)
  } else {
    formula.ingredients[cell.row].closing = :final(nothing)
  }

  formula
}

// Types a row's total as it stands, in place of its final mix. Weights and percentages can't be
// added exactly, so if it has both, the formula's weights become percentages first.
fn type_total(edit formula: Formula, row: Size, shown: Sheet) {
  if row == 0 { return release_batch(edit formula, copy shown) }

  if sum_of_stages(formula.ingredients[row]) is none {
    weights_to_shares(edit formula, shown.basis)
  }

  total = sum_of_stages(formula.ingredients[row]) else return
  formula.ingredients[row].closing = :total(total)
}

// A row's stages as one figure. A cell of 0% is as good as empty here.
fn sum_of_stages(ingredient: Ingredient) -> Amount? {
  add_up(ingredient.amounts().filter(it => it != :share(0)))
}

// Any change may move a total, and then its "all of it" has to follow. That becomes a percentage,
// unless rounding would leave a little of that for the final mix.
pub fn follow_totals(edit formula: Formula, scale: Scale, keeps_counts: Bool = false) {
  cells =
    formula.all_in_cells().filter(cell => not (keeps_counts and holds_all_as_count(formula, cell)))
  stale = out_of_step(formula, cells, scale)
  if stale.is_empty() { return }

  formula = with_shares_left(formula, stale)
  for cell in out_of_step(formula, cells, scale) { try_as_weight(edit formula, cell, cells, scale) }
}

// A weight in the starter changes what's kept back, which may move a scarce batch once more. So
// it's only used if it helps.
fn try_as_weight(edit formula: Formula, cell: Cell, cells: List<Cell>, scale: Scale) {
  sheet = size_batch(formula, scale) catch _ { return }
  var weighed = formula.emptied([cell])
  left = Weight.of(Sheet.at(weighed, scale, sheet.basis).rows[cell.row].in_final()) else return
  weighed.ingredients[cell.row].early[cell.stage] = :weight(left)
  if out_of_step(weighed, cells, scale).size < out_of_step(formula, cells, scale).size {
    formula = weighed
  }
}

// Whether "all of it" is a number of eggs or the like, and not a percentage.
fn holds_all_as_count(formula: Formula, cell: Cell) -> Bool {
  ingredient = formula.ingredients[cell.row]
  ingredient.noun() is not none and ingredient.all_in_weight() > 0
}

// Those of the cells that leave some for the final mix, or take more than the figures leave. Only
// rounding may account for that, so a weight can't stand for a total that has since shrunk. Nor
// can it if that would cost a piece.
fn out_of_step(formula: Formula, cells: List<Cell>, scale: Scale) -> List<Cell> {
  if cells.is_empty() { return [] }

  sheet = size_batch(formula, scale) catch _ { return cells }
  unsettled = Sheet.at(formula, scale, sheet.basis)
  unmarked = Formula {
    ..formula,
    ingredients: formula.ingredients.map(it => Ingredient { ..it, all_in: none }),
  }

  (is_negative, needs_mark) =
    (Unrounded.of(formula).is_negative, Unrounded.of(unmarked).is_negative)
  cells.filter(cell => {
    // A liquid makes up for the rounding of other rows too, so it gets a step more.
    row = unsettled.rows[cell.row]
    slack = if row.ingredient.closing is :hydration(_) { row.step() } else { 0 }
    sheet.rows[cell.row].in_final() != 0
      or is_negative[cell.row]
      or (needs_mark[cell.row] and row.in_final() < -slack)
      or (row.ingredient.all_in_weight() > 0 and costs_a_piece(formula, scale))
  })
}
