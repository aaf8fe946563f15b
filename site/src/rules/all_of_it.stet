// A weight that brings a row's earlier stages to the total that's shown means "all of it". That
// total is rounded, so the weight can't be taken at its word. Its cell is marked instead, and goes
// on taking all that is left of the row, until something else is typed in that row.
import ./entries { release_batch, typed_in }
import ./formula { Amount, Cell, Formula, Ingredient, Scale, add_up, nothing }
import ./scaling { weights_to_shares, with_shares_left }
import ./sheet { Sheet }
import ./sizing { costs_a_piece, size_batch }
import ./unrounded { Unrounded }
import ./units { Weight }

// Whether typing this would bring the row's earlier stages to just the total that's shown.
pub fn is_all_of_it(shown: Sheet, cell: Cell, amount: Amount) -> Bool {
  row = shown.rows[cell.row]
  row.total > 0 and amount.fixed() == row.stages[cell.stage] + row.in_final()
}

// Moves all that the final mix shows of a row into this cell, where it was typed in grams or as a
// count.
pub fn take_all(edit formula: Formula, cell: Cell, is_count: Bool, shown: Sheet?) {
  sheet = shown else return

  // A typed final mix is emptied, unless that would turn a row of percentages into a weight.
  final = typed_in(formula, cell.row, :stage(formula.final_stage())) else nothing
  is_all_shares = final is :share(1..) and sum_of_stages(formula.ingredients[cell.row]) is not none
  if not is_all_shares and take_as_shown(edit formula, cell, is_count, sheet) { return }

  // The main flour's final mix may be what sets the batch, and show as none. Then the mark only
  // comes into play once something else does.
  is_there_already = sheet.rows[cell.row].in_final() == 0
  if cell.row == 0 and is_there_already and formula.has_typed_final(0) {
    formula.ingredients[0].all_in = cell.stage
    return
  }

  if final.has_weight() or final is :share(1..) {
    type_total(edit formula, cell.row, shown)
    if take_as_shown(edit formula, cell, is_count, sheet) { return }
  } else if is_there_already and not Unrounded.of(formula).is_negative[cell.row] {
    return
  }

  // The move itself changes the batch or the total, so the cell takes all of the new one.
  formula.ingredients[cell.row].all_in = cell.stage
  formula = with_shares_left(formula, [cell])
}

// Looks for a figure with which the row reads as typed. That's nearly always the typed weight. But
// a later stage may only round as it did if the cell keeps its old fraction of a step, and a row
// that rounding has already left out of the final mix may have to stay as it is.
fn take_as_shown(edit formula: Formula, cell: Cell, is_count: Bool, shown: Sheet) -> Bool {
  row = shown.rows[cell.row]
  var wanted = row.stages
  wanted[cell.stage] += replace(edit wanted[formula.final_stage()], 0)

  as_it_is = formula.ingredients[cell.row].early[cell.stage]
  with_fraction = as_it_is.weight_at(shown.basis) + row.in_final()
  weights = [wanted[cell.stage], with_fraction].filter_map(weight => Weight.of(weight))

  // If nothing moves, a stage that has all of it already goes on doing so.
  marked = formula.all_in_cells().first_where(it => it.row == cell.row and row.in_final() == 0)
  (taker, before) = (marked else cell, Unrounded.of(formula))
  for amount in weights.map(weight => Amount.of_weight(weight, is_count)) + [as_it_is] {
    restated = with_all_in(formula, cell, amount, taker.stage)
    sheet = size_batch(restated, row.scale) catch _ { continue }
    stages = sheet.rows[cell.row].stages
    if stages[cell.stage] == wanted[cell.stage]
        and (stages == wanted or sheet.basis != shown.basis)
        and out_of_step(restated, [taker], row.scale).is_empty()
        and not before.is_tipped_in(restated, may_add_flour: cell.row == 0) {
      formula = restated
      return true
    }
  }

  false
}

fn with_all_in(take formula: Formula, cell: Cell, amount: Amount, taker: Size) -> Formula {
  formula.ingredients[cell.row].early[cell.stage] = amount
  formula.ingredients[cell.row].all_in = taker
  if not formula.has_typed_final(cell.row) { return formula }

  if cell.row == 0 {
    formula.batch = :flour_in_final(0)
  } else {
    formula.ingredients[cell.row].closing = :final(nothing)
  }

  formula
}

// Types a row's total as it stands, in place of its final mix. Weights and percentages can't be
// added exactly, so if it has both, the formula's weights become percentages first.
fn type_total(edit formula: Formula, row: Size, shown: Sheet?) {
  if row == 0 { return release_batch(edit formula, shown) }

  if sum_of_stages(formula.ingredients[row]) is none and shown is some(sheet) {
    weights_to_shares(edit formula, sheet.basis)
  }

  total = sum_of_stages(formula.ingredients[row]) else return
  formula.ingredients[row].closing = :total(total)
}

// A row's stages as one figure. A cell of 0% is as good as empty here.
fn sum_of_stages(ingredient: Ingredient) -> Amount? {
  add_up(ingredient.amounts().filter(it => it != :share(0)))
}

// Any change may move a total, and then its "all of it" has to follow. That becomes a percentage,
// unless rounding would leave a little of that for the final mix.
pub fn follow_totals(edit formula: Formula, scale: Scale, keeps_counts: Bool = false) {
  cells =
    formula.all_in_cells().filter(cell => not (keeps_counts and holds_all_as_count(formula, cell)))
  stale = out_of_step(formula, cells, scale)
  if stale.is_empty() { return }

  formula = with_shares_left(formula, stale)
  for cell in out_of_step(formula, cells, scale) { try_as_weight(edit formula, cell, cells, scale) }
}

// A weight in the starter changes what's kept back, which may move a scarce batch once more. So
// it's only used if it helps.
fn try_as_weight(edit formula: Formula, cell: Cell, cells: List<Cell>, scale: Scale) {
  sheet = size_batch(formula, scale) catch _ { return }
  var weighed = formula.emptied([cell])
  left = Weight.of(Sheet.at(weighed, scale, sheet.basis).rows[cell.row].in_final()) else return
  weighed.ingredients[cell.row].early[cell.stage] = :weight(left)
  if out_of_step(weighed, cells, scale).size < out_of_step(formula, cells, scale).size {
    formula = weighed
  }
}

// Whether "all of it" is a number of eggs or the like, and not a percentage.
fn holds_all_as_count(formula: Formula, cell: Cell) -> Bool {
  ingredient = formula.ingredients[cell.row]
  ingredient.noun() is not none and ingredient.all_in_weight() > 0
}

// Those of the cells that leave some for the final mix, or take more than the figures leave. Only
// rounding may account for that, so a weight can't stand for a total that has since shrunk. Nor
// can it if that would cost a piece.
fn out_of_step(formula: Formula, cells: List<Cell>, scale: Scale) -> List<Cell> {
  if cells.is_empty() { return [] }

  sheet = size_batch(formula, scale) catch _ { return cells }
  unsettled = Sheet.at(formula, scale, sheet.basis)
  unmarked = Formula {
    ..formula,
    ingredients: formula.ingredients.map(it => Ingredient { ..it, all_in: none }),
  }

  (is_negative, needs_mark) =
    (Unrounded.of(formula).is_negative, Unrounded.of(unmarked).is_negative)
  cells.filter(cell => {
    // A liquid makes up for the rounding of other rows too, so it gets a step more.
    row = unsettled.rows[cell.row]
    slack = if row.ingredient.closing is :hydration(_) { row.step() } else { 0 }
    sheet.rows[cell.row].in_final() != 0
      or is_negative[cell.row]
      or (needs_mark[cell.row] and row.in_final() < -slack)
      or (row.ingredient.all_in_weight() > 0 and costs_a_piece(formula, scale))
  })
}
