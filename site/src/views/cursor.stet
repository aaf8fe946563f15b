// Moving about the grid with the keys, as in a spreadsheet.
import browser
import extra/data_table/cells { Cell, Move }
import ../rules/entries { Column }
import ../rules/figures { Unit }
import ../state
import ./figure { field_of }

pub fn cell_at(row: Size, column: Column, unit: Unit) -> Cell {
  pair = if column is :stage(stage) { stage + 1 } else { 0 }
  Cell { line: row, column: 2 * pair + if unit == :grams { 1 } else { 0 } }
}

pub fn id_of(cell: Cell) -> HtmlName { "cell-{cell.line}-{cell.column}" }

// Leaving a cell is what keeps the figure that was typed in it.
pub fn move_from(cell: Cell, event: KeyEvent) {
  move = move_for(event) else return
  last = cell_at(state.formula.ingredients.size - 1, :stage(state.formula.final_stage()), :grams)
  next = cell.after(move, last, 1)
  if next == cell { return }

  event.prevent_default()
  Window.focus(id_of(next))
}

// Left and Right move the caret until it reaches that end of the text.
fn move_for(event: KeyEvent) -> Move? {
  if event.ctrl or event.meta or event.alt { return none }
  if event.key == "Enter" {
    return if event.shift { :up } else { :down }
  }

  if event.shift { return none }

  size = field_of(event.handle)?.value.size else 0
  (from, to) = event.selection else (0, size)
  match event.key {
    "ArrowUp" => :up
    "ArrowDown" => :down
    "ArrowLeft" if from == 0 => :back
    "ArrowRight" if to == size => :forward
    else => none
  }
}
