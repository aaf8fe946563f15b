// The grid of ingredients against stages.
import ../rules/entries { Column, clear, enter }
import ../rules/figures { Unit, grams, read_amount }
import ../rules/formula { Ingredient }
import ../rules/readout { readout }
import ../state
import ./cursor { cell_at, id_of, move_from }
import ./figure { Figure }
import ./ingredient_dialog { IngredientDialog }
import ./ingredients { AddIngredient, IngredientMenu }
import ./stages { AddStage, StageDialog, StageMenu }
import ./totals { Totals }

// The columns for what is kept back only show while there is some.
pub live shows_kept = state.formula.final_stage() > 0 and state.formula.kept_back > 0

pub view Grid() {
  <div class="grid-scroller">
    <table class="grid" aria-label="Formula">
      <thead><Headings/></thead>
      <tbody>
        for row, ingredient in state.formula.ingredients key row {
          <IngredientRow row={row} ingredient={ingredient}/>
        }
      </tbody>
      <tfoot><Totals/></tfoot>
    </table>
  </div>
  <div class="under-grid">
    <AddIngredient/>
    <AddStage/>
  </div>
  <IngredientDialog/>
  <StageDialog/>
}

view Headings() {
  <tr>
    <th scope="col" rowspan="2" class="name">"Ingredient"</th>
    <th scope="colgroup" colspan="2" class="group total">"Whole dough"</th>
    for at, stage in state.formula.stages key at {
      <th scope="colgroup" colspan={if at == 0 and @shows_kept { 3 } else { 2 }} class="group">
        <StageMenu at={at} stage={stage}/>
      </th>
    }
    if @shows_kept { <th scope="col" class="group total">"To weigh"</th> }
  </tr>
  <tr class="units">
    <th scope="col" class="share total">"%"</th>
    <th scope="col" class="total">"g"</th>
    for at in 0..state.formula.stages.size {
      <th scope="col" class="share">"%"</th>
      <th scope="col">"g"</th>
      if at == 0 and @shows_kept { <th scope="col">"to keep"</th> }
    }
    if @shows_kept { <th scope="col" class="share total">"g"</th> }
  </tr>
}

view IngredientRow(row: Size, ingredient: Ingredient) {
  live weighed = state.sheet?.rows.get(row)

  <tr>
    <th scope="row" class="name"><IngredientMenu row={row} ingredient={ingredient}/></th>
    <Cells row={row} column={:total} label="{ingredient.name}, whole dough"/>
    for at, stage in state.formula.stages key at {
      <Cells row={row} column={:stage(at)} label="{ingredient.name}, {stage.name}"/>
      if at == 0 and @shows_kept {
        <td class="plain kept">
          if @weighed is some(line) and line.kept > 0 { "+{grams(line.kept)}" }
        </td>
      }
    }
    if @shows_kept {
      <td class="plain share total to-weigh">
        if @weighed is some(line) { {grams(line.to_weigh())} }
      </td>
    }
  </tr>
}

// The same amount twice, as a percentage and as a weight. Either can be typed.
view Cells(row: Size, column: Column, label: Str) {
  live cell = readout(state.formula, state.sheet, row, column)
  live is_early = column is :stage(stage) and stage < state.formula.final_stage()
  live is_balance = row == 0 and not @is_early
  live share_cell = cell_at(row, column, :percentage)
  live weight_cell = cell_at(row, column, :grams)

  <td class="share" class.total={column == :total} class.negative={@cell.is_negative}>
    <Figure
      id={id_of(@share_cell)}
      aria-label="{label}, percent"
      placeholder="–"
      on.keydown={move_from(@share_cell, event)}
      readonly={@is_balance}
      data-tip={if @is_balance { "The main flour makes all the flour up to 100%." } else { none }}
      text={@cell.share}
      is_typed={@cell.typed == :percentage}
      on.enter={type_amount(row, column, :percentage, value)}
    />
    if @cell.typed == :percentage and not @cell.asked.is_empty() { <small>{@cell.asked}</small> }
  </td>
  <td class.total={column == :total} class.negative={@cell.is_negative}>
    <Figure
      id={id_of(@weight_cell)}
      aria-label="{label}, grams"
      placeholder="–"
      on.keydown={move_from(@weight_cell, event)}
      text={@cell.weight}
      is_typed={@cell.typed == :grams}
      on.enter={type_amount(row, column, :grams, value)}
    />
    if not @cell.count.is_empty() {
      <small>{@cell.count}</small>
    } else if @cell.typed == :grams and not @cell.asked.is_empty() {
      <small>{@cell.asked}</small>
    }
  </td>
}

fn type_amount(row: Size, column: Column, unit: Unit, text: Str) {
  scale = state.book.scale
  state.change((formula, shown) => {
    if text.is_blank() { return clear(edit formula, row, column, shown) }

    ingredient = formula.ingredients[row]
    amount = read_amount(text, unit, noun: ingredient.noun() else "", each: ingredient.step(scale))
    enter(edit formula, row, column, amount, shown)
  })
}
