// The panel that sets how much is made, and accounts for all of the dough.
import ../rules/entries { fix_batch, release_batch, set_piece_weight }
import ../rules/figures { exact_percentage, grams, plural, read_loss, read_on_hand, read_pieces }
import ../rules/figures { read_some_weight, read_weight }
import ../rules/formula { Scale }
import ../rules/products { end_shortage }
import ../rules/readout { account_label }
import ../rules/sheet { Sheet }
import ../rules/shortfall { need_of }
import ../rules/units { Weight, kilogram }
import ../state
import ./figure { Setting }
import ./order { AddProduct, Order }
import ./tray { SharedTray, Tray }

pub view BatchPanel() {
  live typed: Int? = if state.formula.batch is :pieces(count) { count } else { none }
  live pieces = if @typed is none { state.plan?.sheet.pieces() } else { @typed }

  <aside class="batch" aria-label="Batch">
    <section>
      <h2>"How much"</h2>
      if state.formula.has_products() {
        <Order/>
      } else {
        <Pieces count={@pieces} is_typed={@typed is not none}/>
      }
      <AddProduct shown_pieces={@pieces}/>
      if state.plan is some(plan) {
        if state.formula.has_products() and plan.sheet.pieces() > 0 {
          <SharedTray portions={plan.sheet.portions()}/>
        } else {
          <Tray pieces={plan.sheet.pieces()}/>
        }
      }
      <Scarce/>
    </section>
    <section>
      <h2>"Allowances"</h2>
      <Allowances/>
    </section>
    if state.plan is some(plan) {
      <section>
        <h2>"Where it all goes"</h2>
        <Account sheet={plan.sheet}/>
      </section>
    }
  </aside>
}

view Pieces(count: Int?, is_typed: Bool) {
  <Setting
    label="Pieces"
    unit=""
    text={count?.with_commas() else ""}
    is_typed={is_typed}
    on.enter={type_pieces(value)}
  />
  <Setting
    label="Each piece"
    unit="g"
    text={grams(state.formula.piece_weight)}
    on.enter={state.change(
      (it, shown) => set_piece_weight(edit it, read_some_weight(value), shown)
    )}
  />
}

fn type_pieces(text: Str) {
  state.change((formula, shown) => {
    if not text.is_blank() {
      return fix_batch(edit formula, :pieces(read_pieces(text)), shown)
    }

    if formula.batch is :pieces(_) { release_batch(edit formula, shown) }
  })
}

view Scarce() {
  live chosen: Int? = if state.formula.batch is :scarce(row, _) { row } else { none }
  live need = need_of(state.formula, state.book.scale, state.outcome)

  <label class="setting">
    <span>"Short of"</span>
    <select aria-label="Short of" value={@chosen} on.change={choose_scarce(value)}>
      <option value="">"nothing"</option>
      for row, ingredient in state.formula.ingredients key row {
        <option value="{row}">{ingredient.name}</option>
      }
    </select>
  </label>
  if state.formula.batch is :scarce(row, on_hand) {
    <OnHand row={row} on_hand={on_hand} key={row}/>
    if @need is some(need) {
      <p class="need" role="status">
        {need.in_words(state.formula.ingredients[row], state.book.scale)}
      </p>
    }
  }
}

// It starts at what the batch uses now.
fn choose_scarce(chosen: Int?) {
  state.change((formula, shown) => {
    row = chosen else return end_shortage(edit formula, shown)
    used = shown?.rows[row].to_weigh() else 0
    fix_batch(
      edit formula,
      :scarce(row, if used > 0 { Weight.of(used) else kilogram } else { kilogram }),
      shown,
    )
  })
}

// Eggs on hand are counted and not weighed.
view OnHand(row: Size, on_hand: Weight) {
  live count = state.formula.count_on_hand(state.book.scale)
  live noun = if @count is none { none } else { state.formula.ingredients.get(row)?.noun() }

  <Setting
    label="All I have is"
    unit={@noun.map(it => plural(it)) else "g"}
    text={@count?.with_commas() else grams(on_hand)}
    on.enter={type_on_hand(row, value, is_count: @noun is not none)}
  />
}

fn type_on_hand(row: Size, text: Str, is_count: Bool = false) {
  scale = state.book.scale
  state.change((formula, shown) => {
    if text.is_blank() { return end_shortage(edit formula, shown) }

    on_hand = read_on_hand(text, formula.ingredients[row], scale, is_count)
    fix_batch(edit formula, :scarce(row, on_hand), shown)
  })
}

view Allowances() {
  if state.formula.final_stage() > 0 {
    <Setting
      label="{state.formula.stages[0].name} kept back"
      unit="g"
      text={grams(state.formula.kept_back)}
      on.enter={state.change((it, _) => it.kept_back = read_weight(or_zero(value)))}
    />
  }
  <Setting
    label="Lost in the bowl"
    unit="%"
    text={exact_percentage(state.formula.bowl_loss)}
    on.enter={state.change((it, _) => it.bowl_loss = read_loss(or_zero(value)))}
  />
  <label class="setting">
    <span>"Scale reads to"</span>
    <select
      aria-label="Scale reads to"
      value={state.book.scale}
      on.change={state.change_book(it => it.set_scale(value))}
    >
      for scale in Scale.all { <option value={scale.name}>{scale.label}</option> }
    </select>
  </label>
}

fn or_zero(text: Str) -> Text {
  if text.is_blank() { "0" } else { text }
}

view Account(sheet: Sheet) {
  <dl class="account">
    for portion in sheet.portions() key portion.product.id {
      label = account_label(portion, sheet.formula) else continue
      <Entry label={label} weight={portion.weight()}/>
    }
    if sheet.kept_back() > 0 { <Entry label="Kept back" weight={sheet.kept_back()}/> }
    if sheet.lost_in_bowl() > 0 {
      <Entry label="Lost in the bowl" weight={sheet.lost_in_bowl()}/>
    }
    <Entry label="Spare dough" weight={sheet.spare()}/>
    <Entry label="Weighed in all" weight={sheet.to_weigh()}/>
  </dl>
}

view Entry(label: Str, weight: Int) {
  <div><dt>{label}</dt><dd>"{grams(weight)} g"</dd></div>
}
