// The foot of the grid, which says what each stage comes to with the earlier ones mixed in.
import ../rules/entries { release_hydration, set_hydration, typed_hydration }
import ../rules/figures { exact_percentage, grams, read_share }
import ../rules/readout { Total, foot_readout, hydration_note }
import ../state
import ./figure { Figure }
import ./grid

pub view Totals() {
  for total in Total.all {
    if total == :carried and state.formula.final_stage() == 0 { continue }

    <tr class="sum sum-{total.name}">
      <th scope="row" class="name">{total.label}<small>{total.hint}</small></th>
      <WholeDough total={total}/>
      for stage in 0..state.formula.stages.size {
        (share, weight) = if state.sheet is some(sheet) {
          foot_readout(total, sheet, :stage(stage))
        } else {
          ("", "")
        }
        <td class="plain share">{share}</td>
        <td class="plain">{weight}</td>
        if stage == 0 and grid.shows_kept {
          <td class="plain">
            if total == :dough and state.sheet is some(sheet) { "+{grams(sheet.kept_back())}" }
          </td>
        }
      }
      if grid.shows_kept {
        <td class="plain share total">
          if total == :dough and state.sheet is some(sheet) { {grams(sheet.to_weigh())} }
        </td>
      }
    </tr>
  }
}

view WholeDough(total: Total) {
  live texts = state.sheet.map(sheet => foot_readout(total, sheet, :total)) else ("", "")

  if total == :water {
    <td class="share total"><Hydration worked_out={@texts.0}/></td>
  } else {
    <td class="plain share total">{@texts.0}</td>
  }
  <td class="plain total">{@texts.1}</td>
}

// Typing a hydration lets a liquid follow from it, and emptying it lets it follow the liquids.
view Hydration(worked_out: Str) {
  live typed = typed_hydration(state.formula)?.1
  live note = state.sheet.map(hydration_note) else ""

  <Figure
    aria-label="Hydration, percent"
    text={
      if @typed is some(share) and worked_out.is_empty() {
        exact_percentage(share)
      } else {
        worked_out
      }
    }
    is_typed={@typed is not none}
    on.enter={type_hydration(value)}
  />
  if not @note.is_empty() { <small>{@note}</small> }
}

fn type_hydration(text: Str) {
  state.change((formula, shown) => {
    if text.is_blank() { return release_hydration(edit formula, shown) }
    set_hydration(edit formula, read_share(text), shown)
  })
}
