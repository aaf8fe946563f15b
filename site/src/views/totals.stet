// The foot of the grid, which says what each stage comes to with the earlier ones mixed in.
import ../rules/entries { release_hydration, set_hydration, typed_hydration }
import ../rules/figures { exact_percentage, grams, percentage, read_share, whole_grams }
import ../rules/mixes { dough_after, sources }
import ../rules/readout { hydration_note, share_of_flour }
import ../rules/sheet { Dough, Sheet }
import ../rules/units { as_share, pure }
import ../state
import ./figure { Figure }
import ./grid

table Total | label: Str       | hint: Str {
  carried   | "Earlier stages" | "carried in"
  dough     | "Dough"          | "once it's mixed"
  flour     | "All the flour"  | "each gram counted once"
  water     | "Hydration"      | "counting milk and eggs"
}

pub view Totals() {
  for total in Total.all {
    if total == :carried and state.formula.final_stage() == 0 { continue }

    <tr class="sum sum-{total.name}">
      <th scope="row" class="name">{total.label}<small>{total.hint}</small></th>
      <WholeDough total={total}/>
      for stage in 0..state.formula.stages.size {
        (share, weight) = if state.sheet is some(sheet) {
          in_stage(total, sheet, stage)
        } else {
          ("", "")
        }
        <td class="plain share">{share}</td>
        <td class="plain">{weight}</td>
        if stage == 0 and grid.shows_kept {
          <td class="plain">
            if total == :dough and state.sheet is some(sheet) { "+{grams(sheet.kept_back())}" }
          </td>
        }
      }
      if grid.shows_kept {
        <td class="plain share total">
          if total == :dough and state.sheet is some(sheet) { {grams(sheet.to_weigh())} }
        </td>
      }
    </tr>
  }
}

view WholeDough(total: Total) {
  live texts = match state.sheet {
    some(sheet) if total != :carried => figures(total, sheet.dough(), sheet)
    else => ("", "")
  }

  if total == :water {
    <td class="share total"><Hydration worked_out={@texts.0}/></td>
  } else {
    <td class="plain share total">{@texts.0}</td>
  }
  <td class="plain total">{@texts.1}</td>
}

// Typing a hydration lets a liquid follow from it, and emptying it lets it follow the liquids.
view Hydration(worked_out: Str) {
  live typed = typed_hydration(state.formula)?.1
  live note = state.sheet.map(hydration_note) else ""

  <Figure
    aria-label="Hydration, percent"
    text={
      if @typed is some(share) and worked_out.is_empty() {
        exact_percentage(share)
      } else {
        worked_out
      }
    }
    is_typed={@typed is not none}
    on.enter={type_hydration(value)}
  />
  if not @note.is_empty() { <small>{@note}</small> }
}

fn type_hydration(text: Str) {
  state.change((formula, shown) => {
    if text.is_blank() { return release_hydration(edit formula, shown) }
    set_hydration(edit formula, read_share(text))
  })
}

fn in_stage(total: Total, sheet: Sheet, stage: Size) -> (Text, Text) {
  if total != :carried { return figures(total, dough_after(sheet, stage), sheet) }

  weight = sources(sheet.formula, stage).sum(source => dough_after(sheet, source).weight)
  figures(:dough, Dough { weight, flour: 0, water: 0 }, sheet)
}

// A percentage and a weight. A stage's hydration is of its own flour, as bakers quote it.
fn figures(total: Total, dough: Dough, sheet: Sheet) -> (Text, Text) {
  if dough.weight == 0 { return ("", "") }

  match total {
    :carried | :dough =>
      (percentage(share_of_flour(dough.weight * pure, sheet)), grams(dough.weight))
    :flour => (percentage(share_of_flour(dough.flour, sheet)), whole_grams(dough.flour))
    :water => (as_share(dough.water, dough.flour).map(percentage) else "", whole_grams(dough.water))
  }
}
