// What is wrong with the formula, if anything.
import icons { Icon }
import ../rules/causes { Remedy, cause_of, listed, rounded_away }
import ../rules/entries { clear }
import ../state

pub view Notices() {
  if cause_of(state.formula, state.outcome) is some(cause) {
    <Refusal title={cause.title} detail={cause.detail}>
      if cause.remedy is some(remedy) {
        <button on.click={apply(remedy)}>{label_of(remedy)}</button>
      }
    </Refusal>
  }
  if state.plan is some(plan) {
    lost = rounded_away(plan.sheet)
    if not lost.is_empty() {
      <Caution
        title="Rounded down to nothing: {listed(lost)}"
        detail="Make a larger batch, or weigh it in smaller steps."
      />
    }
  }
}

pub view Caution(title: Str, detail: Str) {
  <div class="notice caution" role="status">
    <Icon name={icons.triangle_alert}/>
    <div>
      <strong>{title}</strong>
      <p>{detail}</p>
    </div>
  </div>
}

pub view Refusal(title: Str, detail: Str, children: view()) {
  <div class="notice refusal" role="alert">
    <Icon name={icons.octagon_x}/>
    <div>
      <strong>"Refused: {title}"</strong>
      <p>{detail}</p>
    </div>
    children()
  </div>
}

fn label_of(remedy: Remedy) -> Str {
  match remedy {
    :raise_total(_) => "Raise the total to fit"
    :raise_hydration(_) => "Raise the hydration to fit"
    :keep_none => "Keep nothing back"
  }
}

fn apply(remedy: Remedy) {
  state.change((formula, shown) => {
    match remedy {
      :raise_total(row) | :raise_hydration(row) => clear(edit formula, row, :total, shown)
      :keep_none => formula.kept_back = 0
    }
  })
}
