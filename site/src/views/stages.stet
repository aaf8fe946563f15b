// The controls for the grid's columns: each stage's menu, and its dialog.
import icons { Icon }
import widgets/dialog { AlertDialog }
import widgets/menus { Menu, MenuItem }
import ../rules/formula { Formula, Stage }
import ../rules/names { read_name }
import ../rules/stages { add_stage, describe_stage, remove_stage }
import ../state

// The stage that is being described, and the formula as it was when the dialog opened.
var opened: (Size, Formula)? = none

// Naming a new stage that dropped something is part of adding it, so that one Undo restores that.
var is_part_of_adding = false

fn open(at: Size, has_dropped: Bool = false) {
  @opened = (at, state.formula)
  @is_part_of_adding = has_dropped
}

pub view StageMenu(at: Size, stage: Stage) {
  <Menu class="plain heading-menu" aria-label="{stage.name}, stage options">
    view label() {
      <span class="words">{stage.name}</span>
      <Icon name={icons.chevron_down}/>
    }
    <MenuItem on.click={open(at)}>"Name and method…"</MenuItem>
    <MenuItem on.click={add_before(at)}>"Add a stage before"</MenuItem>
    if at < state.formula.final_stage() {
      <MenuItem on.click={_ = state.rearrange((it, shown) => remove_stage(edit it, at, shown))}>
        "Merge into the final mix"
      </MenuItem>
    }
  </Menu>
}

pub view AddStage() {
  <button on.click={add_before(state.formula.final_stage())}>
    <Icon name={icons.plus}/>"Add a stage"
  </button>
}

fn add_before(at: Size) {
  count = state.formula.stages.size
  has_dropped = state.rearrange((formula, _) => add_stage(edit formula, at))
  if state.formula.stages.size > count { open(at, has_dropped: has_dropped) }
}

pub view StageDialog() {
  // If another tab changes the formula, the column may no longer be the same stage.
  task close_if_changed {
    restart on state.formula

    if @opened?.1 != state.formula { @opened = none }
  }

  if @opened is some((at, formula)) {
    <AlertDialog aria-label="Stage" on.close={@opened = none}>
      <Details at={at} formula={formula}/>
    </AlertDialog>
  }
}

view Details(at: Size, formula: Formula) {
  var draft = formula.stages[at]
  var problem = ""

  fn save() {
    _ = read_name(@draft.name) catch declined {
      @problem = declined.reason
      return
    }

    details = copy @draft
    state.change((it, _) => describe_stage(edit it, at, details), is_same_step: @is_part_of_adding)
    @opened = none
  }

  <form on.submit={save()}>
    <h2>{formula.stages[at].name}</h2>
    <label>"Name" <input value={edit @draft.name}/></label>
    <label>
      "Method"
      <textarea aria-label="Method" rows="3" maxlength="600" value={edit @draft.notes}></textarea>
      <small>"This is printed on the stage's weighing cards."</small>
    </label>
    if at + 1 < formula.final_stage() {
      <label>
        <input type="checkbox" checked={edit @draft.skips_to_final}/>
        "Goes straight into the final mix, and not into {formula.stages[at + 1].name}"
      </label>
    }
    if not @problem.is_empty() { <p class="alert danger" role="alert">{@problem}</p> }
    <footer>
      <button type="button" on.click={@opened = none}>"Cancel"</button>
      <button class="primary">"Save"</button>
    </footer>
  </form>
}
