// The screen for working on a formula.
import ../state
import ./batch { BatchPanel }
import ./grid { Grid }
import ./layers { Layers }
import ./notices { Notices }

pub view Workbench() {
  <header>
    <h1>
      <input
        id="formula-name"
        aria-label="Formula's name"
        autocomplete="off"
        key={state.book.open}
        value={state.formula.name}
        on.change={state.change_book(it => it.rename(value))}
      />
    </h1>
    <p class="muted">
      "Type a weight, or a percentage of all the flour. "
      <b>"Blue"</b>
      " figures were typed, and the rest follow."
    </p>
  </header>
  <div class="workbench">
    <Notices/>
    <div class="screen"><Grid/></div>
    <div class="beside"><BatchPanel/></div>
    if state.plan is some(plan) { <Layers plan={plan}/> }
  </div>
}
