import widgets/dialog
import widgets/tabs
import widgets/toasts
import widgets/tooltips
import ./commands
import ./state
import ./views/batch { BatchPanel }
import ./views/book { FormulaBook }
import ./views/cards { Cards }
import ./views/grid { Grid }
import ./views/layers { Layers }
import ./views/notices { Notices }
import ./views/top_bar { TopBar }

view Page() {
  <div on.keydown={commands.press(event)}>
    <TopBar/>
    <main class="page">
      <tabs.Panel id="screens" class="worksheet">
        match top_bar.screen {
          :formula => <Workbench/>
          :cards => <Cards/>
          :book => <FormulaBook/>
        }
      </tabs.Panel>
    </main>
    <dialog.ConfirmDialog/>
    <toasts.ToastList/>
    <tooltips.Tooltips/>
  </div>
}

view Workbench() {
  <h1 class="formula-name">
    <input
      id="formula-name"
      aria-label="Formula's name"
      autocomplete="off"
      key={state.book.open}
      value={state.formula.name}
      on.change={state.change_book(it => it.rename(value))}
    />
  </h1>
  <div class="workbench">
    <div class="worksheet">
      <Notices/>
      <Grid/>
      if state.plan is some(plan) { <Layers plan={plan}/> }
    </div>
    <BatchPanel/>
  </div>
}
