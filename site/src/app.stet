import widgets/tabs
import widgets/toasts
import widgets/tooltips
import ./commands
import ./state
import ./views/batch { BatchPanel }
import ./views/cards { Cards }
import ./views/grid { Grid }
import ./views/notices { Notices }
import ./views/top_bar { TopBar }

view Page() {
  <div on.keydown={commands.press(event)}>
    <TopBar/>
    <main class="page">
      <tabs.Panel id="screens" class="worksheet">
        match top_bar.screen {
          :formula => <Workbench/>
          :cards => <Cards/>
        }
      </tabs.Panel>
    </main>
    <toasts.ToastList/>
    <tooltips.Tooltips/>
  </div>
}

view Workbench() {
  <h1>{state.formula.name}</h1>
  <div class="workbench">
    <div class="worksheet"><Notices/><Grid/></div>
    <BatchPanel/>
  </div>
}
