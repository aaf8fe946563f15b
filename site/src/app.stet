import widgets/toasts
import widgets/tooltips
import ./commands
import ./state
import ./views/batch { BatchPanel }
import ./views/grid { Grid }
import ./views/notices { Notices }
import ./views/top_bar { TopBar }

view Page() {
  <div on.keydown={commands.press(event)}>
    <TopBar/>
    <main class="page">
      <h1>{state.formula.name}</h1>
      <div class="workbench">
        <div class="worksheet"><Notices/><Grid/></div>
        <BatchPanel/>
      </div>
    </main>
    <toasts.ToastList/>
    <tooltips.Tooltips/>
  </div>
}
