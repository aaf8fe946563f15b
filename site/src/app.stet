import widgets/toasts
import ./state
import ./views/batch { BatchPanel }
import ./views/grid { Grid }
import ./views/notices { Notices }

view Page() {
  <main class="page">
    <h1>{state.formula.name}</h1>
    <div class="workbench">
      <div class="worksheet"><Notices/><Grid/></div>
      <BatchPanel/>
    </div>
  </main>
  <toasts.ToastList/>
}
