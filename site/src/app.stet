import widgets/toasts
import ./state
import ./views/grid { Grid }

view Page() {
  <main>
    <h1>{state.formula.name}</h1>
    <Grid/>
  </main>
  <toasts.ToastList/>
}
