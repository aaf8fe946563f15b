// The bar along the top of the page.
import icons { Icon }
import widgets/tabs
import ../state

pub table Screen | label: Str {
  formula        | "Formula"
  cards          | "Weighing cards"
  book           | "Formula book"
}

pub var screen = Screen.formula

pub fn show(next: Screen) { @screen = next }

pub view TopBar() {
  <header class="top-bar">
    <span class="wordmark"><Icon name={icons.wheat}/>"Layered Dough"</span>
    <tabs.Tabs
      id="screens"
      class="screens"
      aria-label="Screens"
      items={Screen.all}
      selected={@screen}
      on.select={show(value)}
    >
      view label(tab) { {tab.label} }
    </tabs.Tabs>
    <div class="history">
      <button
        class="ghost icon"
        aria-label="Undo"
        data-tip="Undo"
        disabled={not state.can_undo}
        on.click={state.undo()}
      >
        <Icon name={icons.undo_2}/>
      </button>
      <button
        class="ghost icon"
        aria-label="Redo"
        data-tip="Redo"
        disabled={not state.can_redo}
        on.click={state.redo()}
      >
        <Icon name={icons.redo_2}/>
      </button>
    </div>
  </header>
}
