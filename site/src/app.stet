// The frame of the page, round its three screens.
import widgets/dialog
import widgets/tabs
import widgets/toasts
import widgets/tooltips
import ./commands
import ./pointer
import ./state
import ./views/book { FormulaBook }
import ./views/cards { Cards }
import ./views/notices { Caution }
import ./views/top_bar { TopBar }
import ./views/workbench { Workbench }

view Page() {
  <div
    on.keydown={commands.press(event)}
    on.pointerdown={pointer.press()}
    on.pointerup={pointer.release()}
  >
    <TopBar/>
    <main class="page">
      <tabs.Panel id="screens" class="screen">
        if state.is_unreadable {
          <Caution
            title="Your saved formulas couldn't be read"
            detail="These are the samples. If you downloaded your book, add it in Formula book."
          />
        }
        match top_bar.screen {
          :formula => <Workbench/>
          :cards => <Cards/>
          :book => <FormulaBook/>
        }
      </tabs.Panel>
    </main>
    <dialog.ConfirmDialog/>
    <toasts.ToastList/>
    <tooltips.Tooltips/>
  </div>
}
