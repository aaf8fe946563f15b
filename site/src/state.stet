// The book that is open, and the only ways to change it.
import storage
import extra/undo { History }
import widgets/toasts
import ./rules/book { Book, first_book }
import ./rules/dropped { what_went }
import ./rules/figures { Declined }
import ./rules/formula { Formula }
import ./rules/outcome { work_out }
import ./rules/plan { Plan }
import ./rules/sheet { Sheet }

var history = History<Book>.new(max_steps: 200)

live store = storage.slot("book", first_book(), on.outside_change: follow_other_tab())

// The tabs share all of this, apart from which formula is open.
pub var book = copy @store.value
pub live formula = @book.formula()
pub live outcome = work_out(@formula, @book.scale)
pub live sheet = @outcome.sheet()
pub live plan: Plan? = if @outcome is :ready(ready) { ready } else { none }

pub live is_unreadable = @store.is_unreadable
pub live can_undo = @history.can_undo()
pub live can_redo = @history.can_redo()

fn save(take changed: Book, is_same_step: Bool = false) {
  if not is_same_step { offer_undo.stop() }
  @store.set(changed)
  @book = changed
}

fn follow_other_tab() {
  shared = @store.value.opened_at(@formula.name)

  // Once another tab has changed the book, an undo here would wipe out its work.
  if shared != @book {
    @history.clear()
    offer_undo.stop()
  }

  @book = shared
}

// If the change is declined, the book stays as it was and the reason is shown. If `is_same_step`,
// one Undo takes back both this change and the last.
pub fn change_book(make_change: fn(edit Book) fails Declined, is_same_step: Bool = false) {
  var changed = copy @book
  make_change(edit changed) catch declined { return toasts.show(declined.reason, kind: :error) }
  if changed == @book { return }

  if not is_same_step { @history.record(@book) }
  save(changed, is_same_step: is_same_step)
}

// Changes the open formula. The closure is also given the sheet that is on the screen.
pub fn change(make_change: fn(edit Formula, Sheet?) fails Declined, is_same_step: Bool = false) {
  shown = copy @sheet
  change_book(
    it => it.change(formula => make_change(edit formula, shown)),
    is_same_step: is_same_step,
  )
}

// Adds or merges a stage. If that drops anything, it says what, and returns true.
pub fn rearrange(make_change: fn(edit Formula, Sheet?) fails Declined) -> Bool {
  before = copy @formula
  change(make_change)
  offer_undo(what_went(before, @formula) else return false)
  true
}

// The toast stays for as long as it's true, which is until the next step or undo.
action offer_undo(text: Text) {
  restart if running

  if await toasts.show_with_button(text, "Put it back", kind: :warning, duration: 0s) { undo() }
}

// Turning to another formula isn't a step to undo.
pub fn open_formula(at: Size) { save(Book { ..@book, open: at }) }

pub fn undo() {
  var restored = copy @book
  if @history.undo(edit restored) { save(restored) }
}

pub fn redo() {
  var restored = copy @book
  if @history.redo(edit restored) { save(restored) }
}
