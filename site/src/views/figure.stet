// A field for one figure. It shows what the page has worked out until something is typed over it.
import browser
import ../commands
import ../pointer

// The browser's change event isn't used, since it misses a figure that is typed over itself, and
// that is how one which follows is made to stay.
pub view Figure(text: Str, is_typed: Bool = false, on.enter: Text, ...input) {
  var draft: Text? = none
  var focused: HTMLInputElement? = none
  live is_drafting = @draft is not none

  // A figure stays selected while it has the focus, so that typing replaces it. That has to hold
  // when it changes just after the focus arrives, as it does when the last cell's entry is kept.
  task keep_selected {
    run while not @is_drafting
    restart on text, @focused

    await next_draw()

    // Selecting takes the focus, so it mustn't happen while the focus is on its way out.
    if @focused is some(field) and field.matches(":focus") { field.select() }
  }

  fn keep() {
    typed = replace(edit @draft, none) else return
    if not (typed.is_blank() and text.is_empty()) { on.enter(typed) }
  }

  // Keeping a figure can bring up a notice or resize a column. If the field is left by pressing a
  // button, that would move the button out from under the pointer, and the click would miss it.
  action keep_after_press() {
    skip if running

    if pointer.is_pressed { await until not pointer.is_pressed }
    keep()
  }

  // Undo is the field's own while there is typing in it to take back, and is otherwise the page's.
  fn press(event: KeyEvent) {
    match event.key {
      "Enter" => keep()
      "Escape" => @draft = none
      _ if not @is_drafting and (event.ctrl or event.meta) => {
        // The page takes a read-only field's keys for its own, and mustn't act on one twice.
        event.stop_propagation()
        commands.press(KeyEvent { ..event, in_text_field: false })
      }
      else => {}
    }
  }

  <input
    class="figure"
    class.typed={is_typed}
    inputmode="decimal"
    autocomplete="off"
    spellcheck="false"
    value={@draft else text}
    on.input={@draft = value}
    on.focus={@focused = field_of(event.handle)}
    on.blur={
      @focused = none
      keep_after_press()
    }
    on.keydown={press(event)}
    ...
  />
}

pub fn field_of(handle: EventHandle) -> HTMLInputElement? {
  browser.event_of(handle)?.target?.as<HTMLInputElement>()
}

// A figure with its label and its unit, for use outside the grid.
pub view Setting(label: Str, unit: Str, text: Str, is_typed: Bool = true, on.enter: Text) {
  <label class="setting">
    <span>{label}</span>
    <span class="with-unit">
      <Figure aria-label={label} text={text} is_typed={is_typed} on.enter={on.enter(value)}/>
      <span class="unit" class.wordy={unit.size > 1} aria-hidden="true">{unit}</span>
    </span>
  </label>
}
