// A field for one figure. It shows what the page has worked out until something is typed over it.
import browser
import ../commands

pub view Figure(text: Str, is_typed: Bool = false, on.enter: Text, ...input) {
  var focused: HTMLInputElement? = none

  // A figure stays selected while it has the focus, so that typing replaces it. That has to hold
  // when it changes just after the focus arrives, as it does when the last cell's entry is kept.
  task keep_selected {
    restart on text, @focused

    await next_draw()

    // Selecting takes the focus, so it mustn't happen while the focus is on its way out.
    if @focused is some(field) and field.matches(":focus") { field.select() }
  }

  <input
    class="figure"
    class.typed={is_typed}
    inputmode="decimal"
    autocomplete="off"
    spellcheck="false"
    value={text}
    on.change={on.enter(value)}
    on.focus={@focused = field_of(event.handle)}
    on.blur={@focused = none}
    on.keydown={press(event, text)}
    ...
  />
}

pub fn field_of(handle: EventHandle) -> HTMLInputElement? {
  browser.event_of(handle)?.target?.as<HTMLInputElement>()
}

// Escape puts the figure back. Undo is the field's own while there is typing in it to take back,
// and is otherwise the page's.
fn press(event: KeyEvent, text: Str) {
  field = field_of(event.handle) else return
  if event.key == "Escape" {
    field.value = text
    field.select()
  } else if field.value == text and (event.ctrl or event.meta) {
    commands.press(KeyEvent { ..event, in_text_field: false })
  }
}

// A figure with its label and its unit, for use outside the grid.
pub view Setting(label: Str, unit: Str, text: Str, is_typed: Bool = true, on.enter: Text) {
  <label class="setting">
    <span>{label}</span>
    <span class="with-unit">
      <Figure aria-label={label} text={text} is_typed={is_typed} on.enter={on.enter(value)}/>
      <span class="unit" class.wordy={unit.size > 1} aria-hidden="true">{unit}</span>
    </span>
  </label>
}
