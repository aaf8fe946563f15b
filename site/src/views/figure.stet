// A field for one figure. It shows what the page has worked out until something is typed over it.
import browser

pub view Figure(text: Str, is_typed: Bool = false, on.enter: Text, ...input) {
  <input
    class="figure"
    class.typed={is_typed}
    inputmode="decimal"
    autocomplete="off"
    spellcheck="false"
    value={text}
    on.change={on.enter(value)}
    on.focus={field_of(event.handle)?.select()}
    on.keydown.escape={if field_of(event.handle) is some(field) { revert(field, text) }}
    ...
  />
}

fn field_of(handle: EventHandle) -> HTMLInputElement? {
  browser.event_of(handle)?.target?.as<HTMLInputElement>()
}

fn revert(field: HTMLInputElement, text: Str) {
  field.value = text
  field.select()
}

// A figure with its label and its unit, for use outside the grid.
pub view Setting(label: Str, unit: Str, text: Str, is_typed: Bool = true, on.enter: Text) {
  <label class="setting">
    <span>{label}</span>
    <span class="with-unit">
      <Figure aria-label={label} text={text} is_typed={is_typed} on.enter={on.enter(value)}/>
      <span class="unit" class.wordy={unit.size > 1} aria-hidden="true">{unit}</span>
    </span>
  </label>
}
