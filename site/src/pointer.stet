// Whether a click is under way.

pub var is_pressed = false

// The release isn't always heard, as when the press opens a select, so it's only waited for
// briefly.
pub action press() {
  restart if running

  @is_pressed = true
  await sleep(500ms)
  @is_pressed = false
}

pub fn release() {
  press.stop()
  @is_pressed = false
}
