// The rules for the names of rows, stages, products and formulas.
import unicode
import ./figures { Declined }

const max_name_length = 40

pub fn read_name(text: Str) -> Text fails Declined {
  name = unicode.trim(text)
  if name.is_empty() { fail Declined { reason: "It needs a name." } }
  if name.char_count() > max_name_length {
    fail Declined { reason: "A name can have at most {max_name_length} characters." }
  }

  name
}

// Two lines with the same name couldn't be told apart on a card, so a second gets a number.
pub fn distinct_name(name: Str, taken: [Text]) -> Text {
  var candidate: Text = name, number = 1
  while taken.any(other => unicode.name_key(other) == unicode.name_key(candidate)) {
    number += 1
    candidate = "{name} {number}"
  }

  candidate
}

// The name that the one `at` gets when `text` is typed for it. Its own old name isn't taken.
pub fn new_name(text: Str, at: Size, take names: List<Text>) -> Text fails Declined {
  _ = names.remove(at)
  distinct_name(read_name(text), names)
}

test "a new name only gets a number if another has it" {
  (typed, name) = each((" rye ", "rye"), ("SALT", "SALT 3"))
  expect new_name(typed, 0, ["Rye", "Salt", "Salt 2"]) == name
}
