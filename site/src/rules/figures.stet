// Reads the figures that a chef types, and writes the ones that she reads.
import ./formula { Amount, Ingredient, Loss, Pieces, Scale, max_pieces }
import ./order { Wanted }
import ./steps { nearest }
import ./units { Content, Share, Step, Weight }
import ./units { gram, kilogram, max_share, max_weight, percent, pure, whole }

// Why typed text wasn't taken, as a sentence for whoever typed it.
pub data Declined { reason: Text }

pub type Unit = grams | percentage

// A unit in the text, as in "1.2 kg" or "55%", overrides the cell's own. If the ingredient is
// counted out, and one weighs `each`, then "6 eggs" and "6x" work too.
pub fn read_amount(text: Str, unit: Unit, noun: Str = "", each: Step = gram) -> Amount
    fails Declined {
  (number, suffix) = split_suffix(text)
  is_count = not noun.is_empty()
    and (suffix == "x" or suffix == noun.lower_ascii() or suffix == plural(noun.lower_ascii()))
  match suffix {
    "%" => :share(parse_share(number, text))
    "" if unit == :percentage => :share(parse_share(number, text))
    "" | "g" => :weight(parse_weight(number, gram, text))
    "kg" => :weight(parse_weight(number, kilogram, text))
    _ if is_count => Amount.of_weight(parse_weight(number, each, text), true)
    else => fail not_a_number(text)
  }
}

pub fn read_weight(text: Str) -> Weight fails Declined { as_grams(read_amount(text, :grams)) }

fn as_grams(amount: Amount) -> Weight fails Declined {
  amount.fixed() else fail Declined { reason: "Type this in grams." }
}

// If `is_count`, a bare number is so many eggs, and otherwise it's in grams.
pub fn read_on_hand(text: Str, ingredient: Ingredient, scale: Scale, is_count: Bool) -> Weight
    fails Declined {
  (number, suffix) = split_suffix(text)
  with_unit = if is_count and suffix.is_empty() { "{number}x" } else { "{text}" }
  as_grams(
    read_amount(with_unit, :grams, noun: ingredient.noun() else "", each: ingredient.step(scale))
  )
}

pub fn read_some_weight(text: Str) -> Step fails Declined {
  Step.of(read_weight(text)) else fail Declined { reason: "This has to be more than 0 g." }
}

pub fn read_content(text: Str) -> Content fails Declined {
  Content.of(nearest(read_share(text), whole / pure) / (whole / pure))
    else fail Declined { reason: "Nothing is more than 100% water." }
}

pub fn read_loss(text: Str) -> Loss fails Declined {
  Loss.of(read_share(text)) else fail Declined { reason: "At most 50% can be lost in the bowl." }
}

pub fn read_share(text: Str) -> Share fails Declined {
  :share(share) = read_amount(text, :percentage)
    else fail Declined { reason: "Type this as a percentage." }

  share
}

pub fn read_pieces(text: Str) -> Pieces fails Declined {
  count = with_plain_marks(text.trim()).to_int() else 0
  Pieces.of(count) else fail Declined {
    reason: "Type a whole number of pieces, from 1 to {max_pieces.with_commas()}.",
  }
}

pub fn read_wanted(text: Str) -> Wanted fails Declined {
  if text.is_blank() { return 0 }

  count = with_plain_marks(text.trim()).to_int() else -1
  Wanted.of(count) else fail Declined {
    reason: "Type a whole number of pieces, from 0 to {max_pieces.with_commas()}.",
  }
}

fn split_suffix(text: Str) -> (Text, Text) {
  lower = text.trim().lower_ascii()
  end = lower.bytes.skip(0, number_characters)
  (lower[..end], lower[end..].trim())
}

const number_characters = ascii_set("0123456789.,-")

fn parse_weight(number: Str, unit: Step, text: Str) -> Weight fails Declined {
  Weight.of(times(number, unit, text))
    else fail Declined { reason: "A weight can be at most {grams(max_weight / 1000)} kg." }
}

fn parse_share(number: Str, text: Str) -> Share fails Declined {
  Share.of(times(number, percent, text))
    else fail Declined { reason: "A percentage can be at most {exact_percentage(max_share)}%." }
}

// Returns `number` times `unit`, or more than any limit if that is too large to hold.
fn times(number: Str, unit: Step, text: Str) -> Int fails Declined {
  if number.starts_with("-") { fail Declined { reason: "An amount can't be negative." } }

  (units, decimals) = with_plain_marks(number).cut('.')
  places = decimals else ""
  digits = "{units}{places}"
  if digits.is_empty() or not digits.bytes.all(c => c.is_digit()) { fail not_a_number(text) }

  kept_places = places.first_bytes(6)
  scaled = "0{units}{kept_places}".to_int() else return Int.max_value()
  scaled.mul_div(unit, 10.pow(kept_places.size), :half_up) else Int.max_value()
}

// The page writes 1,250 for over a thousand, so that reads back. Any other comma is a decimal mark.
fn with_plain_marks(number: Str) -> Text {
  groups = number.cut('.').0.split(',').list()
  is_grouped = 1 <= groups[0].size <= 3
    and not groups[0].starts_with("0")
    and groups[1..].all(group => group.size == 3)

  (units, decimals) = number.cut('.')
  if not is_grouped { return number.replace(",", ".") }
  units.replace(",", "") + if decimals is some(places) { ".{places}" } else { "" }
}

fn not_a_number(text: Str) -> Declined {
  Declined { reason: "“{text.trim()}” isn't an amount. Try 250, 1.2 kg or 55%." }
}

pub fn plural(noun: Str) -> Text { "{noun}s" }

// A weight in grams, with only the decimals that it needs.
pub fn grams(weight: Int) -> Text { trimmed(weight, 3) }

// A number of pieces and the weight of one, as in "40 × 80 g".
pub fn count_and_weight(count: Int, each: Step) -> Text {
  "{count.with_commas()} × {grams(each)} g"
}

// The same for a formula's only product, as in "40 pieces of 80 g".
pub fn pieces_of(count: Int, each: Step) -> Text {
  "{count.with_noun("piece", "pieces")} of {grams(each)} g"
}

// The flour or the water in a dough, to the nearest gram.
pub fn whole_grams(micrograms: Int) -> Text { grams(nearest(micrograms / pure, gram)) }

// A percentage just as it was typed.
pub fn exact_percentage(share: Int) -> Text { trimmed(share, 4) }

// Salt and yeast need a second decimal, and larger amounts don't.
pub fn percentage(share: Int) -> Text {
  hundredths = (share.abs() + 50) / 100
  shown = if hundredths < 300 { fixed(hundredths, 2) } else { fixed((share.abs() + 500) / 1000, 1) }

  if share < 0 { "−{shown}" } else { shown }
}

fn fixed(count: Int, places: Size) -> Text {
  unit = 10.pow(places)
  "{(count / unit).with_commas()}.{(count % unit).zero_pad(places)}"
}

fn trimmed(count: Int, places: Size) -> Text {
  if count < 0 { return "−{trimmed(-count, places)}" }
  if count % 10.pow(places) == 0 { return (count / 10.pow(places)).with_commas() }
  if count % 10 == 0 { trimmed(count / 10, places - 1) } else { fixed(count, places) }
}
