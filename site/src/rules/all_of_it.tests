// Moves whole rows into earlier stages by the figures that the grid shows, and resizes the batch.
import ./book { Book }
import ./entries { enter, fix_batch, set_hydration, set_piece_weight }
import ./figures { Declined }
import ./formula { Formula, Scale }
import ./helpers { egg_row, water_row }
import ./outcome { work_out }
import ./samples
import ./sheet { Sheet }
import ./unrounded { has_flour_weights }
import ./units { gram, percent }

// Makes a change as the page does, and expects the formula to be accepted before and after.
pub fn change(edit book: Book, make_change: fn(edit Formula, Sheet) fails Declined) {
  shown = accepted(book)
  book.change(formula => make_change(edit formula, shown))
  _ = accepted(book)
}

pub fn accepted(book: Book) -> Sheet {
  :ready(plan) = work_out(book.formula(), book.scale) else panic("it was refused")
  plan.sheet
}

// Types what a stage and the final mix show together. Returns false if that's nothing.
pub fn move_all(edit book: Book, row: Size, stage: Size) -> Bool {
  before = accepted(book)
  weight = before.rows[row].stages[stage] + before.rows[row].in_final()
  if weight == 0 { return false }

  change(
    edit book,
    (formula, shown) => enter(edit formula, row, :stage(stage), :weight(weight), shown),
  )
  after = accepted(book)
  if before.formula.batch is :pieces(count) { expect after.formula.batch == :pieces(count) }

  // If rounding could already leave the main flour out, the search may end on another size. Other
  // flour that's in grams can't grow with it, so the final mix may then add some for the pieces.
  is_on_edge = row == 0 and before.rows[0].in_final() <= 2 * before.rows[0].step()
  if is_on_edge and before.formula.batch is :pieces(_) and has_flour_weights(before.formula) {
    return true
  }

  may_resize = (is_on_edge and after.basis != before.basis)
    or (stage == 0 and starter_sets_size(before.formula))
  if may_resize { check_none_is_left(after, row) } else { expect after.rows[row].in_final() == 0 }

  // A row that was the sum of its stages may have its total typed for it, and that may round anew.
  amounts = before.formula.ingredients[row].amounts().filter(it => it.weight_at(before.basis) > 0)
  is_mixed = amounts.any(it => it is :weight(_)) and amounts.any(it => it is :share(_))
  is_rounded_anew = before.formula.has_typed_final(row)
    and not after.formula.has_typed_final(row)
    and (is_mixed or after.rows[row].total != before.rows[row].total)
  if not is_rounded_anew and not may_resize { expect after.rows[row].stages[stage] == weight }

  true
}

// What's in the starter changes how much of what's scarce is kept back, and so resizes the batch.
fn starter_sets_size(formula: Formula) -> Bool {
  formula.kept_back > 0 and formula.batch is :scarce(_, _)
}

// A typed hydration may need some after rounding, where making that up would move a scarce batch.
pub fn check_none_is_left(sheet: Sheet, row: Size) {
  may_need_more =
    sheet.formula.ingredients[row].closing is :hydration(_) and sheet.formula.batch is :scarce(_, _)
  if not may_need_more { expect sheet.rows[row].in_final() == 0 }
}

type Sample = brioche | wet_brioche | country_loaf

fn Sample.formula(self) -> Formula {
  var formula = if self == :country_loaf { samples.country_loaf() } else { samples.brioche() }
  if self == :wet_brioche { set_hydration(edit formula, 72 * percent, none) }
  formula
}

pub type Resize =
  | pieces(u8)
  | piece_weight(u8)
  | short_of_flour(u16)
  | short_of_water(u16)
  | flour_in_total(u16)
  | lose(tenths: u8)
  | new_scale(Scale)

pub fn resize(edit book: Book, how: Resize, water: Size) {
  if how is :new_scale(scale) { book.set_scale(scale) }
  change(edit book, (formula, shown) => match how {
    :pieces(count) => fix_batch(edit formula, :pieces(Int(count) + 15), shown)
    :piece_weight(grams) => set_piece_weight(edit formula, (Int(grams) + 80) * gram, shown)
    :short_of_flour(grams) => fix_batch(edit formula, :scarce(0, (Int(grams) + 800) * gram), shown)
    :short_of_water(grams) =>
      fix_batch(edit formula, :scarce(water, (Int(grams) + 500) * gram), shown)
    :flour_in_total(grams) =>
      enter(edit formula, 0, :total, :weight((Int(grams) + 800) * gram), shown)
    :lose(tenths) => formula.bowl_loss = Int(tenths) * percent / 10
    :new_scale(_) => {}
  })
}

type Step = move(row: u8, is_starter: Bool) | resize(Resize)

test "a row that's moved into an earlier stage is accepted, and stays out of the final mix" (
  sample: Sample,
  scale: Scale,
  first: Resize,
  steps: (Step, Step, Step, Step, Step, Step),
) {
  set_time_limit(120s)
  var book = Book { formulas: [sample.formula()], scale }, moved = List<Size>()
  water = if sample == :country_loaf { 4 } else { water_row }
  resize(edit book, first, water)
  for step in [steps.0, steps.1, steps.2, steps.3, steps.4, steps.5] {
    match step {
      :move(number, is_starter) => {
        row = number % book.formula().ingredients.size

        // Where there's nothing to move, a typed weight is like any other, and doesn't scale.
        stage = if is_starter { 0 } else { 1 }
        is_moved = book.formula().ingredients[row].all_in is some(other) and other != stage
        if is_moved or book.formula().has_typed_final(row) { continue }
        if move_all(edit book, row, stage) { moved.push(row) }
      }
      :resize(how) => resize(edit book, how, water)
    }

    sheet = accepted(book)
    for row in moved { check_none_is_left(sheet, row) }
  }
}

test "a count of all the eggs is accepted and unchanged on any other scale" (
  first: Resize,
  scales: (Scale, Scale),
) {
  var book = Book { formulas: [samples.brioche()], scale: scales.0 }
  resize(edit book, first, water_row)
  expect move_all(edit book, egg_row, 1)

  typed = accepted(book).rows[egg_row].stages[1]
  book.set_scale(scales.1)
  expect accepted(book).rows[egg_row].stages[1] == typed
}
