import ./formula { nothing }
import ./helpers { brioche, egg_row, seed_row, water_row }
import ./samples
import ./sheet { Sheet }
import ./sizing { size_batch }
import ./units { gram, kilogram, percent }

test "scarce water goes further where one more egg brings some" {
  // 130 g does for 1,000 g of flour and eight eggs, and is too little for 1,050 g. But 1,088 g
  // takes nine eggs. Its 761.6 g of water is then 11 + 196.2 + 337.5 + 87 from elsewhere, and 130.
  sheet = size_batch(brioche(:scarce(water_row, 130 * gram)), :one)
  expect (sheet.basis, sheet.rows[egg_row].total) == (1088 * gram, 450 * gram)
  expect sheet.rows[water_row].total == 130 * gram
}

test "scarce seed goes further where less of it is kept back" {
  // With 980 g of flour the starter is 49 + 20 + 49 g, so 11 g of seed is kept back, which is too
  // much. With 1,000 g it's 50 + 20 + 50 g, and only 10 g is.
  sheet =
    size_batch(Formula { ..brioche(:scarce(seed_row, 30 * gram)), kept_back: 60 * gram }, :one)
  expect (sheet.basis, sheet.rows[seed_row].to_weigh()) == (1000 * gram, 30 * gram)
}

// The milk, eggs, butter and seed bring 57% of water, and the earlier stages have no more.
fn barely_watered(hydration: Int) -> Formula {
  var formula = brioche(:scarce(water_row, gram))
  formula.ingredients[water_row].early = [nothing, nothing]
  formula.ingredients[water_row].closing = :hydration(hydration)
  formula
}

test "the search has tries enough for water that is a thousandth of the flour" {
  (formula, scale) = (barely_watered(571 * percent / 10), each(Scale.tenth, :one, :ten))
  span = narrow(formula, scale, Unrounded.of(formula))
  expect span.high == span.low + 1
}

test "a search that runs out of tries still gives a batch that the water covers" {
  formula = barely_watered(57 * percent + 25)
  span = narrow(formula, :tenth, Unrounded.of(formula))
  expect span.high > span.low + 1

  sheet = size_batch(formula, :tenth)
  expect sheet.rows[water_row].to_weigh() <= gram and sheet.basis > kilogram
}

type Coarse = Scale where it.step >= gram
type Count = Int where 1 <= it <= 40
type Tenths = Int where 665 <= it <= 900

data Case { is_brioche: Bool, hydration: Tenths?, kept_back: u8, scale: Coarse, pieces: Count }

fn Case.formula(self) -> Formula {
  var formula = if @is_brioche { samples.brioche() } else { samples.country_loaf() }
  if @is_brioche and @hydration is some(tenths) {
    formula.ingredients[water_row].closing = :hydration(tenths * percent / 10)
  }

  Formula {
    ..formula,
    batch: :pieces(@pieces),
    piece_weight: 80 * gram,
    kept_back: Int(@kept_back) * gram,
  }
}

test "no larger batch fits what's scarce, when every size is tried" (case: Case, which: u8) {
  set_time_limit(120s)
  usual = size_batch(case.formula(), case.scale)
  row = which % usual.rows.size
  on_hand = usual.rows[row].to_weigh()
  formula = Formula { ..case.formula(), batch: :scarce(row, on_hand) }
  unrounded = Unrounded.of(formula)
  span = narrow(formula, case.scale, unrounded)
  expect span.high == span.low + 1

  // Half an egg's water is that of 450 g of flour at most, and half a step of seed is that of 250
  // g.
  found = size_batch(formula, case.scale).basis catch :too_scarce(_) { 0 }
  for flour in found + case.scale.step..=found + 600 * gram by case.scale.step {
    scarce = Sheet.at(formula, case.scale, flour).settled(unrounded).rows[row]
    expect max(scarce.asked, scarce.total) + scarce.kept > on_hand
  }
}
