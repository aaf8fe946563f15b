import ./formula { Ingredient, nothing }
import ./helpers { brioche, butter_row, egg_row, flour_row, g, kilo_brioche, milk_row, pct }
import ./helpers { saturday, totals, water_row, with_order }
import ./samples
import ./units { gram, percent }

test "a typed weight of flour is the weight that is used" {
  expect totals(size_batch(brioche(:flour_in_total(990 * gram)), :one).rows)
    == [990.0, 20.0, 130.0, 200.0, 400.0, 500.0]

  sheet = size_batch(brioche(:flour_in_final(690 * gram)), :one)
  expect sheet.rows[flour_row].stages == [50 * gram, 250 * gram, 690 * gram]
}

test "pieces get their dough, and what the bowl keeps as well" {
  // 2,240 g less 5% is 2,128 g, which is 28 pieces of 76 g.
  formula = Formula { ..brioche(:pieces(28)), piece_weight: 76 * gram, bowl_loss: 5 * percent }
  sheet = size_batch(formula, :one)
  expect (sheet.basis, sheet.pieces(), sheet.spare()) == (1000 * gram, 28, 0)
}

type Count = Int where 1 <= it <= 500
type PieceGrams = Int where 20 <= it <= 1000

// One more step of flour brings under two steps of dough with it, and may round up every other row.
test "the pieces leave no more spare dough than one step of flour can add" (
  count: Count,
  grams: PieceGrams,
  tenths: u8,
  scale: Scale,
) {
  formula = Formula {
    ..brioche(:pieces(count)),
    piece_weight: grams * gram,
    bowl_loss: Int(tenths) * percent / 10,
  }

  sheet = size_batch(formula, scale)
  expect sheet.pieces() == count
  expect 0 <= sheet.spare() < sheet.rows.sum(row => row.step()) + 2 * scale.step
}

test "an order is sized for its whole weight, after the bowl's loss" {
  sheet = size_batch(saturday(), :one)
  expect (sheet.rows[flour_row].total, sheet.rows[egg_row].total) == (2469 * gram, 1200 * gram)
  expect (sheet.dough().weight, sheet.to_divide()) == (5_807_900, 5_690_900)
}

test "an order weighs just what one piece of its whole weight would" (
  counts: (Count, Count),
  grams: (PieceGrams, PieceGrams),
  scale: Scale,
) {
  weight = (counts.0 * grams.0 + counts.1 * grams.1) * gram
  one = Formula { ..brioche(:pieces(1)), piece_weight: weight, bowl_loss: 2 * percent }
  several = with_order(one, [("Buns", grams.0, counts.0), ("Rolls", grams.1, counts.1)])
  expect size_batch(several, scale).rows == size_batch(one, scale).rows
}

test "with just what the order's own batch weighs of anything, the whole order is made" (
  counts: (Count, Count),
  grams: (PieceGrams, PieceGrams),
  scale: Scale,
  is_brioche: Bool,
  which: u8,
) {
  set_time_limit(120s)
  ordered = with_order(if is_brioche { samples.brioche() } else { samples.country_loaf() }, [
    ("Buns", grams.0, counts.0),
    ("Rolls", grams.1, counts.1),
  ])

  own = size_batch(ordered, scale)
  row = which % own.rows.size
  on_hand = own.rows[row].to_weigh()
  sheet = size_batch(Formula { ..ordered, batch: :scarce(row, on_hand) }, scale)
  expect sheet.portions().all(it => it.made() >= it.product.wanted)
  expect sheet.basis >= own.basis and sheet.rows[row].to_weigh() <= on_hand
}

test "more of what's scarce than any batch could use is enough for the order" {
  sheet = size_batch(saturday(batch: :scarce(egg_row, 900 * kilogram)), :one)
  expect sheet.rows == size_batch(saturday(), :one).rows
}

test "scarce butter sets the flour" {
  expect size_batch(brioche(:scarce(butter_row, 750 * gram)), :one).basis == 1500 * gram
}

test "part of an egg is no use, and twelve eggs aren't stretched" {
  sheet = size_batch(brioche(:scarce(egg_row, 640 * gram)), :one)
  expect (sheet.basis, sheet.rows[egg_row].total) == (1500 * gram, 600 * gram)
}

test "scarce flour has to cover the starter that is kept back" {
  formula = Formula { ..brioche(:scarce(flour_row, 1015 * gram)), kept_back: 60 * gram }
  flour = size_batch(formula, :one).rows[flour_row]
  expect (flour.total, flour.kept) == (990 * gram, 25 * gram)
}

test "less than one egg makes nothing" {
  expect size_batch(brioche(:scarce(egg_row, 49 * gram)), :one) fails :too_scarce(egg_row)
}

test "an ingredient that isn't used can't set the batch" {
  var formula = brioche(:scarce(butter_row, 500 * gram))
  formula.ingredients[butter_row].closing = :total(nothing)
  expect size_batch(formula, :one) fails :out_of_reach
}

test "more than a tonne of flour is refused" {
  formula = Formula { ..brioche(:pieces(10_000)), piece_weight: 1000 * gram }
  expect size_batch(formula, :one) fails :out_of_reach
}

test "a typed weight that is more than all the pieces is refused" {
  var formula = brioche(:pieces(10))
  formula.ingredients[butter_row].closing = :total(g(5000))
  expect size_batch(formula, :one) fails :outweighs_flour(butter_row)
}

test "other flours that pass 100% are shown as a negative main flour" {
  var formula = kilo_brioche()
  rye = Ingredient {
    name: "Rye",
    kind: :flour,
    early: [nothing, nothing],
    closing: :total(pct(110)),
  }

  formula.ingredients.push(rye)
  expect size_batch(formula, :one).rows[flour_row].total == -110 * gram
}

test "a sponge that only overfills its row because eggs are whole is weighed as typed" {
  // 640 g of eggs would take 320 g of milk, and twelve whole ones take 300 g.
  var formula = brioche(:scarce(egg_row, 640 * gram))
  formula.ingredients[milk_row].early[1] = g(320)
  milk = size_batch(formula, :one).rows[milk_row]
  expect milk.stages == [0, 320 * gram, 0] and milk.total == 320 * gram
}

test "scarce water covers its earlier stages, though the eggs leave room for less" {
  for grams in 20..=120 {
    var formula = brioche(:scarce(water_row, grams * gram))
    formula.ingredients[water_row].closing = :hydration(65 * percent)
    water = size_batch(formula, :one).rows[water_row]
    expect water.in_final() >= 0 and water.stages.sum() <= grams * gram
  }
}

test "scarce flour that is all typed into a sponge still sets the batch" {
  var formula = brioche(:scarce(flour_row, 990 * gram))
  formula.ingredients[flour_row].early = [g(50), g(940)]
  expect totals(size_batch(formula, :one).rows) == [990.0, 20.0, 130.0, 200.0, 400.0, 500.0]
}

test "a starter too small to weigh doesn't excuse a total that is too small" {
  // There is less seed than is to be kept back, so only rounding lets there be a batch at all.
  var formula = Formula { ..brioche(:scarce(1, 10 * gram)), kept_back: 100 * gram }
  formula.ingredients[milk_row].closing = :total(g(1))
  expect size_batch(formula, :ten).rows[milk_row].in_final() < 0
}
