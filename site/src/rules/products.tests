import ./formula { Scale }
import ./helpers { butter_row, egg_row, g, saturday, shown }
import ./samples
import ./sizing { size_batch }
import ./units { gram }

fn listed(formula: Formula) -> List<Text> {
  formula.products.map(it => "{it.wanted} {it.name} of {it.each / gram}")
}

const batches: List<Batch> = [
  :scarce(egg_row, 900 * gram),
  :flour_in_total(3000 * gram),
  :flour_in_final(1000 * gram),
]

test "a second product changes no weight, and the first wants the pieces that were shown" (
  scale: Scale,
) {
  var formula = Formula {
    ..samples.brioche(),
    batch: each(Batch.pieces(60), batches[0], batches[1], batches[2]),
  }

  before = size_batch(formula, scale)
  add_product(edit formula, before.pieces())
  expect listed(formula) == ["{before.pieces()} Pieces of 80", "0 New product of 100"]

  after = size_batch(formula, scale)
  expect (after.rows, after.pieces(), after.spare())
    == (before.rows, before.pieces(), before.spare())
}

test "the first product's number is brought within the limits" {
  (pieces, wanted) = each<(Int?, Int)>((none, 1), (0, 1), (10_000, 10_000), (10_001, 10_000))
  var formula = samples.blank()
  add_product(edit formula, pieces)
  expect formula.products[0].wanted == wanted
}

test "each product has its own name, and there are at most eight" {
  var formula = saturday()
  remove_product(edit formula, 0, none)
  for _ in 0..6 { add_product(edit formula, none) }
  expect add_product(edit formula, none) fails Declined { .. }

  rename_product(edit formula, 0, " Loaves ")
  rename_product(edit formula, 2, "loaves")
  expect rename_product(edit formula, 1, " ") fails Declined { .. }
  expect formula.products[..4].map(it => it.name)
    == ["Loaves", "Sliders", "loaves 2", "New product 2"]
}

test "only a number wanted alters what sets the batch, and not while something is scarce" {
  batch = batches[each(0..3)]
  var formula = saturday(batch: batch)
  add_product(edit formula, none)
  rename_product(edit formula, 3, "Rolls")
  move_product(edit formula, 3, 0)
  set_product_weight(edit formula, 1, 90 * gram, shown(formula))
  remove_product(edit formula, 2, shown(formula))
  expect listed(formula) == ["0 Rolls of 100", "40 Buns of 90", "24 Sliders of 35"]
  expect formula.batch == batch

  set_wanted(edit formula, 0, 5, shown(formula))
  expect formula.batch == if batch is :scarce(_, _) { batch } else { :order }
}

test "the last product left is the pieces again" {
  (batch, after) = each((Batch.order, Batch.pieces(24)), (batches[0], batches[0]))
  var formula = saturday(batch: batch)
  for _ in 0..2 { remove_product(edit formula, 0, shown(formula)) }
  expect formula == Formula { ..samples.brioche(), batch: after, piece_weight: 35 * gram }
}

test "a typed weight scales when the order's weight changes, and not otherwise" {
  var typed = saturday(loaves: 0)
  typed.ingredients[butter_row].closing = :total(g(800))
  (change, scales) = each((0, true), (1, true), (2, true), (3, false), (4, false), (5, false))

  var formula = copy typed
  match change {
    0 => set_wanted(edit formula, 0, 80, shown(typed))
    1 => set_product_weight(edit formula, 0, 160 * gram, shown(typed))
    2 => remove_product(edit formula, 2, shown(typed))
    3 => set_product_weight(edit formula, 1, 160 * gram, shown(typed))
    4 => remove_product(edit formula, 1, shown(typed))
    else => move_product(edit formula, 0, 2)
  }

  expect (formula.ingredients[butter_row].closing is :total(:share(_))) == scales
}
