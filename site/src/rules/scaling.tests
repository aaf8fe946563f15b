import ./entries { fix_batch }
import ./formula { Batch, Closing, Scale, Stage }
import ./helpers { g, pct }
import ./pantry { Stock }
import ./sizing { size_batch }
import ./units { gram, percent }

fn line(stock: Stock, sponge: Amount, closing: Closing = :final(nothing)) -> Ingredient {
  Ingredient { ..stock.ingredient(), early: [sponge], closing }
}

fn recipe(ingredients: List<Ingredient>, batch: Batch) -> Formula {
  stages: List<Stage> = [Stage { name: "Sponge" }, Stage { name: "Final mix" }]
  Formula { name: "Recipe", stages, ingredients, batch }
}

// What the final mix adds of one row, for each of many numbers of pieces.
fn finals_once_scaled(take formula: Formula, scale: Scale, row: Size) -> List<Int> {
  var finals = List<Int>()
  for count in List.filled_by(31, more => 10 + more) + [9000] {
    fix_batch(edit formula, :pieces(count), size_batch(formula, scale))
    finals.push(size_batch(formula, scale).rows[row].in_final())
  }

  finals
}

test "a recipe whose flour isn't whole steps keeps its proportions" {
  // All the flour is 112.5 g, which the scale makes 110 g.
  var formula = recipe([line(:bread_flour, g(100)), line(:ripe_starter, g(25))], :flour_in_final(0))
  fix_batch(edit formula, :scarce(0, 8000 * gram), size_batch(formula, :ten))
  expect size_batch(formula, :ten).rows.map(row => row.stages)
    == [[8000 * gram, 0], [2000 * gram, 0]]
}

test "a stiff starter's flour is no whole number of millionths, and still leaves none" {
  formula = recipe([line(:bread_flour, g(700)), line(:stiff_starter, g(31))], :flour_in_final(0))
  expect finals_once_scaled(formula, each(Scale.tenth, Scale.five), 0).all(final => final == 0)
}

test "a recipe with none of the main flour gets none" {
  closing = each<Closing>(:total(g(200)), :final(g(100)), :final(nothing))
  others = [line(:rye, g(100), closing), line(:spelt, g(110)), line(:ripe_starter, g(25))]
  formula = recipe([line(:bread_flour, nothing)] + others, :flour_in_final(0))
  expect finals_once_scaled(formula, :tenth, 0).all(final => final == 0)
}

test "milk that brings just the hydration leaves room for it once it's scaled" {
  // 600 g of milk has 522 g of water, which is 58% of 900 g.
  liquids = [
    line(:milk, nothing, :total(g(600))),
    line(:tap_water, nothing, :hydration(58 * percent)),
  ]
  formula = recipe([line(:bread_flour, nothing)] + liquids, :flour_in_total(900 * gram))
  expect finals_once_scaled(formula, :tenth, 2).all(final => 0 <= final <= gram)
}

test "a recipe with room to spare becomes percentages of the flour that is shown" {
  var formula =
    recipe([line(:bread_flour, g(55)), line(:ripe_starter, g(25))], :flour_in_total(100 * gram))
  weights_to_shares(edit formula, 110 * gram)
  expect formula.ingredients[0].early == [pct(50)]
}

test "figures that need a negative addition still do once they're scaled" {
  formula = recipe([line(:bread_flour, g(810))], :flour_in_total(800 * gram))
  expect finals_once_scaled(formula, :one, 0).all(final => final < 0)
}
