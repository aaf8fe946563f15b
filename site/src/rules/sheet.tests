import ./helpers { egg_row, flour_row, g, in_grams, kilo_brioche, totals, water_row }
import ./units { gram, kilogram, percent }

test "the flour in the seed counts toward all the flour" {
  sheet = Sheet.at(kilo_brioche(), :one, kilogram)
  expect totals(sheet.rows) == [990.0, 20.0, 130.0, 200.0, 400.0, 500.0]
  expect in_grams(sheet.rows[flour_row].stages) == [50.0, 250.0, 690.0]
  expect sheet.dough() == Dough { weight: 2_240_000, flour: 1_000_000_000, water: 700_000_000 }
}

test "the water makes up for eggs that were rounded" {
  // 40% of 1,100 g is 440 g, which rounds to nine eggs. The other water is 11 + 198 + 337.5 + 88.
  sheet = Sheet.at(kilo_brioche(), :half, 1100 * gram)
  expect sheet.rows[egg_row].total == 450 * gram
  expect sheet.rows[water_row].total == 135_500
}

test "a typed weight doesn't change with the flour" {
  var formula = kilo_brioche()
  formula.ingredients[egg_row].closing = :final(g(300))
  expect Sheet.at(formula, :one, 5 * kilogram).rows[egg_row].total == 300 * gram
}

test "starter to keep back is built on top, and leaves the dough as it was" {
  plain = Sheet.at(kilo_brioche(), :one, kilogram)
  sheet = Sheet.at(Formula { ..kilo_brioche(), kept_back: 60 * gram }, :one, kilogram)
  expect in_grams(sheet.rows.map(row => row.kept)) == [25.0, 10.0, 25.0, 0.0, 0.0, 0.0]
  expect sheet.kept_back() == 60 * gram and sheet.dough() == plain.dough()
}

test "each ingredient of the starter that is kept back rounds up by itself" {
  // 50 g of a 50 : 20 : 50 starter is 20.8 g, 8.3 g and 20.8 g.
  sheet = Sheet.at(Formula { ..kilo_brioche(), kept_back: 50 * gram }, :one, kilogram)
  expect in_grams(sheet.rows.map(row => row.kept)) == [21.0, 9.0, 21.0, 0.0, 0.0, 0.0]
}

test "what is lost in the bowl isn't divided" {
  sheet = Sheet.at(Formula { ..kilo_brioche(), bowl_loss: 5 * percent }, :one, kilogram)
  expect (sheet.lost_in_bowl(), sheet.pieces(), sheet.spare()) == (112 * gram, 21, 28 * gram)
}

test "one product is one portion, which only has extra pieces while its number isn't fixed" {
  (batch, made, spare) = each((kilo_brioche().batch, 22, 40), (:pieces(20), 20, 240))
  sheet = Sheet.at(Formula { ..kilo_brioche(), batch }, :one, kilogram)
  expect sheet.portions().map(it => (it.made(), it.weight())) == [(made, made * 100 * gram)]
  expect sheet.spare() == spare * gram
}

test "the bowl can't lose more dough than there is" {
  formula = Formula { ..kilo_brioche(), bowl_loss: percent }
  sheet = Sheet.at(formula, :tenth, 100)
  expect sheet.dough().weight < gram and sheet.to_divide() == 0 and sheet.pieces() == 0
}
