import ./formula { Closing, Formula, Ingredient, nothing }
import ./helpers { egg_row, g, in_grams, kilo_brioche, water_row }
import ./pantry { Stock }
import ./units { gram, kilogram, max_share, max_weight }

fn plan(flour: Int, kept_back: Int = 0) -> Plan {
  Plan.of(Sheet.at(Formula { ..kilo_brioche(), kept_back: kept_back * gram }, :one, flour * gram))
}

fn parts(loads: Loads) -> List<List<F64>> { loads.lines.map(line => in_grams(line.parts)) }

test "a stage that just fits is one load" {
  loads = Loads.of(plan(1000), 2, 2240 * gram)
  expect loads.lines.map(line => line.addition.item) == [
    :earlier_stage(1), :ingredient(0), :ingredient(2), :ingredient(3), :ingredient(4),
    :ingredient(5),
  ]
  expect parts(loads) == [[550.0], [690.0], [50.0], [50.0], [400.0], [500.0]]
}

test "a gram too much makes two loads" {
  expect parts(Loads.of(plan(1000), 2, 2239 * gram))
    == [[275.0, 275.0], [345.0, 345.0], [25.0, 25.0], [25.0, 25.0], [200.0, 200.0], [250.0, 250.0]]
}

test "loads are sized to whole eggs, so each is the same dough" {
  loads = Loads.of(plan(1000), 2, 900 * gram)
  expect parts(loads)[4] == [100.0, 150.0, 150.0]
  expect parts(loads)[5] == [125.0, 187.0, 188.0]
}

test "eggs are beaten and weighed if that saves a load" {
  expect parts(Loads.of(plan(1000), 2, 800 * gram))[4] == [133.0, 133.0, 134.0]
}

test "the starter's card has what is kept back, and the sponge's doesn't" {
  expect Loads.of(plan(1000, kept_back: 60), 0, kilogram).weight_of(0) == 180 * gram
  expect parts(Loads.of(plan(1000, kept_back: 60), 1, kilogram))[0] == [120.0]
}

test "a mixer that would need over forty loads is refused" {
  expect Loads.of(plan(1000), 2, 50 * gram) fails MixerTooSmall { stage: 2 }
}

test "the largest batch, with the smallest eggs, is divided without overflow" {
  var formula = kilo_brioche()
  formula.ingredients[egg_row].weighing = :whole_units("egg", 1)
  formula.ingredients[egg_row].water = 0
  formula.ingredients[egg_row].closing = :total(:share(max_share))
  loads = Loads.of(Plan.of(Sheet.at(formula, :tenth, max_weight)), 2, max_weight)
  expect loads.count == 13

  formula.ingredients[egg_row].early = [:share(max_share), :share(max_share)]
  formula.ingredients[egg_row].closing = :final(:share(max_share))
  for _ in 0..24 { formula.ingredients.push(formula.ingredients[egg_row]) }
  largest = Plan.of(Sheet.at(formula, :tenth, max_weight))
  expect Loads.of(largest, 2, max_weight) fails MixerTooSmall { .. }
}

test "yolks beside the eggs are counted only if every load's share of them is whole" {
  (yolks, shared) = each((6, [54.0, 54.0]), (5, [45.0, 45.0]), (7, [60.0, 66.0]))
  var formula = kilo_brioche()
  formula.ingredients[water_row].closing = :final(nothing)
  closing = Closing.final(g(18 * yolks))
  formula.ingredients.push(Ingredient {
    ..Stock.yolks.ingredient(),
    early: [nothing, nothing],
    closing,
  })

  loads = Loads.of(Plan.of(Sheet.at(formula, :five, kilogram)), 2, 2 * kilogram)
  expect parts(loads).last() == shared
}
