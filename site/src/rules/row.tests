import ./formula { nothing }

fn in_three_stages(name: Str) -> Ingredient { Ingredient { name, early: [nothing, nothing] } }

test "the final mix takes what the earlier stages leave" {
  row = Row(in_three_stages("Water"), :five, [52_000, 101_000], 301_000)
  expect row.stages == [50_000, 105_000, 145_000] and row.total == 300_000
}

test "eggs are whole in every stage" {
  eggs = Ingredient { ..in_three_stages("Eggs"), weighing: :whole_units("egg", 50_000) }
  expect Row(eggs, :one, [0, 130_000], 520_000).stages == [0, 150_000, 350_000]
}

test "what is kept back is weighed into the starter alone" {
  var row = Row(in_three_stages("Flour"), :one, [100_000, 300_000], 1_000_000)
  row.keep(24_100)
  expect [0, 1, 2].map(stage => row.weighed_in(stage)) == [125_000, 300_000, 600_000]
  expect row.to_weigh() == 1_025_000
}
