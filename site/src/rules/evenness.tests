// Follows the cards at the bench, in floating point, to see what really ends up in each final load.
import ./cards { Card, cards_for }
import ./formula { Amount, Formula, Ingredient, Scale, Stage, Weighing }
import ./helpers { g }
import ./outcome { work_out }
import ./samples
import ./units { gram }

// How much of each ingredient goes into the bowl. `mixed` is what each earlier stage came to.
fn weigh_out(card: Card, mixed: [List<F64>], rows: Size) -> List<F64> {
  var bowl = List.filled(rows, 0.0)
  for line in card.lines {
    match line.item {
      :ingredient(row) => bowl[row] += F64(line.weight)
      :earlier_stage(stage) => for row, weight in mixed[stage] {
        bowl[row] += F64(line.weight) * weight / mixed[stage].sum()
      }
    }
  }

  bowl
}

pub fn check_evenness(cards: [Card], sheet: Sheet) {
  (rows, final) = (sheet.rows.size, sheet.formula.final_stage())
  var mixed = List.filled(final, List.filled(rows, 0.0))

  // As in the grid, what's kept back is left out.
  if final > 0 { mixed[0] = sheet.rows.map(row => -F64(row.kept)) }
  for card in cards {
    bowl = weigh_out(card, mixed, rows)
    if card.stage == final {
      check_load(card, bowl, sheet)
    } else {
      expect card.warnings.is_empty()
      for row, weight in bowl { mixed[card.stage][row] += weight }
    }
  }
}

// Floating point can't say which way a load falls if it's just a third off.
fn check_load(card: Card, bowl: [F64], sheet: Sheet) {
  for row, held in bowl {
    share = F64(sheet.rows[row].total) * F64(card.weight) / F64(sheet.dough().weight)
    if share > 0.0 and ((held / share - 1.0).abs() - 1.0 / 3.0).abs() < 1e-12 { continue }

    due: List<Fault> = if (held - share).abs() <= share / 3.0 {
      []
    } else if held == 0.0 {
      [:missing]
    } else if held < share {
      [:too_little]
    } else {
      [:too_much]
    }

    expect card.warnings.filter(it => it.row == row).map(it => it.fault) == due
  }
}

type Mixer = Int where 200 <= it <= 4000
type Pinch = Int where 0 <= it <= 30

// The sourdough's final mix takes two earlier stages, and the brioche's takes one through another.
test "a final load is within a third of its share of everything, or its card says how it isn't" (
  is_brioche: Bool,
  pinches: (Pinch, Pinch, Pinch),
  on_main_scale: Bool,
  grams: Mixer,
  scale: Scale,
) {
  var formula = if is_brioche { samples.brioche() } else { samples.country_loaf() }
  last = formula.ingredients.size - 1
  formula.ingredients[last].weighing = if on_main_scale { :main_scale } else { :fine_scale }

  // It's drawn in steps of its scale, with two at most in each earlier stage.
  step = formula.ingredients[last].step(scale)
  formula.ingredients[last].early = [pinches.0, pinches.1].map(it => Amount.weight(it % 3 * step))
  formula.ingredients[last].closing = :final(:weight(pinches.2 * step))

  :ready(plan) = work_out(formula, scale) else panic("a sample was refused")
  check_evenness(cards_for(plan, grams * gram) catch _ { return }, plan.sheet)
}

// The sponge is 300 g, with this much of the yeast, and the final mix adds the flour to make 900 g.
fn with_yeast(in_sponge: Int, in_final: Int, weighing: Weighing = :main_scale) -> Formula {
  Formula {
    name: "Yeasted",
    stages: [Stage { name: "Sponge" }, Stage { name: "Final mix" }],
    ingredients: [
      Ingredient { name: "Flour", kind: :flour, early: [g(300 - in_sponge)] },
      Ingredient { name: "Yeast", weighing, early: [g(in_sponge)], closing: :final(g(in_final)) },
    ],
    batch: :flour_in_final((600 - in_final) * gram),
  }
}

test "a load that's just a third off has no warning, and one that's a hair more has" {
  // The whole dough has 3 g of yeast, so the share of a load of 300 g is 1 g.
  sheet = work_out(with_yeast(1, 2), :one).sheet() else panic("there is no batch")
  (of_sponge, of_yeast, faults) = each<(Int, Int, List<Fault>)>(
    (200_000, 0, []),
    (199_999, 0, [:too_little]),
    (100_000, 1000, []),
    (100_001, 1000, [:too_much]),
    (1, 0, [:too_little]),
    (0, 0, [:missing]),
  )
  weights: List<(Item, Int)> = [
    (:earlier_stage(0), of_sponge),
    (:ingredient(0), 300 * gram - of_sponge - of_yeast),
    (:ingredient(1), of_yeast),
  ]

  lines = weights.map(((item, weight)) => CardLine { item, name: "", weight, note: "" })
  expect warnings_for(lines, sheet).map(it => it.fault) == faults
}

test "a finer scale is only advised where there is one that would help" {
  (formula, scale, ways) = each(
    (with_yeast(0, 2), Scale.one, "weigh Yeast on the fine scale, or "),
    (with_yeast(0, 2), Scale.tenth, ""),
    (with_yeast(0, 2, weighing: :fine_scale), Scale.one, ""),
    (with_yeast(2, 0), Scale.one, "use a finer main scale, or "),
    (
      with_yeast(0, 18, weighing: :whole_units("cube", 18 * gram)),
      Scale.ten,
      "use a finer main scale, or ",
    ),
  )
  sheet = work_out(formula, scale).sheet() else panic("there is no batch")
  expect advice_for([Uneven { row: 1, fault: :missing }], sheet)
    == "To even it out, {ways}make a batch that fits in one load."
}
