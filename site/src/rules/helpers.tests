// Short ways to write the formulas that the rules' tests use.
import ./entries { Column }
import ./formula { Amount, Batch, Formula, Ingredient, Stage, nothing }
import ./order { Product }
import ./row { Row }
import ./samples
import ./sheet { Sheet }
import ./sizing { size_batch }
import ./units { gram, percent }

pub fn g(grams: Int) -> Amount { :weight(grams * gram) }

pub fn pct(percentage: Int) -> Amount { :share(percentage * percent) }

pub fn in_grams(weights: [Int]) -> List<F64> { weights.map(weight => F64(weight) / 1000.0) }

pub fn totals(rows: [Row]) -> List<F64> { in_grams(rows.map(row => row.total)) }

pub const flour_row = 0
pub const seed_row = 1
pub const water_row = 2
pub const milk_row = 3
pub const egg_row = 4
pub const butter_row = 5

// Columns are numbered as they stand in the grid, so 0 is the whole dough.
pub fn column_of(at: Size) -> Column {
  if at == 0 { :total } else { :stage(at - 1) }
}

// A brioche whose figures are easy to work out by hand. For 1,000 g of flour, the water that comes
// from elsewhere is 10 + 180 + 300 + 80 = 570 g, so 130 g more makes 70%.
pub fn brioche(batch: Batch) -> Formula {
  Formula {
    name: "Brioche",
    stages: [Stage { name: "Starter" }, Stage { name: "Sponge" }, Stage { name: "Final mix" }],
    ingredients: [
      Ingredient { name: "Flour", kind: :flour, early: [pct(5), pct(25)] },
      Ingredient { name: "Seed", kind: :culture, water: 500, early: [pct(2), nothing] },
      Ingredient {
        name: "Water",
        water: 1000,
        early: [pct(5), pct(3)],
        closing: :hydration(70 * percent),
      },
      Ingredient { name: "Milk", water: 900, early: [nothing, pct(15)], closing: :total(pct(20)) },
      Ingredient {
        name: "Eggs",
        water: 750,
        weighing: :whole_units("egg", 50 * gram),
        early: [nothing, nothing],
        closing: :total(pct(40)),
      },
      Ingredient {
        name: "Butter",
        water: 160,
        early: [nothing, nothing],
        closing: :total(pct(50)),
      },
    ],
    batch,
  }
}

// It has 1,000 g of flour in all, counting the 10 g in the seed.
pub fn easy_brioche() -> Formula { brioche(:flour_in_total(990 * gram)) }

pub fn kilo_brioche() -> Formula { brioche(:flour_in_total(1000 * gram)) }

// Each product is a name, the grams for one piece, and the number wanted.
pub fn with_order(formula: Formula, order: [(Str, Int, Int)], batch: Batch = :order) -> Formula {
  products = List.filled_by(order.size, id => {
    (name, grams, wanted) = order[id]
    Product { id, name, each: grams * gram, wanted }
  })

  Formula { ..formula, batch, products }
}

pub fn saturday(batch: Batch = :order, loaves: Int = 3) -> Formula {
  order = [("Buns", 80, 40), ("Loaves", 550, loaves), ("Sliders", 35, 24)]
  with_order(samples.brioche(), order, batch: batch)
}

// The sheet that the page would show on a scale that reads to a gram.
pub fn shown(formula: Formula) -> Sheet? {
  size_batch(formula, :one) catch _ { none }
}

pub fn shown_totals(formula: Formula) -> List<F64> { totals(size_batch(formula, :one).rows) }
