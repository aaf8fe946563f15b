// The formulas that a new book starts with.
import ./formula { Amount, Closing, Formula, Ingredient, Stage, nothing }
import ./pantry { Stock }
import ./units { gram, percent }

// `early` is in tenths of a percent, with an entry for each stage before the final mix.
fn line(stock: Stock, early: [Int], closing: Closing = :final(nothing)) -> Ingredient {
  Ingredient { ..stock.ingredient(), early: early.map(tenths), closing }
}

fn tenths(count: Int) -> Amount {
  if count == 0 { nothing } else { :share(count * percent / 10) }
}

fn total(count: Int) -> Closing { :total(tenths(count)) }

pub fn brioche() -> Formula {
  Formula {
    name: "House brioche",
    stages: [
      Stage { name: "Starter", notes: "Stir smooth. Leave 6 hours at 26 °C, until domed." },
      Stage {
        name: "Overnight sponge",
        notes: "Mix 3 minutes on low. Cover, and leave 12 hours at 16 °C.",
      },
      Stage {
        name: "Final mix",
        notes: "Mix all but the butter until it clears the bowl, then add the butter cold, in three goes.",
      },
    ],
    ingredients: [
      line(:bread_flour, [50, 250]),
      line(:ripe_starter, [20, 0]),
      line(:tap_water, [50, 40]),
      line(:milk, [0, 120], total(150)),
      line(:eggs, [0, 50], total(480)),
      line(:sugar, [0, 20], total(120)),
      line(:salt, [0, 0], total(20)),
      line(:instant_yeast, [0, 1], total(8)),
      line(:butter, [0, 0], total(450)),
    ],
    batch: :pieces(60),
    piece_weight: 80 * gram,
    kept_back: 60 * gram,
    bowl_loss: 2 * percent,
  }
}

pub fn country_loaf() -> Formula {
  Formula {
    name: "Country sourdough",
    stages: [
      Stage { name: "Levain", notes: "Leave 10 hours at 21 °C.", skips_to_final: true },
      Stage { name: "Autolyse", notes: "Mix until no flour is dry. Rest 1 hour." },
      Stage { name: "Final mix", notes: "Fold three times over 4 hours, then divide." },
    ],
    ingredients: [
      line(:bread_flour, [50, 700]),
      line(:whole_wheat, [0, 150], total(150)),
      line(:rye, [50, 0], total(50)),
      line(:ripe_starter, [20, 0]),
      line(:tap_water, [100, 600], :hydration(76 * percent)),
      line(:salt, [0, 0], total(21)),
    ],
    batch: :pieces(8),
    piece_weight: 900 * gram,
    kept_back: 100 * gram,
    bowl_loss: percent,
  }
}

// A formula to start from nothing.
pub fn blank() -> Formula {
  Formula {
    name: "New formula",
    stages: [Stage { name: "Starter" }, Stage { name: "Sponge" }, Stage { name: "Final mix" }],
    ingredients: [line(:bread_flour, [0, 0]), line(:tap_water, [0, 0]), line(:salt, [0, 0])],
    batch: :flour_in_total(1000 * gram),
  }
}
