import ./helpers { egg_row, kilo_brioche, water_row, pct }
import ./units { gram }

// 40% of 1,100 g is 440 g of eggs, and nine whole ones weigh 450 g. The water is typed as 13%.
fn nine_eggs() -> Sheet {
  var formula = kilo_brioche()
  formula.ingredients[water_row].closing = :total(pct(13))
  Sheet.at(formula, :one, 1100 * gram)
}

test "a cell shows the percentage of the eggs that are counted out" {
  sheet = nine_eggs()
  expect readout(sheet.formula, sheet, egg_row, :total) == Readout {
    share: "40.9",
    weight: "450",
    typed: :percentage,
    asked: "asked 40.0",
    count: "9 eggs",
  }
}

test "the hydration counts the water in those eggs" {
  // There is 11 + 143 + 198 + 337.5 + 88 g of water, where 440 g of eggs would have made it 70%.
  expect foot_readout(:water, nine_eggs(), :total) == ("70.7", "778")
}

test "a stage's hydration is of its own flour, and its other figures are of all the flour" {
  // The sponge holds 55 + 11 + 275 g of flour, and 11 + 55 + 33 + 148.5 g of water.
  expect Total.all.map(total => foot_readout(total, nine_eggs(), :stage(1)))
    == [("12.0", "132"), ("55.0", "605"), ("31.0", "341"), ("72.6", "248")]
}
