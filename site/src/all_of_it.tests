// Typing the total that the grid shows into an earlier stage means all of it.
import json
import test_tabs { css, open_tab }
import ./page_helpers { account, across, enter, flour, in_brioche, in_loaf, made }
import ./page_helpers { open_country_loaf, open_new_formula, open_with, refusal, spare }
import ./rules/book { Book }
import ./rules/formula { Formula }
import ./rules/helpers { easy_brioche, g }
import ./rules/samples

with test_tabs

test "all the milk goes in the sponge, and stays there in a larger batch" {
  tab = open_tab("/")
  enter(tab, "Whole milk, Overnight sponge, grams", "317")
  expect refusal(tab) == [] and in_brioche(tab, "Whole milk") == ["317", "", "317", ""]
  expect tab.count(css(".typed[aria-label='Whole milk, Overnight sponge, grams']")) == 1

  tab.click("Weighing cards")
  expect tab.texts(css(".weighing-card .what")).count(name => name == "Whole milk") == 1
  tab.click("Formula")

  enter(tab, "Pieces", "200")
  expect refusal(tab) == [] and in_brioche(tab, "Whole milk")[3] == ""
  expect tab.value(css(".typed[aria-label='Whole milk, whole dough, percent']")) == "15.0"
}

test "all the main flour goes in the sponge, and the pieces stay fixed" {
  tab = open_tab("/")
  enter(tab, "Pieces", "30")
  expect in_brioche(tab, "Bread flour") == ["1,045", "53", "264", "728"]

  enter(tab, "Bread flour, Overnight sponge, grams", "992")
  expect refusal(tab) == [] and in_brioche(tab, "Bread flour") == ["1,045", "53", "992", ""]
  expect tab.value(css(".typed[aria-label='Pieces']")) == "30"

  enter(tab, "Pieces", "200")
  expect refusal(tab) == [] and in_brioche(tab, "Bread flour")[3] == ""
}

test "all the water goes in the autolyse, and still follows the hydration" {
  tab = open_country_loaf()
  hydration = css(".typed[aria-label='Hydration, percent']")
  enter(tab, "Pieces", "3")
  expect in_loaf(tab, "Water")[2..] == ["919", "77"]

  enter(tab, "Water, Autolyse, grams", "996")
  expect refusal(tab) == [] and in_loaf(tab, "Water")[2..] == ["996", ""]
  expect tab.value(hydration) == "76.0"

  enter(tab, "Pieces", "200")
  expect refusal(tab) == [] and tab.value(hydration) == "76.0"
}

test "all the water in the autolyse still makes every piece, on a finer scale" {
  (pieces, grams, loss, water) = each((66, 900, "1", "21898"), (16, 380, "5", "2336"))
  tab = open_country_loaf()
  enter(tab, "Each piece", "{grams}")
  enter(tab, "Pieces", "{pieces}")
  enter(tab, "Lost in the bowl", loss)
  enter(tab, "Water, Autolyse, grams", water)
  tab.type("Scale reads to", "0.5 g")
  expect account(tab)[0] == "{pieces} pieces of {grams} g" and in_loaf(tab, "Water")[3] == ""

  weights = tab.texts(css(".sum-dough td")) + in_loaf(tab, "Bread flour") + in_loaf(tab, "Water")
  tab.click("Weighing cards")
  cuts = tab.texts(css(".next p")).filter_map(it => it.strip_prefix("Cut ")?.cut(' ').0.to_int())
  expect cuts.sum() == pieces

  for target in ["Formula", "Add a product"] { tab.click(target) }
  expect tab.texts(css(".sum-dough td")) + in_loaf(tab, "Bread flour") + in_loaf(tab, "Water")
    == weights
}

test "a book that was saved with such a weight opens with every piece" {
  var formula = Formula { ..samples.country_loaf(), batch: :pieces(66) }
  formula.ingredients[4].early[1] = g(21_898)
  formula.ingredients[4].all_in = 1
  tab = open_tab("/")
  tab.store(:local, "book", json.encode(Book { formulas: [formula], scale: :half }))
  tab.reload()
  expect account(tab)[0] == "66 pieces of 900 g" and in_loaf(tab, "Water")[2..] == ["21,898", ""]
}

// With 254.9 g of flour in all, it would also just make them.
test "a batch that makes its pieces keeps its weights, though a little more flour wouldn't" {
  tab = open_country_loaf()
  tab.type("Scale reads to", "0.5 g")
  for (field, text) in [("Each piece", "77"), ("Pieces", "5"), ("Lost in the bowl", "15")] {
    enter(tab, field, text)
  }

  enter(tab, "Water, Autolyse, grams", "165.5")
  tab.type("Scale reads to", "0.1 g")
  expect account(tab)[0] == "5 pieces of 77 g" and tab.texts(css(".sum-dough td"))[1] == "453.2"
  expect (flour(tab), in_loaf(tab, "Water")[0], spare(tab)) == ("201", "190.9", "0.2 g")

  // As an order it has another size that just makes them.
  tab.click("Add a product")
  expect made(tab) == "Pieces, 5 × 77 g; 0.1 g spare" and flour(tab) == "201"
  expect in_loaf(tab, "Water")[0] == "190.8" and in_loaf(tab, "Water")[2..] == ["165.4", ""]
}

test "a weight for all of it doesn't grow the batch, where a percentage makes the pieces" {
  tab = open_country_loaf()
  tab.type("Scale reads to", "0.5 g")
  for (field, text) in [("Each piece", "55"), ("Pieces", "18")] { enter(tab, field, text) }
  enter(tab, "Water, Autolyse, grams", "365.5")
  tab.type("Scale reads to", "0.1 g")
  expect account(tab)[0] == "18 pieces of 55 g" and tab.texts(css(".sum-dough td"))[1] == "1,000"
}

test "a gram more than the total that's shown is refused, before all of it is typed or after" {
  tab = open_tab("/")
  for _ in 0..2 {
    enter(tab, "Whole milk, Overnight sponge, grams", "318")
    expect refusal(tab)[0] == "Refused: Final mix would need −1 g of Whole milk"
    enter(tab, "Whole milk, Overnight sponge, grams", "317")
    expect refusal(tab) == []
  }
}

test "all of it follows its total through any other change, and outlasts a reload" {
  (field, text) = each(
    ("Bread flour, whole dough, grams", "1500"),
    ("Bread flour, whole dough, grams", "3000"),
    ("Butter, whole dough, percent", "60"),
    ("Lost in the bowl", "9"),
    ("Scale reads to", "0.1 g"),
  )
  tab = open_tab("/")
  enter(tab, "Whole milk, Overnight sponge, grams", "317")
  tab.reload()
  enter(tab, field, text)
  expect refusal(tab) == []
  expect in_brioche(tab, "Whole milk")[3] == ""
  expect tab.value("Whole milk, Overnight sponge, percent") == "15.0"
}

test "a count of all the eggs stays as it was typed on every scale" {
  tab = open_tab("/")
  enter(tab, "Eggs, Overnight sponge, grams", "20 eggs")
  for scale in ["1 g", "10 g", "0.1 g", "5 g"] {
    tab.type("Scale reads to", scale)
    expect refusal(tab) == [] and in_brioche(tab, "Eggs") == ["1,000", "", "1,000", ""]
  }
}

test "all of it can be moved on to another stage, in either order" {
  steps = [("Overnight sponge", ""), ("Starter", "317")]
  tab = open_tab("/")
  enter(tab, "Whole milk, Overnight sponge, grams", "317")
  for (stage, text) in each(steps, [steps[1], steps[0]]) {
    enter(tab, "Whole milk, {stage}, grams", text)
  }

  expect refusal(tab) == [] and in_brioche(tab, "Whole milk") == ["317", "317", "", ""]
}

test "a new total is for the final mix to make up" {
  tab = open_with(easy_brioche())
  enter(tab, "Milk, Sponge, grams", "200")
  enter(tab, "Milk, whole dough, grams", "230")
  expect across(tab, "Milk") == ["230", "", "200", "30"]
}

test "all of the main flour follows a new total for it" {
  tab = open_new_formula()
  for (column, grams) in [("Starter", "200"), ("Sponge", "800"), ("whole dough", "4,000")] {
    enter(tab, "Bread flour, {column}, grams", grams)
  }

  expect across(tab, "Bread flour") == ["4,000", "200", "3,800", ""]
}

test "a stage that only happens to match the final mix takes all of it" {
  tab = open_new_formula()
  for stage in ["Final mix", "Sponge"] { enter(tab, "Water, {stage}, grams", "300") }
  expect across(tab, "Water") == ["300", "", "300", ""]
}

test "all of it empties a final mix that was typed" {
  (name, unit, final, all, moved) = each<(Str, Str, Str, Str, List<Text>)>(
    ("Butter", "percent", "50", "500", ["500", "", "500", ""]),
    ("Butter", "grams", "500", "500", ["500", "", "500", ""]),
    ("Flour", "grams", "690", "940", ["990", "50", "940", ""]),
  )
  tab = open_with(easy_brioche())
  enter(tab, "{name}, Final mix, {unit}", final)
  enter(tab, "{name}, Sponge, grams", all)
  expect refusal(tab) == [] and across(tab, name) == moved
}

test "all of it stays with its stage as others come and go" {
  tab = open_tab("/")
  enter(tab, "Whole milk, Overnight sponge, grams", "317")
  for target in ["Overnight sponge, stage options", "Add a stage before", "Cancel"] {
    tab.click(target)
  }

  for target in ["Starter, stage options", "Merge into the final mix"] { tab.click(target) }
  enter(tab, "Pieces", "200")
  expect refusal(tab) == [] and tab.value("Whole milk, Final mix, grams") == ""
  expect tab.value("Whole milk, Overnight sponge, percent") == "15.0"
}

test "a weight for all the flour isn't lost if the total is typed as none" {
  tab = open_with(easy_brioche())
  enter(tab, "Flour, Sponge, grams", "940")
  enter(tab, "Flour, whole dough, grams", "0")
  expect refusal(tab) != [] and across(tab, "Flour")[2] == "940"
}
