// Formulas that leave the final mix little or none of something, so that rounding could tip it.
import test_tabs { BrowserTab, css, open_tab }
import ./page_helpers { across, enter, in_brioche, in_loaf, open_country_loaf, open_with, refusal }
import ./rules/helpers { easy_brioche }

with test_tabs

// The hydration that was typed, as it now reads, and any note under it.
fn hydration(tab: BrowserTab) -> List<Text> {
  [tab.value(css(".typed[aria-label='Hydration, percent']"))]
    + tab.texts(css(".sum-water td small"))
}

test "with all the flour in the autolyse, the final mix adds none" {
  tab = open_country_loaf()
  enter(tab, "Bread flour, Autolyse, percent", "74")
  enter(tab, "Pieces", "17")
  expect refusal(tab) == [] and in_loaf(tab, "Bread flour") == ["6,855", "434", "6,421", ""]

  enter(tab, "Pieces", "16")
  expect refusal(tab) == [] and in_loaf(tab, "Bread flour") == ["6,453", "408", "6,045", ""]

  tab.click("Weighing cards")
  words = tab.texts(css(".weighing-card :is(h2, .what)"))
  final_mix = words[(words.find("Final mix") else panic("there are no cards"))..]
  expect words.has("Bread flour") and final_mix.has("Salt") and not final_mix.has("Bread flour")
}

test "all the flour can go in the autolyse on a coarse scale too" {
  tab = open_country_loaf()
  enter(tab, "Bread flour, Autolyse, percent", "74")
  enter(tab, "Pieces", "5")
  tab.type("Scale reads to", "5 g")
  expect refusal(tab) == [] and in_loaf(tab, "Bread flour") == ["2,015", "130", "1,885", ""]
}

test "all the water can go in before the final mix" {
  tab = open_country_loaf()
  enter(tab, "Water, Autolyse, percent", "65")
  enter(tab, "Pieces", "12")
  expect refusal(tab) == [] and in_loaf(tab, "Water") == ["4,595", "613", "3,982", ""]
  expect hydration(tab) == ["76.0"]
}

test "whole eggs may raise a typed hydration, which applies afresh to the next batch" {
  tab = open_tab("/")
  enter(tab, "Hydration, percent", "66.5")
  enter(tab, "Pieces", "20")
  expect refusal(tab) == [] and in_brioche(tab, "Water") == ["63", "35", "28", ""]
  expect tab.texts(css("tbody td.total small")).has("7 eggs")
  expect hydration(tab) == ["68.1", "asked 66.5"]

  enter(tab, "Pieces", "60")
  expect in_brioche(tab, "Water") == ["202", "105", "84", "13"] and hydration(tab) == ["66.5"]
}

test "a hydration that a coarse scale moves has a note, until it's let go" {
  tab = open_country_loaf()
  enter(tab, "Pieces", "1")
  tab.type("Scale reads to", "10 g")

  // There is 380 g of water and 10 g of ripe starter, to 515 g of flour in all.
  expect hydration(tab) == ["74.8", "asked 76.0"]
  enter(tab, "Hydration, percent", "")
  expect tab.count(css(".sum-water td small")) == 0
}

test "figures that need a negative addition before any rounding are refused" {
  loaf = open_country_loaf()
  enter(loaf, "Bread flour, Autolyse, percent", "74.1")
  expect refusal(loaf)[0] == "Refused: Final mix would need −4 g of Bread flour"

  brioche = open_tab("/", browser: "another")
  enter(brioche, "Hydration, percent", "62")
  expect refusal(brioche)[0] == "Refused: Final mix would need −108 g of Water"
  expect brioche.is_visible("Raise the hydration to fit")
}

test "figures that need a negative addition are refused at every size" {
  (field, text, name) = each(
    ("Eggs, Overnight sponge, percent", "50", "Eggs"),
    ("Hydration, percent", "65", "Water"),
    ("Bread flour, Overnight sponge, percent", "94.01", "Bread flour"),
  )
  tab = open_tab("/")
  enter(tab, field, text)
  for count in 10..=25 {
    enter(tab, "Pieces", "{count}")
    expect refusal(tab).first()?.ends_with(" g of {name}") == true
  }
}

test "a percentage that asks for too much is refused, though its cell had all of it before" {
  tab = open_tab("/")
  enter(tab, "Eggs, Overnight sponge, grams", "20 eggs")
  enter(tab, "Eggs, Overnight sponge, percent", "50")
  for count in [60, 1, 7, 33, 200] {
    enter(tab, "Pieces", "{count}")
    expect refusal(tab).first()?.ends_with(" g of Eggs") == true
  }
}

test "a shortage that rounding hides is named, and can be mended" {
  tab = open_with(easy_brioche())

  // 42% and 40% both round to eight eggs.
  enter(tab, "Eggs, Sponge, percent", "42")
  expect refusal(tab) == [
    "Refused: Final mix would need −20 g of Eggs",
    "The earlier stages ask for more Eggs than the whole dough does. "
      + "Rounding only happens to hide that at this size.",
  ]

  tab.click("Raise the total to fit")
  expect refusal(tab) == [] and across(tab, "Eggs") == ["400", "", "400", ""]
}

test "a recipe in grams with no flour in its final mix has none once it's scaled" {
  tab = open_tab("/")
  tab.click("Formula book")
  tab.click("New formula")
  for name in ["Rye flour", "Ripe starter"] { enter(tab, "Add an ingredient", name) }
  for (cell, weight) in [
    ("Bread flour, Starter", "100"), ("Water, Starter", "100"), ("Ripe starter, Starter", "20"),
    ("Bread flour, Sponge", "700"), ("Rye flour, Sponge", "200"), ("Water, Sponge", "600"),
    ("Salt, Final mix", "20"), ("Bread flour, Final mix", "0"),
  ] {
    enter(tab, "{cell}, grams", weight)
  }

  expect across(tab, "Bread flour") == ["800", "100", "700", ""]
  for count in 10..=40 {
    enter(tab, "Pieces", "{count}")
    expect refusal(tab) == [] and tab.value("Bread flour, Final mix, grams") == ""
  }
}
