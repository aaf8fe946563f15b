import test_tabs { css }
import ./page_helpers { across, enter, open_with, refusal }
import ./rules/formula { Formula }
import ./rules/helpers { easy_brioche }

with test_tabs

test "a sponge with more milk than the whole dough is refused, and can be mended" {
  tab = open_with(easy_brioche())
  expect refusal(tab) == [] and tab.count(css(".account")) == 1

  enter(tab, "Milk, Sponge, grams", "230")
  expect refusal(tab) == [
    "Refused: Final mix would need −30 g of Milk",
    "There is already 230 g of Milk in Sponge, but the whole dough calls for only 200 g.",
  ]
  expect tab.count(css(".negative [aria-label='Milk, Final mix, grams']")) == 1
  expect tab.count(css(".account")) == 0 and tab.value("Pieces") == ""

  tab.click("Raise the total to fit")
  expect refusal(tab) == [] and across(tab, "Milk") == ["230", "", "230", ""]
}

test "a hydration that is too low names where the water comes from" {
  tab = open_with(easy_brioche())
  enter(tab, "Hydration, percent", "55")
  expect refusal(tab) == [
    "Refused: Final mix would need −100 g of Water",
    "A hydration of 55% allows 550 g of water. 570 g comes with Seed, Milk, Eggs and Butter. "
      + "There is already 80 g of Water in Starter and Sponge.",
  ]

  tab.click("Raise the hydration to fit")
  expect refusal(tab) == [] and tab.value("Hydration, percent") == "65.0"
}

test "whole eggs that round up to too much water don't get the formula refused" {
  tab = open_with(easy_brioche())
  enter(tab, "Hydration, percent", "68")
  enter(tab, "Eggs, whole dough, percent", "43")
  expect refusal(tab) == [] and across(tab, "Water") == ["80", "50", "30", ""]

  // The water is 80 + 10 + 180 + 337.5 + 80 g.
  expect tab.value("Hydration, percent") == "68.8"
}

test "flour from elsewhere can't pass 100%" {
  tab = open_with(easy_brioche())
  enter(tab, "Seed, Starter, percent", "210")
  expect refusal(tab)[1]
    == "The flour from Seed already comes to 105.0%, and all the flour is only 100%."
}

test "stages can't hold more flour than there is" {
  tab = open_with(easy_brioche())
  enter(tab, "Flour, Sponge, grams", "1000")
  expect refusal(tab)[1]
    == "There is already 1,050 g of Flour in Starter and Sponge, but the whole dough calls for only 990 g."
}

test "with no batch at all, what was typed still shows and can be put right" {
  tab = open_with(easy_brioche())
  enter(tab, "Butter, whole dough, grams", "50000")
  expect refusal(tab)[0] == "Refused: There is far too much Butter"
  expect across(tab, "Butter") == ["50,000", "", "", ""]
  expect across(tab, "Milk", "percent") == ["20", "", "15", ""]

  enter(tab, "Butter, whole dough, grams", "500")
  expect refusal(tab) == []
}

test "nothing is kept back from an empty starter" {
  tab = open_with(Formula { ..easy_brioche(), kept_back: 50_000 })
  for name in ["Flour", "Seed", "Water"] { enter(tab, "{name}, Starter, grams", "") }
  expect refusal(tab)[1] == "50 g is to be kept back from Starter, which is empty."
  tab.click("Keep nothing back")
  expect refusal(tab) == []
}

test "an amount that the scale rounds away is pointed out" {
  tab = open_with(easy_brioche())
  enter(tab, "Butter, Sponge, grams", "2")
  expect tab.count(css(".caution")) == 0
  tab.type("Scale reads to", "5 g")
  expect tab.texts(css(".caution strong")) == ["Rounded down to nothing: Butter in Sponge"]
}

test "a batch too small for one egg says so" {
  tab = open_with(easy_brioche())
  enter(tab, "Flour, whole dough, grams", "50")
  expect tab.texts(css(".caution strong")) == ["Rounded down to nothing: Eggs"]
}

test "an amount that is rounded out of the final mix is pointed out on the cards" {
  tab = open_with(easy_brioche())
  enter(tab, "Eggs, Sponge, grams", "100")
  enter(tab, "Eggs, Final mix, grams", "20")
  tab.click("Weighing cards")
  expect tab.texts(css(".caution strong")) == ["Rounded down to nothing: Eggs in Final mix"]
}
