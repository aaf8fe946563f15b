// Typing the total that the grid shows into an earlier stage means all of it.
import test_tabs { css, open_tab }
import ./page_helpers { enter, in_brioche, in_loaf, open_country_loaf, refusal }

with test_tabs

test "all the milk goes in the sponge, and stays there in a larger batch" {
  tab = open_tab("/")
  enter(tab, "Whole milk, Overnight sponge, grams", "317")
  expect refusal(tab) == [] and in_brioche(tab, "Whole milk") == ["317", "", "317", ""]
  expect tab.count(css(".typed[aria-label='Whole milk, Overnight sponge, grams']")) == 1

  tab.click("Weighing cards")
  expect tab.texts(css(".weighing-card .what")).count(name => name == "Whole milk") == 1
  tab.click("Formula")

  enter(tab, "Pieces", "200")
  expect refusal(tab) == [] and in_brioche(tab, "Whole milk")[3] == ""
  expect tab.value(css(".typed[aria-label='Whole milk, whole dough, percent']")) == "15.0"
}

test "all the main flour goes in the sponge, and the pieces stay fixed" {
  tab = open_tab("/")
  enter(tab, "Pieces", "30")
  expect in_brioche(tab, "Bread flour") == ["1,045", "53", "264", "728"]

  enter(tab, "Bread flour, Overnight sponge, grams", "992")
  expect refusal(tab) == [] and in_brioche(tab, "Bread flour") == ["1,045", "53", "992", ""]
  expect tab.value(css(".typed[aria-label='Pieces']")) == "30"

  enter(tab, "Pieces", "200")
  expect refusal(tab) == [] and in_brioche(tab, "Bread flour")[3] == ""
}

test "all the water goes in the autolyse, and still follows the hydration" {
  tab = open_country_loaf()
  hydration = css(".typed[aria-label='Hydration, percent']")
  enter(tab, "Pieces", "3")
  expect in_loaf(tab, "Water")[2..] == ["919", "77"]

  enter(tab, "Water, Autolyse, grams", "996")
  expect refusal(tab) == [] and in_loaf(tab, "Water")[2..] == ["996", ""]
  expect tab.value(hydration) == "76.0"

  enter(tab, "Pieces", "200")
  expect refusal(tab) == [] and tab.value(hydration) == "76.0"
}

test "a gram more than the total that's shown is refused, before all of it is typed or after" {
  tab = open_tab("/")
  for _ in 0..2 {
    enter(tab, "Whole milk, Overnight sponge, grams", "318")
    expect refusal(tab)[0] == "Refused: Final mix would need −1 g of Whole milk"
    enter(tab, "Whole milk, Overnight sponge, grams", "317")
    expect refusal(tab) == []
  }
}
