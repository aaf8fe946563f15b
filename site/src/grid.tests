import test_tabs { BrowserTab, css }
import ./page_helpers { across, enter, open_new_formula, open_with, toasts }
import ./rules/formula { Formula }
import ./rules/helpers { easy_brioche }

with test_tabs

test "each row shows its weights and percentages, stage by stage" {
  tab = open_with(easy_brioche())
  expect across(tab, "Flour") == ["990", "50", "250", "690"]
  expect across(tab, "Flour", "percent") == ["99.0", "5.0", "25.0", "69.0"]
  expect across(tab, "Seed") == ["20", "20", "", ""]
  expect across(tab, "Water") == ["130", "50", "30", "50"]
  expect across(tab, "Milk") == ["200", "", "150", "50"]
  expect across(tab, "Eggs") == ["400", "", "", "400"]
  expect across(tab, "Butter", "percent") == ["50.0", "", "", "50.0"]
}

test "a typed weight sets the percentage, and a typed percentage sets the weight" {
  tab = open_with(easy_brioche())
  enter(tab, "Milk, Sponge, grams", "120")
  expect across(tab, "Milk") == ["200", "", "120", "80"]
  expect across(tab, "Milk", "percent") == ["20.0", "", "12.0", "8.0"]
  expect tab.count(css(".typed[aria-label='Milk, Sponge, grams']")) == 1

  enter(tab, "Milk, Sponge, percent", "7.5")
  expect across(tab, "Milk") == ["200", "", "75", "125"]
  expect tab.count(css(".typed[aria-label='Milk, Sponge, grams']")) == 0
}

test "rounding to whole eggs updates the percentage, and the water makes up for it" {
  tab = open_with(easy_brioche())
  enter(tab, "Eggs, whole dough, percent", "37")
  expect across(tab, "Eggs", "percent") == ["35.0", "", "", "35.0"]
  expect tab.texts(css("tbody td small")) == ["asked 37.0", "7 eggs", "7 eggs"]
  expect tab.value("Water, whole dough, grams") == "168"
}

test "eggs can be typed by the egg, and a cell can be emptied" {
  tab = open_with(easy_brioche())
  enter(tab, "Eggs, Sponge, grams", "2 eggs")
  expect across(tab, "Eggs") == ["400", "", "100", "300"]
  enter(tab, "Eggs, Sponge, grams", "")
  expect across(tab, "Eggs") == ["400", "", "", "400"]
}

test "starter that is kept back has a column, and is in what there is to weigh" {
  tab = open_with(Formula { ..easy_brioche(), kept_back: 60_000 })
  expect tab.texts(css("tbody .kept")) == ["+25", "+10", "+25", "", "", ""]
  expect tab.texts(css("tbody .to-weigh")) == ["1,015", "30", "155", "200", "400", "500"]
  expect tab.texts(css(".sum-dough td"))
    == ["224.0", "2,240", "12.0", "120", "+60", "55.0", "550", "224.0", "2,240", "2,300"]
}

test "text that isn't an amount is explained, and the figure comes back" {
  tab = open_with(easy_brioche())
  enter(tab, "Butter, whole dough, grams", "lots")
  expect toasts(tab).contains("“lots” isn't an amount")
  expect tab.value("Butter, whole dough, grams") == "500"
}

test "Escape abandons what was half typed" {
  tab = open_with(easy_brioche())
  tab.type("Butter, whole dough, grams", "7")
  tab.press("escape")
  tab.press("tab")
  expect across(tab, "Butter") == ["500", "", "", "500"]
}

test "what was typed is still there after a reload" {
  tab = open_with(easy_brioche())
  enter(tab, "Butter, whole dough, grams", "0.45 kg")
  tab.reload()
  expect across(tab, "Butter") == ["450", "", "", "450"]
}

test "the foot of the grid follows each stage into the next" {
  tab = open_with(easy_brioche())
  expect tab.texts(css(".sum-carried td")) == ["", "", "", "", "12.0", "120", "55.0", "550"]
  expect tab.texts(css(".sum-dough td"))
    == ["224.0", "2,240", "12.0", "120", "55.0", "550", "224.0", "2,240"]
  expect tab.texts(css(".sum-flour td"))
    == ["100.0", "1,000", "6.0", "60", "31.0", "310", "100.0", "1,000"]
  expect tab.texts(css(".sum-water .plain")) == ["700", "100.0", "60", "72.6", "225", "70.0", "700"]
  expect tab.value("Hydration, percent") == "70.0"
}

test "a typed hydration sets the water, until it's emptied" {
  tab = open_with(easy_brioche())
  enter(tab, "Hydration, percent", "72")
  expect across(tab, "Water") == ["150", "50", "30", "70"]

  enter(tab, "Hydration, percent", "")
  enter(tab, "Milk, whole dough, grams", "300")
  expect across(tab, "Water") == ["150", "50", "30", "70"]
  expect tab.value("Hydration, percent") == "81.0"
}

// A new formula with no Water, and with each of these at its percentage.
fn open_without_water(rows: [(Str, Str)]) -> BrowserTab {
  tab = open_new_formula()
  for target in ["Water, options", "Remove"] { tab.click(target) }
  for (name, percentage) in rows {
    enter(tab, "Add an ingredient", name)
    enter(tab, "{name}, whole dough, percent", percentage)
  }

  tab
}

test "cream makes up a typed hydration, though fresh yeast is wetter" {
  tab = open_without_water([("Cream", "90"), ("Fresh yeast", "3")])
  expect tab.value("Hydration, percent") == "54.3"

  enter(tab, "Hydration, percent", "60")
  expect across(tab, "Cream")[0] == "998" and across(tab, "Fresh yeast")[0] == "30"
}

test "a hydration is declined if only fresh yeast could make it up" {
  tab = open_without_water([("Fresh yeast", "3")])
  enter(tab, "Hydration, percent", "60")
  expect across(tab, "Fresh yeast")[0] == "30" and tab.value("Hydration, percent") == "2.10"
  expect toasts(tab).contains("Add water or milk first")
}
