import test_tabs { BrowserTab, css, open_tab, role }
import ./page_helpers { across, add_file, enter, open_with, toasts }
import ./rules/helpers { easy_brioche }

with test_tabs

fn names(tab: BrowserTab) -> List<Text> { tab.texts(css(".book .link")) }

test "the book sums up each formula, and marks one that is refused" {
  tab = open_with(easy_brioche())
  tab.click("Formula book")
  expect tab.texts(css(".book tbody td"))[..5]
    == ["Brioche", "Starter, Sponge, Final mix", "22", "70.0%", "2,240 g"]

  tab.click("Brioche")
  enter(tab, "Hydration, percent", "40")
  tab.click("Formula book")
  expect tab.is_visible("Refused") and tab.texts(css(".book tbody td"))[2..5] == ["", "", ""]
}

test "a recipe is typed in grams from nothing, and then scaled to its pieces" {
  tab = open_tab("/")
  tab.click("Formula book")
  tab.click("New formula")
  enter(tab, "Formula's name", "Baguette")
  for (cell, weight) in [
    ("Bread flour, Starter", "100"), ("Water, Starter", "100"), ("Bread flour, Sponge", "150"),
    ("Water, Sponge", "90"), ("Bread flour, Final mix", "250"), ("Water, Final mix", "150"),
    ("Salt, Final mix", "10"),
  ] {
    enter(tab, "{cell}, grams", weight)
  }

  expect across(tab, "Bread flour") == ["500", "100", "150", "250"]
  expect tab.value("Hydration, percent") == "68.0" and tab.value("Pieces") == "8"

  enter(tab, "Each piece", "340")
  enter(tab, "Pieces", "10")
  expect across(tab, "Water") == ["1,360", "400", "360", "600"]
  expect across(tab, "Salt") == ["40", "", "", "40"]

  tab.click("Formula book")
  expect names(tab) == ["House brioche", "Country sourdough", "Baguette"]
}

test "a copy is changed apart from its original" {
  tab = open_with(easy_brioche())
  tab.click("Formula book")
  tab.click("Copy Brioche")
  expect tab.value("Formula's name") == "Brioche 2"
  enter(tab, "Butter, whole dough, grams", "300")

  tab.click("Formula book")
  tab.click("Brioche")
  expect across(tab, "Butter")[0] == "500"
}

test "deleting asks first, keeps the open formula open, and can be undone" {
  tab = open_tab("/")
  tab.click("Formula book")
  tab.click("Country sourdough")
  tab.click("Formula book")
  tab.click("Delete House brioche")
  tab.click("Cancel")
  expect names(tab).size == 2

  tab.click("Delete House brioche")
  tab.click("Delete")
  expect names(tab) == ["Country sourdough"]
  tab.click("Delete Country sourdough")
  tab.click("Delete")
  expect names(tab) == ["New formula"]

  for _ in 0..2 { tab.click("Undo") }
  tab.click(role(:tab, "Formula"))
  expect tab.value("Formula's name") == "Country sourdough"
}

test "a delete that was asked about before another tab's change deletes nothing" {
  (first, second) = (open_tab("/"), open_tab("/"))
  for tab in [first, second] {
    tab.click("Formula book")
    tab.click("Delete House brioche")
  }

  for tab in [first, second] { tab.click("Delete") }
  expect names(second) == ["Country sourdough"] and toasts(second).contains("nothing was deleted")
}

test "looking at another formula in a second tab disturbs nothing in the first" {
  first = open_tab("/")
  enter(first, "Pieces", "30")
  first.click("Starter, stage options")
  first.click("Name and method…")
  first.type("Method", "As for the levain.")

  second = open_tab("/")
  second.click("Formula book")
  second.click("Country sourdough")
  expect first.value("Formula's name") == "House brioche"
  expect first.value("Method") == "As for the levain."

  first.click("Cancel")
  first.click("Undo")
  expect first.value("Pieces") == "60" and second.value("Formula's name") == "Country sourdough"
}

test "a tab stays on its formula, whatever another tab does to the rest of the book" {
  set_time_limit(120s)
  first = open_tab("/")
  first.click("Formula book")
  first.click("Country sourdough")

  second = open_tab("/")
  second.click("Formula book")
  clicks = each<List<Text>>(
    ["House brioche"],
    ["New formula"],
    ["Copy Country sourdough"],
    ["Delete House brioche", "Delete"],
    ["Delete House brioche", "Delete", "Undo"],
    ["House brioche", "Whole milk, options", "Remove"],
  )
  for target in clicks {
    second.click(target)
    expect first.value("Formula's name") == "Country sourdough"
  }
}

test "a downloaded book is added in another browser, but only once" {
  tab = open_with(easy_brioche())
  tab.click("Formula book")
  tab.click("Download the book")

  other = open_tab("/", browser: "bakery")
  other.click("Formula book")
  for _ in 0..2 { add_file(other, tab.downloads()[0].body) }
  expect names(other) == ["House brioche", "Country sourdough", "Brioche"]
  expect toasts(other).contains("already here")
}

test "a formula that had to be renamed as it was added isn't added again" {
  tab = open_tab("/")
  enter(tab, "Pieces", "30")
  tab.click("Formula book")
  tab.click("Download the book")

  other = open_tab("/", browser: "bakery")
  other.click("Formula book")
  for _ in 0..2 { add_file(other, tab.downloads()[0].body) }
  expect names(other) == ["House brioche", "Country sourdough", "House brioche 2"]
}

test "a file that isn't a book is turned down" {
  tab = open_tab("/")
  tab.click("Formula book")
  add_file(tab, each("flour, 500", `{"formulas": []}`).bytes)
  expect toasts(tab).contains("isn't a formula book") and names(tab).size == 2
}

test "a formula keeps its name if the field is emptied" {
  tab = open_tab("/")
  enter(tab, "Formula's name", " ")
  expect tab.value("Formula's name") == "House brioche" and toasts(tab).contains("needs a name")
}

test "a formula's name gets a number if another has it, but not if it's only its own" {
  (typed, name) =
    each(("country SOURDOUGH", "country SOURDOUGH 2"), ("house brioche", "house brioche"))
  tab = open_tab("/")
  enter(tab, "Formula's name", typed)
  expect tab.value("Formula's name") == name
}

test "a name of 41 letters is declined" {
  tab = open_tab("/")
  enter(tab, "Formula's name", "a".repeat(41))
  expect toasts(tab).contains("A name can have at most 40 characters.")
  expect tab.value("Formula's name") == "House brioche"
}
