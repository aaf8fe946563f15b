// What a final load's card says when that load is far from its share of something.
import test_tabs { BrowserTab, css, open_tab, role }
import ./page_helpers { enter, open_with }
import ./rules/samples

with test_tabs

// For each final load, what it adds of this ingredient, and then the warnings on its card.
fn loads(tab: BrowserTab, name: Str) -> List<Text> {
  tab.click("Weighing cards")
  var found = List<Text>()
  for at, title in tab.texts(css(".weighing-card h2")) {
    if title != "Final mix" { continue }

    lines = tab.texts(css(".weighing-card:nth-child({at + 1}) li :is(.what, b)"))
    weight = lines.find(name).map(line => lines[line + 1]) else "0 g"
    warnings = tab.texts(css(".weighing-card:nth-child({at + 1}) .uneven strong"))
    found.push(([weight] + warnings).join(" | "))
  }

  found
}

fn set_weighing(tab: BrowserTab, name: Str, method: Str) {
  for target in ["{name}, options", "Name, water and weighing…"] { tab.click(target) }
  tab.type("Weighed", method)
  tab.click("Save")
}

// Thirty pieces of 250 g, in three loads.
fn open_lean_dough(yeast: Str) -> BrowserTab {
  tab = open_with(samples.blank())
  enter(tab, "Water, whole dough, percent", "62")
  enter(tab, "Salt, whole dough, percent", "2.8")
  enter(tab, "Add an ingredient", "Dried yeast")
  tab.click("Save")
  enter(tab, "Dried yeast, whole dough, percent", yeast)
  enter(tab, "Each piece", "250")
  enter(tab, "Pieces", "30")
  tab
}

test "a load with no yeast says so, and so do those that got its share" {
  too_much = "1 g | This load has too much Dried yeast."
  expect loads(open_lean_dough("0.05"), "Dried yeast")
    == ["0 g | This load has no Dried yeast.", too_much, too_much]
}

test "a load with three fifths of its share has too little, and six fifths isn't too much" {
  expect loads(open_lean_dough("0.1"), "Dried yeast")
    == ["1 g | This load has too little Dried yeast.", "2 g", "2 g"]
}

test "the fine scale evens the loads out" {
  tab = open_lean_dough("0.05")
  set_weighing(tab, "Dried yeast", "On a fine scale, to 0.1 g")
  expect loads(tab, "Dried yeast") == ["0.7 g", "0.8 g", "0.8 g"]
  expect tab.count(css(".uneven")) == 0
}

test "the brioche's yeast is uneven on a coarse scale, and its sponge's notice stays" {
  tab = open_tab("/")
  tab.type("Scale reads to", "5 g")
  tab.click("Weighing cards")
  enter(tab, "The mixer takes", "1,500")
  expect tab.count(css(".load")) == 4 and tab.count(css(".uneven")) == 0

  tab.click(role(:tab, "Formula"))
  set_weighing(tab, "Instant yeast", "On the main scale")
  without = "0 g | This load has no Instant yeast."
  expect loads(tab, "Instant yeast")
    == [without, without, "5 g", "10 g | This load has too much Instant yeast."]
  expect tab.is_visible("Rounded down to nothing: Instant yeast in Overnight sponge")
}

test "what the sponge brings into a load counts" {
  tab = open_tab("/")
  enter(tab, "Whole milk, Overnight sponge, grams", "316")
  expect loads(tab, "Whole milk") == ["0 g", "1 g"]
}

test "a warning says what to do, on a phone and on paper" {
  tab = open_lean_dough("0.05")
  tab.click("Weighing cards")
  tab.resize(360, 740)
  expect not tab.overflows_horizontally(css("html"))

  tab.set_printing(true)
  remedy = css(".weighing-card:first-child .uneven p:last-child")
  expect tab.is_visible("This load has no Dried yeast.") and tab.is_visible(remedy)
  expect tab.texts(remedy) == [
    "To even it out, weigh Dried yeast on the fine scale, or make a batch that fits in one load.",
  ]
}

test "the warnings follow an Undo that takes their ingredient away" {
  tab = open_tab("/")
  enter(tab, "Add an ingredient", "Honey")
  enter(tab, "Honey, whole dough, grams", "1")
  expect loads(tab, "Honey")
    == ["0 g | This load has no Honey.", "1 g | This load has too much Honey."]

  for _ in 0..2 { tab.click("Undo") }
  expect loads(tab, "Honey") == ["0 g", "0 g"]
}
