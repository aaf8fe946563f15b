// What a final load's card says when that load is far from its share of something.
import test_tabs { BrowserTab, css, open_tab, role }
import ./page_helpers { cards_of, describe, enter, open_new_formula }

with test_tabs

// For each final load, what it adds of this ingredient, and then the warnings on its card.
fn weighed_and_warned(tab: BrowserTab, name: Str) -> List<Text> {
  cards_of(tab, "Final mix").map(card => {
    lines = tab.texts(css("{card} li :is(.what, b)"))
    weight = lines.find(name).map(line => lines[line + 1]) else "0 g"
    ([weight] + tab.texts(css("{card} .uneven strong"))).join(" | ")
  })
}

// Thirty pieces of 250 g, in three loads.
fn open_lean_dough(yeast: Str) -> BrowserTab {
  tab = open_new_formula()
  enter(tab, "Water, whole dough, percent", "62")
  enter(tab, "Salt, whole dough, percent", "2.8")
  enter(tab, "Add an ingredient", "Dried yeast")
  tab.click("Save")
  enter(tab, "Dried yeast, whole dough, percent", yeast)
  enter(tab, "Each piece", "250")
  enter(tab, "Pieces", "30")
  tab
}

test "a load with no yeast says so, and so do those that got its share" {
  too_much = "1 g | This load has too much Dried yeast."
  expect weighed_and_warned(open_lean_dough("0.05"), "Dried yeast")
    == ["0 g | This load has no Dried yeast.", too_much, too_much]
}

test "a load with three fifths of its share has too little, and six fifths isn't too much" {
  expect weighed_and_warned(open_lean_dough("0.1"), "Dried yeast")
    == ["1 g | This load has too little Dried yeast.", "2 g", "2 g"]
}

test "the fine scale evens the loads out" {
  tab = open_lean_dough("0.05")
  describe(tab, "Dried yeast", "Weighed", "On a fine scale, to 0.1 g")
  expect weighed_and_warned(tab, "Dried yeast") == ["0.7 g", "0.8 g", "0.8 g"]
  expect tab.count(css(".uneven")) == 0
}

test "the brioche's yeast is uneven on a coarse scale, and its sponge's notice stays" {
  tab = open_tab("/")
  tab.type("Scale reads to", "5 g")
  tab.click("Weighing cards")
  enter(tab, "The mixer takes", "1,500")
  expect tab.count(css(".load")) == 4 and tab.count(css(".uneven")) == 0

  tab.click(role(:tab, "Formula"))
  describe(tab, "Instant yeast", "Weighed", "On the main scale")
  without = "0 g | This load has no Instant yeast."
  expect weighed_and_warned(tab, "Instant yeast")
    == [without, without, "5 g", "10 g | This load has too much Instant yeast."]
  expect tab.is_visible("Rounded down to nothing: Instant yeast in Overnight sponge")
}

test "what the sponge brings into a load counts" {
  tab = open_tab("/")
  enter(tab, "Whole milk, Overnight sponge, grams", "316")
  expect weighed_and_warned(tab, "Whole milk") == ["0 g", "1 g"]
}

test "a card names each thing that's uneven, and says once what to do about them all" {
  tab = open_new_formula()
  enter(tab, "Water, whole dough, percent", "65")
  for name in ["Honey", "Sugar"] {
    enter(tab, "Add an ingredient", name)
    enter(tab, "{name}, whole dough, grams", "1")
  }

  tab.click("Weighing cards")
  enter(tab, "The mixer takes", "1,000")
  advice = "To even it out, weigh Honey and Sugar on the fine scale, "
    + "or make a batch that fits in one load."
  expect tab.texts(css(".in-bowl b")) == ["825 g", "827 g"]
  expect cards_of(tab, "Final mix").map(card => tab.texts(css("{card} .uneven p")).join(" ")) == [
    "This load has no Honey. This load has no Sugar. {advice}",
    "This load has too much Honey. This load has too much Sugar. {advice}",
  ]
}

test "a warning says what to do, on a phone and on paper" {
  tab = open_lean_dough("0.05")
  tab.click("Weighing cards")
  tab.resize(360, 740)
  expect not tab.overflows_horizontally(css("html"))

  tab.set_printing(true)
  remedy = css(".weighing-card:first-child .uneven p:last-child")
  expect tab.is_visible("This load has no Dried yeast.") and tab.is_visible(remedy)
  expect tab.texts(remedy) == [
    "To even it out, weigh Dried yeast on the fine scale, or make a batch that fits in one load.",
  ]
}

test "the warnings follow an Undo that takes their ingredient away" {
  tab = open_tab("/")
  enter(tab, "Add an ingredient", "Honey")
  enter(tab, "Honey, whole dough, grams", "1")
  expect weighed_and_warned(tab, "Honey")
    == ["0 g | This load has no Honey.", "1 g | This load has too much Honey."]

  for _ in 0..2 { tab.click("Undo") }
  expect weighed_and_warned(tab, "Honey") == ["0 g", "0 g"]
}
