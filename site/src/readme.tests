// The bake that README.md walks through. If a figure changes here, change it there too.
import test_tabs { BrowserTab, css, open_tab }
import ./page_helpers { account, cards_of, choose, enter }

with test_tabs

fn grams_of(tab: BrowserTab, name: Str) -> List<Text> {
  ["whole dough", "Sponge", "Final mix"].map(column => tab.value("{name}, {column}, grams"))
}

fn read_cards(tab: BrowserTab, stage: Str) -> List<Text> {
  parts = ".load, li :is(.what, b), .in-bowl b, p.next, .next p"
  cards_of(tab, stage).map(card => tab.texts(css("{card} :is({parts})")).join(" | "))
}

test "twelve baguettes go from a new formula to their cards" {
  set_time_limit(120s)
  tab = open_tab("/")
  for target in ["Formula book", "New formula"] { tab.click(target) }
  enter(tab, "Formula's name", "Baguettes")
  choose(tab, "Starter", "Merge into the final mix")
  for (field, text) in [
    ("Add an ingredient", "Instant yeast"),
    ("Water, whole dough, percent", "68"),
    ("Salt, whole dough, percent", "2"),
    ("Instant yeast, whole dough, percent", "0.5"),
    ("Bread flour, Sponge, percent", "30"),
    ("Water, Sponge, percent", "30"),
    ("Instant yeast, Sponge, percent", "0.1"),
    ("Each piece", "350"),
    ("Pieces", "12"),
    ("Lost in the bowl", "2"),
  ] {
    enter(tab, field, text)
  }

  expect grams_of(tab, "Bread flour") == ["2,514", "754", "1,760"]
  expect grams_of(tab, "Water") == ["1,710", "754", "956"]
  expect grams_of(tab, "Salt") == ["50.3", "", "50.3"]
  expect grams_of(tab, "Instant yeast") == ["12.6", "2.5", "10.1"]
  expect account(tab).join(" | ")
    == "12 pieces of 350 g | 4,200 g | Lost in the bowl | 86 g | Spare dough | 0.9 g"
      + " | Weighed in all | 4,286.9 g"

  expect read_cards(tab, "Sponge") == [
    "Bread flour | 754 g | Water | 754 g | Instant yeast | 2.5 g | 1,510.5 g"
      + " | 1,510.5 g goes into Final mix.",
  ]
  expect read_cards(tab, "Final mix") == [
    "Load 1 of 2 | Sponge | 755 g | Bread flour | 880 g | Water | 478 g | Salt | 25.1 g"
      + " | Instant yeast | 5 g | 2,143.1 g | Cut 6 pieces of 350 g.",
    "Load 2 of 2 | Sponge | 755.5 g | Bread flour | 880 g | Water | 478 g | Salt | 25.2 g"
      + " | Instant yeast | 5.1 g | 2,143.8 g | Cut 6 pieces of 350 g.",
  ]
}
