import test_tabs { BrowserTab, css, open_tab }
import ./page_helpers { dividing, enter, open_saturday, open_with, run_short }
import ./rules/formula { Formula }
import ./rules/helpers { easy_brioche, g }

with test_tabs

// The words of the card that has this number, line by line.
fn card(tab: BrowserTab, number: Int) -> List<Text> {
  parts = "h2, .load, li :is(.what, small:not(:empty), b), .in-bowl b, p.next, .next p"
  tab.texts(css(".weighing-card:nth-child({number}) :is({parts})"))
}

fn open_cards() -> BrowserTab {
  tab = open_with(Formula { ..easy_brioche(), kept_back: 60_000 })
  tab.click("Weighing cards")
  tab
}

test "each stage has a card, and the starter's includes what is kept back" {
  tab = open_cards()
  expect tab.count(css(".weighing-card")) == 3
  expect card(tab, 1).join(" | ")
    == "Starter | Flour | 75 g | Seed | 30 g | Water | 75 g | 180 g"
      + " | Keep back 60 g. 120 g goes into Sponge."
  expect card(tab, 2).join(" | ")
    == "Sponge | Starter | the rest | 120 g | Flour | 250 g"
      + " | Water | 30 g | Milk | 150 g | 550 g | 550 g goes into Final mix."
  expect card(tab, 3).join(" | ")
    == "Final mix | Sponge | all of it | 550 g | Flour | 690 g"
      + " | Water | 50 g | Milk | 50 g | Eggs | 8 eggs | 400 g | Butter | 500 g | 2,240 g"
      + " | Divide into 22 pieces of 100 g."
}

test "a smaller mixer divides the final mix into loads of whole eggs" {
  tab = open_cards()
  enter(tab, "The mixer takes", "0.9 kg")
  expect tab.texts(css(".load")) == ["Load 1 of 3", "Load 2 of 3", "Load 3 of 3"]
  expect tab.texts(css(".in-bowl b")) == ["180 g", "550 g", "558 g", "840 g", "842 g"]
  expect card(tab, 3).join(" | ")
    == "Final mix | Load 1 of 3 | Sponge | 137 g | Flour | 172 g"
      + " | Water | 12 g | Milk | 12 g | Eggs | 2 eggs | 100 g | Butter | 125 g | 558 g"
      + " | Cut 5 pieces of 100 g. | Keep what's left, to cut with the next load."
  expect card(tab, 5)[2..5] == ["Sponge", "the rest", "207 g"]

  enter(tab, "The mixer takes", "800")
  expect card(tab, 3)[10..13] == ["Eggs", "beaten", "133 g"]
}

test "a mixer that is far too small is refused" {
  tab = open_cards()
  enter(tab, "The mixer takes", "20")
  expect tab.is_visible("Refused: The mixer is too small for Final mix")
  expect tab.count(css(".weighing-card")) == 0 and tab.is_disabled("Print the cards")
}

test "a refused formula has no cards" {
  tab = open_with(easy_brioche())
  enter(tab, "Milk, Sponge, grams", "230")
  tab.click("Weighing cards")
  expect tab.is_visible("Refused: Final mix would need −30 g of Milk")
  expect tab.count(css(".weighing-card")) == 0 and tab.is_disabled("Print the cards")

  tab.click("Undo")
  expect tab.count(css(".weighing-card")) == 3 and tab.is_enabled("Print the cards")
}

test "a tick lasts until its weight changes or the ticks are cleared" {
  tab = open_cards()
  butter = css(".weighing-card:nth-child(3) li:last-child input")
  seed = css(".weighing-card:nth-child(1) li:nth-child(2) input")
  for line in [butter, seed] { tab.click(line) }

  tab.click("Formula")
  enter(tab, "Butter, whole dough, grams", "450")
  tab.click("Weighing cards")
  expect tab.is_checked(seed) and not tab.is_checked(butter)
  tab.click("Clear the ticks")
  expect not tab.is_checked(seed)
}

test "a tick doesn't pass to another ingredient of the same weight" {
  tab = open_cards()
  tab.click(css(".weighing-card:nth-child(3) li:nth-child(3) input"))
  expect tab.texts(css("label:has(:checked) :is(.what, b)")) == ["Water", "50 g"]

  // The final mix then takes no water, so its 50 g of milk moves up a line.
  tab.click("Formula")
  enter(tab, "Hydration, percent", "65")
  tab.click("Weighing cards")
  expect tab.count(css(":checked")) == 0
}

// Each ticked line, with the stage that it's in.
fn ticked(tab: BrowserTab) -> List<Text> {
  tab.texts(css(".weighing-card:has(:checked) h2, label:has(:checked) .what"))
}

test "a tick stays with its ingredient and its stage, however the grid is rearranged" {
  // Every line that could take the place of the sponge's milk has the same weight.
  var formula = easy_brioche()
  for edit ingredient in formula.ingredients[1..] {
    (ingredient.early, ingredient.closing) = ([g(50), g(50)], :final(g(50)))
  }

  tab = open_with(formula)
  tab.click("Weighing cards")
  tab.click(css(".weighing-card:nth-child(2) li:nth-child(5) input"))
  expect ticked(tab) == ["Sponge", "Milk"]

  (menu, item) = each(
    ("Milk, options", "Move up"),
    ("Milk, options", "Move down"),
    ("Water, options", "Remove"),
    ("Starter, stage options", "Add a stage before"),
    ("Starter, stage options", "Merge into the final mix"),
  )
  for target in ["Formula", menu, item] { tab.click(target) }
  tab.press("escape")
  tab.click("Weighing cards")
  expect ticked(tab) == ["Sponge", "Milk"]
}

test "the ticks outlast a reload, and a new tab starts with none" {
  tab = open_cards()
  tab.click(css(".weighing-card:nth-child(1) li:nth-child(2) input"))
  tab.reload()
  tab.click("Weighing cards")
  expect ticked(tab) == ["Starter", "Seed"]

  other = open_tab("/")
  other.click("Weighing cards")
  expect other.count(css(".weighing-card")) == 3 and ticked(other) == []
}

test "a dividing card follows the final mix's loads, and a single load points to it" {
  tab = open_saturday()
  tab.click("Weighing cards")
  expect tab.texts(css(".weighing-card h2"))
    == ["Starter", "Overnight sponge", "Final mix", "Final mix", "Dividing"]
  expect tab.texts(css(".load")) == ["Load 1 of 2", "Load 2 of 2"]
  whole_bake = "Buns | 40 × 80 g | Loaves | 3 × 550 g | Sliders | 24 × 35 g | Spare dough | 0.9 g"
  expect dividing(tab) == whole_bake

  enter(tab, "The mixer takes", "6,000")
  expect card(tab, 3).last() == "Divide as the Dividing card says." and dividing(tab) == whole_bake
}

test "the dividing card gives each shortfall, and has no line for what isn't made" {
  (loaves, words) = each(
    (
      "3",
      "Buns | 40 × 80 g | Loaves | 1 × 550 g | Sliders | 15 × 35 g | Spare dough | 2.5 g"
        + " | Loaves: 2 short of the 3 wanted. | Sliders: 9 short of the 24 wanted.",
    ),
    ("0", "Buns | 42 × 80 g | Sliders | 24 × 35 g | Spare dough | 77.5 g"),
  )
  tab = open_saturday()
  run_short(tab, "Eggs", "18")
  enter(tab, "Loaves, wanted", loaves)
  tab.click("Weighing cards")
  expect dividing(tab) == words
}

test "a product that's wanted and gets no dough is only a shortfall" {
  tab = open_saturday()
  run_short(tab, "Eggs", "18")
  enter(tab, "Loaves, each piece", "2 kg")
  tab.click("Weighing cards")
  expect dividing(tab)
    == "Buns | 42 × 80 g | Sliders | 24 × 35 g | Spare dough | 77.5 g | Loaves: 3 short of the 3 wanted."
}

test "a product's tick lasts until its number or its weight changes" {
  tab = open_saturday()
  tab.click("Weighing cards")
  for line in [1, 2] { tab.click(css(".dividing li:nth-child({line}) input")) }
  expect ticked(tab) == ["Dividing", "Buns", "Loaves"]

  tab.click("Formula")
  enter(tab, each("Buns, wanted", "Buns, each piece"), "50")
  tab.click("Weighing cards")
  expect ticked(tab) == ["Dividing", "Loaves"]
}

test "paper has the cards and none of the controls" {
  tab = open_cards()
  expect tab.is_visible("Print the cards") and tab.is_visible("Undo")
  tab.set_printing(true)
  expect not tab.is_visible("Print the cards") and not tab.is_visible("Undo")
  expect tab.count(css(".weighing-card")) == 3
}

test "a toast that is still up isn't printed over the cards" {
  tab = open_tab("/")
  for target in ["Starter, stage options", "Merge into the final mix", "Weighing cards"] {
    tab.click(target)
  }

  expect tab.is_visible("Put it back")
  tab.set_printing(true)
  expect not tab.is_visible("Put it back")
}
