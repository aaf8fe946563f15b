// What the cards of a final mix say to cut, when it has several loads.
import test_tabs { BrowserTab, css, open_tab, role }
import ./page_helpers { cards_of, dividing, enter, open_country_loaf, open_with, run_short }
import ./rules/formula { Formula }
import ./rules/helpers { easy_brioche, with_order }
import ./rules/samples
import ./rules/units { gram }

with test_tabs

// What's in the bowl and what becomes of it, for each of a stage's cards.
fn loads(tab: BrowserTab, stage: Str = "Final mix") -> List<Text> {
  parts = ".in-bowl b, p.next, .next :is(p, dt, dd)"
  cards_of(tab, stage).map(card => tab.texts(css("{card} :is({parts})")).join(" | "))
}

fn set_mixer(tab: BrowserTab, grams: Str) {
  tab.click("Weighing cards")
  enter(tab, "The mixer takes", grams)
}

test "each load of a fresh brioche says what to cut, until it all fits in one" {
  tab = open_tab("/")
  expect loads(tab) == ["2,449.5 g | Cut 30 pieces of 80 g.", "2,450.6 g | Cut 30 pieces of 80 g."]

  set_mixer(tab, "5,000")
  expect loads(tab) == ["4,900.1 g | Divide into 60 pieces of 80 g."]
}

test "the cuts follow the formula, and unequal loads cut unequal numbers" {
  tab = open_tab("/")
  for screen in ["Weighing cards", "Formula"] { tab.click(role(:tab, screen)) }
  run_short(tab, "Eggs", "14")
  expect loads(tab) == ["1,564.1 g | Cut 19 pieces of 80 g.", "1,830.8 g | Cut 22 pieces of 80 g."]
}

test "an earlier stage's loads are still put together" {
  tab = open_country_loaf()
  enter(tab, "Bread flour, whole dough, grams", "5,000")
  set_mixer(tab, "4,000")
  expect loads(tab).map(it => it.cut_text(" | ").1 else "")
    == List.filled(3, "Cut 4 pieces of 900 g.")
  expect loads(tab, stage: "Autolyse").map(it => it.cut_text(" | ").1 else "")
    == List.filled(3, "Put the 3 loads together. 9,176 g goes into Final mix.")
}

test "a load lists only the products that are cut from it, in order" {
  order = [("Buns", 80, 40), ("Loaves", 550, 1), ("Sliders", 35, 12)]
  tab = open_with(with_order(samples.brioche(), order))
  expect loads(tab) == [
    "2,132.6 g | Cut: | Buns | 26 × 80 g",
    "2,135.5 g | Cut: | Buns | 14 × 80 g | Loaves | 1 × 550 g | Sliders | 12 × 35 g",
  ]
  expect dividing(tab)
    == "Buns | 40 × 80 g | Loaves | 1 × 550 g | Sliders | 12 × 35 g | Spare dough | 12.1 g"

  set_mixer(tab, "5,000")
  expect loads(tab) == ["4,268.1 g | Divide as the Dividing card says."]
}

test "a product that's short is finished at the number that's made" {
  order = [("Loaves", 550, 3), ("Buns", 80, 40), ("Sliders", 35, 24)]
  tab = open_with(with_order(samples.brioche(), order))
  run_short(tab, "Eggs", "18")
  expect loads(tab) == [
    "2,181.2 g | Cut: | Loaves | 3 × 550 g | Buns | 6 × 80 g",
    "2,184.3 g | Cut: | Buns | 26 × 80 g | Sliders | 1 × 35 g",
  ]
  expect tab.texts(css(".dividing .shortfall"))
    == ["Buns: 8 short of the 40 wanted.", "Sliders: 23 short of the 24 wanted."]
}

const keep = "Keep what's left, to cut with the next load."

// The easy brioche has 2,240 g of dough, and loses none in the bowl.
test "extra pieces are cut before the next product is started" {
  formula = easy_brioche()
  tab = open_with(with_order(formula, [("Buns", 100, 2), ("Loaves", 500, 2)], batch: formula.batch))
  set_mixer(tab, "1,200")
  expect loads(tab) == [
    "1,120 g | Cut: | Buns | 11 × 100 g",
    "1,120 g | Cut: | Buns | 1 × 100 g | Loaves | 2 × 500 g",
  ]
}

test "a load that's too little for a piece is kept, if that will make one" {
  nothing = "Nothing to cut from this load."
  (grams, first, second) =
    each((2000, "{nothing} | {keep}", "Cut 1 piece of 2,000 g."), (3000, nothing, nothing))
  tab = open_with(Formula { ..easy_brioche(), piece_weight: grams * gram })
  set_mixer(tab, "1,200")
  expect loads(tab) == ["1,120 g | {first}", "1,120 g | {second}"]
}

test "the longest names and figures fit a phone, and are printed" {
  name = "W".repeat(40)
  tab = open_with(with_order(samples.brioche(), [(name[..], 123_456, 1), (name[1..], 10, 9999)]))
  set_mixer(tab, "150 kg")
  tab.resize(360, 740)
  expect not tab.overflows_horizontally(css("html"))

  tab.set_printing(true)
  expect tab.is_visible(css(".next dt", text: name))
  expect tab.texts(css(".next dd")) == ["1 × 123,456 g", "9,999 × 10 g"]
}
