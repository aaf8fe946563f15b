// The pieces and an order while something is scarce.
import test_tabs { BrowserTab, css, open_tab }
import ./page_helpers { account, counts, enter, flour, made, open_saturday, open_with, run_short }
import ./rules/helpers { saturday, with_order }
import ./rules/samples

with test_tabs

fn eggs(tab: BrowserTab) -> Text { tab.texts(css("tbody td.total:not(.share) small")).join(" ") }

test "too few eggs go to the most important products, and moving one changes no weight" {
  set_time_limit(120s)
  tab = open_saturday()
  run_short(tab, "Eggs", "18")
  expect flour(tab) == "1,856"
  expect made(tab) == "Buns, 40 × 80 g; Loaves, 1 × 550 g; Sliders, 15 × 35 g; 2.5 g spare"
  expect tab.texts(css(".made.short")) == ["1 made, 2 short", "15 made, 9 short"]
  expect tab.texts(css(".need")) == ["The whole order takes 24 eggs."]

  weights = tab.texts(css(".to-weigh"))
  tab.focus("Move Loaves")
  for key in ["space", "up", "space"] { tab.press(key) }
  expect tab.texts(css(".to-weigh")) == weights and weights.size == 9
  expect made(tab) == "Loaves, 3 × 550 g; Buns, 32 × 80 g; Sliders, 1 × 35 g; 32.5 g spare"
}

test "a number wanted leaves the eggs scarce, until the shortage is ended" {
  tab = open_saturday()
  run_short(tab, "Eggs", "18")
  enter(tab, "Loaves, wanted", "0")
  expect tab.value("All I have is") == "18" and tab.count(css(".short, .need")) == 0
  expect made(tab) == "Buns, 42 × 80 g; Sliders, 24 × 35 g; 77.5 g spare"

  if each(true, false) { tab.type("Short of", "nothing") } else { enter(tab, "All I have is", "") }
  expect made(tab) == "Buns, 40 × 80 g; Sliders, 24 × 35 g; 0.6 g spare"
  expect (flour(tab), eggs(tab)) == ("1,754", "17 eggs")
}

test "the eggs that an order was rounded down to are enough for it" {
  tab = open_with(saturday(loaves: 1))
  expect (flour(tab), eggs(tab)) == ("2,001", "19 eggs")
  run_short(tab, "Eggs", "19")
  expect flour(tab) == "2,001"
  expect made(tab) == "Buns, 40 × 80 g; Loaves, 1 × 550 g; Sliders, 24 × 35 g; 0.6 g spare"

  enter(tab, "All I have is", "18")
  expect tab.texts(css(".made.short")) == ["15 made, 9 short"]
  expect tab.texts(css(".need")) == ["The whole order takes 19 eggs."]
}

test "the brioche's own 20 eggs make a piece less, unless its pieces are an order" {
  tab = open_tab("/")
  is_order = each(false, true)
  if is_order { tab.click("Add a product") }
  tab.type("Short of", "Eggs")
  expect tab.value("All I have is") == "20"
  expect (account(tab)[0], flour(tab))
    == if is_order { ("Pieces, 60 × 80 g", "2,089") } else { ("59 pieces of 80 g", "2,062") }
}

test "a count for the final mix of scarce eggs leaves the sponge to size the batch" {
  tab = open_tab("/")
  run_short(tab, "Eggs", "14")
  expect tab.value("Pieces") == "41"

  enter(tab, "Eggs, Final mix, grams", "10 eggs")
  expect tab.value("Pieces") == "99" and counts(tab, "Eggs") == ["14 eggs", "4 eggs", "10 eggs"]
}

test "scarce rye has to cover the levain that's kept back" {
  tab = open_with(with_order(samples.country_loaf(), [("Loaves", 900, 8), ("Rolls", 70, 30)]))
  expect flour(tab) == "4,167" and made(tab) == "Loaves, 8 × 900 g; Rolls, 30 × 70 g; 0.8 g spare"
  run_short(tab, "Rye flour", "200")
  expect flour(tab) == "2,797" and made(tab) == "Loaves, 6 × 900 g; Rolls, 12 × 70 g; 1.3 g spare"
  expect tab.texts(css(".need"))
    == ["The whole order takes 287 g of Rye flour, counting the 23 g kept back."]

  enter(tab, "All I have is", "287")
  expect tab.count(css(".short, .need")) == 0
}
