import test_tabs { css, open_tab, role }
import ./page_helpers { enter, open_with }
import ./rules/helpers { egg_row, with_order }
import ./rules/samples
import ./rules/units { gram }

with test_tabs

test "the first visit opens on a brioche that is worked out" {
  tab = open_tab("/")
  expect tab.value("Eggs, whole dough, grams") == "1,000"
  expect tab.value("Bread flour, Overnight sponge, grams") == "527"
}

test "every screen fits a phone" {
  tab = open_tab("/")
  tab.resize(360, 740)
  for screen in ["Formula", "Weighing cards", "Formula book"] {
    tab.click(screen)
    expect not tab.overflows_horizontally(css("html"))
  }
}

test "every screen fits a phone with the longest names and figures that an order can have" {
  set_time_limit(120s)
  name = "W".repeat(40)
  order = [(name[..], 80, 9999), (name[1..], 123_456, 1)]
  tab = open_with(with_order(samples.brioche(), order, batch: :scarce(egg_row, 150_000 * gram)))
  tab.resize(360, 740)
  for screen in ["Formula", "Weighing cards", "Formula book"] {
    tab.click(screen)
    expect not tab.overflows_horizontally(css("html"))
  }
}

test "the cause of a refusal is in view on a phone, from the foot of the page" {
  tab = open_tab("/")
  tab.resize(360, 740)
  enter(tab, "Hydration, percent", "50")
  tab.click("Lost in the bowl")
  expect 0.0 <= tab.bounding_box(css(".refusal")).y < 20.0
}

test "the note on a typed hydration shows on a phone" {
  tab = open_tab("/")
  tab.resize(360, 740)
  enter(tab, "Hydration, percent", "66.5")
  enter(tab, "Pieces", "20")
  expect tab.bounding_box(css(".sum-water td small")).height > 0.0
}

test "a saved book that can't be read gives way to the samples" {
  tab = open_tab("/")
  tab.store(:local, "book", `{"formulas": [], "open": 3}`)
  tab.reload()
  expect tab.value("Formula's name") == "House brioche"
}

test "the page says so if the saved book can't be read" {
  tab = open_tab("/")
  expect tab.count(css(".caution")) == 0
  tab.store(:local, "book", `{"formulas": [], "open": 3}`)
  tab.reload()
  for screen in ["Weighing cards", "Formula book", "Formula"] {
    tab.click(role(:tab, screen))
    expect tab.texts(css(".caution strong")) == ["Your saved formulas couldn't be read"]
  }
}

test "the page goes on working when nothing more can be saved" {
  tab = open_tab("/")
  tab.set_storage_full(true)
  enter(tab, "Pieces", "30")
  enter(tab, "Each piece", "50")
  expect tab.is_visible("30 pieces of 50 g")
}

test "clicking and typing at random never breaks the page" {
  set_time_limit(120s)
  open_tab("/").run_random_steps(80)
}
