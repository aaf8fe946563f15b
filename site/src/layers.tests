import test_tabs { css, role, wait }
import ./page_helpers { open_saturday, open_with }
import ./rules/helpers { easy_brioche }

with test_tabs

fn band(words: Str) -> Text { role(:img, words) }

test "each band is as wide as its weight, and lies under the stage that it came from" {
  tab = open_with(easy_brioche())
  expect tab.is_visible("31.0% of the flour goes in before the final mix.")

  whole = tab.bounding_box(css(".layer:nth-of-type(1) .bar"))
  for (words, start, weight) in [
    ("Flour, 60 g", 0, 60), ("Water, 60 g", 60, 60),
    ("Starter, 120 g", 0, 120), ("Flour, 250 g", 120, 250), ("Water, 165 g", 370, 165),
    ("Sponge, 550 g", 0, 550), ("Flour, 690 g", 550, 690), ("Water, 475 g", 1240, 475),
    ("The rest, 525 g", 1715, 525), ("22 pieces, 2,200 g", 0, 2200),
    ("Lost or spare, 40 g", 2200, 40),
  ] {
    box = tab.bounding_box(band(words))
    expect (box.x - whole.x - whole.width * F64(start) / 2240.0).abs() < 1.0
    expect (box.width - whole.width * F64(weight) / 2240.0).abs() < 1.0
  }
}

test "each product has a band of its own on the bench" {
  tab = open_saturday()
  whole = tab.bounding_box(css(".layer:nth-of-type(1) .bar"))
  for (words, start, weight) in [
    ("Buns, 3,200 g", 0, 3200),
    ("Loaves, 1,650 g", 3200, 1650),
    ("Sliders, 840 g", 4850, 840),
    ("Lost or spare, 118 g", 5690, 118),
  ] {
    box = tab.bounding_box(band(words))
    expect (box.x - whole.x - whole.width * F64(start) / 5808.0).abs() < 1.0
    expect (box.width - whole.width * F64(weight) / 5808.0).abs() < 1.0
  }
}

test "a stage that stands apart starts where the one before it ends" {
  var formula = easy_brioche()
  formula.stages[0].skips_to_final = true
  tab = open_with(formula)
  expect (
    tab.bounding_box(band("Flour, 250 g")).x - tab.bounding_box(band("Sponge, 430 g")).x
  ).abs() < 1.0
}

test "a band's weight can be found with the keys" {
  tab = open_with(easy_brioche())
  tab.focus("Scale reads to")
  for _ in 0..2 { tab.press("tab") }
  wait(1s)
  expect tab.is_focused(band("Water, 60 g")) and tab.is_visible("Water, 60 g")
}

test "whatever has a tooltip can take the focus" {
  tab = open_with(easy_brioche())
  for screen in ["Formula", "Weighing cards", "Formula book"] {
    tab.click(role(:tab, screen))
    expect tab.count(css("[data-tip]")) > 0
    expect tab.count(css("[data-tip]:not(button, input, [tabindex='0'])")) == 0
  }
}
