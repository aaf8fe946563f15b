import test_tabs { BrowserTab, css, open_tab, wait }
import ./page_helpers { across, enter, open_with }
import ./rules/helpers { easy_brioche }

with test_tabs

test "Enter keeps a figure and moves down, and the arrows move about" {
  tab = open_with(easy_brioche())
  enter(tab, "Milk, Sponge, grams", "100")
  expect tab.is_focused("Eggs, Sponge, grams")
  expect across(tab, "Milk") == ["200", "", "100", "100"]

  tab.press("right")
  expect tab.is_focused("Eggs, Final mix, percent")
  tab.press("up")
  tab.press("left")
  expect tab.is_focused("Milk, Sponge, grams")
}

test "Enter in the last row keeps the figure and stays there" {
  tab = open_with(easy_brioche())
  enter(tab, "Butter, whole dough, grams", "400")
  expect tab.is_focused("Butter, whole dough, grams")
  expect tab.value("Butter, whole dough, percent") == "40.0"
}

test "undo and redo go a figure at a time, by button or by key" {
  tab = open_with(easy_brioche())
  expect tab.is_disabled("Undo")
  enter(tab, "Milk, Sponge, grams", "100")
  enter(tab, "Milk, Sponge, grams", "50")

  tab.press("ctrl+z")
  expect across(tab, "Milk") == ["200", "", "100", "100"]
  tab.click("Undo")
  expect across(tab, "Milk") == ["200", "", "150", "50"] and tab.is_disabled("Undo")
  tab.click("Redo")
  tab.press("ctrl+shift+z")
  expect across(tab, "Milk") == ["200", "", "50", "150"] and tab.is_disabled("Redo")
}

test "the undo key takes back one figure from a cell that can't be typed in" {
  tab = open_with(easy_brioche())
  move_to_chromium(tab)
  enter(tab, "Milk, Sponge, grams", "100")
  enter(tab, "Milk, Sponge, grams", "50")
  tab.press_in("Flour, whole dough, percent", "ctrl+z")
  expect across(tab, "Milk") == ["200", "", "100", "100"]
}

test "undo and redo go one step at a press, wherever the focus is" {
  set_time_limit(120s)
  tab = open_with(easy_brioche())
  move_to_chromium(tab)
  for weight in ["100", "50", "20"] { enter(tab, "Milk, Sponge, grams", weight) }
  tab.click("Undo")

  var controls: List<Text> = ["Hydration, percent", "Pieces", "Short of", "Add a stage"]
  for name in ["Flour", "Butter"] {
    for column in ["whole dough", "Starter", "Final mix"] {
      controls += ["{name}, {column}, percent", "{name}, {column}, grams"]
    }
  }

  for control in controls {
    for (key, weight) in [("ctrl+z", "100"), ("ctrl+y", "50")] {
      tab.press_in(control, key)
      expect tab.value("Milk, Sponge, grams") == weight
    }
  }
}

test "the undo key leaves the formula alone while a figure is half typed" {
  tab = open_with(easy_brioche())
  enter(tab, "Milk, Sponge, grams", "100")
  tab.type("Butter, whole dough, grams", "4")
  tab.press("ctrl+z")
  expect across(tab, "Milk") == ["200", "", "100", "100"]
}

test "two tabs build on each other's changes, and neither can undo the other's" {
  first = open_with(easy_brioche())
  second = open_tab("/")
  enter(first, "Milk, Sponge, grams", "100")
  enter(second, "Butter, whole dough, grams", "400")
  expect across(second, "Milk")[2] == "100" and across(first, "Butter")[0] == "400"
  expect first.is_disabled("Undo")
}

// Only a real browser selects text, and a question about the layout moves a test to one.
fn move_to_chromium(tab: BrowserTab) { _ = tab.bounding_box(css(".grid")) }

test "typing replaces a figure that changed as the focus came to it" {
  tab = open_with(easy_brioche())
  move_to_chromium(tab)
  tab.type("Butter, whole dough, percent", "40")
  for key in ["tab", "3", "0", "0", "enter"] { tab.press(key) }
  expect across(tab, "Butter") == ["300", "", "", "300"]
}

test "a click selects the figure, and Escape takes back what was typed over it" {
  tab = open_with(easy_brioche())
  move_to_chromium(tab)
  tab.click("Butter, whole dough, grams")
  tab.press("7")
  expect tab.value("Butter, whole dough, grams") == "7"
  for key in ["escape", "tab"] { tab.press(key) }
  expect across(tab, "Butter") == ["500", "", "", "500"] and tab.is_disabled("Undo")
}

test "typing the number of pieces that already shows fixes it, and trims the spare dough" {
  tab = open_with(easy_brioche())
  move_to_chromium(tab)
  tab.click("Pieces")
  for key in ["2", "2", "enter"] { tab.press(key) }
  expect tab.texts(css(".account dd")) == ["2,200 g", "0 g", "2,200 g"]
}

test "a figure that is left half typed is kept when another screen is chosen" {
  tab = open_with(easy_brioche())
  tab.type("Butter, whole dough, grams", "450")
  tab.click("Weighing cards")
  expect tab.texts(css(".weighing-card:last-child li:last-child b")) == ["450 g"]
}

test "a click lands, even though the figure that it leaves brings up a refusal" {
  tab = open_with(easy_brioche())
  move_to_chromium(tab)
  tab.type("Milk, Sponge, grams", "230")
  tab.click("Add a stage")
  expect tab.count(css("dialog[open]")) == 1 and tab.count(css(".refusal")) == 1
}

test "a figure is kept even if the press that leaves it is never released" {
  tab = open_with(easy_brioche())
  tab.type("Milk, Sponge, grams", "100")
  tab.point_at("Add a stage", 5.0, 5.0)
  tab.pointer_down()
  wait(1s)
  expect across(tab, "Milk") == ["200", "", "100", "100"]
}
