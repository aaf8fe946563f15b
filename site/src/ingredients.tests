import test_tabs { BrowserTab, css, open_tab, role }
import ./page_helpers { across, describe, enter, open_new_formula, open_row_dialog, open_with }
import ./rules/formula { Formula, Ingredient }
import ./rules/helpers { easy_brioche }
import ./rules/pantry { Stock }
import ./rules/samples

with test_tabs

fn names(tab: BrowserTab) -> List<Text> { tab.texts(css("tbody .words")) }

test "a second flour from the pantry is a share of all the flour" {
  tab = open_with(easy_brioche())
  enter(tab, "Add an ingredient", "rye")
  expect tab.is_focused("Rye flour, whole dough, percent") and tab.value("Add an ingredient") == ""

  // The main flour's 990 g was typed, so that holds. With the seed at 1%, it is now 79%.
  enter(tab, "Rye flour, whole dough, percent", "20")
  expect across(tab, "Rye flour") == ["250", "", "", "250"]
  expect across(tab, "Flour", "percent") == ["79.0", "5.0", "25.0", "49.0"]
  expect tab.texts(css("tbody td small")) == ["asked 40.0", "10 eggs", "10 eggs"]
}

// The list under "Add an ingredient", without the water that follows each name.
fn offered(tab: BrowserTab) -> List<Text> {
  tab.texts(css("[role=option]"))
    .map(it => it[..it.bytes.find_where(c => c.is_digit()) else it.size])
}

test "typing Butter adds butter, and buttermilk comes second" {
  tab = open_new_formula()
  tab.type("Add an ingredient", each("Butter", "butter"))
  expect offered(tab) == ["Butter", "Buttermilk"]

  tab.press("enter")
  enter(tab, "Butter, whole dough, percent", "45")
  enter(tab, "Hydration, percent", "65")
  expect across(tab, "Butter")[0] == "450" and across(tab, "Water")[0] == "578"
}

test "part of a name is offered in the pantry's order, until its last letter is typed" {
  tab = open_new_formula()
  tab.type("Add an ingredient", "Butte")
  expect offered(tab) == ["Buttermilk", "Butter", "Add “Butte”"]

  tab.press("r")
  tab.press("enter")
  expect names(tab).last() == "Butter"
}

test "every whole name in the pantry comes first and adds just that, in capitals or not" {
  set_time_limit(120s)
  blank = samples.blank()
  tab = open_with(Formula {
    ..blank,
    ingredients: [Ingredient { ..blank.ingredients[0], name: "T65" }],
  })

  for stock in Stock.all {
    for typed in [stock.label.lower_ascii(), " {stock.label.upper_ascii()} "] {
      tab.type("Add an ingredient", typed)
      expect offered(tab)[0] == stock.label

      tab.press("enter")
      expect names(tab) == ["T65", stock.label]
      tab.click("Undo")
    }
  }
}

test "an ingredient of her own is asked about, and its water counts" {
  tab = open_with(easy_brioche())
  enter(tab, "Add an ingredient", "Pumpkin")
  tab.type("Water in it, %", "90")
  tab.click("Save")
  enter(tab, "Pumpkin, whole dough, grams", "50")
  expect across(tab, "Water") == ["85", "50", "30", "5"]
}

test "larger eggs round differently" {
  tab = open_with(easy_brioche())
  describe(tab, "Eggs", "One weighs, g", "60")
  expect across(tab, "Eggs") == ["420", "", "", "420"]
  expect tab.value("Eggs, whole dough, percent") == "42.0"
}

test "twelve eggs on hand are still twelve if they are lighter, or the scale is changed" {
  tab = open_with(easy_brioche())
  tab.type("Short of", "Eggs")
  enter(tab, "All I have is", "12")
  describe(tab, "Eggs", "One weighs, g", "44")
  for scale in ["1 g", "10 g", "5 g"] {
    tab.type("Scale reads to", scale)
    expect tab.texts(css("tbody td.total:not(.share) small")) == ["12 eggs"]
    expect tab.value("All I have is") == "12"
  }
}

test "a mistake keeps the dialog open, and canceling forgets it" {
  tab = open_with(easy_brioche())
  open_row_dialog(tab, "Milk")
  tab.type("Name", "Cream")
  tab.type("Water in it, %", "120")
  tab.click("Save")
  expect tab.is_visible("Nothing is more than 100% water.")

  tab.click("Cancel")
  open_row_dialog(tab, "Milk")
  expect tab.value("Name") == "Milk" and tab.value("Water in it, %") == "90"
}

test "rows can be moved and removed, but not the main flour" {
  tab = open_with(easy_brioche())
  tab.click("Butter, options")
  tab.click("Move up")
  tab.click("Milk, options")
  tab.click("Remove")
  expect names(tab) == ["Flour", "Seed", "Water", "Butter", "Eggs"]
  expect across(tab, "Water") == ["310", "50", "30", "230"]

  tab.click("Flour, options")
  expect tab.texts(role(:menuitem)) == ["Name, water and weighing…"]
}

test "the dialog closes if another tab changes the rows" {
  first = open_with(easy_brioche())
  second = open_tab("/")
  open_row_dialog(first, "Butter")
  expect first.count(css("dialog[open]")) == 1

  second.click("Milk, options")
  second.click("Remove")
  expect first.count(css("dialog[open]")) == 0
}

test "what is weighed on the fine scale keeps its tenths, and its card says so" {
  tab = open_with(easy_brioche())
  enter(tab, "Butter, whole dough, grams", "12.3")
  expect across(tab, "Butter")[0] == "12"

  describe(tab, "Butter", "Weighed", "On a fine scale, to 0.1 g")
  tab.click("Weighing cards")
  expect tab.texts(css(".weighing-card:last-child li:last-child :is(small, b)"))
    == ["fine scale", "12.3 g"]
}
