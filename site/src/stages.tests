import test_tabs { BrowserTab, css, open_tab, role, wait }
import ./page_helpers { across, choose, enter, open_new_formula, open_with, refusal, toasts }
import ./rules/formula { Formula }
import ./rules/helpers { easy_brioche }

with test_tabs

fn stages(tab: BrowserTab) -> List<Text> { tab.texts(css("thead .words")) }

test "a new stage is named, filled in and carried into the final mix" {
  tab = open_with(easy_brioche())
  tab.click("Add a stage")
  tab.type("Name", "Scald")
  tab.type("Method", "Cook to 65 °C.")
  tab.click("Save")
  expect stages(tab) == ["Starter", "Sponge", "Scald", "Final mix"]

  enter(tab, "Flour, Scald, grams", "40")
  expect across(tab, "Flour") == ["990", "50", "250", "650"]
  tab.click("Weighing cards")
  expect tab.texts(css(".method")) == ["Cook to 65 °C."]
  expect tab.texts(css(".in-bowl b")) == ["120 g", "550 g", "590 g", "2,240 g"]
}

test "a stage that goes straight into the final mix is on that card" {
  tab = open_with(easy_brioche())
  tab.click("Starter, stage options")
  tab.click("Name and method…")
  tab.click("Goes straight into the final mix, and not into Sponge")
  tab.click("Save")
  expect tab.texts(css(".sum-carried td")) == ["", "", "", "", "", "", "55.0", "550"]

  tab.click("Weighing cards")
  expect tab.texts(css(".in-bowl b")) == ["120 g", "430 g", "2,240 g"]
  expect tab.texts(css(".next"))[0] == "120 g goes into Final mix."
  expect tab.texts(css(".weighing-card:last-child .what"))[..2] == ["Starter", "Sponge"]
}

test "merging every stage leaves a straight dough of the same weight" {
  tab = open_with(easy_brioche())
  for name in ["Sponge", "Starter"] {
    tab.click("{name}, stage options")
    tab.click("Merge into the final mix")
  }

  expect stages(tab) == ["Final mix"] and tab.value("Seed, Final mix, grams") == "20"
  expect tab.texts(css(".sum-dough td")) == ["224.0", "2,240", "224.0", "2,240"]
}

test "merging a weight into a percentage doesn't tip a formula that has no flour to spare" {
  tab = open_with(easy_brioche())
  tab.click("Starter, stage options")
  tab.click("Add a stage before")
  tab.click("Save")
  for (cell, text) in [
    ("Flour, Sponge, grams", "900"),
    ("Flour, Final mix, grams", "0"),
    ("Seed, New stage, grams", "{each(31..=36)}"),
    ("Seed, Final mix, percent", "1"),
  ] {
    enter(tab, cell, text)
  }

  before = across(tab, "Flour")
  tab.click("New stage, stage options")
  tab.click("Merge into the final mix")
  expect refusal(tab) == [] and across(tab, "Flour") == before
}

test "merging a weight into a percentage may round its total anew" {
  tab = open_new_formula()
  enter(tab, "Add an ingredient", "Rye flour")
  for (cell, text) in [
    ("Bread flour, Sponge, grams", "777"),
    ("Water, Sponge, grams", "600"),
    ("Rye flour, Starter, grams", "111"),
    ("Rye flour, Final mix, percent", "10"),
    ("Bread flour, Final mix, grams", "0"),
  ] {
    enter(tab, cell, text)
  }

  expect tab.value("Rye flour, whole dough, grams") == "210"
  choose(tab, "Starter", "Merge into the final mix")
  expect tab.value("Rye flour, whole dough, grams") == "209"
}

test "a stage needs a name, and Escape leaves it as it was" {
  tab = open_with(easy_brioche())
  tab.click("Sponge, stage options")
  tab.click("Name and method…")
  tab.type("Name", " ")
  tab.click("Save")
  expect tab.is_visible("It needs a name.")
  tab.press("escape")
  expect tab.count(css("dialog[open]")) == 0 and stages(tab) == ["Starter", "Sponge", "Final mix"]
}

test "a stray click outside a dialog doesn't throw away what was typed in it" {
  (menu, item, field) = each(
    ("Sponge, stage options", "Name and method…", "Method"),
    ("Milk, options", "Name, water and weighing…", "Name"),
  )
  tab = open_with(easy_brioche())
  for target in [menu, item] { tab.click(target) }
  tab.type(field, "Scalded")
  tab.point_at(css("dialog[open]"), -40.0, 40.0)
  tab.pointer_down()
  tab.pointer_up()
  expect tab.count(css("dialog[open]")) == 1 and tab.value(field) == "Scalded"
}

test "a stage before the starter says what is no longer kept back, and one Undo restores that" {
  tab = open_tab("/")
  choose(tab, "Starter", "Add a stage before")
  expect toasts(tab).contains("60 g of Starter is no longer kept back. Undo restores it.")

  // Naming the stage may take a while, and mustn't make either sentence false.
  tab.type("Name", "Seed build")
  wait(1m)
  tab.click(each("Save", "Cancel"))
  expect toasts(tab).contains("60 g of Starter")
  tab.click(each<Text>("Undo", css(".toast button", text: "Put it back")))
  expect tab.value("Starter kept back") == "60" and toasts(tab) == ""
  expect stages(tab) == ["Starter", "Overnight sponge", "Final mix"]
}

test "merging a stage says what went with it" {
  tab = open_tab("/")
  choose(tab, "Overnight sponge", "Merge into the final mix")
  expect toasts(tab).contains("The method for Overnight sponge has gone. Undo restores it.")
  expect not toasts(tab).contains("kept back")

  choose(tab, "Starter", "Merge into the final mix")
  expect tab.count(css(".toast")) == 1
    and toasts(tab).contains(
      "60 g of Starter is no longer kept back. The method for Starter has gone. Undo restores both."
    )

  // Undo would now take back something else.
  enter(tab, "Pieces", "30")
  expect toasts(tab) == ""
}

test "rearranging stages says nothing if nothing went" {
  tab = open_tab("/")
  tab.click("Formula book")
  tab.click("New formula")
  choose(tab, "Sponge", "Merge into the final mix")
  choose(tab, "Starter", "Add a stage before")
  expect toasts(tab) == ""
}

// The methods on the cards, and whether any card says to keep some back.
fn on_cards(tab: BrowserTab) -> (List<Text>, Bool) {
  tab.click("Weighing cards")
  found = (tab.texts(css(".method")), tab.screen().contains("Keep back"))
  tab.click("Formula")
  found
}

test "whatever a stage's menu takes off the cards is announced, and nothing else is" {
  set_time_limit(120s)
  var formula = Formula { ..easy_brioche(), kept_back: each(0, 60_000) }
  if each(true, false) {
    for edit stage in formula.stages { stage.notes = "The method for {stage.name}" }
  }

  tab = open_with(formula)
  (methods, was_kept) = on_cards(tab)
  name = formula.stages[each(0..3)].name
  tab.click("{name}, stage options")
  items = tab.texts(role(:menuitem))
  tab.click(items[each(0..items.size)])
  said = toasts(tab)
  if tab.count(css("dialog[open]")) > 0 { tab.click("Cancel") }

  (left, is_kept) = on_cards(tab)
  expect said.contains("60 g") == (was_kept and not is_kept)
  for method in methods { expect said.contains(method) == not left.has(method) }
  expect said.is_empty() == ((left, is_kept) == (methods, was_kept))
}
