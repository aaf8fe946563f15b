import test_tabs { css, open_tab }
import ./page_helpers { account, across, enter, open_with, toasts }
import ./rules/formula { nothing }
import ./rules/helpers { easy_brioche, water_row }

with test_tabs

test "the pieces follow from the flour" {
  tab = open_with(easy_brioche())
  expect tab.value("Pieces") == "22" and tab.count(css(".bun")) == 22
  expect account(tab)
    == ["22 pieces of 100 g", "2,200 g", "Spare dough", "40 g", "Weighed in all", "2,240 g"]
}

test "fixing the pieces scales everything, even a weight that was typed" {
  tab = open_with(easy_brioche())

  // The extra butter holds 16 g of water, so the dough is 2,324 g, or 28 pieces of 83 g.
  enter(tab, "Butter, whole dough, grams", "600")
  enter(tab, "Each piece", "83")
  enter(tab, "Pieces", "56")
  expect across(tab, "Flour") == ["1,980", "100", "500", "1,380"]
  expect across(tab, "Butter") == ["1,200", "", "", "1,200"]
  expect tab.count(css(".bun")) == 56
}

test "the starter that is kept and the dough that is lost are accounted for" {
  tab = open_with(easy_brioche())
  enter(tab, "Each piece", "76")
  enter(tab, "Pieces", "28")
  enter(tab, "Lost in the bowl", "5")
  enter(tab, "Starter kept back", "60")
  expect tab.texts(css(".account dd")) == ["2,128 g", "60 g", "112 g", "0 g", "2,300 g"]
  expect across(tab, "Flour") == ["990", "50", "250", "690"]
}

test "scarce butter sets the batch, and the pieces follow" {
  tab = open_with(easy_brioche())
  tab.type("Short of", "Butter")
  expect tab.value("All I have is") == "500"
  enter(tab, "All I have is", "750")
  expect across(tab, "Flour") == ["1,485", "75", "375", "1,035"] and tab.value("Pieces") == "33"

  tab.type("Short of", "nothing")
  expect across(tab, "Flour") == ["1,485", "75", "375", "1,035"]
  expect not tab.is_visible("All I have is")
}

test "scarce water that follows the hydration makes the largest batch that it can" {
  tab = open_with(easy_brioche())
  tab.type("Short of", "Water")
  enter(tab, "All I have is", "130")
  expect across(tab, "Water")[0] == "130" and across(tab, "Eggs")[0] == "450"
  expect across(tab, "Flour")[0] == "1,077" and tab.value("Hydration, percent") == "70.0"
}

test "scarce eggs are counted, and typing the pieces takes over again" {
  tab = open_with(easy_brioche())
  tab.type("Short of", "Eggs")
  expect tab.value("All I have is") == "8"
  enter(tab, "All I have is", "4")
  expect across(tab, "Butter") == ["250", "", "", "250"]

  enter(tab, "Pieces", "20")
  expect tab.value("Short of") == ""
}

test "what's scarce still limits the batch when one of its stages is typed in grams" {
  tab = open_tab("/")
  enter(tab, "Starter kept back", "0")
  tab.type("Short of", "Water")
  enter(tab, "All I have is", "190")

  // The other 60 g are the sponge's 4%, so there is 1,500 g of flour, and 15 g of that is seed.
  enter(tab, "Water, Starter, grams", "130")
  expect tab.value("Water, whole dough, grams") == "190" and tab.value("All I have is") == "190"
  expect tab.value("Bread flour, whole dough, grams") == "1,485"
}

test "a mistyped weight of what's scarce can be typed over" {
  tab = open_with(easy_brioche())
  enter(tab, "Butter, whole dough, grams", "50000")
  tab.type("Short of", "Butter")
  enter(tab, "Butter, whole dough, grams", "500")
  expect across(tab, "Butter") == ["500", "", "", "500"]
}

test "a coarser scale rounds every weight to its steps" {
  tab = open_with(easy_brioche())
  enter(tab, "Milk, Sponge, percent", "14.3")
  enter(tab, "Milk, whole dough, percent", "18.8")
  tab.type("Scale reads to", "5 g")
  expect across(tab, "Milk") == ["190", "", "145", "45"]
  expect across(tab, "Milk", "percent") == ["19.0", "", "14.5", "4.5"]

  enter(tab, "Milk, Sponge, percent", "1.2")
  enter(tab, "Butter, whole dough, grams", "498")
  expect tab.texts(css("tbody td small")) == ["asked 1.20", "8 eggs", "8 eggs", "asked 498"]
}

test "mistakes in the batch are explained and change nothing" {
  (field, text, reason) = each(
    ("Pieces", "2.5", "whole number"),
    ("Each piece", "0", "more than 0 g"),
    ("Lost in the bowl", "80", "At most 50%"),
    ("Starter kept back", "-5", "can't be negative"),
  )
  tab = open_with(easy_brioche())
  before = (tab.value(field), account(tab))
  enter(tab, field, text)
  expect toasts(tab).contains(reason) and (tab.value(field), account(tab)) == before
}

test "a large batch draws one tray, and counts the rest" {
  tab = open_with(easy_brioche())
  enter(tab, "Pieces", "1,200")
  expect tab.count(css(".bun")) == 150 and tab.is_visible("and 1,050 more")
}

test "dough that a whole egg adds is spare, and isn't counted as more pieces" {
  var formula = easy_brioche()
  formula.ingredients[water_row].closing = :final(nothing)
  tab = open_with(formula)
  enter(tab, "Each piece", "10")

  // The first egg comes with 63 g of flour, and the dough jumps to 63 + 1 + 5 + 13 + 50 + 32 g.
  enter(tab, "Pieces", "12")
  expect account(tab)[..4] == ["12 pieces of 10 g", "120 g", "Spare dough", "44 g"]
}

test "no flour can't say how large the batch is, so the batch stays as it was" {
  (column, text) = (each("Final mix", "whole dough"), each("", "0"))
  tab = open_tab("/")
  enter(tab, "Bread flour, {column}, grams", text)
  expect toasts(tab).contains(
    "The main flour makes the flour up to 100%. "
      + "To leave none for the final mix, raise it in an earlier stage."
  )

  columns = ["whole dough", "Starter", "Overnight sponge", "Final mix"]
  expect columns.map(it => tab.value("Bread flour, {it}, grams"))
    == ["2,089", "106", "527", "1,456"]
  expect tab.value(css(".typed[aria-label='Pieces']")) == "60" and tab.is_disabled("Undo")
}

test "no flour is declined when it's the flour that is scarce, too" {
  tab = open_with(easy_brioche())
  tab.type("Short of", "Flour")
  enter(tab, "Flour, whole dough, grams", "0")
  expect toasts(tab).contains("raise it in an earlier stage")
  expect tab.value("All I have is") == "990" and across(tab, "Flour") == ["990", "50", "250", "690"]
}

test "a weight in an earlier stage sets the batch once the final mix has no flour" {
  (column, text) = each(("Final mix", ""), ("Final mix", "0"), ("whole dough", ""))
  tab = open_with(easy_brioche())
  enter(tab, "Flour, Sponge, grams", "470")
  enter(tab, "Flour, {column}, grams", text)
  expect toasts(tab) == "" and across(tab, "Flour") == ["495", "25", "470", ""]
}

test "the batch keeps its flour when the weight that set it is emptied" {
  tab = open_with(easy_brioche())
  enter(tab, "Flour, Sponge, grams", "470")
  enter(tab, "Flour, Final mix, grams", "0")
  enter(tab, "Flour, Sponge, grams", "")
  expect across(tab, "Flour") == ["495", "25", "", "470"]
}
