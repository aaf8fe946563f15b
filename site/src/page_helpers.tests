// Steps that many of the page's tests share.
import json
import test_tabs { BrowserTab, css, open_blank_tab, open_tab }
import ./rules/book { Book }
import ./rules/formula { Formula }
import ./rules/helpers { brioche, saturday }
import ./rules/units { gram }

pub fn open_with(formula: Formula) -> BrowserTab {
  tab = open_blank_tab()
  tab.visit("/")
  tab.store(:local, "book", json.encode(Book { formulas: [formula] }))
  tab.reload()
  tab
}

// The brioche of rules/helpers.tests, with 1,000 g of flour in all.
pub fn easy_brioche() -> Formula { brioche(:flour_in_total(990 * gram)) }

pub fn enter(tab: BrowserTab, field: Str, text: Str) {
  tab.type(field, text)
  tab.press("enter")
}

// An ingredient's figures in one unit, for the whole dough and then for each stage.
pub fn across(tab: BrowserTab, name: Str, unit: Str = "grams") -> List<Text> {
  var figures = List<Text>()
  for column in ["whole dough", "Starter", "Sponge", "Final mix"] {
    figures.push(tab.value("{name}, {column}, {unit}"))
  }

  figures
}

pub fn open_country_loaf() -> BrowserTab {
  tab = open_tab("/")
  tab.click("Formula book")
  tab.click("Country sourdough")
  tab
}

// An ingredient's grams, for the whole dough and then for each stage, whatever they are called.
fn weights(tab: BrowserTab, name: Str, stages: [Str]) -> List<Text> {
  columns = ["whole dough", stages[0], stages[1], "Final mix"]
  columns.map(column => tab.value("{name}, {column}, grams"))
}

pub fn in_loaf(tab: BrowserTab, name: Str) -> List<Text> {
  weights(tab, name, ["Levain", "Autolyse"])
}

pub fn in_brioche(tab: BrowserTab, name: Str) -> List<Text> {
  weights(tab, name, ["Starter", "Overnight sponge"])
}

pub fn add_file(tab: BrowserTab, contents: [u8]) {
  tab.add_file("book.json", "application/json", contents)
  tab.type(css("input[type=file]"), "book.json")
}

pub fn toasts(tab: BrowserTab) -> Text { tab.texts(css(".toast")).join(" ") }

pub fn refusal(tab: BrowserTab) -> List<Text> { tab.texts(css(".refusal :is(strong, p)")) }

// "Where it all goes", as a label and a weight for each line.
pub fn account(tab: BrowserTab) -> List<Text> { tab.texts(css(".account :is(dt, dd)")) }

// Types an order as the chef would. Each product is a name, a number wanted and the grams for one.
pub fn type_order(tab: BrowserTab, order: [(Str, Int, Int)]) {
  for at, (name, wanted, grams) in order {
    if at != 1 { tab.click("Add a product") }
    enter(tab, if at == 0 { "Pieces, name" } else { "New product, name" }, name)
    enter(tab, "{name}, each piece", "{grams}")
    enter(tab, "{name}, wanted", "{wanted}")
  }
}

pub fn type_saturday(tab: BrowserTab) {
  type_order(tab, [("Buns", 40, 80), ("Loaves", 3, 550), ("Sliders", 24, 35)])
}

pub fn open_saturday() -> BrowserTab { open_with(saturday()) }

pub fn run_short(tab: BrowserTab, name: Str, on_hand: Str) {
  tab.type("Short of", name)
  enter(tab, "All I have is", on_hand)
}

// The products that are made, and then the spare dough, as "Where it all goes" has them.
pub fn made(tab: BrowserTab) -> Text {
  lines = account(tab)
  spare = lines.find("Spare dough") else panic("there is no account")
  "{lines.filter(it => it.contains("×")).join("; ")}; {lines[spare + 1]} spare"
}

// The dividing card's lines, its spare dough and any shortfall.
pub fn dividing(tab: BrowserTab) -> Text {
  tab.texts(css(".dividing :is(.what, b, .spare span, .shortfall)")).join(" | ")
}
