// Steps that many of the page's tests share.
import json
import test_tabs { BrowserTab, css, open_blank_tab, open_tab }
import ./rules/book { Book }
import ./rules/formula { Formula }
import ./rules/helpers { saturday }
import ./rules/samples

pub fn open_with(formula: Formula) -> BrowserTab {
  tab = open_blank_tab()
  tab.visit("/")
  tab.store(:local, "book", json.encode(Book { formulas: [formula] }))
  tab.reload()
  tab
}

pub fn enter(tab: BrowserTab, field: Str, text: Str) {
  tab.type(field, text)
  tab.press("enter")
}

pub fn open_new_formula() -> BrowserTab { open_with(samples.blank()) }

pub fn open_country_loaf() -> BrowserTab {
  tab = open_tab("/")
  tab.click("Formula book")
  tab.click("Country sourdough")
  tab
}

// An ingredient's figures in one unit, for the whole dough and then for each of three stages. The
// easy brioche and a new formula have the `early` stages that this expects.
pub fn across(
  tab: BrowserTab,
  name: Str,
  unit: Str = "grams",
  early: (Str, Str) = ("Starter", "Sponge"),
) -> List<Text> {
  columns = ["whole dough", early.0, early.1, "Final mix"]
  columns.map(column => tab.value("{name}, {column}, {unit}"))
}

pub fn in_loaf(tab: BrowserTab, name: Str) -> List<Text> {
  across(tab, name, early: ("Levain", "Autolyse"))
}

pub fn in_brioche(tab: BrowserTab, name: Str) -> List<Text> {
  across(tab, name, early: ("Starter", "Overnight sponge"))
}

pub fn flour(tab: BrowserTab) -> Text { tab.value("Bread flour, whole dough, grams") }

// The counts that stand under a row's weights.
pub fn counts(tab: BrowserTab, name: Str) -> List<Text> {
  tab.texts(css("td:has([aria-label^='{name}, '][aria-label$=grams]) small"))
}

pub fn open_row_dialog(tab: BrowserTab, name: Str) {
  tab.click("{name}, options")
  tab.click("Name, water and weighing…")
}

// Changes one field in a row's dialog, and saves it.
pub fn describe(tab: BrowserTab, name: Str, field: Str, text: Str) {
  open_row_dialog(tab, name)
  tab.type(field, text)
  tab.click("Save")
}

// Picks an item from a stage's menu.
pub fn choose(tab: BrowserTab, stage: Str, item: Str) {
  tab.click("{stage}, stage options")
  tab.click(item)
}

// Turns to the cards, and returns a selector for each of this stage's.
pub fn cards_of(tab: BrowserTab, stage: Str) -> List<Text> {
  tab.click("Weighing cards")
  var cards = List<Text>()
  for at, title in tab.texts(css(".weighing-card h2")) {
    if title == stage { cards.push(".weighing-card:nth-child({at + 1})") }
  }

  cards
}

pub fn add_file(tab: BrowserTab, contents: [u8]) {
  tab.add_file("book.json", "application/json", contents)
  tab.type(css("input[type=file]"), "book.json")
}

pub fn toasts(tab: BrowserTab) -> Text { tab.texts(css(".toast")).join(" ") }

pub fn refusal(tab: BrowserTab) -> List<Text> { tab.texts(css(".refusal :is(strong, p)")) }

// "Where it all goes", as a label and a weight for each line.
pub fn account(tab: BrowserTab) -> List<Text> { tab.texts(css(".account :is(dt, dd)")) }

// Types an order as the chef would. As for with_order, each product is a name, the grams for one
// piece, and the number wanted.
fn type_order(tab: BrowserTab, order: [(Str, Int, Int)]) {
  for at, (name, grams, wanted) in order {
    if at != 1 { tab.click("Add a product") }
    enter(tab, if at == 0 { "Pieces, name" } else { "New product, name" }, name)
    enter(tab, "{name}, each piece", "{grams}")
    enter(tab, "{name}, wanted", "{wanted}")
  }
}

pub fn type_saturday(tab: BrowserTab) {
  type_order(tab, [("Buns", 80, 40), ("Loaves", 550, 3), ("Sliders", 35, 24)])
}

pub fn open_saturday() -> BrowserTab { open_with(saturday()) }

pub fn run_short(tab: BrowserTab, name: Str, on_hand: Str) {
  tab.type("Short of", name)
  enter(tab, "All I have is", on_hand)
}

pub fn spare(tab: BrowserTab) -> Text {
  lines = account(tab)
  lines[(lines.find("Spare dough") else panic("there is no account")) + 1]
}

// The products that are made, and then the spare dough, as "Where it all goes" has them.
pub fn made(tab: BrowserTab) -> Text {
  "{account(tab).filter(it => it.contains("×")).join("; ")}; {spare(tab)} spare"
}

// The dividing card's lines, its spare dough and any shortfall.
pub fn dividing(tab: BrowserTab) -> Text {
  tab.texts(css(".dividing :is(.what, b, .spare span, .shortfall)")).join(" | ")
}
