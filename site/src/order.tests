import test_tabs { BrowserTab, css, open_tab, role }
import ./page_helpers { account, add_file, dividing, enter, flour, in_brioche, made }
import ./page_helpers { open_new_formula, open_saturday, toasts, type_saturday }

with test_tabs

test "a second product starts last with none wanted, and changes no weight" {
  tab = open_tab("/")
  tab.click("Add a product")
  expect flour(tab) == "2,089" and made(tab) == "Pieces, 60 × 80 g; 1.1 g spare"
  expect (tab.value("Pieces, wanted"), tab.value("New product, wanted")) == ("60", "0")
  expect tab.is_focused("New product, name") and not tab.is_visible("Each piece")
}

test "with no dough for a piece, only a formula's one product has a line in the account" {
  tab = open_new_formula()
  enter(tab, "Water, whole dough, percent", "65")
  enter(tab, "Each piece", "2 kg")
  rest: List<Text> = ["Spare dough", "1,650 g", "Weighed in all", "1,650 g"]
  expect account(tab)[..2] == ["0 pieces of 2,000 g", "0 g"] and account(tab)[2..] == rest
  tab.click("Weighing cards")
  expect tab.texts(css(".next")) == ["Divide into 0 pieces of 2,000 g."]

  for target in ["Formula", "Add a product"] { tab.click(target) }
  expect account(tab) == rest
  tab.click("Weighing cards")
  expect dividing(tab) == "Spare dough | 1,650 g | Pieces: 1 short of the 1 wanted."
}

test "Saturday's order sets the batch, and each product is accounted for" {
  set_time_limit(120s)
  tab = open_tab("/")
  type_saturday(tab)
  expect flour(tab) == "2,469" and tab.value("Eggs, whole dough, grams") == "1,200"
  expect tab.texts(css(".sum-dough td"))[1] == "5,807.9" and tab.count(css(".made")) == 0
  expect account(tab).join(" | ")
    == "Buns, 40 × 80 g | 3,200 g | Loaves, 3 × 550 g | 1,650 g | Sliders, 24 × 35 g | 840 g"
      + " | Kept back | 60 g | Lost in the bowl | 117 g | Spare dough | 0.9 g | Weighed in all | 5,867.9 g"

  tab.click("Formula book")
  expect tab.texts(css(".book tbody td"))[2] == "67"
}

test "a weight of flour makes extra pieces, until a number wanted is typed" {
  tab = open_saturday()
  enter(tab, "Bread flour, whole dough, grams", "3,000")
  expect made(tab) == "Buns, 55 × 80 g; Loaves, 3 × 550 g; Sliders, 24 × 35 g; 19.8 g spare"
  expect tab.value("Buns, wanted") == "40" and tab.texts(css(".made")) == ["55 made, 15 extra"]
  expect tab.count(css(".short")) == 0

  enter(tab, "Loaves, wanted", "4")
  expect made(tab).starts_with("Buns, 40 × 80 g; Loaves, 4 × 550 g; Sliders, 24 × 35 g")
  expect tab.count(css(".made")) == 0
}

test "all of the milk stays in the sponge when an order is typed" {
  tab = open_tab("/")
  enter(tab, "Whole milk, Overnight sponge, grams", "317")
  type_saturday(tab)
  expect tab.value("Whole milk, whole dough, percent") == "15.0"
  expect in_brioche(tab, "Whole milk") == ["374", "", "374", ""]
  expect tab.count(css(".refusal")) == 0
}

test "an order has from one piece to 10,000" {
  tab = open_saturday()
  enter(tab, "Buns, wanted", "9,974")
  expect toasts(tab).contains("at most 10,000 pieces") and tab.value("Buns, wanted") == "40"
  enter(tab, "Buns, wanted", "9,973")
  expect made(tab).starts_with("Buns, 9,973 × 80 g")

  enter(tab, "Loaves, wanted", "0")
  enter(tab, "Sliders, wanted", "")
  if each(true, false) { enter(tab, "Buns, wanted", "0") } else { tab.click("Remove Buns") }
  expect toasts(tab).contains("at least one piece") and tab.value("Buns, wanted") == "9,973"
}

test "a ninth product can't be added" {
  tab = open_tab("/")
  for _ in 0..7 { tab.click("Add a product") }
  expect tab.count(css(".product")) == 8 and toasts(tab) == ""
  tab.click("Add a product")
  expect tab.count(css(".product")) == 8 and toasts(tab).contains("at most 8 products")
}

test "mistakes in a product are explained and change nothing" {
  (field, text, reason) = each(
    ("Buns, wanted", "2.5", "from 0 to 10,000"),
    ("Buns, wanted", "-1", "from 0 to 10,000"),
    ("Buns, each piece", "0", "more than 0 g"),
    ("Buns, name", " ", "needs a name"),
  )
  tab = open_saturday()
  before = (tab.value(field), account(tab))
  enter(tab, field, text)
  expect toasts(tab).contains(reason) and (tab.value(field), account(tab)) == before
}

test "the keys go on from a product's name to its figures" {
  tab = open_saturday()
  tab.type("Loaves, name", "Tins")
  for _ in 0..2 { tab.press("tab") }
  expect tab.is_focused("Tins, wanted")
}

test "a product is moved by its handle, with the keys" {
  tab = open_saturday()
  tab.focus("Move Loaves")
  for key in ["space", "up", "space"] { tab.press(key) }
  expect made(tab) == "Loaves, 3 × 550 g; Buns, 40 × 80 g; Sliders, 24 × 35 g; 0.9 g spare"
}

test "the tray has each product that's made, apart from the others" {
  tab = open_saturday()
  enter(tab, "Buns, wanted", "100")
  tab.click("Add a product")
  expect tab.texts(css(".tray :is(figcaption, small)"))
    == ["Buns, 100 pieces", "and 40 more", "Loaves, 3 pieces", "Sliders, 24 pieces"]
  expect [1, 2, 3].map(at => tab.count(css(".tray figure:nth-child({at}) .bun"))) == [60, 3, 24]

  enter(tab, "Bread flour, whole dough, grams", "10")
  expect tab.texts(css(".tray figcaption")) == ["There isn't dough for one piece."]
}

// The formula's figures and products, and then its cards, apart from its name.
fn everything(tab: BrowserTab) -> List<Text> {
  figures = in_brioche(tab, "Bread flour") + tab.texts(css(".grid td, .batch :is(dt, dd), .tray"))
  tab.click("Weighing cards")
  cards = tab.texts(css(".weighing-card :is(h2, .load, li, p)"))
  tab.click(role(:tab, "Formula"))
  figures + cards
}

test "products are saved, copied and downloaded with their formula" {
  set_time_limit(120s)
  tab = open_tab("/")
  type_saturday(tab)
  typed = everything(tab)
  expect typed.has("Dividing")
  tab.reload()
  expect everything(tab) == typed

  for target in ["Formula book", "Download the book", "Copy House brioche"] { tab.click(target) }
  expect tab.value("Formula's name") == "House brioche 2" and everything(tab) == typed

  other = open_tab("/", browser: "bakery")
  other.click("Formula book")
  add_file(other, tab.downloads()[0].body)
  other.click("House brioche 2")
  expect everything(other) == typed
}

test "with one product left it's a plain formula again, and Undo brings the others back" {
  set_time_limit(120s)
  fresh = open_tab("/", browser: "bakery")
  enter(fresh, "Pieces", "40")

  tab = open_saturday()
  before = everything(tab)
  for name in ["Loaves", "Sliders"] { tab.click("Remove {name}") }
  expect tab.is_focused("Add a product") and tab.value(css(".typed[aria-label='Pieces']")) == "40"
  expect everything(tab) == everything(fresh) and not everything(tab).has("Dividing")

  for _ in 0..2 { tab.click("Undo") }
  expect everything(tab) == before
}

test "another tab follows the order, and a figure being typed there stays with its product" {
  first = open_saturday()
  second = open_tab("/")
  second.type("Sliders, wanted", "30")
  first.click("Remove Loaves")
  second.press("enter")
  expect made(first).starts_with("Buns, 40 × 80 g; Sliders, 30 × 35 g;")
    and made(second) == made(first)
}
