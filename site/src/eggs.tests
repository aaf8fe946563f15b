// What's counted out weighs what the chef said, whatever the main scale reads to.
import test_tabs { BrowserTab, css, open_tab }
import ./page_helpers { enter, in_brioche }

with test_tabs

fn open_on_five_grams() -> BrowserTab {
  tab = open_tab("/")
  tab.type("Scale reads to", "5 g")
  tab
}

// The counts that stand under a row's weights.
fn counts(tab: BrowserTab, name: Str) -> List<Text> {
  tab.texts(css("td:has([aria-label^='{name}, '][aria-label$=grams]) small"))
}

test "yolks weigh 18 g each on the 5 g scale, and a typed count outlasts the scale" {
  tab = open_on_five_grams()
  enter(tab, "Add an ingredient", "Egg yolks")
  enter(tab, "Egg yolks, whole dough, percent", "25")
  expect in_brioche(tab, "Egg yolks") == ["486", "", "", "486"]
  expect counts(tab, "Egg yolks") == ["27 yolks", "27 yolks"]
  expect tab.value("Egg yolks, whole dough, percent") == "25.4"
  expect in_brioche(tab, "Bread flour")[0] == "1,890"
  expect tab.texts(css(".sum-dough td"))[1] == "4,914.5"

  enter(tab, "Egg yolks, Final mix, grams", "12 yolks")
  for scale in ["5 g", "1 g", "10 g"] {
    tab.type("Scale reads to", scale)
    expect in_brioche(tab, "Egg yolks") == ["216", "", "", "216"]
    expect counts(tab, "Egg yolks") == ["12 yolks", "12 yolks"]
  }
}

test "eggs of 53 g are counted into the loads, or else beaten and weighed in steps" {
  tab = open_on_five_grams()
  tab.click("Eggs, options")
  tab.click("Name, water and weighing…")
  tab.type("One weighs, g", "53")
  tab.click("Save")
  expect in_brioche(tab, "Eggs") == ["1,007", "", "106", "901"]
  expect counts(tab, "Eggs") == ["19 eggs", "2 eggs", "17 eggs"]
  expect tab.value("Eggs, whole dough, percent") == "47.7"

  tab.click("Weighing cards")
  expect eggs_in_loads(tab) == ["8 eggs", "424 g", "9 eggs", "477 g"]
  enter(tab, "The mixer takes", "2500")
  expect eggs_in_loads(tab) == ["beaten", "450 g", "beaten, the rest", "451 g"]
}

// The eggs are the fourth line of the brioche's final mix, which alone has several loads.
fn eggs_in_loads(tab: BrowserTab) -> List<Text> {
  tab.texts(css(".weighing-card:has(.load) li:nth-child(4) :is(small, b)"))
}
