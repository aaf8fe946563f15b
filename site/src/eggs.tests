// What's counted out weighs what the chef said, whatever the main scale reads to.
import test_tabs { BrowserTab, css, open_tab }
import ./page_helpers { choose, counts, describe, enter, in_brioche, run_short, toasts }

with test_tabs

fn open_on_five_grams() -> BrowserTab {
  tab = open_tab("/")
  tab.type("Scale reads to", "5 g")
  tab
}

test "18 eggs are still 18 when one weighs 60 g, even after a reload" {
  tab = open_tab("/")
  enter(tab, "Eggs, whole dough, grams", "18 eggs")
  tab.reload()
  describe(tab, "Eggs", "One weighs, g", "60")
  expect counts(tab, "Eggs") == ["18 eggs", "2 eggs", "16 eggs"]
  expect in_brioche(tab, "Eggs") == ["1,080", "", "120", "960"]
  expect tab.value("Pieces") == "60" and tab.value("Hydration, percent") == "69.4"
}

test "900 g of eggs is still 900 g, even if it was typed over a count" {
  tab = open_tab("/")
  for text in each<List<Text>>(["900"], ["18 eggs", "900"]) {
    enter(tab, "Eggs, whole dough, grams", text)
  }

  tab.reload()
  describe(tab, "Eggs", "One weighs, g", "60")
  expect in_brioche(tab, "Eggs")[0] == "900" and counts(tab, "Eggs")[0] == "15 eggs"
}

test "12 yolks in the final mix are still 12, and one Undo gives them their old weight" {
  tab = open_tab("/")
  enter(tab, "Add an ingredient", "Egg yolks")
  enter(tab, "Egg yolks, Final mix, grams", "12 yolks")
  describe(tab, "Egg yolks", "One weighs, g", "20")
  expect counts(tab, "Egg yolks") == ["12 yolks", "12 yolks"]
  expect in_brioche(tab, "Egg yolks") == ["240", "", "", "240"]

  tab.click("Undo")
  expect counts(tab, "Egg yolks") == ["12 yolks", "12 yolks"]
  expect in_brioche(tab, "Egg yolks") == ["216", "", "", "216"]
}

test "a count becomes a percentage when the pieces are typed, and grams if it's no longer counted" {
  tab = open_tab("/")
  enter(tab, "Eggs, whole dough, grams", "18 eggs")
  if each(true, false) {
    enter(tab, "Pieces", "60")
  } else {
    for method in ["On the main scale", "Counted out whole, like eggs"] {
      describe(tab, "Eggs", "Weighed", method)
    }
  }

  describe(tab, "Eggs", "One weighs, g", "60")
  expect counts(tab, "Eggs")[0] == "15 eggs"
}

test "merging adds two counts to make a count, and a count and grams to make grams" {
  (in_sponge, count, grams) = each(("2 eggs", "17 eggs", "1,020"), ("100", "14 eggs", "840"))
  tab = open_tab("/")
  enter(tab, "Eggs, Overnight sponge, grams", in_sponge)
  enter(tab, "Eggs, Final mix, grams", "15 eggs")
  choose(tab, "Overnight sponge", "Merge into the final mix")
  describe(tab, "Eggs", "One weighs, g", "60")
  expect counts(tab, "Eggs")[0] == count and tab.value("Eggs, whole dough, grams") == grams
}

test "a count that means all of it follows its row, however the total was typed" {
  (total, typed, after) = each(
    ("48%", "20 eggs", "17 eggs"),
    ("900", "18 eggs", "15 eggs"),
    ("18 eggs", "18 eggs", "18 eggs"),
  )
  tab = open_tab("/")
  enter(tab, "Eggs, whole dough, grams", total)
  enter(tab, "Eggs, Overnight sponge, grams", typed)
  describe(tab, "Eggs", "One weighs, g", "60")
  expect counts(tab, "Eggs") == [after, after] and tab.count(css(".refusal")) == 0
}

test "a weight of one is declined if the count would then be over the limit" {
  tab = open_tab("/")
  is_on_hand = each(true, false)
  if is_on_hand {
    run_short(tab, "Eggs", "18")
  } else {
    enter(tab, "Eggs, whole dough, grams", "18 eggs")
  }

  describe(tab, "Eggs", "One weighs, g", "60 kg")
  expect toasts(tab).contains("That many would then weigh over 1,000 kg.")
  expect counts(tab, "Eggs")[0] == "18 eggs" and in_brioche(tab, "Eggs")[0] == "900"
}

test "yolks weigh 18 g each on the 5 g scale, and a typed count outlasts the scale" {
  tab = open_on_five_grams()
  enter(tab, "Add an ingredient", "Egg yolks")
  enter(tab, "Egg yolks, whole dough, percent", "25")
  expect in_brioche(tab, "Egg yolks") == ["486", "", "", "486"]
  expect counts(tab, "Egg yolks") == ["27 yolks", "27 yolks"]
  expect tab.value("Egg yolks, whole dough, percent") == "25.4"
  expect in_brioche(tab, "Bread flour")[0] == "1,890"
  expect tab.texts(css(".sum-dough td"))[1] == "4,914.5"

  enter(tab, "Egg yolks, Final mix, grams", "12 yolks")
  for scale in ["5 g", "1 g", "10 g"] {
    tab.type("Scale reads to", scale)
    expect in_brioche(tab, "Egg yolks") == ["216", "", "", "216"]
    expect counts(tab, "Egg yolks") == ["12 yolks", "12 yolks"]
  }
}

test "eggs of 53 g are counted into the loads, or else beaten and weighed in steps" {
  tab = open_on_five_grams()
  describe(tab, "Eggs", "One weighs, g", "53")
  expect in_brioche(tab, "Eggs") == ["1,007", "", "106", "901"]
  expect counts(tab, "Eggs") == ["19 eggs", "2 eggs", "17 eggs"]
  expect tab.value("Eggs, whole dough, percent") == "47.7"

  tab.click("Weighing cards")
  expect eggs_in_loads(tab) == ["8 eggs", "424 g", "9 eggs", "477 g"]
  enter(tab, "The mixer takes", "2500")
  expect eggs_in_loads(tab) == ["beaten", "450 g", "beaten, the rest", "451 g"]
}

// The eggs are the fourth line of the brioche's final mix, which alone has several loads.
fn eggs_in_loads(tab: BrowserTab) -> List<Text> {
  tab.texts(css(".weighing-card:has(.load) li:nth-child(4) :is(small, b)"))
}
