// The books and their figures here came from earlier versions of the page.
import test_tabs { css, open_tab, role }
import ./page_helpers { account, add_file, counts, describe, enter, in_brioche }

with test_tabs

// House brioche, with 317 g typed for the sponge's milk.
const before_products: [u8] = embed "golden/book_before_products.json"

// The brioche with 10% of yolks, and twelve on hand, as it was saved when one counted as 20 g.
const before_real_eggs: [u8] = embed "golden/book_before_real_eggs.json"

test "a weight of eggs in a book from before counts were kept is taken as typed in grams" {
  tab = open_tab("/")
  tab.store(
    :local,
    "book",
    before_products.utf8_lossy().replace(`"share":480000`, `"weight":900000`),
  )
  tab.reload()
  expect in_brioche(tab, "Eggs") == ["900", "", "100", "800"]

  describe(tab, "Eggs", "One weighs, g", "60")
  expect in_brioche(tab, "Eggs") == ["900", "", "120", "780"]
}

test "a book from before there were products opens as it did, whatever sets its batch" {
  (batch, flour, pieces, spare, bowls) = each(
    (`"pieces":60`, "2,089 106 527 1,456", 60, "1.1", "316 1,326.1 2,449.5 2,450.6"),
    (`"scarce":[4,1200000]`, "2,475 125 625 1,725", 71, "23", "360 1,544.5 2,908.7 2,911.3"),
    (
      `"flour_in_total":3000000`,
      "3,000 152 757 2,091",
      86,
      "29.8",
      "426 1,774 2,167.1 2,441.3 2,443.4",
    ),
    (
      `"flour_in_final":2000000`,
      "2,869 145 724 2,000",
      82,
      "60.2",
      "408 1,715.9 2,159.9 2,162 2,434.3",
    ),
  )
  tab = open_tab("/")
  tab.store(:local, "book", before_products.utf8_lossy().replace(`"pieces":60`, batch))
  tab.reload()
  expect in_brioche(tab, "Bread flour").join(" ") == flour
  expect tab.value("Pieces") == "{pieces}" and tab.value("Each piece") == "80"
  expect account(tab)[6..8] == ["Spare dough", "{spare} g"]

  tab.click("Weighing cards")
  expect tab.texts(css(".in-bowl b")).join(" ").replace(" g", "") == bowls
  expect tab.count(css(".weighing-card")) == tab.count(css(".in-bowl"))
  cuts = tab.texts(css(".next p"))
    .filter_map(it => it.strip_prefix("Cut ")?.strip_suffix(" pieces of 80 g."))
  expect cuts.sum(it => it.to_int() else panic("not a count")) == pieces

  enter(tab, "The mixer takes", "8 kg")
  expect tab.has_text(
    css(".weighing-card:last-child .next"),
    "Divide into {pieces} pieces of 80 g.",
  )
}

test "a book that was saved when eggs were whole scale steps keeps its twelve yolks" {
  tab = open_tab("/")
  tab.type("Scale reads to", "5 g")
  if each(true, false) {
    tab.store(:local, "book", before_real_eggs.utf8_lossy())
    tab.reload()
  } else {
    tab.click("Formula book")
    add_file(tab, before_real_eggs)
    tab.click(role(:tab, "Formula"))
  }

  // An edit saves the book afresh, which mustn't be taken for an old one.
  for name in ["Yolk brioche", "Renamed", "Renamed again"] {
    enter(tab, "Formula's name", name)
    expect tab.value("All I have is") == "12" and tab.value("Pieces") == "64"
    expect counts(tab, "Egg yolks") == ["12 yolks", "12 yolks"]
    expect in_brioche(tab, "Egg yolks")[0] == "216" and in_brioche(tab, "Bread flour")[0] == "2,140"
    tab.reload()
  }
}
