import test_tabs { css, open_tab }

with test_tabs

test "the first visit opens on a brioche that is worked out" {
  tab = open_tab("/")
  expect tab.value("Eggs, whole dough, grams") == "1,000"
  expect tab.value("Bread flour, Overnight sponge, grams") == "527"
}
