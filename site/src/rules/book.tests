test "the open formula stays open when another is removed" {
  var book = first_book()
  book.add(samples.blank())
  book.add(samples.blank())
  book.open = 2
  book.remove(each(0, 1, 3))
  expect book.formula().name == "New formula"
}
