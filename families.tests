test "families are in the order of their earliest meters, and any other meter is one by itself" {
  var book = Rulebook()
  book.family("late", ["d", "c"])
  book.family("early", ["e", "a"])
  for name in ["a", "b", "c", "d", "e"] { book.meter(name, text(name)) }
  families = book.compile().families
  expect families.names.keys() == ["early", "b", "late"]
  expect families.of_meter == [0, 1, 2, 2, 0]
}
