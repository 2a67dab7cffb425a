import bahr {
  Expr, Rulebook, ahead, either, get, number, once, plus, repeat, sequence, set, syllable, text,
}
import ./helpers { fits_of }

fn book_with_count() -> Rulebook {
  var book = Rulebook()
  book.variable("count", 10)
  book
}

fn add_one() -> Expr { set("count", plus(get("count"), number(1))) }

test "backtracking reverses every assignment that was made since the choice" {
  var book = book_with_count()
  dead_end = sequence([add_one(), add_one(), text("x")])
  book.meter("meter", sequence([add_one(), either([dead_end, add_one(), get("count")])]))
  expect fits_of(book.compile(), "").map(fit => fit.value) == [12, 11]
}

test "an assignment is reversed even if the choices around it were cut, or it was only looked at" {
  var book = book_with_count()
  committed = once(either([add_one(), number(0)]))
  book.meter("meter", either([committed, sequence([ahead(add_one()), get("count")])]))
  expect fits_of(book.compile(), "").map(fit => fit.value) == [11, 10]
}

test "each fit has the values that its own reading left" {
  var book = book_with_count()
  book.meter("meter", repeat(syllable(0, either([sequence([add_one(), text("a")]), text("aa")]))))
  expect fits_of(book.compile(), "aaa").map(fit => fit.variables["count"]) == [13, 11, 11]
}

test "a meter doesn't see what an earlier one assigned" {
  var book = book_with_count()
  book.meter("first", add_one())
  book.meter("second", get("count"))
  expect fits_of(book.compile(), "").map(fit => fit.value) == [11, 10]
}

test "a variable has to be declared, and only once" {
  var book = book_with_count()
  expect book.variable("count", 0) fails :duplicate_variable("count")
  book.meter("meter", if each(true, false) { get("cuont") } else { set("cuont", number(1)) })
  expect book.compile() fails :unknown_variable("cuont")
}

test "a count that overflows stops the search for good" {
  var book = Rulebook()
  book.variable("count", Int.max_value() - 1)
  book.meter("meter", sequence([add_one(), add_one(), text("x")]))
  program = book.compile()
  var search = program.search("")
  expect search.next(100) fails :overflow("meter")
  expect search.next(100) fails :overflow("meter")
}
