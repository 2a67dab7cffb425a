// Preparing writes feet out in their meters, and recalls their syllables from the tables. That
// mustn't hold up a line that would be answered at once without it.

import bahr { Expr, Fit, Rulebook, call, either, number, optional, sequence, set, syllable, text }
import ./helpers { spelled }

const max_steps = 100_000

fn letter_rules() -> Rulebook {
  var book = Rulebook()
  book.variable("x", 0)
  for letter in ["a", "b", "c"] { book.rule(letter, syllable(1, text(letter))) }
  book
}

fn assignments(count: Size) -> Expr {
  sequence(List.filled_by(count, value => optional(set("x", number(value)))))
}

fn flips(count: Size) -> Expr { sequence(List.filled(count, either([number(0), number(1)]))) }

fn only_fit(book: Rulebook, line: Str) -> Fit {
  :fits([fit]) =
    book.compile(each<Int?>(none, 0)).scan(line, max_steps) else panic("one should fit")
  fit
}

test "a foot's alternative may make many assignments before it fails" {
  var book = letter_rules()
  book.rule("foot", either([
    sequence([assignments(30), call("b"), call("a")]),
    sequence([call("a"), call("b")]),
  ]))
  book.meter("meter", call("foot"))
  fit = only_fit(book, "ab")
  expect spelled(fit) == "0-1:1 1-2:1" and fit.variables["x"] == 0
}

test "a foot may make many choices before it fails" {
  var book = letter_rules()
  book.rule("foot", sequence([flips(30), call("b"), call("a")]))
  book.meter("meter", either([call("foot"), call("c")]))
  expect spelled(only_fit(book, "c")) == "0-1:1"
}
