import bahr { Rulebook, call, either, first, number, optional, plus, sequence, syllable, text }
import ./helpers { dotted, fits_of, plenty, spelled }

test "a rule that has returned can be resumed, and returns to the same caller" {
  var book = Rulebook()
  book.meter("meter", sequence([call("piece"), text("-"), call("piece"), call("piece")]))
  book.rule("piece", syllable(0, either([text("a"), text("aa")])))
  expect fits_of(book.compile(), "aa-aaa").map(fit => dotted(fit, "aa-aaa"))
    == ["aa.-a.aa", "aa.-aa.a"]
}

test "a recursive rule can generate results without end" {
  var book = Rulebook()
  book.rule("naturals", either([number(0), plus(number(1), call("naturals"))]))
  book.meter("meter", first(4, call("naturals")))
  expect fits_of(book.compile(), "").map(fit => fit.value) == [0, 1, 2, 3]
}

test "a rule that ends by calling itself hands its last result to its first caller" {
  var book = Rulebook()
  book.rule("more", either([sequence([syllable(1, text("a")), call("more")]), number(7)]))
  book.meter("meter", plus(call("more"), number(1)))
  program = book.compile(each<Int?>(none, 0))
  expect program.scan("aaa", 1_000_000) is :fits([fit])
    and spelled(fit) == "0-1:1 1-2:1 2-3:1"
    and fit.value == 8
  expect program.scan("aab", 1_000_000) is :no_fit(reach) and reach.position == 2
}

test "recursion isn't limited by the native stack" {
  var book = Rulebook()
  book.rule("nest", sequence([text("("), optional(call("nest")), text(")")]))
  book.meter("meter", syllable(0, call("nest")))
  expect fits_of(book.compile(), "(".repeat(200_000) + ")".repeat(200_000)).size == 1
}

test "a rule that calls itself forever runs out of steps" {
  var book = Rulebook()
  book.rule("loop", each(call("loop"), either([sequence([call("loop"), text("a")]), text("a")])))
  book.meter("meter", call("loop"))
  expect book.compile().scan("aa", 10_000) fails :out_of_steps("meter")
}

test "a rule has to be defined, and only once, even if it's never run" {
  var book = Rulebook()
  book.rule("unused", first(0, call("lnog")))
  expect book.rule("unused", number(0)) fails :duplicate_rule("unused")
  expect book.compile() fails :unknown_rule("lnog")
  book.rule("lnog", number(0))
  expect book.compile().scan("", plenty) is :no_fit(_)
}

test "a rule's alternatives that can't start with the next letter are passed over together" {
  var book = Rulebook()
  book.meter("meter", syllable(0, call("word")))
  book.rule("word", either([call("numeral"), text("dil"), call("numeral")]))
  book.rule("numeral", either(List.filled_by(1000, index => text("{index}"))))
  expect book.compile().scan("dil", 20) is :fits([_])
}
