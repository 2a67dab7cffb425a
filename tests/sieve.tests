// Cases for the sieve that random programs seldom have.

import bahr { Rulebook, either, equal, get, number, once, plus, sequence, set, syllable, text }
import ./helpers { farthest, fits_of, plenty }

test "an alternative that was cut off doesn't hide how far an earlier one read" {
  long_try = sequence([text("ab"), either([])])
  late = sequence([bahr.ahead(text("abcd")), text("a")])
  cut_short = sequence([once(either([late, text("abc")])), either([])])
  expect farthest(syllable(0, either([long_try, cut_short])), "abcd") == 2
}

test "a piece that's seldom used can read farther than the common ones that go deeper" {
  common = sequence(List.filled(100, syllable(0, text("a"))))
  rare = syllable(0, sequence([text("aaabb"), text("x")]))
  expect farthest(either([common, rare]), "aaabbb") == 5
}

test "a variable can be set and then added to in one syllable" {
  var book = Rulebook()
  book.variable("v", 0)
  both = sequence([set("v", number(5)), set("v", plus(get("v"), number(2))), text("a")])
  book.meter("meter", sequence([syllable(0, both), equal(number(7), get("v"))]))
  expect fits_of(book.compile(), "a").map(fit => fit.variables["v"]) == [7]
}

test "what a pass assigns without reading doesn't carry any reading farther" {
  var book = Rulebook()
  book.variable("v", 0)

  // A long range is outside the tables, so with that the line is surveyed.
  assignment = set("v", once(bahr.range(number(1), number(each(1, 100)))))
  passes = bahr.repeat(either([syllable(0, text("a")), assignment]))
  book.meter("meter", sequence([passes, equal(get("v"), number(1)), text("b")]))
  book.meter("other", text("x"))
  expect book.compile().scan("aabc", plenty) is :no_fit(reach) and reach.position == 2
}
