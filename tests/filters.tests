// A rule's choices are filtered by the next byte. In each of these, an alternative that's sure to
// fail has an effect first, so it mustn't be skipped. Random programs seldom have that shape.

import bahr {
  Expr, Program, Rulebook, ahead, either, first, not_ahead, number, once, plus, position, sequence,
  syllable, text,
}
import ./helpers { fits_of, plenty }

fn program_with_rule(body: Expr) -> Program {
  var book = Rulebook()
  book.rule("rule", body)
  book.meter("meter", syllable(0, bahr.call("rule")))
  book.compile()
}

test "an alternative that reads nothing still uses up a limit" {
  choices = either([position(), text("a")])
  limited = each(once(choices), first(1, choices))
  expect fits_of(program_with_rule(sequence([limited, text("b")])), "ab").is_empty()
}

test "an alternative that reads nothing still settles a lookahead" {
  always = either([position(), text("x")])
  expect fits_of(program_with_rule(sequence([ahead(always), text("a")])), "a").size == 1
  expect fits_of(program_with_rule(sequence([not_ahead(always), text("a")])), "a").is_empty()

  // The second alternative would overflow, so it shows whether the first was skipped.
  too_large = plus(number(Int.max_value()), number(1))
  refused = sequence([not_ahead(either([position(), too_large])), text("x")])
  expect fits_of(program_with_rule(either([refused, text("a")])), "a").size == 1
}

test "an overflow is reported, even on the way to a text that doesn't match" {
  too_large = sequence([plus(number(Int.max_value()), number(1)), text("x")])
  expect program_with_rule(either([too_large, text("a")])).scan("a", plenty) fails :overflow(
    "meter"
  )
}
