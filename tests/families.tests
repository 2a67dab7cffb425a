import bahr { Rulebook, RulebookError, syllable, text }

fn book_with(family: Str) -> Rulebook {
  var book = Rulebook()
  for name in ["p", "q", "r"] { book.meter(name, syllable(1, text("a"))) }
  book.family(family, ["r", "p"])
  book
}

test "a repeated family name is refused at once, and changes nothing" {
  var book = book_with("f")
  expect book.family("f", []) fails :duplicate_family("f")
  _ = book.compile()
}

test "compiling refuses an empty family, an unknown meter and a meter that's listed twice" {
  (meters, refusal) = each<(List<Text>, RulebookError)>(
    ([], :empty_family("g")),
    (["nowhere"], :unknown_meter("nowhere")),
    (["p"], :meter_listed_twice("p")),
    (["q", "q"], :meter_listed_twice("q")),
  )

  var book = book_with("f")
  book.family("g", meters)
  expect book.compile() fails error and error == refusal
}

test "a family may be named like one of its own meters, but like no other" {
  _ = book_with("p").compile()
  expect book_with("q").compile() fails :family_named_like_meter("q")

  var book = book_with("f")
  book.family("p", ["q"])
  expect book.compile() fails :family_named_like_meter("p")
}

test "each refusal says what's at fault" {
  refusals: List<RulebookError> = [
    :duplicate_family("f"),
    :empty_family("g"),
    :unknown_meter("m"),
    :meter_listed_twice("p"),
    :family_named_like_meter("q"),
  ]

  expect refusals.map(refusal => "{refusal}") == [
    `there's already a family named "f"`,
    `the family "g" has no meters`,
    `there's no meter named "m"`,
    `the meter "p" is listed twice in the families`,
    `the family "q" has the name of a meter outside it`,
  ]
}
