// A rulebook that ignores case.

import unicode

import bahr {
  Expr, Program, Reach, Rulebook, after, ahead, any_char, at_end, call, either, equal, get,
  not_ahead, number, once, one_of, position, repeat, sequence, set, syllable, text,
}
import ./helpers { fits_of, lines_of, plenty, spelled }

// Each of these has the same answers.
fn any_program(book: Rulebook) -> Program { book.compile(each<Int?>(none, 0)) }

fn ignoring_case(body: Expr) -> Program {
  var book = Rulebook()
  book.ignore_case()
  for name in ["x", "y"] { book.variable(name, 0) }
  book.meter("meter", body)
  any_program(book)
}

// The fits, or else the farthest point. `fits_of` checks a search against the scan.
fn answer(program: Program, line: Str) -> Text {
  fits = fits_of(program, line).map(fit => "{fit.meter} {spelled(fit)}")
  :no_fit(reach) = program.scan(line, plenty) else return fits.join(", ")
  "byte {reach.position} in {reach.meters.join(", ")}"
}

// What each fit leaves in "x" and "y".
fn assigned(program: Program, line: Str) -> List<(Int, Int)> {
  fits_of(program, line).map(fit => (fit.variables["x"], fit.variables["y"]))
}

test "case counts until it's ignored, and then it's ignored in the meters that came before" {
  var book = Rulebook()
  book.meter("hard", syllable(1, text("Ta")))
  book.meter("soft", syllable(2, text("ta")))
  exact = any_program(book)
  book.ignore_case()
  program = any_program(book)

  expect answer(exact, "Ta") == "hard 0-2:1"
  expect answer(exact, "ta") == "soft 0-2:2"
  expect answer(exact, "TA") == "byte 0 in hard, soft"
  for line in ["Ta", "ta", "TA"] { expect answer(program, line) == "hard 0-2:1, soft 0-2:2" }
  expect answer(program, "TĀ") == "byte 0 in hard, soft"

  var search = program.search("TA")
  expect search.next(plenty)?.meter == "hard"
  expect search.next(plenty)?.meter == "soft"
  expect search.next(plenty) is none
}

test "reading a character yields its small form" {
  program = ignoring_case(syllable(1, sequence([set("x", one_of("Āk")), set("y", any_char())])))
  expect assigned(program, "āB") == [(257, 98)]
  expect assigned(program, "Āb") == [(257, 98)]
  expect assigned(program, "K7") == [(107, 55)]
  expect assigned(program, "\u{212a}İ") == [(107, 105)]  // The first is the Kelvin sign.
  expect assigned(program, "ab") == []
}

test "case is ignored in what came before, and in a lookahead" {
  program = ignoring_case(sequence([
    syllable(1, any_char()),
    after("Ñ"),
    not_ahead(text("x")),
    syllable(2, any_char()),
  ]))

  expect answer(program, "ñA") == "meter 0-2:1 2-3:2"
  expect answer(program, "Ña") == "meter 0-2:1 2-3:2"
  expect answer(program, "ñX") == "byte 2 in meter"
  expect answer(program, "Na") == "byte 1 in meter"
}

test "names stay exact" {
  var book = Rulebook()
  book.ignore_case()
  book.variable("v", 1)
  book.variable("V", 2)
  book.rule("r", get("v"))
  book.rule("R", get("V"))
  book.meter("m", call("r"))
  book.meter("M", call("R"))
  expect fits_of(book.compile(), "").map(fit => "{fit.meter} {fit.value}") == ["m 1", "M 2"]
}

test "only the simple small form counts" {
  (spelling, same, other) = each(
    ("I", "İ", "ı"),
    ("İ", "i", "i\u{307}"),
    ("aΣ", "Aσ", "aς"),
    ("ß", "ẞ", "SS"),
    ("s", "S", "ſ"),
    ("ǅ", "Ǆ", "dž"),
    ("𐐨", "𐐀", "𐐁"),
    ("Ā", "ā", "A\u{304}"),
  )

  program = ignoring_case(syllable(1, text(spelling)))
  expect answer(program, same) == "meter 0-{same.size}:1"
  expect fits_of(program, other).is_empty()
}

// This leaves out the planes that have no letters with a case.
test "each capital is the same as its small form, in the line and in the rules" {
  set_time_limit(120s)
  for code in 0..0x20000 {
    char = Char.of(u32(code)) else continue
    if unicode.lower_char(char) == char { continue }

    forms: List<Text> = ["{char}", "{unicode.lower_char(char)}"]
    var book = Rulebook()
    book.ignore_case()
    for form in forms {
      book.meter(form, syllable(1, sequence([ahead(text(form)), one_of(form), after(form)])))
    }

    program = book.compile(0)
    for line in forms {
      expect answer(program, line) == forms.map(form => "{form} 0-{line.size}:1").join(", ")
    }
  }
}

// "İ" has a byte more than "i", and "Ⱥ" a byte less than "ⱥ".
test "syllables and farthest points are in the line as it was typed" {
  program = ignoring_case(sequence([syllable(1, text("i")), syllable(2, text("ⱥ")), text("k")]))
  expect answer(program, "İȺk") == "meter 0-2:1 2-5:2"
  expect answer(program, "iȺ\u{212a}") == "meter 0-1:1 1-6:2"
  expect answer(program, "İx") == "byte 2 in meter"
  expect answer(program, "iȺ") == "byte 3 in meter"
  expect lines_of(program.scan_poem(["İȺK", "İx", "iȺ", "İⱥ"], plenty)) == [
    "meter 0-2:1 2-5:2, of 1",
    "miss at 2 in [meter], partial meter 0-2:1",
    "miss at 3 in [meter], partial meter 0-1:1 1-3:2",
    "miss at 5 in [meter], partial meter 0-2:1 2-5:2",
  ]
}

// The line is too long for so few instructions to be planned, so both meters are run.
test "the partial reading is the farthest in a long line, whether its capitals shrink or grow" {
  var book = Rulebook()
  book.ignore_case()
  letters = syllable(1, once(repeat(one_of("iⱥ"))))
  book.meter("near", letters)
  book.meter("far", sequence([letters, syllable(2, text("x"))]))
  line = each("İ", "Ⱥ").repeat(5000) + "XY"
  expect lines_of(book.compile().scan_poem([line], plenty))
    == ["miss at 10001 in [far], partial far 0-10000:1 10000-10001:2"]
}

test "a position that a rule yields is in the line as it was typed" {
  yielded = each(position(), at_end(), after("i"), ahead(position()), not_ahead(text("z")))
  reading = syllable(1, sequence([set("x", text("ⱥk")), text("i")]))
  program = ignoring_case(sequence([reading, set("y", yielded)]))
  expect assigned(program, "Ⱥ\u{212a}İ") == [(5, 7)]
  expect assigned(program, "ⱥki") == [(4, 5)]
}

test "a rule that counts bytes counts those that were typed" {
  counts = either([1, 2].map(count => syllable(count, equal(text("i"), number(count)))))
  expect answer(ignoring_case(counts), "I") == "meter 0-1:1"
  expect answer(ignoring_case(counts), "İ") == "meter 0-2:2"
}
