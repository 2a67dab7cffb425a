// Runs inputs far larger than any verse, which would show work that grows faster than its input.

import random
import unicode

import bahr {
  Program, Rulebook, call, either, get, number, plus, repeat, sequence, set, syllable, text,
}
import ../bench/archive/corpus { Corpus }
import ../bench/archive/site
import ../bench/archive/totals { scan_archive }
import ../demo/urdu
import ../support/checking { check }

// Every syllable leaves a suspended rule and an assignment behind it.
fn counting_program() -> Program {
  var book = Rulebook()
  book.variable("count", 0)
  book.rule("letter", either([text("a"), text("ab")]))
  counted = sequence([call("letter"), set("count", plus(get("count"), number(1)))])
  book.meter("letters", repeat(syllable(0, counted)))
  book.compile()
}

fn check_long_lines() {
  size = 1_000_000
  program = counting_program()
  scansion = program.scan("a".repeat(size), 50 * size)
  check(
    "a million syllables",
    scansion is :fits([fit]) and fit.syllables.size == size and fit.variables["count"] == size,
  )

  stuck = program.scan("a".repeat(size) + "x", 50 * size)
  check("a million syllables, all given up", stuck is :no_fit(reach) and reach.position == size)

  // Each syllable gives a longer partial reading than the last.
  poem = program.scan_poem(["a".repeat(size) + "x"], 200 * size)
  check(
    "a partial reading of a million syllables",
    poem.lines is [:missed(miss)] and miss.partial?.syllables.size == size,
  )
}

// "İ" has a byte more than "i", so every position in these lines has to be looked up.
fn check_long_lines_of_capitals() {
  size = 1_000_000
  var book = Rulebook()
  book.ignore_case()
  book.meter("letters", repeat(syllable(0, text("i"))))
  program = book.compile()
  check(
    "a million capitals",
    program.scan("İ".repeat(size), 50 * size) is :fits([fit])
      and fit.syllables.size == size
      and fit.value == 2 * size,
  )

  poem = program.scan_poem(["İ".repeat(size) + "X"], 200 * size)
  check(
    "a partial reading of a million capitals",
    poem.lines is [:missed(miss)]
      and miss.position == 2 * size
      and miss.partial?.syllables.last()?.end == 2 * size,
  )
}

fn check_long_gaps() {
  gap = " -".repeat(500_000) + " "
  line = gap + "āḳhir is dard kī davā kyā hai".replace(" ", gap) + gap
  check(
    "a million separators around every word",
    urdu.program().scan(line, 1000) is :fits([fit]) and fit.syllables.size == 10,
  )
}

fn check_many_meters() {
  var book = urdu.reading_rules()
  for bits in 0..1 << 16 {
    pattern = bits.to_radix(2, 16).replace("0", "-").replace("1", "=")
    book.meter(pattern, urdu.meter(pattern))
  }

  scansion = book.compile().scan("hazāroñ ḳhvāhisheñ aisī ki har ḳhvāhish pe dam nikle", 10_000_000)
  check(
    "every meter of sixteen syllables",
    scansion is :fits(fits) and fits.any(fit => fit.meter == "-===-===-===-==="),
  )
}

fn check_many_families() {
  count = 1 << 16
  var book = Rulebook()
  for index in 0..count {
    book.meter("{index}", syllable(0, text("a")))
    book.family("family {index}", ["{index}"])
  }

  poem = book.compile().scan_poem(["a", "b", "a"], 10_000_000)
  check(
    "65,536 families that all fit",
    poem.tally.size == count
      and poem.tally.all(entry => entry.lines == 2)
      and poem.tally[0].family == "family 0",
  )
}

fn check_long_poem() {
  count = 100_000
  lines = List.filled_by<Text>(count, index => if index % 10 == 0 {
    "dil-e nādāñ tujhe ye kyā sūjhī hai"
  } else {
    "dil-e nādāñ tujhe huā kyā hai"
  })

  poem = urdu.program().scan_poem(lines, 1000 * count, "shortened vowels")
  check(
    "a poem of 100,000 lines",
    poem.tally is [only]
      and only.lines == 90_000
      and poem.lines.count(line => line is :missed(_)) == 10_000,
  )
}

fn check_many_given_up() {
  count = 1 << 16
  var book = Rulebook()
  book.rule("loop", call("loop"))
  for index in 0..count { book.meter("{index}", call("loop")) }
  program = book.compile()
  var search = program.search("a")
  for _ in 0..count {
    _ = search.next(100) catch :out_of_steps(_) { none }
    search.give_up()
  }

  check(
    "65,536 meters, all given up",
    search.next(100) is none and search.reach().given_up.size == count,
  )
}

fn check_many_rules() {
  count = 100_000
  var book = Rulebook()
  for index in 0..count {
    book.rule("{index}", either([text("x"), call("{index + 1}")]))
  }

  book.rule("{count}", text("a"))
  book.meter("chain", syllable(0, call("0")))
  check("a chain of 100,000 rules", book.compile().scan("a", 10 * count) is :fits([_]))
}

// The digest is the one that the machine gave before it had a sieve, by running every meter.
fn check_archive() {
  var rng = random.new(1)
  source = Corpus(edit rng, 500, 300)
  lines = List.filled_by(100_000, _ => source.random_line(edit rng))
  digest = -7_037_940_420_527_520_289
  var book = site.rulebook(source)
  check("an archive of 100,000 lines", scan_archive(book.compile(), lines).digest == digest)

  book.ignore_case()
  program = book.compile()
  for count in [0, 1, 1000] {
    scanned = scan_archive(program, lines.map(line => with_capitals(line, count)))
    check(
      "the archive, ignoring case, with up to {count} capitals a line",
      scanned.fits == 296_542 and scanned.digest == digest,
    )
  }
}

// Makes capitals of the first `count` letters.
fn with_capitals(line: Str, take count: Int) -> Text {
  var typed = ""
  for char in line.chars {
    typed.push_char(if count > 0 { unicode.upper_char(char) } else { char })
    count -= Int(unicode.is_letter(char))
  }

  typed
}

fn main() {
  check_archive()
  check_long_lines()
  check_long_lines_of_capitals()
  check_long_gaps()
  check_many_meters()
  check_many_families()
  check_long_poem()
  check_many_given_up()
  check_many_rules()
}
