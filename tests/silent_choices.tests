// Preparing writes feet out in their meters, and recalls their syllables from the tables. That
// mustn't hold up a line that would be answered at once without it.

import random { Rng }

import bahr {
  Expr, Fit, Rulebook, call, either, number, optional, repeat, sequence, set, syllable, text,
}
import ../support/picking { pick }
import ./helpers { spelled }

const max_steps = 100_000

fn letter_rules() -> Rulebook {
  var book = Rulebook()
  book.variable("x", 0)
  for letter in ["a", "b", "c"] { book.rule(letter, syllable(1, text(letter))) }
  book.rule("gap", optional(text(" ")))
  book
}

fn assignments(count: Size) -> Expr {
  sequence(List.filled_by(count, value => optional(set("x", number(value)))))
}

fn flips(count: Size) -> Expr { sequence(List.filled(count, either([number(0), number(1)]))) }

fn only_fit(book: Rulebook, line: Str) -> Fit {
  :fits([fit]) =
    book.compile(each<Int?>(none, 0)).scan(line, max_steps) else panic("one should fit")
  fit
}

test "a foot's alternative may make many assignments before it fails" {
  var book = letter_rules()
  book.rule("foot", either([
    sequence([assignments(30), call("b"), call("a")]),
    sequence([call("a"), call("b")]),
  ]))
  book.meter("meter", call("foot"))
  fit = only_fit(book, "ab")
  expect spelled(fit) == "0-1:1 1-2:1" and fit.variables["x"] == 0
}

test "a foot may make many choices before it fails" {
  var book = letter_rules()
  book.rule("foot", sequence([flips(30), call("b"), call("a")]))
  book.meter("meter", either([call("foot"), call("c")]))
  expect spelled(only_fit(book, "c")) == "0-1:1"
}

test "an alternative that's sure to fail costs no steps for its choices, however often it's met" {
  var book = letter_rules()
  book.rule("foot", either([sequence([flips(30), call("b"), call("a")]), call("a")]))
  for index in 0..10 { book.meter("{index}", repeat(call("foot"))) }
  program = book.compile(each<Int?>(none, 0))
  expect program.scan("a".repeat(100), max_steps) is :fits(fits) and fits.size == 10
}

fn random_letter(edit rng: Rng) -> Expr { call(pick(edit rng, ["a", "a", "b"])) }

// Something that has a vast number of ways to read the same letters, or to read none.
fn random_crowd(edit rng: Rng) -> Expr {
  letter = random_letter(edit rng)
  count = 20 + rng.below(8)
  match rng.below(5) {
    0 => assignments(count)
    1 => flips(count)
    2 => sequence([flips(count), call("gap")])
    3 => sequence(List.filled(count, optional(letter)))
    else => repeat(either([letter, letter]))
  }
}

// Its first alternative goes through a crowd, and then wants a "c".
fn random_foot(edit rng: Rng) -> Expr {
  opening = pick(edit rng, [sequence([]), call("gap"), call("a")])
  crowded = sequence([opening, random_crowd(edit rng), call("c"), random_letter(edit rng)])
  either([crowded, sequence([opening, call("a"), optional(call("b"))])])
}

// Returns how many lines were answered at once without preparing.
fn compare_with_unprepared(edit rng: Rng) -> Int {
  var book = letter_rules()
  book.rule("foot", random_foot(edit rng))
  for index in 0..pick(edit rng, [1, 1, 2, 5]) {
    feet = sequence(List.filled(1 + rng.below(4), call("foot")))
    book.meter("{index}", pick(edit rng, [
      feet,
      sequence([feet, repeat(call("a"))]),
      repeat(call("foot")),
    ]))
  }

  (prepared, unprepared) = (book.compile(), book.compile(0))
  lines: List<Text> = ["a", "aab", "abab", "aaaa", "ababab", "a".repeat(30), "a".repeat(30) + "x"]
  lines.count(line => {
    expected = unprepared.scan(line, max_steps / 10) catch :out_of_steps(_) { return false }
    expect prepared.scan(line, max_steps) == expected
    true
  })
}

test "a line that's answered at once without preparing is answered at once with it" (seed: u32) {
  set_time_limit(120s)
  var rng = random.new(seed)
  _ = compare_with_unprepared(edit rng)
}

test "plenty of the random lines are answered at once without preparing" {
  set_time_limit(120s)
  var rng = random.new(1), answered = 0
  for _ in 0..40 { answered += compare_with_unprepared(edit rng) }
  expect answered >= 150
}
