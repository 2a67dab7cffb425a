// Scans the archive's first 500 lines under the limits that a site would set, and with the changes
// to its rulebook that are likeliest to slow every line.

import random

import bahr { Expr, Program, Reach, Rulebook, Scansion, call, either, optional, repeat, sequence }
import ../bench/archive/corpus { Corpus }
import ../bench/archive/site
import ../support/checking { check }

fn archive(word_count: Size) -> (Rulebook, List<Text>) {
  var rng = random.new(1)
  source = Corpus(edit rng, word_count, 300)
  (site.rulebook(source), List.filled_by(500, _ => source.random_line(edit rng)))
}

// This fails if any line runs out of steps.
fn scan_all(program: Program, lines: [Text], max_steps: Int) -> List<Scansion> {
  lines.map(line => program.scan(line, max_steps))
}

// How many lines fit, and how many fits they have in all.
fn count_fits(scansions: [Scansion]) -> (Int, Int) {
  counts = scansions.map(scansion => if scansion is :fits(fits) { fits.size } else { 0 })
  (counts.count(count => count > 0), counts.sum())
}

fn check_usual_words() {
  (book, lines) = archive(500)
  program = book.compile()
  scansions = scan_all(program, lines, 100_000)
  check("500 words", program.preparation() is :finished and count_fits(scansions) == (381, 1580))

  unprepared = book.compile(0)
  check(
    "500 words, unprepared",
    unprepared.preparation() is :out_of_steps
      and scan_all(unprepared, lines, 100_000_000) == scansions,
  )
}

// A line that had to go without the tables would need far more steps than these.
fn check_capitals() {
  (book, lines) = archive(500)
  var ignoring = book
  ignoring.ignore_case()
  resized = lines.map(line => line.replace("i", "İ").replace("k", "\u{212a}"))
  check(
    "capitals that aren't the size of their small forms",
    count_fits(scan_all(ignoring.compile(), resized, 10_000)) == (381, 1580),
  )
}

fn check_poems() {
  (book, lines) = archive(500)
  program = book.compile()
  poem = program.scan_poem(lines, 100_000_000, "shortened vowels")
  leaders = poem.tally[..4].map(entry => "({entry.family}, {entry.lines}, {entry.total})")
  check(
    "500 lines as one poem",
    poem.tally.size == 244
      and leaders.join(", ")
        == "(meter 62, 18, 5), (meter 2, 16, 13), (meter 187, 16, 20), (meter 236, 15, 8)"
      and poem.lines.count(line => line is :missed(_)) == 482,
  )

  unfitted = lines.filter(line => program.scan(line, 100_000) is :no_fit(_))
  misses = program.scan_poem(unfitted, 20_000_000).lines
  check(
    "119 lines that fit nothing as one poem",
    misses.map(line => if line is :missed(miss) {
      Scansion.no_fit(Reach { position: miss.position, meters: miss.meters })
    } else {
      Scansion.fits([])
    }) == scan_all(program, unfitted, 100_000),
  )
}

fn check_many_words() {
  (book, lines) = archive(4500)
  check(
    "4,500 words, at the built-in limit",
    book.compile().preparation() is :out_of_steps
      and book.compile(60_000_000).preparation() is :out_of_steps,
  )

  program = book.compile(2_000_000_000)
  check(
    "4,500 words, at a higher limit",
    program.preparation() is :finished
      and count_fits(scan_all(program, lines, 100_000)) == (342, 1225),
  )
}

// Each fit's meter, and the first one's syllables as start-end:label.
fn spelled(scansion: Scansion) -> Text {
  :fits(fits) = scansion else return "no fit"
  syllables = fits[0].syllables.map(piece => "{piece.start}-{piece.end}:{piece.label}")
  "{fits.map(fit => copy fit.meter.trim_prefix("meter ")).join(" ")}: {syllables.join(" ")}"
}

// With this many words, a line that had to go without the tables might not finish in these steps.
fn check_long_gaps() {
  (book, lines) = archive(4000)
  program = book.compile()
  (front, back, five) = ("āḳhir is dard", "kī davā kyā hai", " ".repeat(5))
  for (line, first_fit) in [
    (
      "{five}{front} {back}",
      "0-7:2 7-12:1 12-17:2 17-20:2 20-22:1 22-26:2 26-28:1 28-32:2 32-37:1 37-40:2",
    ),
    (
      "{front} {back}{five}",
      "0-2:2 2-7:1 7-12:2 12-15:2 15-17:1 17-21:2 21-23:1 23-27:2 27-32:1 32-40:2",
    ),
    (
      "{front}{" ".repeat(32)}{back}",
      "0-2:2 2-7:1 7-12:2 12-15:2 15-48:1 48-52:2 52-54:1 54-58:2 58-63:1 63-66:2",
    ),
  ] {
    check(
      "4,000 words, on \"{line}\"",
      spelled(program.scan(line, 1_000_000)) == "2 2 122 182 242 242: {first_fit}",
    )
  }

  for indent in [0, 5, 32] {
    indented = lines[..200].map(line => " ".repeat(indent) + line)
    check(
      "4,000 words, indented by {indent}",
      count_fits(scan_all(program, indented, 1_000_000)).1 == 459,
    )
  }
}

fn with_free_verse(take book: Rulebook, syllables: Expr) -> Program {
  book.meter("free", sequence([call("gap"), syllables]))
  book.compile()
}

fn check_free_verse() {
  (book, lines) = archive(500)
  any_syllable = either([call("="), call("-")])
  var written_out = sequence([])
  for _ in 0..40 {
    written_out = optional(sequence([copy any_syllable, written_out]))
  }

  expected = scan_all(with_free_verse(book, written_out), lines, 1_000_000)
  check("free verse, written out", count_fits(expected) == (484, 52_878))

  repeated = with_free_verse(book, repeat(any_syllable))
  check("free verse, by a repeat", scan_all(repeated, lines, 1_000_000) == expected)
}

fn main() {
  check_usual_words()
  check_capitals()
  check_poems()
  check_many_words()
  check_long_gaps()
  check_free_verse()
}
