// A long run of separators should cost about what a short one does, and change no answer.

import random { Rng }

import bahr { Reach, Rulebook, once, repeat, sequence, syllable, text }
import ../bench/archive/corpus { Corpus }
import ../bench/archive/site
import ../support/picking { pick }
import ./helpers { cost, plenty, spelled }
import ./model { Term, TooManyEvents }
import ./trials { Trial }

// Half of these are all spaces. Most have from 5 to 32 separators.
fn random_run(edit rng: Rng) -> Text {
  separators = pick(edit rng, [" ", " -,'?!"]).char_list()
  size = pick(edit rng, [5, 6, 5 + rng.below(28), 32, 32, 300])
  List.filled_by(size, _ => "{pick(edit rng, separators)}").join("")
}

// Puts runs around and between some of the words. Returns the line with just four separators of
// each run, and the line with them all.
fn respaced(edit rng: Rng, line: Str) -> (Text, Text) {
  var narrow = "", wide = ""
  share = pick(edit rng, [1, 4])
  for word in [""] + line.split_in(ascii_set(" -,'?!")).filter(word => not word.is_empty()) {
    run = if rng.below(share) == 0 { random_run(edit rng) } else { " " }
    narrow.add(word + if run.size > 4 { run[..2] + run[run.size - 2..] } else { run })
    wide.add(word + run)
  }

  (narrow, wide)
}

test "wherever a line has long runs of separators, it takes about as many steps as with four" (
  seed: u32,
) {
  set_time_limit(120s)
  var rng = random.new(seed)
  source = Corpus(edit rng, 10, 12)
  var book = site.rulebook(source)
  ignores_case = rng.below(2) == 0
  if ignores_case { book.ignore_case() }
  (program, unprepared) = (book.compile(), book.compile(0))
  for _ in 0..10 {
    typed = source.random_line(edit rng).replace("i", if ignores_case { "İ" } else { "i" })
    (narrow, wide) = respaced(edit rng, typed)
    expect program.scan(wide, 2 * cost(program, narrow)) == unprepared.scan(wide, plenty)
  }
}

// The last has several bytes, and shares its first with the letter "’".
const separator_sets: List<Text> = [" ", " -", " -—", "-", "—"]

fn random_separators(edit rng: Rng, size: Size) -> Text {
  separators = pick(edit rng, separator_sets).char_list()
  List.filled_by(size, _ => "{pick(edit rng, separators)}").join("")
}

// Reads one separator, in any of the ways to write that. The last three may read something else.
fn random_separator(edit rng: Rng) -> Term {
  chars = pick(edit rng, separator_sets)
  match rng.below(12) {
    0 | 1 => :call("separator")
    2 | 3 => :either(chars.chars.map(char => Term.text("{char}")))
    4..=8 => :one_of(chars)
    9 => :either([:text("  "), :one_of(chars)])
    10 => :sequence([:either([:text(" "), :text("-")]), :one_of(chars)])
    else => :set("note", :one_of(chars))
  }
}

// Something that a rule might do in a run, or beside one.
fn random_probe(edit rng: Rng) -> Term {
  spelling = pick(edit rng, ["", "a"]) + random_separators(edit rng, 1 + rng.below(6))
  match rng.below(16) {
    0 => :repeat(random_separator(edit rng))
    1 => :optional(:text(spelling))
    2 | 3 => :if_else(:after(spelling), :set("u", :number(1)), :position)
    4 => :optional(:any_char)
    5 => :optional(random_separator(edit rng))
    6 => :not_ahead(:sequence([:once(:repeat(random_separator(edit rng))), :text("’")]))
    7 => :binary(:unequal, :position, :number(pick(edit rng, [0, 0, 5, 7])))
    8 => :set("note", :position)
    9 => :once(:sequence([random_separator(edit rng), :repeat(random_separator(edit rng))]))
    else => :once(:repeat(random_separator(edit rng)))
  }
}

pub fn random_trial(edit rng: Rng) -> Trial {
  var rules = Map<Text, Term>(), meters = Map<Text, Term>()
  rules["separator"] = :one_of(pick(edit rng, separator_sets))
  rules["gap"] = :once(:repeat(:one_of(" -—")))
  for label, name in ["long", "short"] {
    var parts = List.filled_by(rng.below(3), _ => random_probe(edit rng)) + [Term.one_of("a’")]
    parts.insert(rng.below(parts.size + 1), :call("gap"))
    rng.shuffle(edit parts)
    rules[name] = :syllable(label, :sequence(parts))
  }

  for name in ["long", "short"] {
    meters[name] = :sequence([random_probe(edit rng), :repeat(:call(name)), :call("gap")])
  }

  lines = List.filled_by(6, _ => {
    words = List.filled_by(1 + rng.below(3), _ => {
      random_separators(edit rng, rng.below(9)) + pick(edit rng, ["a", "a", "’", ""])
    })

    words.join("")
  })

  Trial { rules, meters, lines }
}

test "the machine agrees with the model, whatever the rules do in a long run" (seed: u32) {
  set_time_limit(120s)
  var rng = random.new(seed)
  for _ in 0..3 {
    _ = random_trial(edit rng).compare() catch TooManyEvents(_) { continue }
  }
}

test "a rule that looks into a long run sees all of it" {
  (gap, space) = (Term.call("gap"), Term.text(" "))
  reading = each<List<Term>>(
    [gap, :after("a      ")],
    [:any_char, :any_char, :any_char, gap],
    [:text("     "), gap],
    [:once(:repeat(:sequence([:either([space, :text("-")]), space])))],
  )

  rules = Map<Text, Term>.of_pairs([("gap", :once(:repeat(:one_of(" -"))))])
  meter = Term.syllable(0, :sequence([Term.text("a")] + reading + [Term.text("b")]))
  meters = Map<Text, Term>.of_pairs([("meter", meter)])
  lines = List.filled_by(10, size => "a{" ".repeat(size)}b")
  expect Trial { rules, meters, lines }.compare().has("a      b")
}

test "a line may have long runs of more kinds of separator than can be squeezed" {
  marks = ".,;:-_=".chars.map(mark => "{mark}")
  syllables = marks.map(mark => syllable(1, sequence([text("a"), once(repeat(text(mark)))])))
  var book = Rulebook()
  book.meter("meter", sequence(syllables))
  program = book.compile(each<Int?>(none, 0))
  line = marks.map(mark => "a" + mark.repeat(9)).join("")
  expect program.scan(line, 1_000_000) is :fits([fit])
    and spelled(fit) == "0-10:1 10-20:1 20-30:1 30-40:1 40-50:1 50-60:1 60-70:1"
  expect program.scan(line + "x", 1_000_000) == :no_fit(Reach { position: 70, meters: ["meter"] })
}
