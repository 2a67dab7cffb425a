// Compares the machine with the model on random programs that are shaped like real ones: meters and
// feet that share a few rules for syllables. Those are the ones that the sieve is for.

import random { Rng }

import ./agreement { Trial, book_of, build, random_term, random_text }
import ./model { Model, Term, TooManyEvents }

const syllables: List<Text> = ["long", "short", "odd"]

fn count(variable: Str) -> Term { :set(variable, :binary(:plus, :get(variable), :number(1))) }

fn random_reading(edit rng: Rng) -> Term {
  match rng.below(8) {
    0 => :text(random_text(edit rng, 2))
    1 => :one_of(random_text(edit rng, 4))
    2 => :either([:text("a"), :text("aa"), :one_of("bāī")])
    3 => :sequence([:any_char, :once(:repeat(:one_of(random_text(edit rng, 2))))])
    4 => :sequence([:any_char, :optional(:text(random_text(edit rng, 2)))])
    5 => :one_of("abāī")
    else => :any_char
  }
}

// A test or an assignment.
pub fn random_aside(edit rng: Rng) -> Term {
  small = Term.number(rng.below(4))
  match rng.below(16) {
    0 | 1 => count("count")
    2 => :set("note", small)
    3 => :set("note", :position)
    4 => :set("u", small)
    5 => :binary(:unequal, :get("u"), small)
    6 => :sequence([:binary(:less, :get("v"), :number(5)), count("v")])
    7 => :not_ahead(random_reading(edit rng))
    8 => :not_ahead(:after(random_text(edit rng, 3)))
    9 => :binary([model.Operator.unequal, :less, :at_most][rng.below(3)], small, :position)
    10 => :optional(
      :binary([model.Operator.equal, :less, :at_most][rng.below(3)], :position, small)
    )
    11 => :get("count")
    12 => random_term(edit rng, 2, [])
    13 => :optional(random_term(edit rng, 3, []))
    else => small
  }
}

pub fn random_syllable(edit rng: Rng) -> Term {
  :either(List.filled_by(1 + rng.below(2), label => {
    var parts = List.filled_by(rng.below(3), _ => random_aside(edit rng))
    reading = random_reading(edit rng)
    noted = if rng.below(6) == 0 { Term.set("note", reading) } else { reading }
    parts.insert(rng.below(parts.size + 1), :syllable(label, noted))
    Term.sequence(parts)
  }))
}

pub fn random_pattern(edit rng: Rng, depth: Int, rules: [Text]) -> Term {
  :sequence(List.filled_by(1 + rng.below(3), _ => match rng.below(if depth == 0 { 9 } else { 14 }) {
    0 => random_aside(edit rng)
    1 => random_reading(edit rng)
    2 => :optional(:syllable(5, :position))
    3..=8 => :call(rules[rng.below(rules.size)])
    9 | 10 => :optional(random_pattern(edit rng, depth - 1, rules))
    else => :either(List.filled_by(2, _ => random_pattern(edit rng, depth - 1, rules)))
  }))
}

pub fn random_trial(edit rng: Rng) -> Trial {
  var rules = Map<Text, Term>(), meters = Map<Text, Term>()
  for name in syllables { rules[name] = random_syllable(edit rng) }
  rules["foot"] = random_pattern(edit rng, 1, syllables)

  var book = book_of(rules)
  for index in 0..=rng.below(5) {
    meters["{index}"] = random_pattern(edit rng, 1, rules.keys())
    book.meter("{index}", build(meters["{index}"]))
  }

  lines = List.filled_by(10, _ => random_text(edit rng, 7))
  Trial { program: book.compile(), rules, meters, lines }
}

test "the machine agrees with the model on meters that share their syllables" (seed: u32) {
  set_time_limit(120s)
  var rng = random.new(seed)
  for _ in 0..3 {
    _ = random_trial(edit rng).compare() catch TooManyEvents(_) { continue }
  }
}

test "the random meters have plenty of lines that fit, and plenty that don't" {
  set_time_limit(120s)
  var rng = random.new(1), fitted = 0
  for _ in 0..200 { fitted += random_trial(edit rng).compare().size }
  expect 400 < fitted < 1600
}
