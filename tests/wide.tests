// Compares the machine with the model on what the other random programs are too small for: dozens
// of meters, long lines, texts about as long as the tables' window, and letters of up to four
// bytes.

import random { Rng }

import ../support/picking { pick }
import ./model { Term, TooManyEvents }
import ./random_terms { random_pattern, random_syllable }
import ./terms { with_leaves }
import ./trials { Trial }

// Some of these share their first bytes, and some their last.
const named_letters = "abāīūḳḍṭṳ𝔞𝔟𝕞".char_list()

// No rule names these, so the tables know them only by their size.
const other_letters = "z\u{0}\u{7f}دह\u{ffff}😀\u{10ffff}".char_list()

// Replaces each of the small programs' four letters with one of the alphabet's.
fn respelled(literal: Str, alphabet: [Char]) -> Text {
  small = "abāī".char_list()
  literal.chars
    .map(char => "{alphabet[small.find(char) else panic("there are no others")]}")
    .join("")
}

// Now and then, this repeats a text until it's nearly as long as the window, or just longer.
fn stretched(edit rng: Rng, literal: Str) -> Text {
  if literal.is_empty() or rng.below(5) > 0 { return literal }
  literal.repeat((52 + rng.below(16)) / literal.size)
}

// Turns a term of the small programs into one with other letters, and some longer texts.
fn widened(edit rng: Rng, term: Term, alphabet: [Char]) -> Term {
  with_leaves(term, leaf => match leaf {
    :text(literal) => :text(stretched(edit rng, respelled(literal, alphabet)))
    :after(literal) => :after(stretched(edit rng, respelled(literal, alphabet)))
    :one_of(chars) => :one_of(respelled(chars, alphabet))
    else => leaf
  })
}

// A long random line would never fit, so this spells out one way through a term. It ignores the
// term's tests, which may then refuse it.
fn likely_text(edit rng: Rng, term: Term, rules: Map<Text, Term>) -> Text {
  parts: List<Term> = match term {
    :text(literal) => return literal
    :one_of(chars) if not chars.is_empty() => return "{pick(edit rng, chars.char_list())}"
    :any_char => return "{pick(edit rng, named_letters + other_letters)}"
    :sequence(terms) => terms
    :either(terms) if not terms.is_empty() => [pick(edit rng, terms)]
    :optional(body) => List.filled(rng.below(2), body)
    :repeat(body) => List.filled(rng.below(6), body)
    :syllable(_, body) | :once(body) | :set(_, body) => [body]
    :first(_, body) => [body]
    :if_else(condition, then, otherwise) => if rng.below(2) == 0 {
      [condition, then]
    } else {
      [otherwise]
    }
    :binary(_, left, right) => [left, right]
    :call(name) => [rules[name]]
    else => []
  }

  parts.map(inner => likely_text(edit rng, inner, rules)).join("")
}

// Every other line has a letter changed or dropped, so that it goes wrong partway.
fn random_line(edit rng: Rng, meter: Term, rules: Map<Text, Term>) -> Text {
  var letters = likely_text(edit rng, meter, rules).chars.map(char => "{char}")
  if not letters.is_empty() and rng.below(2) == 0 {
    letters[rng.below(letters.size)] = likely_text(edit rng, :optional(:any_char), rules)
  }

  letters.join("")
}

pub fn random_trial(edit rng: Rng) -> Trial {
  alphabet = List.filled_by(4, _ => pick(edit rng, named_letters))
  var rules = Map<Text, Term>(), meters = Map<Text, Term>()
  for name in ["long", "short", "odd"] {
    syllable = random_syllable(edit rng)
    rules[name] = widened(edit rng, syllable, alphabet)
  }

  // A few of these make a line that's longer than the window, though each syllable is inside it.
  word = List.filled_by(8 + rng.below(8), _ => "{pick(edit rng, named_letters)}").join("")
  rules["word"] = :syllable(3, :text(word))

  // The meters are made from a few feet, so that a line often fits several that are far apart.
  feet = List.filled_by(4, index => {
    foot = random_pattern(edit rng, Int(index == 0), rules.keys())
    widened(edit rng, foot, alphabet)
  })

  for index in 0..30 + rng.below(40) {
    meters["{index}"] = :sequence(List.filled_by(1 + rng.below(3), _ => pick(edit rng, feet)))
  }

  lines = List.filled_by(6, _ => {
    meter = pick(edit rng, meters.values())
    random_line(edit rng, meter, rules)
  })

  Trial { rules, meters, lines }
}

test "the machine agrees with the model on many meters, long lines and wide letters" (seed: u32) {
  set_time_limit(120s)
  var rng = random.new(seed)
  _ = random_trial(edit rng).compare() catch TooManyEvents(_) { return }
}

test "the wide programs have plenty of lines that fit, and the model seldom gives up on them" {
  set_time_limit(120s)
  var rng = random.new(1), fitted = 0
  for _ in 0..30 { fitted += random_trial(edit rng).compare().size }
  expect 60 < fitted < 150
}
