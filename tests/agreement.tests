// Compares the machine with the model on small random programs, with every kind of expression.

import random

import ./model { Term, TooManyEvents }
import ./random_terms { letters, random_term, random_text }
import ./trials { Trial }

const rule_names: List<Text> = ["p", "q", "r"]

// The model can't stop an endless recursion. So a rule may call those that come after it, and any
// other only once it has read a letter. They're defined in a random order.
fn random_rules(edit rng: random.Rng) -> Map<Text, Term> {
  var rules = List<(Text, Term)>()
  for index, name in rule_names {
    body = random_term(edit rng, 2, rule_names[index + 1..])
    recursion = Term.sequence([:one_of("aā"), random_term(edit rng, 1, rule_names)])
    rules.push((name, if rng.below(2) == 0 { body } else { :either([recursion, body]) }))
  }

  rng.shuffle(edit rules)
  Map.of_pairs(rules)
}

// A random term seldom reads a whole line, so a last syllable may take up to two more letters.
fn random_meter(edit rng: random.Rng) -> Term {
  letter = Term.either(letters.map(spelling => Term.text(spelling)) + [Term.position])
  rest = Term.either([:syllable(9, :sequence([letter, letter])), :sequence([])])
  :sequence([
    random_term(edit rng, 4, rule_names),
    if rng.below(3) == 0 { :syllable(8, :position) } else { rest },
  ])
}

// The meters are made from a few parts, so that they often begin alike.
fn random_meters(edit rng: random.Rng) -> Map<Text, Term> {
  parts = List.filled_by(2, _ => random_term(edit rng, 2, rule_names))
  endings = List.filled_by(2, _ => random_meter(edit rng))
  var meters = Map<Text, Term>()
  for name in ["w", "x", "y", "z"] {
    start = List.filled_by(rng.below(2), _ => parts[rng.below(2)])
    meters[name] = :sequence(start + [endings[rng.below(2)]])
  }

  meters
}

pub fn random_trial(edit rng: random.Rng) -> Trial {
  meters = random_meters(edit rng)
  rules = random_rules(edit rng)
  callers = meters.keys().filter(_ => rng.below(3) == 0)
  lines = List.filled_by(6, _ => random_text(edit rng, 4))
  Trial { rules, meters, lines, callers }
}

test "the machine agrees with the model on any program" (seed: u32) {
  set_time_limit(120s)
  var rng = random.new(seed)
  for _ in 0..10 {
    _ = random_trial(edit rng).compare() catch TooManyEvents(_) { continue }
  }
}

test "the random programs have plenty of lines that fit, and plenty that don't" {
  set_time_limit(120s)

  // This also shows that the model seldom gives up, since here that would fail the test.
  var rng = random.new(1), fitted = 0
  for _ in 0..1000 {
    fitted += random_trial(edit rng).compare().count(line => not line.is_empty())
  }

  expect 500 < fitted < 4000
}
