// Compares the machine with the model on random programs that are shaped like real ones: meters and
// feet that share a few rules for syllables. Those are the ones that the sieve is for.

import random { Rng }

import ./model { Term, TooManyEvents }
import ./random_terms { random_pattern, random_syllable, random_text }
import ./trials { Trial }

const syllables: List<Text> = ["long", "short", "odd"]

pub fn random_trial(edit rng: Rng) -> Trial {
  var rules = Map<Text, Term>(), meters = Map<Text, Term>()
  for name in syllables { rules[name] = random_syllable(edit rng) }
  rules["foot"] = random_pattern(edit rng, 1, syllables)

  for index in 0..=rng.below(5) {
    meters["{index}"] = random_pattern(edit rng, 1, rules.keys())
  }

  lines = List.filled_by(10, _ => random_text(edit rng, 7))
  Trial { rules, meters, lines }
}

test "the machine agrees with the model on meters that share their syllables" (seed: u32) {
  set_time_limit(120s)
  var rng = random.new(seed)
  for _ in 0..3 {
    _ = random_trial(edit rng).compare() catch TooManyEvents(_) { continue }
  }
}

test "the random meters have plenty of lines that fit, and plenty that don't" {
  set_time_limit(120s)
  var rng = random.new(1), fitted = 0
  for _ in 0..200 { fitted += random_trial(edit rng).compare().size }
  expect 400 < fitted < 1600
}
