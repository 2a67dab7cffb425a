// Compares the machine with the model on random meters that repeat their syllables, in passes that
// may be nested or read nothing, or by recursion.

import random { Rng }

import ./model { Term, TooManyEvents }
import ./random_terms { random_aside, random_syllable, random_text }
import ./trials { Trial }

fn random_part(edit rng: Rng, depth: Int, rules: [Text]) -> Term {
  match rng.below(if depth == 0 { 4 } else { 11 }) {
    0 => random_aside(edit rng)
    1..=3 => :call(rules[rng.below(rules.size)])
    4 => :optional(random_part(edit rng, depth - 1, rules))
    5 | 6 => :repeat(random_part(edit rng, depth - 1, rules))
    7 | 8 => :either(List.filled_by(2, _ => random_part(edit rng, depth - 1, rules)))
    else => :sequence(List.filled_by(2, _ => random_part(edit rng, depth - 1, rules)))
  }
}

pub fn random_trial(edit rng: Rng) -> Trial {
  var rules = Map<Text, Term>(), meters = Map<Text, Term>()
  for name in ["long", "short"] { rules[name] = random_syllable(edit rng) }
  rules["maybe"] = :either([:syllable(3, :text("a")), :set("u", :number(1))])
  rules["foot"] = random_part(edit rng, 2, rules.keys())

  // The model can't stop an endless recursion, so this reads a letter before it calls itself.
  front = random_part(edit rng, 1, rules.keys())
  letter = Term.syllable(4, :one_of("aā"))
  exit = random_part(edit rng, 0, rules.keys())
  rules["more"] = match rng.below(3) {
    0 => :either([:sequence([front, letter, :call("more")]), exit])
    1 => :sequence([letter, front, :either([exit, :call("more")])])
    else => :sequence([letter, :optional(:call("more")), exit])
  }

  // Whether this reads on shows whether "maybe" has had a result that read nothing.
  sequel = Term.optional(:sequence([:binary(:equal, :get("u"), :number(1)), :any_char]))
  for index in 0..=rng.below(3) {
    pass = random_part(edit rng, 2, rules.keys())
    meters["{index}"] = :sequence([:repeat(pass), copy sequel])
  }

  lines = List.filled_by(6, _ => random_text(edit rng, 4))
  Trial { rules, meters, lines }
}

test "the machine agrees with the model on meters that repeat" (seed: u32) {
  set_time_limit(120s)
  var rng = random.new(seed)
  _ = random_trial(edit rng).compare() catch TooManyEvents(_) { return }
}
