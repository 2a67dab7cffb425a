// The random texts, terms, syllables and feet that the random trials are made of.

import random { Rng }

import ./model { Operator, Term }
import ./trials { variables }

// The last two letters share their first byte.
pub const letters: List<Text> = ["a", "b", "ā", "ī"]

// The last two are left for `random_aside`, where they never steer a search.
fn random_variable(edit rng: Rng) -> Text { variables.keys()[rng.below(2)] }

pub fn random_text(edit rng: Rng, longest: Size) -> Text {
  // Most letters are the same one, so that random programs often match.
  List.filled_by(rng.below(longest + 1), _ => letters[max(rng.below(6) - 2, 0)]).join("")
}

fn random_terms(edit rng: Rng, depth: Int, rules: [Text]) -> List<Term> {
  List.filled_by(rng.below(4), _ => random_term(edit rng, depth, rules))
}

// The model lists a whole range at once, so its bounds are small.
fn random_bound(edit rng: Rng) -> Term {
  :either(List.filled_by(rng.below(2) + 1, _ => match rng.below(4) {
    0 => Term.position
    1 => Term.text("a")
    else => Term.number(rng.below(4) - 1)
  }))
}

fn random_operator(edit rng: Rng) -> Operator {
  operators = Operator.all.filter(operator => operator != :range)
  operators[rng.below(operators.size)]
}

fn random_leaf(edit rng: Rng) -> Term {
  match rng.below(15) {
    0 => :number(rng.below(5) - 1)
    1 => :position
    2 | 3 => :one_of(random_text(edit rng, 3))
    4 | 5 => :any_char
    6 => :at_end
    7 => :after(random_text(edit rng, 2))
    8 => :number(if rng.below(4) == 0 { Int.max_value() } else { 2 })
    9 => :get(random_variable(edit rng))
    10 => random_count(edit rng, random_variable(edit rng))
    else => :text(random_text(edit rng, 2))
  }
}

fn random_count(edit rng: Rng, variable: Str) -> Term {
  amount = Term.number([1, 1, 2, -1, 32_768, -32_768, Int.min_value()][rng.below(7)])
  :set(variable, match rng.below(3) {
    0 => :binary(:plus, amount, :get(variable))
    1 => :binary(:plus, :get(variable), amount)
    else => :binary(:minus, :get(variable), amount)
  })
}

pub fn random_term(edit rng: Rng, depth: Int, rules: [Text]) -> Term {
  if depth == 0 or rng.below(6) == 0 {
    if rules.is_empty() or rng.below(4) > 0 { return random_leaf(edit rng) }
    return :call(rules[rng.below(rules.size)])
  }

  inner = depth - 1
  match rng.below(21) {
    0 => :syllable(rng.below(3), random_term(edit rng, inner, rules))
    1 => :optional(random_term(edit rng, inner, rules))
    2 => :repeat(random_term(edit rng, inner, rules))
    6 => :binary(:range, random_bound(edit rng), random_bound(edit rng))
    7 | 8 => :binary(
      random_operator(edit rng),
      random_term(edit rng, inner, rules),
      random_term(edit rng, inner, rules),
    )
    9 | 10 => :set(random_variable(edit rng), random_term(edit rng, inner, rules))
    11 => :once(random_term(edit rng, inner, rules))
    12 => :first(rng.below(4), random_term(edit rng, inner, rules))
    13 => :if_else(
      random_term(edit rng, inner, rules),
      random_term(edit rng, inner, rules),
      random_term(edit rng, inner, rules),
    )
    14 => :ahead(random_term(edit rng, inner, rules))
    15 => :not_ahead(random_term(edit rng, inner, rules))
    3..=5 | 16 => :sequence(random_terms(edit rng, inner, rules))
    else => :either(random_terms(edit rng, inner, rules))
  }
}

fn count(variable: Str) -> Term { :set(variable, :binary(:plus, :get(variable), :number(1))) }

fn random_reading(edit rng: Rng) -> Term {
  match rng.below(8) {
    0 => :text(random_text(edit rng, 2))
    1 => :one_of(random_text(edit rng, 4))
    2 => :either([:text("a"), :text("aa"), :one_of("bāī")])
    3 => :sequence([:any_char, :once(:repeat(:one_of(random_text(edit rng, 2))))])
    4 => :sequence([:any_char, :optional(:text(random_text(edit rng, 2)))])
    5 => :one_of("abāī")
    else => :any_char
  }
}

// A test or an assignment.
pub fn random_aside(edit rng: Rng) -> Term {
  small = Term.number(rng.below(4))
  match rng.below(16) {
    0 | 1 => count("count")
    2 => :set("note", small)
    3 => :set("note", :position)
    4 => :set("u", small)
    5 => :binary(:unequal, :get("u"), small)
    6 => :sequence([:binary(:less, :get("v"), :number(5)), count("v")])
    7 => :not_ahead(random_reading(edit rng))
    8 => :not_ahead(:after(random_text(edit rng, 3)))
    9 => :binary([Operator.unequal, :less, :at_most][rng.below(3)], small, :position)
    10 => :optional(:binary([Operator.equal, :less, :at_most][rng.below(3)], :position, small))
    11 => :get("count")
    12 => random_term(edit rng, 2, [])
    13 => :optional(random_term(edit rng, 3, []))
    else => small
  }
}

pub fn random_syllable(edit rng: Rng) -> Term {
  :either(List.filled_by(1 + rng.below(2), label => {
    var parts = List.filled_by(rng.below(3), _ => random_aside(edit rng))
    reading = random_reading(edit rng)
    noted = if rng.below(6) == 0 { Term.set("note", reading) } else { reading }
    parts.insert(rng.below(parts.size + 1), :syllable(label, noted))
    Term.sequence(parts)
  }))
}

pub fn random_pattern(edit rng: Rng, depth: Int, rules: [Text]) -> Term {
  :sequence(List.filled_by(1 + rng.below(3), _ => match rng.below(if depth == 0 { 9 } else { 14 }) {
    0 => random_aside(edit rng)
    1 => random_reading(edit rng)
    2 => :optional(:syllable(5, :position))
    3..=8 => :call(rules[rng.below(rules.size)])
    9 | 10 => :optional(random_pattern(edit rng, depth - 1, rules))
    else => :either(List.filled_by(2, _ => random_pattern(edit rng, depth - 1, rules)))
  }))
}
