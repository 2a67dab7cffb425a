// Compiles random nestings of expressions under the limits of costs.stet, to find the costs that
// nobody thought of. Pass a first seed and a last one to try others.

import random { Rng }
import tasks

import bahr {
  Expr, Rulebook, ahead, any_char, call, either, get, less, number, once, one_of, optional, plus,
  range, repeat, sequence, set, syllable, text, times,
}
import ../support/picking { pick }
import ./costs { count, has_first_fit, limits, sees_a }

// Each multiplies the ways through a rule, or adds to what has to be kept for each way.
type Layer =
  | operand
  | ranged_operand
  | chosen_operand
  | digit
  | noted_variable
  | tested_variable
  | counted_variable
  | letter
  | chosen_letter
  | mark
  | chosen_mark
  | earlier_lookahead
  | lookahead
  | cut
  | repetition
  | rule
  | two_calls

type Core = failure | result | letter

// The layers are from the inside out, each with how many times it's applied.
data Nesting { core: Core, layers: List<(Layer, Int)> }

fn random_nesting(edit rng: Rng) -> Nesting {
  core = pick(edit rng, Core.all)
  layers = List.filled_by(2 + rng.below(3), _ => {
    layer = pick(edit rng, Layer.all)
    (layer, pick(edit rng, [1, 3, 6, 20, 500]))
  })

  Nesting { core, layers }
}

// Each layer has a serial number, which names any rule or variable of its own.
fn wrapped(edit book: Rulebook, take body: Expr, layer: Layer, serial: Size) -> Expr {
  name = "{serial}"
  if layer is :noted_variable | :tested_variable | :counted_variable { book.variable(name, 0) }
  if layer is :rule | :two_calls { book.rule(name, body) }

  several = range(number(0), number(15))
  match layer {
    :operand => plus(number(0), body)
    :ranged_operand => plus(several, body)
    :chosen_operand => plus(either([number(0), number(1)]), body)
    :digit => plus(times(body, number(4)), range(number(0), number(3)))
    :noted_variable => sequence([set(name, several), body])
    :tested_variable => sequence([set(name, several), less(get(name), number(99)), body])
    :counted_variable => sequence([count(name), body])
    :letter => sequence([text("a"), body])
    :chosen_letter => sequence([either([text("a"), one_of("ab")]), body])
    :mark => sequence([syllable(0, any_char()), body])
    :chosen_mark => sequence([either([syllable(0, text("a")), syllable(1, text("a"))]), body])
    :earlier_lookahead => sequence([optional(sees_a(serial % 20)), body])
    :lookahead => ahead(body)
    :cut => once(body)
    :repetition => repeat(body)
    :rule => call(name)
    :two_calls => either([call(name), call(name)])
  }
}

fn Nesting.build(self, edit book: Rulebook) -> Expr {
  var body = match @core {
    :failure => either([])
    :result => number(0)
    :letter => text("a")
  }

  for serial, layer in @layers.flat_map(((layer, depth)) => List.filled(depth, layer)) {
    body = wrapped(edit book, body, layer, serial)
  }

  body
}

data WrongAnswer { seed: u64 }

fn main() {
  seeds = Env.args().map(seed => seed.to_u64() else panic("a seed is a number"))
  for seed in (seeds.first() else 1)..=(seeds.last() else 300) {
    var rng = random.new(seed)
    nesting = random_nesting(edit rng)
    Console.print("{seed}: {nesting}")
    is_right = tasks.isolated(limits: limits, () => {
      has_first_fit((edit book) => nesting.build(edit book))
    })

    if not is_right { fail WrongAnswer { seed } }
  }
}
