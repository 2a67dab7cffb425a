// Compiles rulebooks that are built to be costly, each under a limit on time and memory. Each one
// makes as much as it can of one kind of work, so it shows whether that work is paid for in steps.
// Pass a hazard's name to run it alone.

import tasks

import bahr {
  Expr, Rulebook, RulebookError, after, ahead, any_char, call, either, equal, get, less, number,
  one_of, plus, range, repeat, sequence, set, syllable, text, times,
}

// The time is over ten times what any of them takes, to allow for a slow machine.
pub const limits = tasks.Limits { cpu: :total(15s), memory: 100 << 20 }

type Hazard =
  | many_counts
  | endless_values
  | many_rare_pieces
  | many_changes
  | many_results
  | many_moves
  | many_stacks
  | many_sums
  | long_texts
  | large_char_set
  | many_outcomes
  | many_lists
  | many_nodes
  | many_loops
  | many_feet
  | long_name_in_foot
  | many_gaps

pub fn count(variable: Str) -> Expr { set(variable, plus(get(variable), number(1))) }

pub fn copies(size: Size, body: Expr) -> Expr { sequence(List.filled(size, body)) }

// Declares this many variables, and gives each an expression that counts it and tests it.
fn tested_counts(edit book: Rulebook, size: Size) -> List<Expr> {
  for index in 0..size { book.variable("v{index}", 0) }
  List.filled_by(size, index => less(count("v{index}"), number(3)))
}

// Runs the body on each of 16^depth stacks, so that what's learned from one is no help with the
// next.
fn on_many_stacks(depth: Size, take body: Expr) -> Expr {
  for _ in 0..depth {
    body = plus(range(number(0), number(15)), sequence([body, number(0)]))
  }

  body
}

// Yields each number of this many hexadecimal digits.
fn every_number(digits: Size) -> Expr {
  var numbers = number(0)
  for _ in 0..digits {
    numbers = plus(times(numbers, number(16)), range(number(0), number(15)))
  }

  numbers
}

pub fn sees_a(distance: Size) -> Expr {
  ahead(sequence([copies(distance, one_of("ab")), text("a")]))
}

// Returns the body of the hazard's syllable, having defined anything else that it needs.
fn costly_rule(edit book: Rulebook, hazard: Hazard) -> Expr {
  digit = either([sequence([text("a"), number(1)]), sequence([text("b"), number(2)])])
  endless_count = less(count("v"), number(1_000_000))
  match hazard {
    :many_counts => sequence([any_char(), either(tested_counts(edit book, 5000))])
    :endless_values => set("v", plus(times(get("v"), number(2)), digit))
    :many_rare_pieces => {
      for label in 0..5000 { book.meter("rare {label}", syllable(label, either([]))) }
      endless_count
    }
    :many_changes => {
      tests = on_many_stacks(6, copies(100, equal(number(1), get("v999"))))
      sequence(tested_counts(edit book, 1000) + [tests])
    }
    :many_results => {
      numbers = every_number(5)
      for index in 0..500 { book.variable("v{index}", 0) }
      book.rule("results", sequence(List.filled_by(500, index => count("v{index}")) + [numbers]))
      book.meter("results", call("results"))
      text("a")
    }
    :many_moves => {
      book.meter("moves", every_number(6))
      text("a")
    }
    :many_stacks => sequence([endless_count, on_many_stacks(4, text("a"))])
    :many_sums => on_many_stacks(6, equal(number(1), number(2)))
    :long_texts => {
      long = "a".repeat(200_000)
      on_many_stacks(4, either([text(long), after(long)]))
    }
    :large_char_set => on_many_stacks(4, one_of("ā".repeat(100_000)))
    :many_outcomes => {
      for label in 0..30 {
        results = either(List.filled(60, number(0)) + [sees_a(label % 15)])
        book.meter("common {label}", copies(20, syllable(label, sequence([one_of("ab"), results]))))
      }

      text("a")
    }
    :many_lists =>
      either(List.filled_by(60, at => sequence([sees_a(at), set("v", number(at)), text("a")])))
    :many_nodes => {
      // Any set of these meters may be left after the opening, and each set has its own nodes.
      pieces = List.filled_by(30, label => syllable(label, text("a")))
      for fixed in 0..8 {
        var parts = List.filled(8, either(pieces[..2])) + [copies(65, sequence(pieces))]
        parts[fixed] = pieces[0]
        book.meter("tangled {fixed}", sequence(parts))
      }

      text("a")
    }
    :many_loops => {
      // The loops are all back at their starts only after billions of syllables.
      maybe = syllable(0, either([text("a"), text("")]))
      for size in 2..=30 { book.meter("loop {size}", repeat(copies(size, maybe))) }
      text("a")
    }
    :many_feet => {
      book.rule("foot", copies(250, syllable(0, text("a"))))
      book.meter("feet", copies(10_000, call("foot")))
      text("a")
    }
    :long_name_in_foot => {
      name = "n".repeat(200_000)
      book.variable(name, 0)
      book.rule("foot", sequence([syllable(0, text("a")), count(name), syllable(0, text("a"))]))
      book.meter("feet", copies(5000, call("foot")))
      text("a")
    }
    :many_gaps => {
      chars = List.filled_by(120, index => "{Char(u8(128 + index))}")
      book.rule("separator", either(chars.map(char => text(char))))
      copies(20_000, bahr.once(repeat(call("separator"))))
    }
  }
}

// The first meter is an honest one, and has to fit whatever the costly rule did to the tables.
pub fn has_first_fit(define_costly: fn(edit Rulebook) -> Expr fails RulebookError) -> Bool {
  var book = Rulebook()
  book.meter("plain", syllable(0, text("aa")))
  book.variable("v", 0)
  rule = define_costly(edit book)
  book.rule("costly", rule)
  for size in 2..=3 { book.meter("{size}", copies(size, call("costly"))) }

  // A larger program is given more steps to compile in, and this gets it the most that any does.
  book.rule("padding", copies(30_000, text("a")))
  program = book.compile()
  var search = program.search("aa")
  search.next(1000)?.meter == "plain"
}

data WrongAnswer { hazard: Hazard }

fn main() {
  chosen = Env.args().map(name => "{name}")
  for hazard in Hazard.all {
    if not chosen.is_empty() and not chosen.has(hazard.name) { continue }

    Console.print(hazard.name)
    is_right = tasks.isolated(limits: limits, () => {
      has_first_fit((edit book) => syllable(0, costly_rule(edit book, hazard)))
    })

    if not is_right { fail WrongAnswer { hazard } }
  }
}
