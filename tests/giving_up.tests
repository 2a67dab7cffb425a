import random

import bahr {
  Expr, Program, Reach, Rulebook, Search, call, either, number, plus, sequence, syllable, text,
}
import ./helpers { spelled }
import ./model { TooManyEvents }
import ./trial_kinds { trials_of_each_kind }

const steps = 10_000

fn a() -> Expr { syllable(1, text("a")) }
fn b() -> Expr { syllable(2, text("b")) }

fn program_with_loop(meters: [(Str, Expr)]) -> Program {
  var book = Rulebook()
  book.rule("loop", call("loop"))
  book.variable("v", 0)
  for (name, body) in meters { book.meter(name, body) }
  book.compile()
}

fn next_fit(edit search: Search) -> Text? {
  search.next(steps).map(fit => "{fit.meter} {spelled(fit)}")
}

test "an endless meter can be given up, and the later ones are then tried" {
  program = program_with_loop([
    ("one", sequence([a(), b()])),
    ("endless", sequence([a(), call("loop")])),
    ("three", syllable(3, text("ab"))),
  ])
  expect program.scan("ab", steps) fails :out_of_steps(_)

  var search = program.search("ab")
  expect next_fit(edit search) == "one 0-1:1 1-2:2"
  expect search.next(steps) fails :out_of_steps("endless")
  search.give_up()
  search.give_up()
  expect next_fit(edit search) == "three 0-2:3"
  expect search.next(steps) is none
  expect search.reach().given_up == ["endless"]
}

test "a meter that overflows fails until it's given up" {
  values = either([number(0), plus(number(Int.max_value()), number(1))])
  program = program_with_loop([
    ("one", sequence([a(), b()])),
    ("big", sequence([a(), b(), values])),
    ("three", syllable(3, text("ab"))),
  ])

  var search = program.search("ab")
  expect next_fit(edit search) == "one 0-1:1 1-2:2"
  search.give_up()
  expect search.next(steps) is some(fit) and fit.meter == "big" and fit.value == 0
  for _ in 0..3 { expect search.next(steps) fails :overflow("big") }
  search.give_up()
  expect next_fit(edit search) == "three 0-2:3"
  expect search.next(steps) is none
}

test "a meter that was given up is named, and doesn't count toward the reach" {
  program = program_with_loop([
    ("one", a()),
    ("endless", sequence([a(), b(), call("loop")])),
    ("three", sequence([a(), a()])),
  ])

  var search = program.search("abc")
  expect search.next(steps) fails :out_of_steps("endless")
  search.give_up()
  expect search.next(steps) is none
  expect search.reach()
    == Reach { position: 1, meters: ["one", "three"], nothing_fits: false, given_up: ["endless"] }
  expect "{search.reach()}"
    == `the meters that were tried in full reached byte 1; the search gave up "endless"`
}

test "a meter isn't skipped for beginning like one that was given up" {
  endless = sequence([a(), call("loop")])
  program = program_with_loop([("x", endless), ("y", endless)])
  var search = program.search("a")
  for name in ["x", "y"] {
    expect search.next(steps) fails :out_of_steps(meter) and meter == name
    search.give_up()
  }

  expect search.next(0) is none
  expect search.reach()
    == Reach { position: 0, meters: [], nothing_fits: false, given_up: ["x", "y"] }
  expect "{search.reach()}".ends_with(`the search gave up "x", "y"`)
}

test "a meter that's given up inside a lookahead leaves nothing behind" {
  careless = sequence([bahr.set("v", a()), bahr.optional(bahr.ahead(call("loop")))])
  program = program_with_loop([("careless", careless), ("plain", syllable(3, text("ab")))])
  var search = program.search("ab")
  expect search.next(steps) fails :out_of_steps("careless")
  search.give_up()
  expect search.next(steps) is some(fit) and spelled(fit) == "0-2:3" and fit.variables["v"] == 0
  expect search.next(steps) is none and search.reach().position == 2
}

test "giving up does nothing before the first call, after a failure that's over, or at the end" {
  program = program_with_loop([("twice", either([a(), a()]))])
  var search = program.search("a")
  search.give_up()
  expect search.next(0) fails :out_of_steps("twice")
  for _ in 0..2 {
    expect next_fit(edit search) == "twice 0-1:1"
    search.give_up()
  }

  expect search.next(steps) is none
  search.give_up()
  expect search.reach() == Reach { position: 1, meters: ["twice"], nothing_fits: false }
}

test "whichever meters are given up, the others agree with the model" (seed: u32) {
  set_time_limit(120s)
  var rng = random.new(seed)
  for trial in trials_of_each_kind(edit rng) {
    program = trial.book().compile()
    for line in trial.lines {
      for first_steps in [1, rng.below(200), Int.max_value()] {
        trial.compare_giving_up(program, line, first_steps, edit rng) catch TooManyEvents(_) {
          break
        }
      }
    }
  }
}
