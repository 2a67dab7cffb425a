// The limit that a site gives compiling, and what a Program says of how that went.

import random

import bahr { Expr, Preparation, Rulebook, after, call, either, number, sequence, syllable, text }
import ./helpers { plenty }
import ./model { TooManyEvents }
import ./trial_kinds { trials_of_each_kind }
import ./trials { Trial }

fn book_with(body: Expr) -> Rulebook {
  var book = Rulebook()
  book.meter("meter", syllable(0, body))
  book
}

test "with no steps nothing is prepared, and lines are still scanned" {
  program = book_with(text("a")).compile(each(0, -1, Int.min_value()))
  expect program.preparation() == :out_of_steps
  expect program.scan("a", plenty) is :fits([_])
}

test "with enough steps, or with nothing to prepare, preparing finishes" {
  expect book_with(text("a")).compile().preparation() == :finished
  expect book_with(text("a")).compile(each(10_000, Int.max_value())).preparation() == :finished
  expect Rulebook().compile(0).preparation() == :finished
}

test "the site's limit replaces the built-in one, even for a small rulebook" {
  digit = bahr.range(number(0), number(15))
  sums = bahr.plus(digit, bahr.plus(digit, bahr.plus(digit, digit)))
  book = book_with(bahr.equal(number(-1), sums))
  expect book.compile().preparation() == :out_of_steps
  expect book.compile(10_000_000).preparation() == :finished
}

test "a syllable with too many results or tests has outgrown the tables, though steps are left" {
  body = each(
    sequence([text("a"), either(List.filled(65, number(0)))]),
    sequence([text("a")] + List.filled(110, after("a"))),
    sequence(List.filled(6, after("a".repeat(50))) + [text("a")]),
  )

  expect book_with(body).compile(Int.max_value()).preparation() == :outgrown
  expect book_with(body).compile(100).preparation() == :out_of_steps
}

test "an endless recursion outgrows the tables if the steps don't run out first" {
  set_time_limit(120s)
  var book = book_with(call("loop"))
  book.rule("loop", call("loop"))
  expect book.compile(10_000).preparation() == :out_of_steps
  expect book.compile(Int.max_value()).preparation() == :outgrown
}

test "each outcome is told in words" {
  expect Preparation.all.map(outcome => "{outcome}") == [
    "preparing the rules finished",
    "preparing the rules ran out of steps, so lines may be slow to scan; a higher limit may help",
    "the rules outgrew what can be prepared, whatever the limit, so lines may be slow to scan",
  ]
}

// Compares the two under ever higher limits.
fn compare_at_limits(trial: Trial, edit rng: random.Rng) {
  book = trial.book()
  var limit = rng.below(500), outcome = Preparation.out_of_steps
  while outcome is :out_of_steps and limit < 200_000 {
    program = book.compile(limit)
    outcome = program.preparation()
    _ = trial.compare_with(program) catch TooManyEvents(_) { return }
    limit = 3 * limit + rng.below(500)
  }

  // Only a program that ran out of steps is changed by having more.
  if outcome is not :out_of_steps {
    expect book.compile(Int.max_value()).preparation() == outcome
  }
}

test "wherever preparing stops, the machine agrees with the model" (seed: u32) {
  set_time_limit(120s)
  var rng = random.new(seed)
  for trial in trials_of_each_kind(edit rng) { compare_at_limits(trial, edit rng) }
}
