import random

import ../bahr {
  Rulebook, call, either, finish, get, letters, number, plus, sequence, set, text, times, unaided,
  with_patience,
}
import ../tests/model { Term }
import ../tests/random_terms { random_aside }
import ../tests/trial_kinds { trials_of_each_kind }
import ../tests/trials { Trial }

fn at(position: Size) -> State {
  State { pc: 0, branch: 0, position, context: Context { is_in_syllable: false, values: [] } }
}

// Returns whether the state was open, and if so has all that follows it fail.
fn DeadEnds.try_in_vain(edit self, position: Size) -> Bool {
  is_open = @watch(at(position), 0, 0) is :open
  if is_open { @note_failure(0) }
  is_open
}

test "a dead end is only known until the machine is restarted" {
  var ends = DeadEnds(0)
  expect ends.try_in_vain(1) and not ends.try_in_vain(1)
  ends.restart()
  expect ends.try_in_vain(1)
}

// How many setbacks it takes until states are watched.
fn DeadEnds.setbacks_to_watch(take self) -> Int {
  var count = 0
  while not @is_watching() {
    @note_setback()
    count += 1
  }

  count
}

test "a result renews the patience until watching has begun, and doesn't change a pause" {
  var ends = DeadEnds(5)
  ends.note_setback()
  ends.note_result()
  expect ends.setbacks_to_watch() == 5

  for _ in 0..5 { ends.note_setback() }
  ends.note_result()
  expect ends.setbacks_to_watch() == 0

  ends.pause()
  ends.note_setback()
  ends.note_result()
  expect ends.setbacks_to_watch() == 19_999

  ends.restart()
  expect ends.setbacks_to_watch() == 5
}

test "a search that goes on for ever keeps only so many dead ends" {
  set_time_limit(120s)
  var ends = DeadEnds(0)
  for position in 0..400_000 {
    expect ends.try_in_vain(position) and ends.known.size <= 200_000
  }
}

// A term whose readings often meet, inside and around every kind of expression.
fn random_tangle(edit rng: random.Rng, depth: Int) -> Term {
  if depth == 0 {
    return match rng.below(8) {
      0 => random_aside(edit rng)
      1 => :set("u", :either([:number(0), :number(1)]))
      2 => :binary(:equal, :get("u"), :number(1))
      3 => :either([:syllable(1, :position), :text("a")])
      else => :either([:syllable(1, :any_char), :syllable(2, :text("a")), :text("a")])
    }
  }

  [one, other] =
    List.filled_by(2, _ => random_tangle(edit rng, depth - 1)) else panic("there are two")
  match rng.below(16) {
    0 => :once(one)
    1 | 2 => :first(2 + rng.below(9), :sequence([one, other]))
    3 => :sequence([:ahead(one), other])
    4 => :sequence([:not_ahead(:sequence([one, :at_end])), other])
    5 => :if_else(one, other, one)
    6 => :binary(:less, one, other)
    7 => :repeat(one)
    8 | 9 => :either([one, other])
    else => :sequence([one, other])
  }
}

// Checks that watching changes no answer of a random meter, and counts the lines that it sped up.
fn compare_watching(edit rng: random.Rng) -> Int {
  rules = Map<Text, Term>.of_pairs([("tangle", random_tangle(edit rng, 3))])
  meter = Term.sequence([:call("tangle"), :optional(:call("tangle")), random_tangle(edit rng, 2)])
  meters = Map<Text, Term>.of_pairs([("meter", meter)])
  trial = Trial { rules, meters, lines: ["aaa", "aaaab", "aabaa", "aaaaaa"] }
  program = trial.book().compile(0)
  trial.lines.count(line => {
    search = unaided(program, line, has_goal: rng.below(2) == 0)
    plain = finish(with_patience(search, Int.max_value()), 100_000) catch _ { return false }
    watched = finish(with_patience(search, rng.below(3)))
    expect watched.answers == plain.answers
    watched.steps < plain.steps
  })
}

test "passing over dead ends changes no fit, farthest point or partial reading" (seed: u32) {
  set_time_limit(120s)
  var rng = random.new(seed)
  for _ in 0..5 { _ = compare_watching(edit rng) }
}

test "the random tangles have plenty of lines with dead ends to pass over" {
  set_time_limit(120s)
  var rng = random.new(1), helped = 0
  for _ in 0..400 { helped += compare_watching(edit rng) }
  expect helped >= 150
}

test "passing over an outline's dead ends changes no fit" (seed: u32) {
  set_time_limit(120s)
  var rng = random.new(seed)
  for trial in trials_of_each_kind(edit rng) {
    program = trial.book().compile()
    for line in trial.lines {
      search = program.search(line)
      plain = finish(with_patience(search, Int.max_value()), 1_000_000) catch _ { continue }
      expect finish(with_patience(search, rng.below(3))).answers == plain.answers
    }
  }
}

test "watching adds few steps if readings never meet, however deep the stack is" {
  set_time_limit(120s)
  digit = either([sequence([text("a"), number(0)]), sequence([text("a"), number(1)])])
  var book = Rulebook()
  book.variable("v", 0)
  book.rule("digits", letters(16, set("v", plus(times(get("v"), number(2)), digit))))
  book.rule("nested", either([sequence([text("b"), call("nested"), text("x")]), call("digits")]))
  book.meter("meter", sequence([call("nested"), text("x")]))
  program = book.compile(0)
  line = "b".repeat(each(0, 200, 10_000)) + "a".repeat(16)
  search = unaided(program, line)
  plain_steps = finish(with_patience(search, Int.max_value())).steps
  expect finish(with_patience(search, 0)).steps < plain_steps + plain_steps / 8
}
