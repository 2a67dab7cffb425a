// What a poem's answer should be, worked out from the model of each meter on each line by itself.
// Random poems are compared with that.

import random { Rng }

import bahr { Fit, Miss, PartialReading, Poem, PoemError, PoemLine, Program, Syllable, Tally }
import ./mixed_case { in_mixed_case }
import ./model { Event, State, TooManyEvents }
import ./trial_kinds { trials_of_each_kind }
import ./trials { Trial, fit_of, variables }

data Family { name: Text, meters: List<Text> }

// All that happens when a meter is tried on a line.
data Run { meter: Text, line: Text, events: List<Event> }

fn fits_in(family: Family, runs: [Run]) -> List<Fit> {
  runs.filter(run => family.meters.has(run.meter)).flat_map(run => {
    run.events.filter_map(event => if event is :yielded(state) {
      fit_of(run.meter, state, run.line)
    } else {
      none
    })
  })
}

fn cost_of(fit: Fit, cost: Str?) -> Int {
  if cost is some(name) { fit.variables[name] } else { 0 }
}

fn preferred(fits: [Fit], cost: Str?) -> Fit? {
  fits.first_where(fit => fits.all(other => cost_of(fit, cost) <= cost_of(other, cost)))
}

fn farthest(run: Run) -> Int {
  run.events.map(event => if event is :reached(at) { at } else { 0 }).max() else 0
}

fn partial_reading(runs: [Run]) -> PartialReading? {
  var readings = List<(Int, PartialReading)>()
  for run in runs {
    for event in run.events {
      :ended(ends) = event else continue
      var syllables = List<Syllable>(), start = 0
      for (end, label) in ends {
        syllables.push(Syllable { start: replace(edit start, end), end, label })
      }

      readings.push((start, PartialReading { meter: run.meter, syllables }))
    }
  }

  last_end = try readings.map(((end, _)) => end).max()
  readings.first_where(((end, _)) => end == last_end)?.1
}

fn miss_of(family: Text?, runs: [Run]) -> Miss {
  position = runs.map(farthest).max() else 0
  meters = runs.filter(run => farthest(run) == position).map(run => run.meter)
  Miss { family, position, meters, partial: partial_reading(runs) }
}

type Answer = scanned(Poem) | failed(PoemError)

// The families are those that are tried, in order.
fn expected_answer(trial: Trial, families: [Family], cost: Str?) -> Answer {
  meters = trial.meters.keys().filter(meter => families.any(family => family.meters.has(meter)))
  var lines = List<List<Run>>()
  for index, line in trial.lines {
    model = trial.model(line)
    runs = meters.map(meter => Run {
      meter,
      line,
      events: model.events(trial.meters[meter], State { variables }),
    })

    if runs.first_where(run => run.events.has(:overflow)) is some(run) {
      return :failed(:stopped(index, :overflow(run.meter)))
    }

    lines.push(runs)
  }

  var tally = families.filter_map(family => {
    best = lines.filter_map(runs => preferred(fits_in(family, runs), cost))
    if best.is_empty() { return none }
    Tally {
      family: family.name,
      lines: best.size,
      total: best.sum(fit => i128(cost_of(fit, cost))),
    }
  })

  // Sorting is stable, so the last key counts most.
  tally.sort_with((one, other) => one.total < other.total)
  tally.sort_with((one, other) => one.lines > other.lines)
  winner = families.first_where(family => family.name == tally.first()?.family)
  :scanned(Poem {
    tally,
    lines: lines.map(runs => {
      family = winner else return PoemLine.missed(miss_of(none, runs))
      fits = fits_in(family, runs)
      if preferred(fits, cost) is some(fit) { return PoemLine.fitted(fit, fits.size) }
      PoemLine.missed(miss_of(family.name, runs.filter(run => family.meters.has(run.meter))))
    }),
  })
}

// Puts each meter in one of two listed families, or in none. Returns all the families in order.
fn random_program(edit rng: Rng, trial: Trial) -> (Program, List<Family>) {
  var callers = List<Text>(), homes = Map<Text, List<Text>>()
  for name, _ in trial.meters {
    if rng.below(3) == 0 { callers.push(name) }
    homes.get_or_insert(if rng.below(2) == 0 { name } else { "family {rng.below(2)}" }, [])
      .push(name)
  }

  var book = Trial { ..trial, callers }.book()
  for name, meters in homes {
    if not trial.meters.has(name) { book.family(name, meters.reversed()) }
  }

  program = if rng.below(4) == 0 { book.compile(0) } else { book.compile() }
  (program, homes.map((name, meters) => Family { name, meters }))
}

// Compares the two on a trial's lines as a poem, under a random limit too, and returns the answer.
fn compare(take trial: Trial, edit rng: Rng) -> Answer {
  // A short poem is likelier to have an empty tally.
  if rng.below(2) == 0 { trial.lines.truncate(2) }
  (program, all) = random_program(edit rng, trial)
  families = if rng.below(2) == 0 { all } else { all.filter(_ => rng.below(3) > 0) }
  names: List<Text>? = if families == all {
    none
  } else {
    families.map(family => family.name).reversed()
  }

  cost = variables.keys().get(rng.below(variables.size + 1)).map(name => copy name)
  expected = expected_answer(trial, families, cost)
  for max_steps in [Int.max_value(), rng.below(300), rng.below(3000)] {
    answer = Answer.scanned(program.scan_poem(trial.lines, max_steps, cost, names)) catch error {
      if error is :stopped(_, :out_of_steps(meter)) and max_steps < Int.max_value() {
        expect families.any(family => family.meters.has(meter))
        continue
      }

      Answer.failed(error)
    }

    expect answer == expected
  }

  if expected is :scanned(poem) {
    rng.shuffle(edit trial.lines)
    expect program.scan_poem(trial.lines, Int.max_value(), cost, names).tally == poem.tally
  }

  expected
}

test "a poem's answer agrees with the model, unless it fails for lack of steps" (seed: u32) {
  set_time_limit(120s)
  var rng = random.new(seed)
  for trial in trials_of_each_kind(edit rng) {
    _ = compare(trial, edit rng) catch TooManyEvents(_) { continue }
  }
}

test "a poem in mixed case agrees with the model" (seed: u32) {
  set_time_limit(120s)
  var rng = random.new(seed)
  for trial in trials_of_each_kind(edit rng) {
    _ = compare(in_mixed_case(trial, edit rng), edit rng) catch TooManyEvents(_) { continue }
  }
}

test "the random poems have plenty of every kind of line" {
  set_time_limit(120s)

  // The model gives up on about one trial in 600, and on none of this seed's.
  var rng = random.new(2), lines = List<PoemLine>()
  for _ in 0..90 {
    for trial in trials_of_each_kind(edit rng) {
      if compare(trial, edit rng) is :scanned(poem) { lines += poem.lines }
    }
  }

  misses = lines.filter_map(line => if line is :missed(miss) { miss } else { none })
  expect lines.count(line => line is :fitted(_, count) and count > 1) >= 130
  expect misses.count(miss => miss.family is none and miss.partial is not none) >= 40
  expect misses.count(miss => miss.partial is none) >= 130
  expect misses.count(miss => miss.partial is some(partial) and partial.syllables.size > 1) >= 130
}
