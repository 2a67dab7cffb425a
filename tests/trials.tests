// A trial runs a program on both the machine and the model, and compares all that they say.

import random

import bahr { Fit, Program, Reach, Rulebook, Scansion, SearchError, Syllable, call }
import ./model { Model, State, Term }
import ./terms { build }

// The model counts no steps, and now and then a random program has a vast number of readings.
const no_limit = Int.max_value()

pub const variables = Map<Text, Int>.of_pairs([("u", 0), ("v", 1), ("count", 5), ("note", 7)])

// A rulebook, as both the machine and the model take it, and some lines to try it on.
pub data Trial {
  rules: Map<Text, Term>,
  meters: Map<Text, Term>,
  lines: List<Text>,
  ignores_case: Bool = false,
  // A rule's code is optimized in other ways than a meter's. So if this is given, each meter's term
  // is a rule too, and the meters that are named here just call theirs.
  callers: List<Text>? = none,
}

pub fn Trial.book(self) -> Rulebook {
  var book = Rulebook()
  if @ignores_case { book.ignore_case() }
  for name, initial in variables { book.variable(name, initial) }
  for name, term in @rules { book.rule(name, build(term)) }
  for name, term in @meters {
    own_rule = "meter {name}"
    if @callers is not none { book.rule(own_rule, build(term)) }
    book.meter(name, if @callers?.has(name) == true { call(own_rule) } else { build(term) })
  }

  book
}

pub fn Trial.model(self, line: Str) -> Model {
  Model { line, rules: @rules, ignores_case: @ignores_case }
}

// Compares the two on each line, and returns the lines that fitted.
pub fn Trial.compare(self) -> List<Text> { @compare_with(@book().compile()) }

// The same, for a program that was compiled from the trial's book in some other way.
pub fn Trial.compare_with(self, program: Program) -> List<Text> {
  @lines.filter(line => compare_line(program, @model(line), @meters))
}

// Searches a line a few steps at a time, and gives up meters at random. Each of the others has to
// have just the fits and the farthest point that the model gives it by itself.
pub fn Trial.compare_giving_up(
  self,
  program: Program,
  line: Str,
  first_steps: Int,
  edit rng: random.Rng,
) {
  model = @model(line)
  courses = @meters.map((name, term) => expected_course(model, Map.of_pairs([(name, term)])))
  var search = program.search(line), steps = first_steps
  var fits = List<Fit>(), given_up = List<Text>()
  loop {
    found = search.next(replace(edit steps, 1 + rng.below(8))) catch error {
      (:out_of_steps(meter) | :overflow(meter)) = error
      if rng.below(6) == 0 {
        search.give_up()
        given_up.push(meter)
        expect not search.reach().nothing_fits
      }

      continue
    }

    fits.push(found else break)
    search.give_up()
  }

  var expected = List<Fit>(), reached = Map<Text, Int>()
  for index, meter in @meters.keys() {
    own = courses[index].fits.map(((fit, _)) => fit)
    if given_up.has(meter) {
      expected.extend(own.first_items(fits.count(fit => fit.meter == meter)))
    } else {
      :finished(reach) = courses[index].ending else panic("only giving up gets past an overflow")
      expected.extend(own)
      reached[meter] = reach.position
    }
  }

  expect fits == expected
  expect search.reach()
    == Reach { ..reach_of(reached, fits.is_empty() and given_up.is_empty()), given_up }
}

pub fn fit_of(meter: Str, state: State, line: Str) -> Fit? {
  var syllables = List<Syllable>(), start = 0
  for index, (marked, label) in state.syllables {
    end = if index == state.syllables.size - 1 { line.size } else { marked }
    syllables.push(Syllable { start, end, label })
    start = end
  }

  if state.at < line.size or start < line.size { return none }
  Fit { meter, syllables, value: state.value, variables: state.variables }
}

// Each fit with the reach just after it was found, and then the final reach or the failure.
data Course { fits: List<(Fit, Reach)>, ending: Ending }

type Ending = finished(Reach) | stopped(SearchError)

fn reach_of(reached: Map<Text, Int>, nothing_fits: Bool) -> Reach {
  position = reached.values().max() else 0
  meters = reached.keys().filter(meter => reached[meter] == position)
  Reach { position, meters, nothing_fits }
}

fn expected_course(model: Model, meters: Map<Text, Term>) -> Course {
  var fits = List<(Fit, Reach)>(), reached = Map<Text, Int>()
  for meter, term in meters {
    var farthest = 0
    for event in model.events(term, State { variables }) {
      match event {
        :yielded(state) => if fit_of(meter, state, model.line) is some(fit) {
          fits.push((fit, reach_of(reached, false)))
        }
        :reached(at) => farthest = max(farthest, at)
        :ended(_) => {}
        :overflow => return Course { fits, ending: :stopped(:overflow(meter)) }
      }
    }

    reached[meter] = farthest
  }

  Course { fits, ending: :finished(reach_of(reached, fits.is_empty())) }
}

// The first call's steps decide how much planning the search can do.
fn actual_course(program: Program, line: Str, first_steps: Int, later_steps: Int) -> Course {
  var search = program.search(line), fits = List<(Fit, Reach)>(), steps = first_steps
  loop {
    found = search.next(replace(edit steps, later_steps)) catch error {
      if error is :out_of_steps(_) { continue }
      return Course { fits, ending: :stopped(error) }
    }

    fit = found else return Course { fits, ending: :finished(search.reach()) }
    fits.push((fit, search.reach()))
  }
}

// Compares all that can be asked about a line, and returns whether it fitted.
fn compare_line(program: Program, model: Model, meters: Map<Text, Term>) -> Bool {
  expected = expected_course(model, meters)
  for (first_steps, later_steps) in [(no_limit, 3), (0, no_limit)] {
    expect actual_course(program, model.line, first_steps, later_steps) == expected
  }

  fits = expected.fits.map(((fit, _)) => fit)
  scansion = program.scan(model.line, no_limit) catch error {
    expect expected.ending == :stopped(error)
    return false
  }

  :finished(reach) = expected.ending else panic("the scan should have stopped")
  expect scansion == if fits.is_empty() { Scansion.no_fit(reach) } else { Scansion.fits(fits) }
  not fits.is_empty()
}
