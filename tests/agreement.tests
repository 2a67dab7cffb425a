// Runs random programs on both the machine and the model.

import random

import bahr { Expr, Fit, Program, Reach, Rulebook, Scansion, SearchError, Syllable }
import ./model { Model, Operator, State, Term, TooManyEvents }

// The model counts no steps, and now and then a random program has a vast number of readings.
const no_limit = Int.max_value()

// The last two letters share their first byte.
const letters: List<Text> = ["a", "b", "ā", "ī"]

pub const variables = Map<Text, Int>.of_pairs([("u", 0), ("v", 1), ("count", 5), ("note", 7)])

const rule_names: List<Text> = ["p", "q", "r"]

// The last two are left for verse.tests, where they never steer a search.
fn random_variable(edit rng: random.Rng) -> Text { variables.keys()[rng.below(2)] }

pub fn random_text(edit rng: random.Rng, longest: Size) -> Text {
  // Most letters are the same one, so that random programs often match.
  List.filled_by(rng.below(longest + 1), _ => letters[max(rng.below(6) - 2, 0)]).join("")
}

fn random_terms(edit rng: random.Rng, depth: Int, rules: [Text]) -> List<Term> {
  List.filled_by(rng.below(4), _ => random_term(edit rng, depth, rules))
}

// The model lists a whole range at once, so its bounds are small.
fn random_bound(edit rng: random.Rng) -> Term {
  :either(List.filled_by(rng.below(2) + 1, _ => match rng.below(4) {
    0 => Term.position
    1 => Term.text("a")
    else => Term.number(rng.below(4) - 1)
  }))
}

fn random_operator(edit rng: random.Rng) -> Operator {
  operators = Operator.all.filter(operator => operator != :range)
  operators[rng.below(operators.size)]
}

fn random_leaf(edit rng: random.Rng) -> Term {
  match rng.below(15) {
    0 => :number(rng.below(5) - 1)
    1 => :position
    2 | 3 => :one_of(random_text(edit rng, 3))
    4 | 5 => :any_char
    6 => :at_end
    7 => :after(random_text(edit rng, 2))
    8 => :number(if rng.below(4) == 0 { Int.max_value() } else { 2 })
    9 => :get(random_variable(edit rng))
    10 => random_count(edit rng, random_variable(edit rng))
    else => :text(random_text(edit rng, 2))
  }
}

fn random_count(edit rng: random.Rng, variable: Str) -> Term {
  amount = Term.number([1, 1, 2, -1, 32_768, -32_768, Int.min_value()][rng.below(7)])
  :set(variable, match rng.below(3) {
    0 => :binary(:plus, amount, :get(variable))
    1 => :binary(:plus, :get(variable), amount)
    else => :binary(:minus, :get(variable), amount)
  })
}

pub fn random_term(edit rng: random.Rng, depth: Int, rules: [Text]) -> Term {
  if depth == 0 or rng.below(6) == 0 {
    if rules.is_empty() or rng.below(4) > 0 { return random_leaf(edit rng) }
    return :call(rules[rng.below(rules.size)])
  }

  inner = depth - 1
  match rng.below(21) {
    0 => :syllable(rng.below(3), random_term(edit rng, inner, rules))
    1 => :optional(random_term(edit rng, inner, rules))
    2 => :repeat(random_term(edit rng, inner, rules))
    6 => :binary(:range, random_bound(edit rng), random_bound(edit rng))
    7 | 8 => :binary(
      random_operator(edit rng),
      random_term(edit rng, inner, rules),
      random_term(edit rng, inner, rules),
    )
    9 | 10 => :set(random_variable(edit rng), random_term(edit rng, inner, rules))
    11 => :once(random_term(edit rng, inner, rules))
    12 => :first(rng.below(4), random_term(edit rng, inner, rules))
    13 => :if_else(
      random_term(edit rng, inner, rules),
      random_term(edit rng, inner, rules),
      random_term(edit rng, inner, rules),
    )
    14 => :ahead(random_term(edit rng, inner, rules))
    15 => :not_ahead(random_term(edit rng, inner, rules))
    3..=5 | 16 => :sequence(random_terms(edit rng, inner, rules))
    else => :either(random_terms(edit rng, inner, rules))
  }
}

// The model can't stop an endless recursion. So a rule may call those that come after it, and any
// other only once it has read a letter. They're defined in a random order.
fn random_rules(edit rng: random.Rng) -> Map<Text, Term> {
  var rules = List<(Text, Term)>()
  for index, name in rule_names {
    body = random_term(edit rng, 2, rule_names[index + 1..])
    recursion = Term.sequence([:one_of("aā"), random_term(edit rng, 1, rule_names)])
    rules.push((name, if rng.below(2) == 0 { body } else { :either([recursion, body]) }))
  }

  rng.shuffle(edit rules)
  Map.of_pairs(rules)
}

// A random term seldom reads a whole line, so a last syllable may take up to two more letters.
fn random_meter(edit rng: random.Rng) -> Term {
  letter = Term.either(letters.map(spelling => Term.text(spelling)) + [Term.position])
  rest = Term.either([:syllable(9, :sequence([letter, letter])), :sequence([])])
  :sequence([
    random_term(edit rng, 4, rule_names),
    if rng.below(3) == 0 { :syllable(8, :position) } else { rest },
  ])
}

// The meters are made from a few parts, so that they often begin alike.
fn random_meters(edit rng: random.Rng) -> Map<Text, Term> {
  parts = List.filled_by(2, _ => random_term(edit rng, 2, rule_names))
  endings = List.filled_by(2, _ => random_meter(edit rng))
  var meters = Map<Text, Term>()
  for name in ["w", "x", "y", "z"] {
    start = List.filled_by(rng.below(2), _ => parts[rng.below(2)])
    meters[name] = :sequence(start + [endings[rng.below(2)]])
  }

  meters
}

pub fn build(term: Term) -> Expr {
  match term {
    :number(value) => bahr.number(value)
    :position => bahr.position()
    :text(literal) => bahr.text(literal)
    :one_of(chars) => bahr.one_of(chars)
    :any_char => bahr.any_char()
    :at_end => bahr.at_end()
    :after(literal) => bahr.after(literal)
    :optional(body) => bahr.optional(build(body))
    :repeat(body) => bahr.repeat(build(body))
    :sequence(terms) => bahr.sequence(terms.map(build))
    :either(terms) => bahr.either(terms.map(build))
    :syllable(label, body) => bahr.syllable(label, build(body))
    :once(body) => bahr.once(build(body))
    :first(count, body) => bahr.first(count, build(body))
    :if_else(condition, then, otherwise) =>
      bahr.if_else(build(condition), build(then), build(otherwise))
    :ahead(body) => bahr.ahead(build(body))
    :not_ahead(body) => bahr.not_ahead(build(body))
    :call(name) => bahr.call(name)
    :get(name) => bahr.get(name)
    :set(name, body) => bahr.set(name, build(body))
    :binary(operator, left, right) => build_binary(operator, build(left), build(right))
  }
}

fn build_binary(operator: Operator, left: Expr, right: Expr) -> Expr {
  match operator {
    :plus => bahr.plus(left, right)
    :minus => bahr.minus(left, right)
    :times => bahr.times(left, right)
    :equal => bahr.equal(left, right)
    :unequal => bahr.unequal(left, right)
    :less => bahr.less(left, right)
    :at_most => bahr.at_most(left, right)
    :range => bahr.range(left, right)
  }
}

pub fn fit_of(meter: Str, state: State, line: Str) -> Fit? {
  var syllables = List<Syllable>(), start = 0
  for index, (marked, label) in state.syllables {
    end = if index == state.syllables.size - 1 { line.size } else { marked }
    syllables.push(Syllable { start, end, label })
    start = end
  }

  if state.at < line.size or start < line.size { return none }
  Fit { meter, syllables, value: state.value, variables: state.variables }
}

// Each fit with the reach just after it was found, and then the final reach or the failure.
data Course { fits: List<(Fit, Reach)>, ending: Ending }

type Ending = finished(Reach) | stopped(SearchError)

fn reach_of(reached: Map<Text, Int>, nothing_fits: Bool) -> Reach {
  position = reached.values().max() else 0
  meters = reached.keys().filter(meter => reached[meter] == position)
  Reach { position, meters, nothing_fits }
}

fn expected_course(model: Model, meters: Map<Text, Term>) -> Course {
  var fits = List<(Fit, Reach)>(), reached = Map<Text, Int>()
  for meter, term in meters {
    var farthest = 0
    for event in model.events(term, State { variables }) {
      match event {
        :yielded(state) => if fit_of(meter, state, model.line) is some(fit) {
          fits.push((fit, reach_of(reached, false)))
        }
        :reached(at) => farthest = max(farthest, at)
        :ended(_) => {}
        :overflow => return Course { fits, ending: :stopped(:overflow(meter)) }
      }
    }

    reached[meter] = farthest
  }

  Course { fits, ending: :finished(reach_of(reached, fits.is_empty())) }
}

// The first call's steps decide how much planning the search can do.
fn actual_course(program: Program, line: Str, first_steps: Int, later_steps: Int) -> Course {
  var search = program.search(line), fits = List<(Fit, Reach)>(), steps = first_steps
  loop {
    found = search.next(replace(edit steps, later_steps)) catch error {
      if error is :out_of_steps(_) { continue }
      return Course { fits, ending: :stopped(error) }
    }

    fit = found else return Course { fits, ending: :finished(search.reach()) }
    fits.push((fit, search.reach()))
  }
}

// Compares all that can be asked about a line, and returns whether it fitted.
fn compare_line(program: Program, model: Model, meters: Map<Text, Term>) -> Bool {
  expected = expected_course(model, meters)
  for (first_steps, later_steps) in [(no_limit, 3), (0, no_limit)] {
    expect actual_course(program, model.line, first_steps, later_steps) == expected
  }

  fits = expected.fits.map(((fit, _)) => fit)
  scansion = program.scan(model.line, no_limit) catch error {
    expect expected.ending == :stopped(error)
    return false
  }

  :finished(reach) = expected.ending else panic("the scan should have stopped")
  expect scansion == if fits.is_empty() { Scansion.no_fit(reach) } else { Scansion.fits(fits) }
  not fits.is_empty()
}

pub fn book_of(rules: Map<Text, Term>) -> Rulebook {
  var book = Rulebook()
  for name, term in rules { book.rule(name, build(term)) }
  for name, initial in variables { book.variable(name, initial) }
  book
}

// A random program, as both the machine and the model take it, and some lines to try it on.
pub data Trial {
  program: Program,
  rules: Map<Text, Term>,
  meters: Map<Text, Term>,
  lines: List<Text>,
  ignores_case: Bool = false,
}

pub fn Trial.model(self, line: Str) -> Model {
  Model { line, rules: @rules, ignores_case: @ignores_case }
}

// Compares the two on each line, and returns the lines that fitted.
pub fn Trial.compare(self) -> List<Text> {
  @lines.filter(line => compare_line(@program, @model(line), @meters))
}

// Searches a line a few steps at a time, and gives up meters at random. Each of the others has to
// have just the fits and the farthest point that the model gives it by itself.
pub fn Trial.compare_giving_up(self, line: Str, first_steps: Int, edit rng: random.Rng) {
  model = @model(line)
  courses = @meters.map((name, term) => expected_course(model, Map.of_pairs([(name, term)])))
  var search = @program.search(line), steps = first_steps
  var fits = List<Fit>(), given_up = List<Text>()
  loop {
    found = search.next(replace(edit steps, 1 + rng.below(8))) catch error {
      (:out_of_steps(meter) | :overflow(meter)) = error
      if rng.below(6) == 0 {
        search.give_up()
        given_up.push(meter)
        expect not search.reach().nothing_fits
      }

      continue
    }

    fits.push(found else break)
    search.give_up()
  }

  var expected = List<Fit>(), reached = Map<Text, Int>()
  for index, meter in @meters.keys() {
    own = courses[index].fits.map(((fit, _)) => fit)
    if given_up.has(meter) {
      expected.extend(own.first_items(fits.count(fit => fit.meter == meter)))
    } else {
      :finished(reach) = courses[index].ending else panic("only giving up gets past an overflow")
      expected.extend(own)
      reached[meter] = reach.position
    }
  }

  expect fits == expected
  expect search.reach()
    == Reach { ..reach_of(reached, fits.is_empty() and given_up.is_empty()), given_up }
}

pub fn random_trial(edit rng: random.Rng) -> Trial {
  meters = random_meters(edit rng)
  rules = random_rules(edit rng)
  var book = book_of(rules)

  // A rule's code is optimized in other ways than a meter's, so each term is tried as both.
  for name, term in meters {
    book.rule(name, build(term))
    book.meter(name, if rng.below(3) == 0 { bahr.call(name) } else { build(term) })
  }

  lines = List.filled_by(6, _ => random_text(edit rng, 4))
  Trial { program: book.compile(), rules, meters, lines }
}

test "the machine agrees with the model on any program" (seed: u32) {
  set_time_limit(120s)
  var rng = random.new(seed)
  for _ in 0..10 {
    _ = random_trial(edit rng).compare() catch TooManyEvents(_) { continue }
  }
}

test "the random programs have plenty of lines that fit, and plenty that don't" {
  set_time_limit(120s)

  // This also shows that the model seldom gives up, since here that would fail the test.
  var rng = random.new(1), fitted = 0
  for _ in 0..1000 {
    fitted += random_trial(edit rng).compare().count(line => not line.is_empty())
  }

  expect 500 < fitted < 4000
}
