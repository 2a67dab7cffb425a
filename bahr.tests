import random

import ./bench/archive/corpus { Corpus }
import ./bench/archive/site
import ./demo/urdu
import ./sieve/reader { unknown_leaf }
import ./tests/agreement
import ./tests/gaps
import ./tests/loops
import ./tests/mixed_case { in_mixed_case, random_limit }
import ./tests/model { Term }
import ./tests/random_terms { random_aside }
import ./tests/trial_kinds { trials_of_each_kind }
import ./tests/trials { Trial }
import ./tests/verse
import ./tests/wide
import ./vm/dead_ends { DeadEnds }

// Each result of the common pieces at the start of a line, as its spelling and its labels.
fn first_moves(program: Program, line: Str) -> List<(Text, List<Int>)>? {
  known = (program.sieve else panic("the meters should merge")).tables
  leaf = known.leaf(tables.common_group, 0, line, 0)
  if leaf == unknown_leaf { return none }

  known.outcomes[leaf].hops.of(known.hops).map(hop => {
    (copy line[..hop.length], known.moves[hop.move].effects.marks.map(mark => mark.label))
  })
}

test "the demo's syllables are in the tables, unless the gap after one needs squeezing" {
  program = urdu.program()
  expect first_moves(program, "dil-e nādāñ") is some([("di", [1]), ("dil-", [2])])
  expect first_moves(program, "kyā, hai") is some([("kyā, ", [1]), ("kyā, ", [2])])
  expect first_moves(program, "xyz") is some([])
  expect first_moves(program, "kyā{" ".repeat(20)}hai") is none
}

// A search that's ready to start, and the steps that its plan took.
data Planned { search: Search, steps: Int }

fn Program.planned(
  self,
  line: Str,
  max_steps: Int = Int.max_value(),
  tried: Selection = :all,
) -> Planned {
  var search = Search { ..@search(line), tried }, steps_left = max_steps
  search.guide = @plan(edit search.line, edit steps_left, tried)
  Planned { search, steps: max_steps - steps_left }
}

// A search that runs every meter in full.
fn unaided(program: Program, line: Str) -> Search {
  Search { ..program.search(line), guide: :unaided([]) }
}

// All that a search gives. It has no reach if it leaves meters out, and no partial reading unless
// it has a goal.
data Answers { fits: List<Fit>, reach: Reach?, partial: PartialReading? }

data Finished { answers: Answers, steps: Int }

fn finish(take search: Search, max_steps: Int = Int.max_value()) -> Finished {
  var fits = List<Fit>(), steps_left = max_steps
  while search.advance(edit steps_left) is some(fit) { fits.push(fit) }
  reach: Reach? = if search.tried is :all { search.reach() } else { none }
  Finished {
    answers: Answers { fits, reach, partial: search.partial },
    steps: max_steps - steps_left,
  }
}

// The search watches states after this many setbacks.
fn with_patience(take search: Search, patience: Int) -> Search {
  search.machine.dead_ends = DeadEnds(patience)
  search
}

// Returns the guide that was planned, having checked it against running every meter in full.
fn checked_guide(program: Program, line: Str) -> Guide {
  search = program.planned(line).search
  expect finish(search).answers == finish(unaided(program, line)).answers
  search.guide
}

test "real lines are charted, or else surveyed, and get the plain machine's answers" {
  program = urdu.program()
  var book = urdu.reading_rules()
  for (name, pattern) in urdu.meters { book.meter(name, urdu.meter(pattern)) }
  unprepared = book.compile(0)
  for line in [
    "dil-e nādāñ tujhe huā kyā hai?",
    " āḳhir is dard kī davā kyā hai",
    "hazāroñ ḳhvāhisheñ aisī, ki har ḳhvāhish pe dam nikle",
    "naqsh faryādī hai kis kī shoḳhi-e tahrīr kā",
    "dil-e nādāñ tujhe ye kyā sūjhī hai",
    "دل ناداں تجھے ہوا کیا ہے",
    "",
  ] {
    expect checked_guide(program, line) is :charted(_, _)
    expect checked_guide(program, " ".repeat(20) + line) is :charted(_, _)
    expect checked_guide(unprepared, line) is :surveyed(_)
  }
}

test "an archive's lines are charted, and get the plain machine's answers" {
  set_time_limit(120s)
  var rng = random.new(2)
  source = Corpus(edit rng, 30, 70)
  program = site.rulebook(source).compile()
  for _ in 0..100 {
    expect checked_guide(program, source.random_line(edit rng)) is :charted(_, _)
  }
}

fn numbered_program(meters: [Expr]) -> Program {
  var book = Rulebook()
  book.variable("v", 0)
  for index, meter in meters { book.meter("{index}", meter) }
  book.compile()
}

fn letters(count: Size, body: Expr) -> Expr { sequence(List.filled(count, syllable(0, body))) }

test "a chart grows to hold a long line, or many readings" {
  long = numbered_program([letters(700, one_of("aā"))])
  expect checked_guide(long, "aā".repeat(each(349, 350))) is :charted(_, _)

  ambiguous = numbered_program([letters(7, either([text("a"), text("aa")]))])
  expect checked_guide(ambiguous, "a".repeat(10)) is :charted(_, _)
}

test "a line with too many readings for a chart is surveyed" {
  set_time_limit(120s)

  // With the longer second meter there are steps to spare, and it's the visits that run out.
  program = numbered_program([
    letters(16, either([text("a"), text("aa")])),
    letters(each(1, 10_000), text("b")),
  ])
  expect checked_guide(program, "a".repeat(each(31, 33))) is :surveyed(_)
}

test "a place where too many pieces have results is surveyed" {
  count = each(100, 200)
  program = numbered_program(List.filled_by(count, label => syllable(label, text("a"))))
  expect (checked_guide(program, "a") is :charted(_, _)) == (count == 100)
}

test "a variable with endless values is in the tables for as long as the steps lasted" {
  set_time_limit(120s)
  digit = either([sequence([text("a"), number(1)]), sequence([text("b"), number(2)])])
  shift = set("v", plus(times(get("v"), number(2)), digit))
  program = numbered_program([letters(2, shift), letters(30, shift)])
  expect checked_guide(program, "ab") is :charted(_, _)
  expect checked_guide(program, "ab".repeat(15)) is :surveyed(_)
  expect program.preparation() == :out_of_steps
}

test "at every limit, preparing has only finished if more steps would add nothing to the tables" {
  set_time_limit(120s)
  var book = Rulebook()
  book.variable("v", 0)
  flip = set("v", minus(number(1), get("v")))
  book.meter("flips", letters(2, sequence([either([text("a"), text("ab")]), flip])))
  whole = book.compile(Int.max_value()).charting_sieve().tables
  expect book.compile(0).charting_sieve().tables.first_ending == 0  // There are no moves.
  for limit in 0..100_000 {
    known = book.compile(limit).charting_sieve().tables
    expect known.preparation
      == if known.starts == whole.starts { Preparation.finished } else { Preparation.out_of_steps }
    if known.preparation is :finished { return }
  }

  panic("preparing should have finished")
}

test "the pieces that the tables have no room for, in patterns or in cells, are left out" {
  set_time_limit(120s)
  has_many_patterns = each(true, false)
  var pieces = List<Expr>(), spellings = List<Text>()
  for index in 1..=5000 {
    // Each set of letters needs a pattern of its own, and each text two cells for each byte.
    chars = "abcdefghijklm".char_list()
      .filter(char => (index >> (Int(char) - 'a')) & 1 == 1)
      .map(char => "{char}")
    spelling = if has_many_patterns { chars[0] } else { index.zero_pad(60) }
    pieces.push(
      syllable(0, if has_many_patterns { one_of(chars.join("")) } else { text(spelling) })
    )
    spellings.push(spelling)
  }

  program = numbered_program([sequence(pieces[..3000]), sequence(pieces)])
  expect checked_guide(program, spellings[..3000].join("")) is :charted(_, _)
  expect checked_guide(program, spellings.join("")) is :surveyed(_)
  expect program.preparation() == :outgrown
}

test "meters that are too tangled to merge are all run in full" {
  set_time_limit(120s)
  (a, b) = (syllable(1, text("a")), syllable(2, text("b")))
  program = numbered_program(List.filled_by(24, fixed => {
    sequence(List.filled_by(24, index => if index == fixed { a } else { either([a, b]) }))
  }))

  expect program.sieve is none and program.preparation() == :outgrown
  expect program.scan("b".repeat(22) + "ab", 10_000) is :fits([fit]) and fit.meter == "22"
}

test "planning counts the links that it tries and the meters that it lists, as well as its visits" {
  many_links = List.filled_by(300, index => syllable(0, text("b{index}")))
  many_meters = List.filled(300, syllable(0, text("a")))
  program = numbered_program(each(many_links, many_meters))
  expect program.planned("a", 100).search.guide is :unaided(_)
  expect program.planned("a", 1000).search.guide is :charted(_, _)
}

test "a survey pays for each meter at each link" {
  var book = Rulebook()
  for index in 0..300 { book.meter("{index}", letters(10, text("a"))) }
  (program, line) = (book.compile(0), "a".repeat(10))
  planned = program.planned(line, 100_000)
  expect planned.search.guide is :surveyed(_) and planned.steps >= 3000
}

test "a chart pays for the places that it explores, even those that no meter comes to" {
  set_time_limit(120s)
  [left, right] = [1, 2].map(digit => {
    sequence([text("a"), set("v", plus(times(get("v"), number(2)), number(digit)))])
  }) else panic("there are two")

  // Both pieces are common, so each letter doubles the places, though there's only one reading.
  var book = Rulebook()
  book.variable("v", 0)
  book.meter("never", sequence([text("x"), letters(7, left)]))
  book.meter("right", letters(7, right))
  (program, line) = (book.compile(5_000_000), "a".repeat(7))
  planned = program.planned(line, 100_000)
  expect planned.search.guide is :charted(_, _) and planned.steps >= 100
}

test "a plan is paid for even if it's given up, and leaves a quarter of the steps" {
  program = numbered_program(List.filled_by(each(1, 40), index => letters(30 + index, text("a"))))
  line = "a".repeat(30)
  for max_steps in 0..200 {
    Planned { search, steps } = program.planned(line, max_steps)
    expect steps >= min(max_steps / 2, 30)
    expect 4 * (max_steps - steps) >= max_steps
    if max_steps is 59 | 199 {
      expect (search.guide is :charted(_, _)) == (max_steps == 199)
    }
  }
}

// How a line of a random trial was planned, and the number of the meter for each of its fits.
data PlannedLine { line: Text, is_charted: Bool, is_surveyed: Bool, meters: List<Int> }

// A chart leaves few lines to the survey, so this also checks one of every line that can have one.
fn plans(program: Program, lines: [Text]) -> List<PlannedLine> {
  lines.filter_map(line => {
    search = unaided(program, line)
    answers = finish(search).answers catch :overflow(_) { return none }
    if Survey.of(program.linked, program.charting_sieve().network, search.line, 1_000_000).0
        is some(found) {
      expect finish(Search { ..search, guide: :surveyed(found) }).answers == answers
    }

    guide = program.planned(line).search.guide
    PlannedLine {
      line,
      is_charted: guide is :charted(_, _),
      is_surveyed: guide is :surveyed(_),
      meters: answers.fits.filter_map(fit => program.meter_names.find(fit.meter)),
    }
  })
}

// A sieve that gave up on every line would pass all the comparisons with the model.
test "the small random trials have plenty of lines of each plan, that fit and that don't" {
  set_time_limit(120s)
  var rng = random.new(1), lines = List<PlannedLine>()
  is_verse = each(false, true)
  for _ in 0..100 {
    trial = if is_verse { verse.random_trial(edit rng) } else { agreement.random_trial(edit rng) }
    lines += plans(trial.book().compile(), trial.lines)
  }

  for has_fit in [false, true] {
    alike = lines.filter(planned => planned.meters.is_empty() != has_fit)
    expect alike.count(planned => planned.is_charted) >= if is_verse { 200 } else { 70 }
    expect alike.count(planned => planned.is_surveyed) >= 30
  }
}

test "the random loops have plenty of lines of each plan, with passes that may read nothing" {
  set_time_limit(120s)
  var rng = random.new(1), lines = List<PlannedLine>()
  for _ in 0..100 {
    trial = loops.random_trial(edit rng)
    program = trial.book().compile()
    links = program.charting_sieve().network.links
    if links.any(link => link.empty_target != link.target) { lines += plans(program, trial.lines) }
  }

  for has_fit in [false, true] {
    alike = lines.filter(planned => planned.meters.is_empty() != has_fit)
    expect alike.count(planned => planned.is_charted) >= 30
    expect alike.count(planned => planned.is_surveyed) >= 5
  }
}

test "the wide random trials reach shared bits, long lines and wide letters in the tables" {
  set_time_limit(120s)
  var rng = random.new(1), lines = List<PlannedLine>()
  for _ in 0..60 {
    trial = wide.random_trial(edit rng)
    lines += plans(trial.book().compile(), trial.lines)
  }

  expect lines.count(planned => planned.is_surveyed) >= 30
  expect lines.count(planned => planned.is_charted and planned.meters.is_empty()) >= 70

  fitted = lines.filter(planned => planned.is_charted and not planned.meters.is_empty())
  expect fitted.count(planned => planned.line.size > 64) >= 15
  expect fitted.count(planned => planned.meters.any(meter => planned.meters.has(meter + 32))) >= 40
  for size in 1..=4 {
    expect fitted.count(planned => planned.line.chars.any(char => char.utf8_size() == size)) >= 60
  }
}

test "the random trials in mixed case have plenty of resized lines of each plan" {
  set_time_limit(120s)
  var rng = random.new(1), lines = List<PlannedLine>()
  for _ in 0..45 {
    for plain in trials_of_each_kind(edit rng) {
      trial = in_mixed_case(plain, edit rng)
      program = trial.book().compile(random_limit(edit rng))
      lines += plans(program, trial.lines)
        .filter(planned => program.search(planned.line).line.is_resized())
    }
  }

  for has_fit in [false, true] {
    alike = lines.filter(planned => planned.meters.is_empty() != has_fit)
    expect alike.count(planned => planned.is_charted) >= 40
    expect alike.count(planned => planned.is_surveyed) >= 40
  }
}

test "the random runs have plenty of lines that are squeezed, and plenty that can't be" {
  set_time_limit(120s)
  var rng = random.new(1), squeezed = 0, refused = 0
  for _ in 0..100 {
    trial = gaps.random_trial(edit rng)
    program = trial.book().compile()
    for line in trial.lines {
      if program.charting_sieve().tables.gaps.squeezes(line).is_empty() { continue }
      if program.planned(line).search.line.is_resized() { squeezed += 1 } else { refused += 1 }
    }
  }

  expect squeezed >= 150 and refused >= 50
}

test "a run is squeezed if a gap reads it, however the gap is written, and whatever others there are" {
  (space, dash) = (text(" "), text("—"))
  separator = each(one_of(" —"), call("separator"), either([space, dash]))
  var book = Rulebook()
  book.rule("dots", once(repeat(text("."))))
  book.rule("separator", either([dash, one_of(" ")]))
  book.rule("indent", once(repeat(space)))
  book.meter("meter", sequence([
    call("indent"),
    letters(2, sequence([text("a"), once(repeat(separator))])),
    call("dots"),
  ]))
  line = " ".repeat(9) + "a" + "— ".repeat(40) + "a" + ".".repeat(9)
  expect checked_guide(book.compile(), line) is :charted(found, _) and found.meters == [0]
}

test "a run that other rules read one by one is still charted, as it is" {
  var book = Rulebook()
  book.rule("gap", once(repeat(text("a"))))
  book.meter("meter", letters(9, text("a")))
  expect checked_guide(book.compile(), "a".repeat(9)) is :charted(_, _)
}

test "a resized line is charted, unless the tables count bytes" {
  var book = Rulebook()
  book.ignore_case()
  bound = each(-1, 0, 1)
  book.meter("meter", letters(2, sequence([unequal(position(), number(bound)), any_char()])))
  program = book.compile()
  expect checked_guide(program, "IK") is :charted(_, _)
  expect (checked_guide(program, "İK") is :charted(_, _)) == (bound < 1)
}

test "a reading that stops short isn't a fit, even by a chart that says that the line has ended" {
  program = numbered_program([letters(1, text("a"))])
  search = program.planned("a", 1000).search
  expect finish(search).answers.fits.size == 1
  expect finish(Search { ..search, line: Line.exact("ab") }).answers.fits.is_empty()
}

test "families are in the order of their earliest meters, and any other meter is one by itself" {
  var book = Rulebook()
  book.family("late", ["d", "c"])
  book.family("early", ["e", "a"])
  for name in ["a", "b", "c", "d", "e"] { book.meter(name, text(name)) }
  families = book.compile().families
  expect families.names.keys() == ["early", "b", "late"]
  expect families.of_meter == [0, 1, 2, 2, 0]
}

// Leaves out meters at random, and tries each line with every kind of plan.
fn compare_leaving_out(trial: Trial, edit rng: random.Rng) {
  program = trial.book().compile()
  is_tried = program.meter_names.map(_ => rng.below(2) == 0)
  for line in trial.lines {
    fits = finish(program.search(line)).answers.fits catch :overflow(_) { continue }
    expected =
      fits.filter(fit => program.meter_names.find(fit.meter) is some(meter) and is_tried[meter])
    search = Search { ..program.search(line), tried: Selection.of(is_tried) }
    expect finish(search).answers.fits == expected
    expect finish(Search { ..search, guide: :unaided([]) }).answers.fits == expected

    network = program.charting_sieve().network
    if Survey.of(program.linked, network, search.line, 1_000_000, search.tried).0 is some(found) {
      expect finish(Search { ..search, guide: :surveyed(found) }).answers.fits == expected
    }
  }
}

test "leaving meters out changes no other meter's fits, however the line is planned" (seed: u32) {
  set_time_limit(120s)
  var rng = random.new(seed)
  for trial in trials_of_each_kind(edit rng) { compare_leaving_out(trial, edit rng) }
}

test "a plan doesn't follow a meter that's left out, and takes few steps to pass over it" {
  set_time_limit(120s)
  vast = letters(40, either([text("a"), text("a")]))
  endless = sequence([letters(1, text("a")), equal(number(0), range(number(1), number(1 << 60)))])
  tried = Selection.only(List.filled_by(33, meter => meter == 0))
  line = "a".repeat(20)

  charted = numbered_program([letters(20, text("a"))] + List.filled(32, vast))
  by_chart = charted.planned(line, 1_000_000, tried)
  expect by_chart.search.guide is :charted(found, _) and found.meters == [0]
  expect by_chart.steps < 60

  // A range this long isn't in the tables.
  surveyed = numbered_program([letters(20, text("a"))] + List.filled(32, endless))
  by_survey = surveyed.planned(line, 1_000_000, tried)
  expect by_survey.search.guide is :surveyed(survey)
    and survey.farthest == [20] + List.filled(32, Size(0))
  expect by_survey.steps < 500
}

// The labels of the partial reading that the machine keeps, with this rule as the only meter.
fn kept_labels(rule: Expr, line: Str, goal: Size = 100) -> List<Int> {
  var book = Rulebook(), machine = Machine([]), steps_left = 1000
  book.rule("rule", rule)
  book.rule("end", syllable(9, position()))
  book.rule("nothing", position())
  book.meter("meter", call("rule"))
  linked = book.compile(0).linked
  machine.goal = goal
  machine.start(linked.meters[0])
  expect machine.run(linked.code, [], Line.exact(line), edit steps_left) == :exhausted
  machine.reading.boundaries.kept.map(boundary => boundary.label)
}

test "the machine keeps the first reading to end a syllable farthest, outside a lookahead" {
  (a, b) = (syllable(1, text("a")), syllable(2, text("b")))
  expect kept_labels(either([a, sequence([a, b]), syllable(3, text("ab"))]), "abx") == [1, 2]
  expect kept_labels(sequence([a, ahead(b), text("b")]), "abx") == [1]
}

test "an alternative that's sure to fail is still tried if it would end a syllable first" {
  end = syllable(9, position())
  doomed =
    sequence([each(end, call("end"), optional(end), sequence([call("nothing"), end])), text("x")])
  alternatives =
    each<List<Expr>>([doomed, text("b")], [text("b"), doomed], [text("y"), text("z"), doomed])
  expect kept_labels(sequence([text("a"), either(alternatives)]), "abc") == [9]
}

test "the machine tries no more once the partial reading has reached its goal" {
  expect kept_labels(letters(40, either([text("a"), text("a")])), "a".repeat(39), 39).size == 39
}

// A term whose readings often meet, inside and around every kind of expression.
fn random_tangle(edit rng: random.Rng, depth: Int) -> Term {
  if depth == 0 {
    return match rng.below(8) {
      0 => random_aside(edit rng)
      1 => :set("u", :either([:number(0), :number(1)]))
      2 => :binary(:equal, :get("u"), :number(1))
      3 => :either([:syllable(1, :position), :text("a")])
      else => :either([:syllable(1, :any_char), :syllable(2, :text("a")), :text("a")])
    }
  }

  [one, other] =
    List.filled_by(2, _ => random_tangle(edit rng, depth - 1)) else panic("there are two")
  match rng.below(16) {
    0 => :once(one)
    1 | 2 => :first(2 + rng.below(9), :sequence([one, other]))
    3 => :sequence([:ahead(one), other])
    4 => :sequence([:not_ahead(:sequence([one, :at_end])), other])
    5 => :if_else(one, other, one)
    6 => :binary(:less, one, other)
    7 => :repeat(one)
    8 | 9 => :either([one, other])
    else => :sequence([one, other])
  }
}

// Checks that watching changes no answer of a random meter, and counts the lines that it sped up.
fn compare_watching(edit rng: random.Rng) -> Int {
  rules = Map<Text, Term>.of_pairs([("tangle", random_tangle(edit rng, 3))])
  meter = Term.sequence([:call("tangle"), :optional(:call("tangle")), random_tangle(edit rng, 2)])
  meters = Map<Text, Term>.of_pairs([("meter", meter)])
  trial = Trial { rules, meters, lines: ["aaa", "aaaab", "aabaa", "aaaaaa"] }
  program = trial.book().compile(0)
  trial.lines.count(line => {
    var search = unaided(program, line)
    if rng.below(2) == 0 { search.machine.goal = line.size }
    plain = finish(with_patience(search, Int.max_value()), 100_000) catch _ { return false }
    watched = finish(with_patience(search, rng.below(3)))
    expect watched.answers == plain.answers
    watched.steps < plain.steps
  })
}

test "passing over dead ends changes no fit, farthest point or partial reading" (seed: u32) {
  set_time_limit(120s)
  var rng = random.new(seed)
  for _ in 0..5 { _ = compare_watching(edit rng) }
}

test "the random tangles have plenty of lines with dead ends to pass over" {
  set_time_limit(120s)
  var rng = random.new(1), helped = 0
  for _ in 0..400 { helped += compare_watching(edit rng) }
  expect helped >= 150
}

test "passing over an outline's dead ends changes no fit" (seed: u32) {
  set_time_limit(120s)
  var rng = random.new(seed)
  for trial in trials_of_each_kind(edit rng) {
    program = trial.book().compile()
    for line in trial.lines {
      search = program.search(line)
      plain = finish(with_patience(search, Int.max_value()), 1_000_000) catch _ { continue }
      expect finish(with_patience(search, rng.below(3))).answers == plain.answers
    }
  }
}

test "watching adds few steps if readings never meet, however deep the stack is" {
  set_time_limit(120s)
  digit = either([sequence([text("a"), number(0)]), sequence([text("a"), number(1)])])
  var book = Rulebook()
  book.variable("v", 0)
  book.rule("digits", letters(16, set("v", plus(times(get("v"), number(2)), digit))))
  book.rule("nested", either([sequence([text("b"), call("nested"), text("x")]), call("digits")]))
  book.meter("meter", sequence([call("nested"), text("x")]))
  program = book.compile(0)
  line = "b".repeat(each(0, 200, 10_000)) + "a".repeat(16)
  search = unaided(program, line)
  plain_steps = finish(with_patience(search, Int.max_value())).steps
  expect finish(with_patience(search, 0)).steps < plain_steps + plain_steps / 8
}

// Each fit is given as its family and its cost, and has its place in the list as its value.
fn line_fits(fits: [(Size, Int)]) -> LineFits {
  var line = LineFits {}
  for value, (family, cost) in fits {
    line.add(family, Fit { meter: "", syllables: [], value, variables: Map() }, cost)
  }

  line
}

test "the preferred fit is the first of the cheapest in its family" {
  line = line_fits([(0, 2), (1, -5), (0, -1), (0, 3), (0, -1)])
  expect line.by_family.map((family, best) => (family, best.fit.value, best.cost, best.fit_count))
    == [(0, 2, -1, 4), (1, 1, -5, 1)]
}

test "families are ranked by lines, then by total cost, and then by their order" {
  lines = [line_fits([(3, 9), (2, 1), (4, 0)]), line_fits([]), line_fits([(1, 1), (3, 9)])]
  expect tally(lines).map(score => (score.family, score.lines, score.total))
    == [(3, 2, 18), (4, 1, 0), (1, 1, 1), (2, 1, 1)]
}
