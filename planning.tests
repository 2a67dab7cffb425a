// Which plan a line gets, what that costs, and that it changes no answer.

import random

import ./bench/archive/corpus { Corpus }
import ./bench/archive/site
import ./demo/urdu
import ./tests/agreement
import ./tests/gaps
import ./tests/loops
import ./tests/mixed_case { in_mixed_case, random_limit }
import ./tests/trial_kinds { trials_of_each_kind }
import ./tests/trials { Trial }
import ./tests/verse
import ./tests/wide

test "real lines are charted, or else surveyed, and get the plain machine's answers" {
  program = urdu.program()
  var book = urdu.reading_rules()
  for (name, pattern) in urdu.meters { book.meter(name, urdu.meter(pattern)) }
  unprepared = book.compile(0)
  for line in [
    "dil-e nādāñ tujhe huā kyā hai?",
    " āḳhir is dard kī davā kyā hai",
    "hazāroñ ḳhvāhisheñ aisī, ki har ḳhvāhish pe dam nikle",
    "naqsh faryādī hai kis kī shoḳhi-e tahrīr kā",
    "dil-e nādāñ tujhe ye kyā sūjhī hai",
    "دل ناداں تجھے ہوا کیا ہے",
    "",
  ] {
    expect checked_guide(program, line) is :charted(_, _)
    expect checked_guide(program, " ".repeat(20) + line) is :charted(_, _)
    expect checked_guide(unprepared, line) is :surveyed(_)
  }
}

test "an archive's lines are charted, and get the plain machine's answers" {
  set_time_limit(120s)
  var rng = random.new(2)
  source = Corpus(edit rng, 30, 70)
  program = site.rulebook(source).compile()
  for _ in 0..100 {
    expect checked_guide(program, source.random_line(edit rng)) is :charted(_, _)
  }
}

test "a chart grows to hold a long line, or many readings" {
  long = numbered_program([letters(700, one_of("aā"))])
  expect checked_guide(long, "aā".repeat(each(349, 350))) is :charted(_, _)

  ambiguous = numbered_program([letters(7, either([text("a"), text("aa")]))])
  expect checked_guide(ambiguous, "a".repeat(10)) is :charted(_, _)
}

test "a line with too many readings for a chart is surveyed" {
  set_time_limit(120s)

  // With the longer second meter there are steps to spare, and it's the visits that run out.
  program = numbered_program([
    letters(16, either([text("a"), text("aa")])),
    letters(each(1, 10_000), text("b")),
  ])
  expect checked_guide(program, "a".repeat(each(31, 33))) is :surveyed(_)
}

test "a place where too many pieces have results is surveyed" {
  count = each(100, 200)
  program = numbered_program(List.filled_by(count, label => syllable(label, text("a"))))
  expect (checked_guide(program, "a") is :charted(_, _)) == (count == 100)
}

test "planning counts the links that it tries and the meters that it lists, as well as its visits" {
  many_links = List.filled_by(300, index => syllable(0, text("b{index}")))
  many_meters = List.filled(300, syllable(0, text("a")))
  program = numbered_program(each(many_links, many_meters))
  expect program.planned("a", 100).search.guide is :unaided(_)
  expect program.planned("a", 1000).search.guide is :charted(_, _)
}

test "a survey pays for each meter at each link" {
  var book = Rulebook()
  for index in 0..300 { book.meter("{index}", letters(10, text("a"))) }
  (program, line) = (book.compile(0), "a".repeat(10))
  planned = program.planned(line, 100_000)
  expect planned.search.guide is :surveyed(_) and planned.steps >= 3000
}

test "a chart pays for the places that it explores, even those that no meter comes to" {
  set_time_limit(120s)
  [left, right] = [1, 2].map(digit => {
    sequence([text("a"), set("v", plus(times(get("v"), number(2)), number(digit)))])
  }) else panic("there are two")

  // Both pieces are common, so each letter doubles the places, though there's only one reading.
  var book = Rulebook()
  book.variable("v", 0)
  book.meter("never", sequence([text("x"), letters(7, left)]))
  book.meter("right", letters(7, right))
  (program, line) = (book.compile(5_000_000), "a".repeat(7))
  planned = program.planned(line, 100_000)
  expect planned.search.guide is :charted(_, _) and planned.steps >= 100
}

test "a plan is paid for even if it's given up, and leaves a quarter of the steps" {
  program = numbered_program(List.filled_by(each(1, 40), index => letters(30 + index, text("a"))))
  line = "a".repeat(30)
  for max_steps in 0..200 {
    Planned { search, steps } = program.planned(line, max_steps)
    expect steps >= min(max_steps / 2, 30)
    expect 4 * (max_steps - steps) >= max_steps
    if max_steps is 59 | 199 {
      expect (search.guide is :charted(_, _)) == (max_steps == 199)
    }
  }
}

// How a line of a random trial was planned, and the number of the meter for each of its fits.
data PlannedLine { line: Text, is_charted: Bool, is_surveyed: Bool, meters: List<Int> }

// A chart leaves few lines to the survey, so this also checks one of every line that can have one.
fn plans(program: Program, lines: [Text]) -> List<PlannedLine> {
  lines.filter_map(line => {
    search = unaided(program, line)
    answers = finish(search).answers catch :overflow(_) { return none }
    if Survey.of(program.linked, program.charting_sieve().network, search.line, 1_000_000).0
        is some(found) {
      expect finish(Search { ..search, guide: :surveyed(found) }).answers == answers
    }

    guide = program.planned(line).search.guide
    PlannedLine {
      line,
      is_charted: guide is :charted(_, _),
      is_surveyed: guide is :surveyed(_),
      meters: answers.fits.filter_map(fit => program.meter_names.find(fit.meter)),
    }
  })
}

// A sieve that gave up on every line would pass all the comparisons with the model.
test "the small random trials have plenty of lines of each plan, that fit and that don't" {
  set_time_limit(120s)
  var rng = random.new(1), lines = List<PlannedLine>()
  is_verse = each(false, true)
  for _ in 0..100 {
    trial = if is_verse { verse.random_trial(edit rng) } else { agreement.random_trial(edit rng) }
    lines += plans(trial.book().compile(), trial.lines)
  }

  for has_fit in [false, true] {
    alike = lines.filter(planned => planned.meters.is_empty() != has_fit)
    expect alike.count(planned => planned.is_charted) >= if is_verse { 200 } else { 70 }
    expect alike.count(planned => planned.is_surveyed) >= 30
  }
}

test "the random loops have plenty of lines of each plan, with passes that may read nothing" {
  set_time_limit(120s)
  var rng = random.new(1), lines = List<PlannedLine>()
  for _ in 0..100 {
    trial = loops.random_trial(edit rng)
    program = trial.book().compile()
    links = program.charting_sieve().network.links
    if links.any(link => link.empty_target != link.target) { lines += plans(program, trial.lines) }
  }

  for has_fit in [false, true] {
    alike = lines.filter(planned => planned.meters.is_empty() != has_fit)
    expect alike.count(planned => planned.is_charted) >= 30
    expect alike.count(planned => planned.is_surveyed) >= 5
  }
}

test "the wide random trials reach shared bits, long lines and wide letters in the tables" {
  set_time_limit(120s)
  var rng = random.new(1), lines = List<PlannedLine>()
  for _ in 0..60 {
    trial = wide.random_trial(edit rng)
    lines += plans(trial.book().compile(), trial.lines)
  }

  expect lines.count(planned => planned.is_surveyed) >= 30
  expect lines.count(planned => planned.is_charted and planned.meters.is_empty()) >= 70

  fitted = lines.filter(planned => planned.is_charted and not planned.meters.is_empty())
  expect fitted.count(planned => planned.line.size > 64) >= 15
  expect fitted.count(planned => planned.meters.any(meter => planned.meters.has(meter + 32))) >= 40
  for size in 1..=4 {
    expect fitted.count(planned => planned.line.chars.any(char => char.utf8_size() == size)) >= 60
  }
}

test "the random trials in mixed case have plenty of resized lines of each plan" {
  set_time_limit(120s)
  var rng = random.new(1), lines = List<PlannedLine>()
  for _ in 0..45 {
    for plain in trials_of_each_kind(edit rng) {
      trial = in_mixed_case(plain, edit rng)
      program = trial.book().compile(random_limit(edit rng))
      lines += plans(program, trial.lines)
        .filter(planned => program.search(planned.line).line.has_offsets())
    }
  }

  for has_fit in [false, true] {
    alike = lines.filter(planned => planned.meters.is_empty() != has_fit)
    expect alike.count(planned => planned.is_charted) >= 40
    expect alike.count(planned => planned.is_surveyed) >= 40
  }
}

test "the random runs have plenty of lines that are squeezed, and plenty that can't be" {
  set_time_limit(120s)
  var rng = random.new(1), squeezed = 0, refused = 0
  for _ in 0..100 {
    trial = gaps.random_trial(edit rng)
    program = trial.book().compile()
    for line in trial.lines {
      if program.charting_sieve().tables.gaps.squeezes(line).is_empty() { continue }
      if program.planned(line).search.line.has_offsets() { squeezed += 1 } else { refused += 1 }
    }
  }

  expect squeezed >= 150 and refused >= 50
}

test "a run is squeezed if a gap reads it, however the gap is written, and whatever others there are" {
  (space, dash) = (text(" "), text("—"))
  separator = each(one_of(" —"), call("separator"), either([space, dash]))
  var book = Rulebook()
  book.rule("dots", once(repeat(text("."))))
  book.rule("separator", either([dash, one_of(" ")]))
  book.rule("indent", once(repeat(space)))
  book.meter("meter", sequence([
    call("indent"),
    letters(2, sequence([text("a"), once(repeat(separator))])),
    call("dots"),
  ]))
  line = " ".repeat(9) + "a" + "— ".repeat(40) + "a" + ".".repeat(9)
  expect checked_guide(book.compile(), line) is :charted(found, _) and found.meters == [0]
}

test "a run that other rules read one by one is still charted, as it is" {
  var book = Rulebook()
  book.rule("gap", once(repeat(text("a"))))
  book.meter("meter", letters(9, text("a")))
  expect checked_guide(book.compile(), "a".repeat(9)) is :charted(_, _)
}

test "a resized line is charted, unless the tables count bytes" {
  var book = Rulebook()
  book.ignore_case()
  bound = each(-1, 0, 1)
  book.meter("meter", letters(2, sequence([unequal(position(), number(bound)), any_char()])))
  program = book.compile()
  expect checked_guide(program, "IK") is :charted(_, _)
  expect (checked_guide(program, "İK") is :charted(_, _)) == (bound < 1)
}

test "a reading that stops short isn't a fit, even by a chart that says that the line has ended" {
  program = numbered_program([letters(1, text("a"))])
  search = program.planned("a", 1000).search
  expect finish(search).answers.fits.size == 1
  expect finish(Search { ..search, line: Line.exact("ab") }).answers.fits.is_empty()
}

// Leaves out meters at random, and tries each line with every kind of plan.
fn compare_leaving_out(trial: Trial, edit rng: random.Rng) {
  program = trial.book().compile()
  is_tried = program.meter_names.map(_ => rng.below(2) == 0)
  for line in trial.lines {
    fits = finish(program.search(line)).answers.fits catch :overflow(_) { continue }
    expected =
      fits.filter(fit => program.meter_names.find(fit.meter) is some(meter) and is_tried[meter])
    search = Search { ..program.search(line), tried: Selection.of(is_tried) }
    expect finish(search).answers.fits == expected
    expect finish(Search { ..search, guide: :unaided([]) }).answers.fits == expected

    network = program.charting_sieve().network
    if Survey.of(program.linked, network, search.line, 1_000_000, search.tried).0 is some(found) {
      expect finish(Search { ..search, guide: :surveyed(found) }).answers.fits == expected
    }
  }
}

test "leaving meters out changes no other meter's fits, however the line is planned" (seed: u32) {
  set_time_limit(120s)
  var rng = random.new(seed)
  for trial in trials_of_each_kind(edit rng) { compare_leaving_out(trial, edit rng) }
}

test "a plan doesn't follow a meter that's left out, and takes few steps to pass over it" {
  set_time_limit(120s)
  vast = letters(40, either([text("a"), text("a")]))
  endless = sequence([letters(1, text("a")), equal(number(0), range(number(1), number(1 << 60)))])
  tried = Selection.only(List.filled_by(33, meter => meter == 0))
  line = "a".repeat(20)

  charted = numbered_program([letters(20, text("a"))] + List.filled(32, vast))
  by_chart = charted.planned(line, 1_000_000, tried)
  expect by_chart.search.guide is :charted(found, _) and found.meters == [0]
  expect by_chart.steps < 60

  // A range this long isn't in the tables.
  surveyed = numbered_program([letters(20, text("a"))] + List.filled(32, endless))
  by_survey = surveyed.planned(line, 1_000_000, tried)
  expect by_survey.search.guide is :surveyed(survey)
    and survey.farthest == [20] + List.filled(32, Size(0))
  expect by_survey.steps < 500
}
