import random

import ./bench/archive/corpus { Corpus }
import ./bench/archive/site
import ./demo/urdu

// Each result of the common pieces at the start of a line, as its spelling and its labels.
fn first_moves(program: Program, line: Str) -> List<(Text, List<Int>)>? {
  known = (program.sieve else panic("the meters should merge")).tables
  leaf = known.leaf(tables.common_group, 0, line, 0)
  if leaf == 0 { return none }

  known.outcomes[leaf].hops.of(known.hops).map(hop => {
    (copy line[..hop.length], known.moves[hop.move].effects.marks.map(mark => mark.label))
  })
}

test "the demo's syllables are in the tables, unless the gap after one is very long" {
  program = urdu.program()
  expect first_moves(program, "dil-e nādāñ") is some([("di", [1]), ("dil-", [2])])
  expect first_moves(program, "kyā, hai") is some([("kyā, ", [1]), ("kyā, ", [2])])
  expect first_moves(program, "xyz") is some([])
  expect first_moves(program, "kyā{" ".repeat(20)}hai") is none
}

fn all_answers(program: Program, line: Str, take guide: Guide) -> (List<Fit>, Reach) {
  var search = program.search(line), fits = List<Fit>()
  search.guide = guide
  search.start_meter()
  while search.next(Int.max_value()) is some(fit) { fits.push(fit) }
  (fits, search.reach())
}

// Returns the guide that was planned, having checked it against running every meter in full.
fn checked_guide(program: Program, line: Str) -> Guide {
  guide = program.plan(line, Int.max_value())
  expect all_answers(program, line, guide) == all_answers(program, line, :unaided([]))
  guide
}

test "real lines are charted, or else surveyed, and get the plain machine's answers" {
  program = urdu.program()
  for line in [
    "dil-e nādāñ tujhe huā kyā hai?",
    " āḳhir is dard kī davā kyā hai",
    "hazāroñ ḳhvāhisheñ aisī, ki har ḳhvāhish pe dam nikle",
    "naqsh faryādī hai kis kī shoḳhi-e tahrīr kā",
    "dil-e nādāñ tujhe ye kyā sūjhī hai",
    "دل ناداں تجھے ہوا کیا ہے",
    "",
  ] {
    expect checked_guide(program, line) is :charted(_, _)
    expect checked_guide(program, " ".repeat(20) + line) is :surveyed(_)
  }
}

test "an archive's lines are charted, and get the plain machine's answers" {
  set_time_limit(120s)
  var rng = random.new(2)
  source = Corpus(edit rng, 30, 70)
  program = site.rulebook(source).compile()
  for _ in 0..100 {
    expect checked_guide(program, source.random_line(edit rng)) is :charted(_, _)
  }
}
