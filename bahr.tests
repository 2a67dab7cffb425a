// Helpers for the tests that look inside a Program or a Search. Those tests are beside the parts
// that they're about, such as planning.tests, and those of the public calls are in tests/.

import ./vm/dead_ends { DeadEnds }

// The meters are named by their positions, and may use the variable "v".
fn numbered_program(meters: [Expr]) -> Program {
  var book = Rulebook()
  book.variable("v", 0)
  for index, meter in meters { book.meter("{index}", meter) }
  book.compile()
}

pub fn letters(count: Size, body: Expr) -> Expr { sequence(List.filled(count, syllable(0, body))) }

// A search that's ready to start, and the steps that its plan took.
data Planned { search: Search, steps: Int }

fn Program.planned(
  self,
  line: Str,
  max_steps: Int = Int.max_value(),
  tried: Selection = :all,
) -> Planned {
  var search = Search { ..@search(line), tried }, steps_left = max_steps
  search.plan(edit steps_left)
  Planned { search, steps: max_steps - steps_left }
}

// A search that runs every meter in full. With a goal, it keeps its partial reading too.
pub fn unaided(program: Program, line: Str, has_goal: Bool = false) -> Search {
  var search = Search { ..program.search(line), guide: :unaided([]) }
  if has_goal { search.machine.goal = line.size }
  search
}

// All that a search gives. It has no reach if it leaves meters out, and no partial reading unless
// it has a goal.
pub data Answers { fits: List<Fit>, reach: Reach?, partial: PartialReading? }

pub data Finished { answers: Answers, steps: Int }

pub fn finish(take search: Search, max_steps: Int = Int.max_value()) -> Finished fails SearchError {
  var fits = List<Fit>(), steps_left = max_steps
  while search.advance(edit steps_left) is some(fit) { fits.push(fit) }
  reach: Reach? = if search.tried is :all { search.reach() } else { none }
  Finished {
    answers: Answers { fits, reach, partial: search.partial },
    steps: max_steps - steps_left,
  }
}

// The search watches states after this many setbacks.
pub fn with_patience(take search: Search, patience: Int) -> Search {
  search.machine.dead_ends = DeadEnds(patience)
  search
}

// Returns the guide that was planned, having checked it against running every meter in full.
fn checked_guide(program: Program, line: Str) -> Guide {
  search = program.planned(line).search
  expect finish(search).answers == finish(unaided(program, line)).answers
  search.guide
}
