// Tries a program's meters against a line.

part of bahr

// A compiled Rulebook. It never changes, so any number of searches can use it at once.
pub type Program {
  linked: Linked,
  // This is none if the meters were too tangled to merge.
  sieve: Sieve?,
  shared_prefixes: List<SharedPrefix?>,
  meter_names: List<Text>,
  // Each fit starts with a copy of this, which saves hashing the names again.
  variables: Map<Text, Int>,
}

type Sieve { network: Network, tables: Tables }

// One reading of a whole line. `value` is the result that the meter's body yielded, and `variables`
// has the values that this reading left.
pub data Fit { meter: Text, syllables: List<Syllable>, value: Int, variables: Map<Text, Int> }

// How far into the line any reading got, and which meters got that far.
pub data Reach { position: Size, meters: List<Text> }

// The rules may be what's lacking, so this speaks of them, and passes no judgment on the verse.
Reach is Shown {
  fn text(self) -> Text {
    "these rules found no complete reading; the farthest they reached was byte {@position}"
  }
}

pub type Scansion = fits(List<Fit>) | no_fit(Reach)

// The search stopped early, in the meter that's named. It says nothing about whether the line fits.
pub type SearchError = out_of_steps(Text) | overflow(Text)

SearchError is Shown {
  fn text(self) -> Text {
    match self {
      :out_of_steps(meter) => "the search used up max_steps while it was trying \"{meter}\""
      :overflow(meter) => "a number grew too large while the search was trying \"{meter}\""
    }
  }
}

// Returns every fit of every meter, in order, or else the farthest point that was reached. Whatever
// the rules do, it stops within `max_steps`, and a step's time and memory are bounded on average.
pub fn Program.scan(self, line: Str, max_steps: Int) -> Scansion fails SearchError {
  claim if succeeds and result is :fits(fits) {
    fits.size > 0 and every fit in fits { syllables.is_end_to_end(fit.syllables, line.size) }
  }

  var search = @search(line), fits = List<Fit>(), steps_left = max_steps
  while search.advance(edit steps_left) is some(fit) { fits.push(fit) }
  if fits.is_empty() { :no_fit(search.reach()) } else { :fits(fits) }
}

// A search of one line, which is suspended between one fit and the next.
pub type Search {
  program: read Program,
  line: Str,
  machine: Machine,
  guide: Guide = :unplanned,
  // One for each meter that has finished. The meter that's being tried is the one after them.
  attempts: List<Attempt> = [],
}

// What was learned about the line before any meter was tried.
type Guide = unplanned | surveyed(Survey) | unaided

// A plan covers every reading, so on a line that has a vast number it would hold up the first fit.
// It's given up after this many steps for each instruction of the program, which changes no answer.
const planning_steps_per_op = 64

// How far a meter got into the line, and into its own code.
type Attempt { farthest: Size, instructions: Size }

pub fn Program.search(self, line: Str) -> Search {
  Search { program: self, line, machine: Machine(@linked.initial_values) }
}

// Returns the next fit, or none when there are no more. If this call runs out of steps, nothing is
// lost, and another one carries on from the same place.
pub fn Search.next(edit self, max_steps: Int) -> Fit? fails SearchError {
  claim if succeeds and result is some(fit) { syllables.is_end_to_end(fit.syllables, @line.size) }

  var steps_left = max_steps
  @advance(edit steps_left)
}

// The farthest point that was reached by the meters that have been tried to their end. That's all
// of them once `next` has returned none.
pub fn Search.reach(self) -> Reach {
  position = @attempts.max_by(attempt => attempt.farthest)?.farthest else 0
  var meters = List<Text>()
  for meter, attempt in @attempts {
    if attempt.farthest == position { meters.push(@program.meter_names[meter]) }
  }

  Reach { position, meters }
}

fn Search.advance(edit self, edit steps_left: Int) -> Fit? fails SearchError {
  if @guide is :unplanned {
    @guide = @program.plan(@line, steps_left)
    @start_meter()
  }

  while @program.meter_names.get(@attempts.size) is some(meter) {
    match @machine.run(@program.linked.code, @line, edit steps_left) {
      :suspended => if @fit(meter) is some(fit) {
        // A fit is paid for by its size, so that the steps limit the memory that fits can take.
        steps_left -= fit.syllables.size + fit.variables.size
        return fit
      }
      :exhausted => {
        instructions = @machine.code_end - @program.linked.meters[@attempts.size]
        @attempts.push(Attempt { farthest: @machine.farthest, instructions })
        @start_meter()
      }
      :out_of_steps => fail :out_of_steps(meter)
      :overflow => fail :overflow(meter)
    }
  }

  none
}

// Planning has `max_steps` of its own, so a plan that's given up takes none from the search.
fn Program.plan(self, line: Str, max_steps: Int) -> Guide {
  sieve = @sieve else return :unaided
  steps = max_steps.clamp(0, planning_steps_per_op * @linked.code.ops.size)
  :surveyed(Survey.of(@linked, sieve.network, line, steps) else return :unaided)
}

// Starts the next meter whose outcome isn't known already.
fn Search.start_meter(edit self) {
  while @program.linked.meters.get(@attempts.size) is some(entry) {
    attempt = @known_attempt(@attempts.size) else return @machine.start(entry)
    @attempts.push(attempt)
  }
}

fn Search.known_attempt(self, meter: Size) -> Attempt? {
  if @guide is :surveyed(found) {
    if found.may_fit[meter] { return none }
    return Attempt { farthest: found.farthest[meter], instructions: 0 }
  }

  // A meter would fail just as an earlier one did, if that ran only code that the two share. An
  // attempt that had a fit never qualifies, since it ran the instructions after its body.
  prefix = try @program.shared_prefixes[meter]
  earlier = @attempts[prefix.meter]
  if earlier.instructions <= prefix.size { earlier } else { none }
}

// The reading that the machine has stopped at. A result that marked no syllables isn't one.
fn Search.fit(self, meter: Str) -> Fit? {
  divided = try @machine.boundaries.divide(@line.size)
  var variables = @program.variables
  for index, value in @machine.variables.values { variables.value_at(index) = value }
  Fit { meter, syllables: divided, value: @machine.value, variables }
}
