// Tries a program's meters against a line.

part of bahr

// A compiled Rulebook. It never changes, so any number of searches can use it at once.
pub type Program {
  linked: Linked,
  ignores_case: Bool,
  // This is none if the meters were too tangled to merge.
  sieve: Sieve?,
  shared_prefixes: List<SharedPrefix?>,
  meter_names: List<Text>,
  families: Families,
  // Each fit starts with a copy of this, which saves hashing the names again.
  variables: Map<Text, Int>,
  variable_names_size: Size,
}

// One reading of a whole line. `value` is the result that the meter's body yielded, and `variables`
// has the values that this reading left.
pub data Fit { meter: Text, syllables: List<Syllable>, value: Int, variables: Map<Text, Int> }

// How far into the line any reading got, and which meters got that far. `nothing_fits` is false if
// the search has had a fit, hasn't finished, or has given up a meter. Those that it gave up are
// listed in order, and don't count toward the rest.
pub data Reach {
  position: Size,
  meters: List<Text>,
  nothing_fits: Bool = true,
  given_up: List<Text> = [],
}

// The rules may be what's lacking, so this speaks of them, and passes no judgment on the verse.
Reach is Shown {
  fn text(self) -> Text {
    if @nothing_fits {
      return "these rules found no complete reading; the farthest they reached was byte {@position}"
    }

    tried = "the meters that were tried in full reached byte {@position}"
    names = @given_up.map(meter => "\"{meter}\"").join(", ")
    if @given_up.is_empty() { tried } else { "{tried}; the search gave up {names}" }
  }
}

pub type Scansion = fits(List<Fit>) | no_fit(Reach)

// The search stopped early, in the meter that's named. It says nothing about whether the line fits.
pub type SearchError = out_of_steps(Text) | overflow(Text)

SearchError is Shown {
  fn text(self) -> Text {
    match self {
      :out_of_steps(meter) => "the search used up max_steps while it was trying \"{meter}\""
      :overflow(meter) => "a number grew too large while the search was trying \"{meter}\""
    }
  }
}

// Returns every fit of every meter, in order, or else the farthest point that was reached. Whatever
// the rules do, it stops within `max_steps`, planning included, though its last instruction or fit
// may overdraw them. A step's time and memory are bounded on average.
pub fn Program.scan(self, line: Str, max_steps: Int) -> Scansion fails SearchError {
  claim if succeeds and result is :fits(fits) {
    fits.size > 0 and every fit in fits { syllables.is_end_to_end(fit.syllables, line.size) }
  }

  // A search that was cut short is never passed off as a whole one.
  claim if succeeds {
    Search.advance never failed and last Search.advance returned none
  }

  claim if succeeds and result is :no_fit(reach) { reach.nothing_fits }
  claim if succeeds and result is :fits(fits) { fits.size == Search.advance.calls.size - 1 }

  // Whatever the rules do, it ends, and what it returns has been paid for.
  claim terminates
  claim if succeeds and result is :fits(fits) {
    fits.sum(steps_for) <= max_steps + steps_for(fits[fits.size - 1]) - 1
  }

  var search = @search(line), fits = List<Fit>(), steps_left = max_steps
  while search.advance(edit steps_left) is some(fit) {
    decreases max(steps_left, 0)
    invariant fits.sum(steps_for) + steps_left <= max_steps
    invariant if fits.is_empty() { not search.has_fitted }
    invariant search.line.typed == line

    fits.push(fit)
  }

  if fits.is_empty() { :no_fit(search.reach()) } else { :fits(fits) }
}

// The least that a fit costs. The last one may be found with only one step left.
spec fn steps_for(fit: Fit) -> Int { 1 + fit.syllables.size + fit.variables.size }

// A search of one line, which is suspended between one fit and the next.
pub type Search {
  program: read Program,
  // Its plan may squeeze this.
  line: Line,
  machine: Machine,
  purpose: Purpose = :fits,
  tried: Selection = :all,
  guide: Guide = :unplanned,
  // The meter that's being tried. All of those before it have finished, or were given up.
  meter: Size = 0,
  state: MeterState = :unstarted,
  given_up: Set<Size> = Set(),
  has_fitted: Bool = false,
  // The best of the finished meters' partial readings, if the machine has a goal.
  partial: PartialReading? = none,
}
  claim if @partial is some(reading) { reading.is_unbroken() }

// The last two are how the latest `next` failed.
type MeterState = unstarted | started | out_of_steps | overflowed

pub inline fn Program.search(self, line: Str) -> Search {
  // If case is ignored, a letter and its small form are read alike. If not, nothing is changed.
  claim result.line.typed == line
  claim if @ignores_case {
    result.line.text() == unicode.lower_simple(line).bytes
  } else {
    result.line.text() == line.bytes and not result.line.has_offsets()
  }

  Search {
    program: self,
    line: if @ignores_case { Line.ignoring_case(line) } else { Line.exact(line) },
    machine: Machine(@linked.initial_values),
  }
}

// Returns the next fit, or none when there are no more. If this call runs out of steps, nothing is
// lost, and another one carries on from the same place.
pub fn Search.next(edit self, max_steps: Int) -> Fit? fails SearchError {
  claim if succeeds and result is some(fit) {
    syllables.is_end_to_end(fit.syllables, @line.typed.size)
  }

  claim if succeeds and result is not none { @machine.reading.position == @line.text().size }
  claim if succeeds and result is none { @is_finished() }
  claim if succeeds { Search.advance never failed }
  claim terminates

  // So `reach` never says that nothing fits after a call that failed, or after a fit.
  claim if fails { not @is_finished() }
  claim @has_fitted == (old @has_fitted or (succeeds and result is not none))

  // Only the site gives up a meter, and it can do that after any failure.
  claim @has_failed() == fails and identical(@given_up, old @given_up)

  var steps_left = max_steps
  @advance(edit steps_left)
}

// If the latest `next` failed, this gives up the meter that it named, and the following one goes on
// with the later meters. At any other time it does nothing.
pub fn Search.give_up(edit self) {
  claim if (old self).has_failed() {
    @given_up.has(old @meter) and @meter == old @meter + 1 and @state is :unstarted
  } else {
    @meter == old @meter and @state == old @state and identical(@given_up, old @given_up)
  }

  claim every meter: Size {
    meter == old @meter or @given_up.has(meter) == (old @given_up).has(meter)
  }

  if @state is :unstarted | :started { return }

  @given_up.add(@meter)
  @leave_meter(unfinished_attempt)
  @state = :unstarted
}

spec fn Search.has_failed(self) -> Bool { @state is :out_of_steps | :overflowed }

// The farthest point that was reached by the meters that have been tried to their end. Once `next`
// has returned none, that's all but those that were given up.
pub fn Search.reach(self) -> Reach {
  claim result.nothing_fits == (@is_finished() and not @has_fitted and @given_up.is_empty())
  claim result.given_up.size == @given_up.size
  claim terminates

  (position, meters) = @farthest()
  Reach {
    position: @line.offset(position),
    meters: meters.map(meter => @program.meter_names[meter]),
    nothing_fits: @meter >= @program.meter_names.size and not @has_fitted and @given_up.is_empty(),
    given_up: @given_up.map(meter => @program.meter_names[meter]),
  }
}

// No meter is left to try.
spec fn Search.is_finished(self) -> Bool { @meter >= @program.meter_names.size }

fn Search.advance(edit self, edit steps_left: Int) -> Fit? fails SearchError {
  // A meter is only left once it has no alternative to resume, and a run that's cut short fails.
  claim before Search.finish_meter(search) {
    last Search.run_meter returned :exhausted and search.machine.reading.choices.is_empty()
  }

  claim never uses Search.leave_meter except [Search.finish_meter]
  claim if Search.finish_meter never called and old @state is not :unstarted {
    @meter == old @meter
  }

  claim fails == (@state is :overflowed or Search.run_meter returned :out_of_steps)
  claim (@state is :overflowed)
    == (old @state is :overflowed or Search.run_meter returned :overflow)
  claim @has_failed() == fails and @line.typed == old @line.typed
  claim @is_finished() == (succeeds and result is none)
  claim @has_fitted == (old @has_fitted or (succeeds and result is not none))
  claim if succeeds and result is some(fit) {
    old steps_left > 0 and steps_left + steps_for(fit) <= old steps_left
  }

  // The plan and the meters draw on the same steps.
  claim before Search.plan(_, steps) { steps == old steps_left }
  claim before Search.run_meter(_, steps) {
    every Search.plan(_, after_plan) returned _ { steps <= after_plan }
  }

  if @state is :overflowed { fail :overflow(@program.meter_names[@meter]) }
  if @guide is :unplanned { @plan(edit steps_left) }
  if @state is :unstarted { @start_meter() }
  @state = :started

  while @program.meter_names.get(@meter) is some(meter) {
    decreases max(steps_left, 0)
    invariant steps_left <= old steps_left

    match @run_meter(edit steps_left) {
      :suspended => if @fit(meter) is some(fit) {
        // A fit is paid for by its size, so that the steps limit the memory that fits can take.
        steps_left -= fit.syllables.size
          + fit.variables.size
          + (meter.size + @program.variable_names_size) / machine.bytes_per_step
        @has_fitted = true
        return fit
      }
      :exhausted => {
        @finish_meter()
        @start_meter()
      }
      :out_of_steps => {
        @state = :out_of_steps
        fail :out_of_steps(meter)
      }
      :overflow => {
        @state = :overflowed
        fail :overflow(meter)
      }
    }
  }

  none
}

// The reading that the machine has stopped at. A result that marked no syllables isn't a fit, and
// nor is one that stopped short, whatever the tables said of the line's end.
fn Search.fit(self, meter: Str) -> Fit? {
  spec reading = @machine.reading

  claim (result is not none)
    == (reading.position == @line.text().size
      and (reading.boundaries.count() > 0 or @line.text().is_empty()))
  claim if result is some(fit) { syllables.is_end_to_end(fit.syllables, @line.typed.size) }

  if @machine.reading.position != @line.text().size { return none }

  divided = try @machine.reading.divide()
  var variables = @program.variables
  for index, value in @machine.reading.variables.values { variables.value_at(index) = value }
  Fit { meter, syllables: @line.as_typed(divided), value: @machine.value, variables }
}
