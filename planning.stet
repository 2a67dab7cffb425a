// Decides which meters a search has to run, and keeps track of how far the others would have got.

part of bahr

type Sieve { network: Network, tables: Tables }

// A poem searches a line for its fits, and a line that it has missed for its partial reading.
type Purpose = fits | partial_reading

// Each of these gives the same answers. They're in order from the fastest.
type Guide =
  | unplanned
  // The outlines of the chart's meters are run. The number is how many of those have finished.
  | charted(Chart, Size)
  // The meters that may fit are run in full.
  | surveyed(Survey)
  // Every meter is run, unless it's left out or begins like one that failed. Each that has been
  // left is listed.
  | unaided(List<Attempt>)

// How far a meter got into the line, and into its own code.
type Attempt { farthest: Size, instructions: Size }

// A meter that was given up or left out might have gone on to any of its code, so it rules out no
// other.
const unfinished_attempt = Attempt { farthest: 0, instructions: Size.largest() }

// A plan covers every reading, so on a line that has a vast number it would hold up the first fit.
// It's given up after this many steps for each instruction of the program.
const chart_steps_per_op = 8
const survey_steps_per_op = 64

// A loop that counts can come to each position with about as many counts as the line has bytes,
// however small the program is. So a survey also gets its steps for each of those places, in a line
// of up to this size.
const longest_verse = 256

// Every search is planned here, once, before it starts a meter. It takes the first of these plans
// that works out, and pays for each one that it tries:
// 1. A chart of the line with its long runs squeezed. Only this changes the text that's read.
// 2. A chart of the line as it is.
// 3. A survey.
// 4. Running every meter.
fn Search.plan(edit self, edit steps_left: Int) {
  claim @line.typed == old @line.typed
  claim old steps_left - steps_left
    == Chart.of.calls.sum(call => call.result?.1 else 0)
      + Survey.of.calls.sum(call => call.result?.1 else 0)

  if @purpose is :partial_reading { @machine.goal = @line.text().size }
  program = @program
  if program.sieve is some(sieve) {
    // A chart is no use for a partial reading, since the tables leave out the syllables of a rule
    // that goes on to fail.
    if @purpose is :fits {
      var limit = plan_limit(steps_left, chart_steps_per_op * program.linked.written_out_size)
      squeezes = sieve.tables.gaps.squeezes(@line.text())
      if not squeezes.is_empty() and @try_chart(sieve, squeezes, edit limit, edit steps_left) {
        return
      }

      if @try_chart(sieve, [], edit limit, edit steps_left) { return }
    }

    // For fits, a survey costs as much as running one meter, and only saves running the others.
    is_worth_surveying = @purpose is :partial_reading or program.meter_names.size > 1
    if is_worth_surveying and @try_survey(sieve, edit steps_left) { return }
  }

  @guide = :unaided([])
}

// Returns whether the line could be charted with these squeezes, and if so, reads it that way from
// now on. The steps come out of `limit` too, which a line's charts share.
inline fn Search.try_chart(
  edit self,
  sieve: Sieve,
  squeezes: [Squeeze],
  edit limit: Size,
  edit steps_left: Int,
) -> Bool {
  is_squeezed = not squeezes.is_empty()
  if sieve.tables.counts_bytes and (is_squeezed or @line.has_offsets()) { return false }

  squeezed: Line? = if is_squeezed { @line.squeezed(squeezes) } else { none }
  bytes = if squeezed is some(line) { line.text() } else { @line.text() }
  (charted, steps) = Chart.of(sieve.tables, sieve.network, bytes, limit, @tried)
  limit -= steps
  steps_left -= steps

  @guide = :charted(charted else return false, 0)
  if take squeezed is some(line) { @line = line }
  true
}

// Returns whether the line could be surveyed.
fn Search.try_survey(edit self, sieve: Sieve, edit steps_left: Int) -> Bool {
  linked = @program.linked
  places = if linked.has_loops { min(@line.text().size, longest_verse).pow(2) } else { 0 }
  limit = plan_limit(steps_left, survey_steps_per_op * (linked.written_out_size + places))
  finds_last_syllable = @purpose is :partial_reading
  (surveyed, steps) = Survey.of(linked, sieve.network, @line, limit, @tried, finds_last_syllable)
  steps_left -= steps

  var found = surveyed else return false
  if found.last_syllable is some(last) {
    // Only the meter that has the partial reading needs to be run, and only until it has got there.
    found.may_fit[last.meter] = true
    @machine.goal = last.end
  }

  @guide = :surveyed(found)
  true
}

// A plan may come to nothing, so it only gets half of the steps that are left.
fn plan_limit(steps_left: Int, most: Size) -> Size { (steps_left / 2).clamp(0, most) }

fn Program.charting_sieve(self) -> read Sieve { @sieve else panic("a chart comes from the sieve") }

fn Search.run_meter(edit self, edit steps_left: Int) -> Stop {
  // Whichever loop is run, its answer is passed on as it is.
  claim every Machine.run returned stop { stop == result }
  claim every Machine.run_outline returned stop { stop == result }

  Linked { code, steering, .. } = @program.linked
  :charted(found, _) = @guide else return @machine.run(code, steering, @line, edit steps_left)
  readings = Readings {
    moves: @program.charting_sieve().tables.moves,
    branches: found.branches,
    meter_bit: moves.meter_bit(@meter),
  }

  @machine.run_outline(code, @line, readings, edit steps_left)
}

// Starts the next meter whose outcome isn't known already.
fn Search.start_meter(edit self) {
  linked = @program.linked
  match edit @guide {
    :unplanned => panic("a search is planned before it starts")
    :charted(found, finished) => {
      @meter = found.meters.get(finished) else linked.meters.size
      entry = linked.outlines.get(@meter) else return
      return @machine.start(entry, found.branches[0].first_child)
    }
    :surveyed(found) => while found.may_fit.get(@meter) == false { @meter += 1 }
    :unaided(attempts) => {
      while @program.known_attempt(attempts, @tried) is some(attempt) {
        decreases @program.shared_prefixes.size - attempts.size

        attempts.push(attempt)
      }

      @meter = attempts.size
    }
  }

  if linked.meters.get(@meter) is some(entry) { @machine.start(entry) }
}

// The next meter would fail just as an earlier one did, if that ran only code that the two share.
// An attempt that had a fit never qualifies, since it ran the instructions after its body.
fn Program.known_attempt(self, attempts: [Attempt], tried: Selection) -> Attempt? {
  shared = try @shared_prefixes.get(attempts.size)
  if not tried.has(attempts.size) { return unfinished_attempt }

  prefix = try shared
  earlier = attempts[prefix.meter]
  if earlier.instructions <= prefix.size { earlier } else { none }
}

fn Search.finish_meter(edit self) {
  if @machine.goal is not none { @keep_partial() }
  instructions = @machine.code_end - @program.linked.meters[@meter]
  @leave_meter(Attempt { farthest: @machine.reading.farthest, instructions })
}

fn Search.leave_meter(edit self, attempt: Attempt) {
  if edit @guide is :unaided(attempts) { attempts.push(attempt) }
  if edit @guide is :charted(_, finished) { finished += 1 }
  @meter += 1
}

// The position that the meters that have finished got to, and which of them got that far.
fn Search.farthest(self) -> (Size, List<u32>) {
  claim every meter in result.1 { not @given_up.has(meter) }

  match @guide {
    :unplanned => (0, [])
    :charted(found, _) => {
      sieve = @program.charting_sieve()
      found.farthest(sieve.tables, sieve.network, @line.text(), @meter, @given_up)
    }
    :surveyed(found) => leaders(found.farthest[..@meter], @given_up)
    :unaided(attempts) => leaders(attempts.map(attempt => attempt.farthest), @given_up)
  }
}

fn leaders(positions: [Size], given_up: Set<Size>) -> (Size, List<u32>) {
  // Of the meters that weren't given up, none got farther than the point that's reported, and some
  // meter got there.
  claim every meter, reached in positions { given_up.has(meter) or reached <= result.0 }
  claim result.0 == 0
    or any meter, reached in positions { reached == result.0 and not given_up.has(meter) }
  claim result.1.map(meter => Int(meter)) == range_list(0, positions.size)
    .filter(meter => positions[meter] == result.0 and not given_up.has(meter))

  var farthest: Size = 0, meters = List<u32>()
  for meter, reached in positions {
    if not given_up.has(meter) { farthest = max(farthest, reached) }
  }

  for meter, reached in positions {
    if reached == farthest and not given_up.has(meter) { meters.push(u32(meter)) }
  }

  (farthest, meters)
}
