// Follows a line through the network to learn which meters may fit it, and how far the others get.
// The machine runs each piece only once at each place, however many meters ask for it there.

import ../vm/line { Line }
import ../vm/linker { Linked }
import ../vm/machine { Machine }
import ../vm/outlines { ending }
import ../vm/steering { Context }
import ./network { Network, Span, origin }
import ./selection { Selection }

// Both lists have an item for each meter. One that's left out can't fit, and gets nowhere.
pub data Survey { may_fit: List<Bool>, farthest: List<Size>, last_syllable: LastSyllable? = none }

// The farthest that a syllable was ended outside a lookahead, and the first meter to end one there.
pub data LastSyllable { end: Size, meter: u32 }

// The context is a position in the surveyor's `contexts`.
data Place { position: Size, context: Size }

// Where each of a piece's results leads, how far it read, and how far it ended a syllable, or 0.
data Findings { places: Span, farthest: Size, last_end: Size }

type Surveyor {
  linked: read Linked,
  tried: Selection,
  line: read Line,
  machine: Machine,
  steps_left: Int,
  contexts: Map<Context, Size> = Map(),
  findings: Map<(u32, Place), Findings> = Map(),
  places: List<Place> = [],
}

// Following a link takes about as long as this many instructions.
const steps_per_link = 16

// Returns the survey and the steps that it took. There's no survey if the steps run out or a number
// overflows, and then nothing is known. It only has a `last_syllable` if that's asked for.
pub fn Survey.of(
  linked: Linked,
  network: Network,
  line: Line,
  max_steps: Size,
  tried: Selection = :all,
  finds_last_syllable: Bool = false,
) -> (Survey?, Size) {
  claim if result.0 is not none { Surveyor.read_piece never returned none }
  claim every Surveyor.follow(surveyor) returned _ { result.1 == max_steps - surveyor.steps_left }

  // Each meter takes a step at least, so with fewer there's no use in setting them up.
  if max_steps < linked.meters.size { return (none, 0) }

  var surveyor = Surveyor {
    linked,
    tried,
    line,
    machine: Machine(linked.initial_values),
    steps_left: max_steps,
  }

  // This goal is never reached, so each piece still has all of its results.
  if finds_last_syllable { surveyor.machine.goal = Size.largest() }

  survey = surveyor.follow(network)
  (survey, max_steps - surveyor.steps_left)
}

fn Surveyor.follow(edit self, network: Network) -> Survey? {
  count = @linked.meters.size
  line_size = @line.text().size
  var survey = Survey { may_fit: List.filled(count, false), farthest: List.filled(count, Size(0)) }
  var pending: List<(u32, Place)> = [(origin, @place())]
  var visited = Set<(u32, Place)>()
  while pending.pop() is some((node, place)) {
    decreases (max(@steps_left, 0), pending.size)

    if not visited.add((node, place)) { continue }

    spec steps_before = @steps_left
    spec pending_before = pending.size
    for link in network.links_from(node) {
      // Each link takes a step, so the steps run down whenever more is pending.
      invariant 0 <= @steps_left < steps_before
        or (@steps_left == steps_before and pending.size == pending_before)

      meters = link.meters.of(network.meters)
      (first_tried, steps_to_pass) = @tried.first_of(meters)
      first_meter = first_tried else {
        if not @spend(1 + steps_to_pass) { return none }
        continue
      }

      findings = try @read_piece(link.piece, place)
      steps = steps_per_link + @tried.steps_to_list(meters) + findings.places.of(@places).size
      if not @spend(steps) { return none }

      if findings.last_end > 0 {
        survey.note(LastSyllable { end: findings.last_end, meter: first_meter })
      }

      for meter in meters {
        if not @tried.has(meter) { continue }

        survey.farthest[meter] = max(survey.farthest[meter], findings.farthest)
        if link.piece == ending and place.position == line_size { survey.may_fit[meter] = true }
      }

      for next in findings.places.of(@places) {
        pending.push((link.target_after(next.position - place.position), next))
      }
    }
  }

  survey
}

fn Survey.note(edit self, syllable: LastSyllable) {
  if @last_syllable is some(known)
      and (known.end, -Int(known.meter)) >= (syllable.end, -Int(syllable.meter)) {
    return
  }

  @last_syllable = syllable
}

// Takes this many steps and returns true, unless there aren't that many.
fn Surveyor.spend(edit self, steps: Size) -> Bool {
  if steps > @steps_left { return false }
  @steps_left -= steps
  true
}

fn Surveyor.read_piece(edit self, piece: u32, place: Place) -> Findings? {
  claim if result is not none {
    Machine.run never returned :out_of_steps and Machine.run never returned :overflow
  }

  claim if result is none and @steps_left >= @linked.steering.size {
    Machine.run returned :out_of_steps or Machine.run returned :overflow
  }

  claim @steps_left <= old @steps_left

  if @findings.get((piece, place)) is some(known) { return known }

  context = @contexts.key_at(place.context)
  @machine.start_at(@linked.pieces[piece], place.position, context, @linked.steering)
  first = @places.size
  loop {
    decreases max(@steps_left, 0)

    if @steps_left < @linked.steering.size { return none }

    @steps_left -= @linked.steering.size
    match @machine.run(@linked.code, @linked.steering, @line, edit @steps_left) {
      :suspended => {
        next = @place()
        @places.push(next)
      }
      :exhausted => break
      :out_of_steps | :overflow => return none
    }
  }

  findings = Findings {
    places: Span(first, @places.size),
    farthest: @machine.reading.farthest,
    last_end: @machine.reading.boundaries.kept_end(),
  }

  @findings[(piece, place)] = findings
  findings
}

// The place that the machine has stopped at.
fn Surveyor.place(edit self) -> Place {
  context = @contexts.get_or_insert(@machine.context(@linked.steering), @contexts.size)
  Place { position: @machine.reading.position, context }
}
