// The pieces' results, worked out for every text and context when the program is compiled.
//
// The pieces that the meters use most form one group, whose results are all found by one reading
// of the text. Each of the others is a group by itself, and is only read where a meter asks for it.

import ../vm/bytecode { loop_size }
import ../vm/linker { Linked }
import ../vm/machine { Machine }
import ../vm/moves { Change, Distance, Effects, Move }
import ../vm/outlines { ending }
import ../vm/steering { Context }
import ./decisions { Shortage }
import ./gaps { Gaps }
import ./network { Network, Span, nowhere }
import ./reader { Reader, State }
import ./unfolding { Unfolder, Unfolding }

// As much of a move as it takes to follow it. Its column is its piece's column in `targets`.
pub data Hop { column: u8, length: Distance, shift: u16, move: u16 }

const bytes_per_hop = 6
const no_hop = Hop { column: 0, length: 0, shift: 0, move: 0 }

// A group's results at some place. `farthest` has the distance that each of its pieces read. It's
// simple if the results are known, and `first_hops` has them all.
pub data Outcome {
  first_hops: [Hop; 2] = [no_hop; 2],
  is_simple: Bool = false,
  most_read: Distance = 0,
  hops: Span = Span(0, 0),
  farthest: Span = Span(0, 0),
}

// A piece's group, and its position there. Its column is one more than that.
pub data Seat { group: u32, index: u8 }

pub const common_group = 0

// How running the rules ahead of time ended. Whatever wasn't prepared is left to the machine, which
// gives the same answers in more steps.
pub type Preparation = finished | out_of_steps | outgrown

Preparation is Shown {
  fn text(self) -> Text {
    match self {
      :finished => "preparing the rules finished"
      :out_of_steps => "preparing the rules ran out of steps, so lines may be slow to scan; a higher limit may help"
      :outgrown =>
        "the rules outgrew what can be prepared, whatever the limit, so lines may be slow to scan"
    }
  }
}

pub data Tables {
  preparation: Preparation,
  // Whether they compare a position with a number above 0. They count the bytes that are read, so
  // they're then wrong for a line whose small letters have other sizes than those that were typed,
  // or one that's squeezed.
  counts_bytes: Bool,
  gaps: Gaps,
  reader: Reader,
  // A context's number is twice that of its values, plus one if it's in a syllable. For each one
  // that was reached, this has the reader's start for each group.
  starts: List<State>,
  // For each number of values, the context that each shift leads to.
  shifted: List<List<u16>>,
  group_count: u32,
  seats: List<Seat>,
  // One for each of the reader's leaves.
  outcomes: List<Outcome>,
  hops: List<Hop>,
  distances: List<Distance>,
  // From `first_ending` on, these end a meter and assign each list of values.
  moves: List<Move>,
  first_ending: u32,
  // For each node of the network, where each common piece leads, and whether it has other links,
  // or one with two targets. Column 0 always leads nowhere.
  targets: List<u32>,
  column_count: u8,
  has_rare_links: List<Bool>,
}

// These bound the time and memory that compiling takes, unless the site gives a limit of its own.
const steps_per_op = 3_000
const most_default_steps = 60_000_000

pub fn default_steps(linked: Linked) -> Int {
  min(steps_per_op * linked.written_out_size, most_default_steps)
}

// A piece is common if it has at least one in this many of the network's links.
const common_share = 32

// A loop has few links but follows them often, so each of its recalls counts as this many more.
const links_per_looped_recall = 20

type Builder {
  unfolder: Unfolder,
  rows: reader.Builder,
  values: Map<List<Int>, ()>,
  shifted: List<List<u16>> = [],
  starts: List<State> = [],
  outcomes: List<Outcome> = [Outcome {}],
  hops: List<Hop> = [],
  distances: List<Distance> = [],
}

pub fn Tables.of(linked: Linked, network: Network, max_steps: Int) -> Tables {
  // An early stop is never passed off as finished, nor one kind of stop as the other.
  claim if result.preparation is :finished { Builder.add_all never failed }
  claim (result.preparation is :out_of_steps) == (Builder.add_all failed :steps)

  groups = group_pieces(linked, network)
  var seats = List.filled(linked.pieces.size, Seat { group: 0, index: 0 })
  for group, pieces in groups {
    for index, piece in pieces { seats[piece] = Seat { group: u32(group), index: u8(index) } }
  }

  first = Machine(linked.initial_values).context(linked.steering)
  gaps = Gaps.of(linked.code)
  var builder = Builder {
    unfolder: Unfolder(linked, gaps, max_steps),
    rows: reader.Builder(linked.code, gaps.all_stand_ins()),
    values: Map.of_pairs([(first.values, ())]),
  }

  preparation = builder.prepare(groups)

  column_count = groups[common_group].size + 1
  var targets = List.filled(network.nodes.size * column_count, nowhere)
  var has_rare_links = List.filled(network.nodes.size, false)
  for node in 0..network.nodes.size {
    for link in network.links_from(u32(node)) {
      seat = seats[link.piece]
      if seat.group == common_group and link.empty_target == link.target {
        targets[node * column_count + seat.index + 1] = link.target
      } else {
        has_rare_links[node] = true
      }
    }
  }

  Builder { unfolder, rows, starts, outcomes, hops, distances, values, shifted } = take builder
  counts_bytes = unfolder.counts_bytes
  results = unfolder.into_moves()
  Tables {
    preparation,
    counts_bytes,
    gaps,
    first_ending: u32(results.size),
    moves: results + values.map((last, _) => ending_move(linked.steering, last)),
    shifted,
    reader: rows.finish(),
    starts,
    group_count: u32(groups.size),
    seats,
    outcomes,
    hops,
    distances,
    targets,
    column_count: u8(column_count),
    has_rare_links,
  }
}

fn group_pieces(linked: Linked, network: Network) -> List<List<u32>> {
  var counts = List.filled(linked.pieces.size, 0), groups: List<List<u32>> = [[]]
  for link in network.links { counts[link.piece] += 1 }

  var loop_start: Int = linked.code.ops.size
  for address, op in reverse linked.code.ops {
    loop_start = min(loop_start, address + 1 - loop_size(op))
    if op is :recall(piece) and address >= loop_start { counts[piece] += links_per_looped_recall }
  }

  total = counts.sum()
  for piece, count in counts {
    is_common = piece == ending or count * common_share >= total
    if is_common { groups[common_group].push(u32(piece)) } else { groups.push([u32(piece)]) }
  }

  groups
}

// An outline never reads a variable that steers, so only the last values need to be assigned.
fn ending_move(steering: [u32], values: [Int]) -> Move {
  changes = List.filled_by(values.size, slot => Change.set(steering[slot], :number(values[slot])))
  Move { piece: ending, length: 0, effects: Effects { changes }, value: :kept }
}

fn Builder.prepare(edit self, groups: [List<u32>]) -> Preparation {
  @add_all(groups) catch shortage {
    return if shortage is :steps { :out_of_steps } else { :outgrown }
  }

  if @unfolder.decisions.has_oversized { :outgrown } else { :finished }
}

// A group's moves may lead to new values, which then get their turn.
fn Builder.add_all(edit self, groups: [List<u32>]) fails Shortage {
  claim if succeeds { @shifted.size >= @values.size }

  while @shifted.size < @values.size {
    decreases (1 << 32) - @shifted.size  // No Map is larger.

    values = copy @values.key_at(@shifted.size)
    @shifted.push([0])

    // A group's start is usually the same in a syllable as between two.
    var shared = List<State?>()
    for pieces in groups {
      unfolded = @unfolder.unfold(pieces, Context { is_in_syllable: false, values })
      start = @add_group(unfolded)
      @starts.push(start)
      shared.push(if unfolded.has_asked_in_syllable { none } else { start })
    }

    for group, pieces in groups {
      start = shared[group]
        else @add_group(@unfolder.unfold(pieces, Context { is_in_syllable: true, values }))
      @starts.push(start)
    }
  }
}

fn Builder.add_shifts(edit self, shifted: Map<u32, Context>) fails Shortage {
  edit row = @shifted[@shifted.size - 1]
  for shift, context in shifted {
    // A cell has two bytes, and the row may have room for as many cells again.
    @unfolder.decisions.step(4 * max(shift - row.size, 0))
    row.grow_to(shift + 1, 0)

    // New values are kept twice: as they are, and as the changes of an ending.
    if not @values.has(context.values) {
      @unfolder.decisions.store((8 + moves.bytes_per_effect) * context.values.size)
    }

    number = 2 * @values.position_or_insert(context.values, ()) + Int(context.is_in_syllable)
    row[shift] = u16.of(number) else fail Shortage.room
  }
}

fn Builder.add_group(edit self, unfolded: Unfolding) -> State fails Shortage {
  @add_shifts(unfolded.shifted)
  start = @rows.add(edit @unfolder.decisions, unfolded.decision)
  for leaf in @outcomes.size..@rows.leaves.size { @add_outcome(@rows.leaves.key_at(leaf)) }
  start
}

fn Builder.add_outcome(edit self, leaf: decisions.Id) fails Shortage {
  first_hop = @hops.size
  first_distance = @distances.size
  var most_read: Distance = 0
  for index, verdict in @unfolder.decisions.verdicts(leaf) {
    @unfolder.decisions.store(bytes_per_hop * verdict.moves.size)
    @distances.push(verdict.farthest)
    most_read = max(most_read, verdict.farthest)
    for number in verdict.moves {
      (move, shift) = @unfolder.moves.key_at(number)
      @hops.push(Hop {
        column: u8(index + 1),
        length: move.length,
        shift: u16.of(shift) else fail Shortage.room,
        move: u16.of(number) else fail Shortage.room,
      })
    }
  }

  @outcomes.push(Outcome {
    first_hops: [@hops.get(first_hop) else no_hop, @hops.get(first_hop + 1) else no_hop],
    is_simple: @hops.size <= first_hop + 2,
    hops: Span(first_hop, @hops.size),
    farthest: Span(first_distance, @distances.size),
    most_read,
  })
}

// The leaf that has a group's results at a place.
pub inline fn Tables.leaf(
  self,
  group: u32,
  context: u16,
  line: [u8],
  position: Size,
) -> reader.Leaf {
  start = @starts.get(Int(context) * @group_count + group) else reader.unknown_leaf
  @reader.settle(start, line, position)
}
