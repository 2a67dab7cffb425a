// Follows a line through the network by the tables. It finds what a survey would, and also keeps
// the moves of each reading that gets to a meter's end, so that the machine can recall them.

import ../vm/moves { Branch, meter_bit, no_branch }
import ./lattice { Arrival, Lattice, Place }
import ./network { Network, Span, finished, nowhere, origin }
import ./reader { unknown_leaf }
import ./selection { Selection }
import ./tables { Tables, common_group }

// Where a reading stands, after one more move than the visit `parent`.
data Visit { node: u32, arrival: Arrival, parent: u16 }

const first_visit = Visit { node: origin, arrival: Arrival { place: 0, move: 0 }, parent: 0 }

pub type Chart {
  lattice: Lattice,
  // The first `count` are in use. A visit's children are in the order of their pieces' results.
  visits: List<Visit>,
  count: Size = 1,
  // The steps that may be spent on visits, at one each. Other work is taken off as it's done.
  allowance: Int,
  // One for each visit.
  pub readonly branches: List<Branch> = [],
  // The meters that may fit, in order.
  pub readonly meters: List<u32> = [],
}
  claim has_parents_first(@visits)
  claim @count <= @allowance

// Going from child to parent always leads to the first visit.
spec fn has_parents_first(visits: [Visit]) -> Bool {
  every index in 1..visits.size { visits[index].parent < index }
}

const max_visits = u16.max_value()

// The machine looks through a visit's children in one step, so there mustn't be too many.
const max_children = 128

// Returns the chart and the steps that it took. There's no chart if it takes too many steps or
// visits, or needs something that isn't in the tables.
pub fn Chart.of(
  tables: Tables,
  network: Network,
  line: [u8],
  max_steps: Size,
  tried: Selection,
) -> (Chart?, Size) {
  claim if result.0 is not none { Chart.follow_any never returned false }
  claim Chart.follow_any.calls.size <= result.1 <= max_steps
  claim if result.0 is some(chart) { result.1 >= chart.count }

  if max_steps == 0 { return (none, 0) }

  var chart = Chart {
    lattice: Lattice(line.size),
    visits: List.filled(min(8 + 3 * line.size, 256), first_visit),
    allowance: max_steps,
  }

  var done: Size = 0
  while done < chart.count {
    decreases max_visits + 1 - done
    invariant done <= chart.count and chart.allowance <= max_steps
    invariant Chart.follow_any.calls.size <= done  // Each call is for a visit, which took a step.

    if not chart.follow_any(tables, network, tried, line, u16(done)) {
      return (none, max_steps - chart.steps_left())
    }

    room = min(chart.visits.size, chart.limit())
    (done, chart.count) = follow_simple(
      tables,
      network,
      tried,
      chart.lattice.places,
      edit chart.visits[..room],
      done + 1,
      chart.count,
    )
  }

  chart.meters.sort()
  chart.meters.dedup()
  steps = max_steps - chart.steps_left()
  (chart, steps)
}

// Follows visits for as long as they're of the usual kind, with no branch that depends on the line.
// Returns how many have then been followed, and how many there are.
fn follow_simple(
  tables: Tables,
  network: Network,
  tried: Selection,
  places: [Place],
  edit visits: [Visit],
  first: Size,
  first_count: Size,
) -> (Size, Size) {
  require visits.size <= max_visits

  claim first <= result.0 <= max(first, result.1)
  claim first_count <= result.1 <= max(first_count, visits.size)
  claim if has_parents_first(old visits) { has_parents_first(visits) }

  var done = first, count = first_count
  while done < count and count + 2 <= visits.size {
    node = visits[done].node
    place = places[visits[done].arrival.place]
    if not place.is_simple or node == finished or tables.has_rare_links[node] { break }

    // If only meters that are left out come here, `follow_any` has to stop them.
    if tried is :only(is_tried) and not is_tried[network.some_meter_at(node)] { break }

    for exit in place.exits {
      target = tables.targets[Int(node) * tables.column_count + exit.column]
      visits[count] = Visit { node: target, arrival: exit.arrival, parent: u16(done) }
      count += Int(target != nowhere)
    }

    done += 1
  }

  (done, count)
}

// Follows a visit of any kind. Returns false if the chart has to be given up.
fn Chart.follow_any(
  edit self,
  tables: Tables,
  network: Network,
  tried: Selection,
  line: [u8],
  index: u16,
) -> Bool {
  proved require index < @count

  // What the tables don't know is never taken for a piece with no results.
  claim if result {
    every Lattice.leaf(_, _, _, _, _) returned leaf { leaf != unknown_leaf }
  }

  claim if result { Lattice.arrive never returned none }
  claim @count >= old @count and @allowance <= old @allowance

  first_child = @count
  visit = @visits[index]
  if visit.node == finished and not @add_reading(tables, network, tried, index) { return false }

  // Places are explored in order, so any that come before this one have to be paid for too.
  if not @spend(max(visit.arrival.place - @lattice.explored, 0)) { return false }

  @lattice.explore(tables, line, visit.arrival.place)
  for link in network.links_from(visit.node) {
    (first_tried, steps) = tried.first_of(link.meters.of(network.meters))
    if not @spend(1 + steps) { return false }
    if first_tried is none { continue }

    seat = tables.seats[link.piece]
    leaf = @lattice.leaf(tables, seat.group, line, visit.arrival.place)
    if leaf == unknown_leaf { return false }

    for hop in tables.outcomes[leaf].hops.of(tables.hops) {
      node = link.target_after(hop.length)
      if hop.column != seat.index + 1 or node == nowhere { continue }
      if @count >= @limit() { return false }

      arrival = @lattice.arrive(tables, visit.arrival.place, hop) else return false
      if @count + 2 > @visits.size { @visits.grow_by(@visits.size, first_visit) }
      @visits[@count] = Visit { node, arrival, parent: index }
      @count += 1
    }
  }

  @count - first_child <= max_children
}

fn Chart.limit(self) -> Int { min(@allowance, max_visits) }

fn Chart.steps_left(self) -> Int { @allowance - @count }

// Takes this many steps and returns true, unless there aren't that many.
fn Chart.spend(edit self, steps: Size) -> Bool {
  if steps > @steps_left() { return false }
  @allowance -= steps
  true
}

// Adds a finished visit and its ancestors to the branches. Returns false if the steps run out.
fn Chart.add_reading(
  edit self,
  tables: Tables,
  network: Network,
  tried: Selection,
  last: u16,
) -> Bool {
  ending = network.links_from(@visits[@visits[last].parent].node)[0]
  meters = ending.meters.of(network.meters)
  if not @spend(tried.steps_to_list(meters)) { return false }

  var bits: u32 = 0
  for meter in meters {
    if not tried.has(meter) { continue }

    @meters.push(meter)
    bits |= meter_bit(meter)
  }

  @add_branches(tables, last, bits)
  context = @lattice.places[@visits[last].arrival.place].context
  @branches[last].move = tables.first_ending + context / 2
  true
}

fn Chart.add_branches(edit self, tables: Tables, last: u16, bits: u32) {
  @branches.grow_to(@count, Branch {})
  var index = last
  while index != 0 {
    decreases index

    visit = @visits[index]
    before = @branches[index].meters
    if before | bits == before { return }

    @branches[index].meters |= bits
    if before == 0 {
      @branches[index].piece = tables.moves[visit.arrival.move].piece
      @branches[index].move = visit.arrival.move
      @adopt(visit.parent, index)
    }

    index = visit.parent
  }
}

fn Chart.adopt(edit self, parent: u16, child: u16) {
  var previous = no_branch, next = @branches[parent].first_child
  while next != no_branch and next < child {
    decreases moves.room_from(next)

    previous = next
    next = @branches[next].next_sibling(next)
  }

  @branches[child].set_next_sibling(child, next)
  if previous == no_branch {
    @branches[parent].first_child = child
  } else {
    @branches[previous].set_next_sibling(previous, child)
  }
}

// How far the first `meter_count` meters got, and which of them got that far, leaving out those
// that were given up.
pub fn Chart.farthest(
  self,
  tables: Tables,
  network: Network,
  line: [u8],
  meter_count: Size,
  given_up: Set<Size>,
) -> (Size, List<u32>) {
  var farthest: Size = 0, leaders = List<Span>()
  for visit in reverse @visits[..@count] {
    place = @lattice.places[visit.arrival.place]
    is_behind = place.position + tables.outcomes[place.leaf].most_read < farthest
    if is_behind and not tables.has_rare_links[visit.node] { continue }

    for link in network.links_from(visit.node) {
      seat = tables.seats[link.piece]
      leaf = @lattice.leaf(tables, seat.group, line, visit.arrival.place)
      distance = tables.outcomes[leaf].farthest.of(tables.distances)[seat.index]
      reached = Int(place.position) + distance
      if reached < farthest or network.meters[link.meters.start] >= meter_count { continue }
      if link.meters.of(network.meters).all(meter => meter >= meter_count or given_up.has(meter)) {
        continue
      }

      if replace(edit farthest, reached) < reached { leaders.clear() }
      leaders.push(link.meters)
    }
  }

  var meters = network.meters_in(leaders, meter_count)
  meters.retain(meter => not given_up.has(meter))
  (farthest, meters)
}
