// Follows a line through the network by the tables. It finds what a survey would, and also keeps
// the moves of each reading that gets to a meter's end, so that the machine can recall them.

import ../vm/moves { Branch, meter_bit, no_branch }
import ./network { Network, nowhere }
import ./reader { Leaf }
import ./tables { Hop, Tables, batch_size, common_group }

// Where a reading stands, after making `move` from the visit `parent`. The leaf has the results
// of the common pieces there.
data Visit { node: u32, position: u32, context: u16, move: u16, parent: u16, leaf: Leaf }

const first_visit = Visit {
  node: network.origin,
  position: 0,
  context: 0,
  move: 0,
  parent: 0,
  leaf: 0,
}

pub type Chart {
  // A visit's children are in the order of their pieces' results.
  visits: List<Visit>,
  // One for each visit.
  pub readonly branches: List<Branch> = [],
  // The meters that may fit, in order.
  pub readonly meters: List<u32> = [],
}

// A place's leaf, which saves reading the text again for the other visits there.
data Remembered { position: u32, context: u16, leaf: Leaf }

const memory_size = 128

// Returns none if it takes more than `max_visits`, or needs something that isn't in the tables.
pub fn Chart.of(known: Tables, merged: Network, line: [u8], max_visits: Size) -> Chart? {
  if line.size > u32.max_value() { return none }

  limit = min(max_visits, u16.max_value())
  var visits = List.filled(256, first_visit), count = 1, done = 0
  var memory = [Remembered { position: 0, context: 0, leaf: 0 }; memory_size]
  while done < count {
    if count > limit { return none }

    visit = visits[done]
    slot = (2 * Int(visit.position) + visit.context) % memory_size
    var leaf = memory[slot].leaf
    if leaf == 0
        or memory[slot].position != visit.position
        or memory[slot].context != visit.context {
      leaf = known.leaf(common_group, visit.context, line, visit.position)
      if leaf == 0 { return none }
      memory[slot] = Remembered { position: visit.position, context: visit.context, leaf }
    }

    visits[done].leaf = leaf
    row = Int(visit.node) * known.column_count
    for batch in known.outcomes[leaf].batches.of(known.batches) {
      if count + batch_size > visits.size { visits.grow_by(visits.size, first_visit) }
      for hop in batch {
        target = known.targets[row + hop.column]
        visits[count] = visit.after(hop, target, u16(done))
        count += Int(target != nowhere)
      }
    }

    if known.has_rare_links[visit.node] {
      for link in merged.links_from(visit.node) {
        group = known.seats[link.piece].group
        if group == common_group { continue }

        rare = known.leaf(group, visit.context, line, visit.position)
        if rare == 0 or count > limit { return none }
        for batch in known.outcomes[rare].batches.of(known.batches) {
          if count + batch_size > visits.size { visits.grow_by(visits.size, first_visit) }
          for hop in batch {
            visits[count] = visit.after(hop, link.target, u16(done))
            count += Int(hop.column > 0)
          }
        }
      }
    }

    done += 1
  }

  visits.truncate(count)
  var chart = Chart { visits }
  chart.gather_fits(merged, line.size)
  chart
}

fn Visit.after(self, hop: Hop, node: u32, parent: u16) -> Visit {
  Visit {
    node,
    position: @position + hop.length,
    context: hop.context,
    move: hop.move,
    parent,
    leaf: 0,
  }
}

fn Chart.gather_fits(edit self, merged: Network, line_size: Size) {
  for index in 0..@visits.size {
    if @visits[index].position != line_size { continue }

    var bits: u32 = 0
    for meter in merged.finishers(@visits[index].node) {
      @meters.push(meter)
      bits |= meter_bit(meter)
    }

    if bits != 0 { @add_reading(u16(index), bits) }
  }

  @meters.sort()
  @meters.dedup()
}

// Links a visit and its ancestors into the branches, as leading to the ends of these meters.
fn Chart.add_reading(edit self, last: u16, bits: u32) {
  @branches.grow_to(@visits.size, Branch {})
  var index = last
  while index != 0 {
    visit = @visits[index]
    before = @branches[index].meters
    if before | bits == before { return }

    @branches[index].meters |= bits
    if before == 0 {
      @branches[index].move = visit.move
      @adopt(visit.parent, index)
    }

    index = visit.parent
  }
}

fn Chart.adopt(edit self, parent: u16, child: u16) {
  var previous = no_branch, next = @branches[parent].first_child
  while next != no_branch and next < child {
    previous = next
    next = @branches[next].next_sibling
  }

  @branches[child].next_sibling = next
  if previous == no_branch {
    @branches[parent].first_child = child
  } else {
    @branches[previous].next_sibling = child
  }
}

// How far the first `meter_count` meters got, and which of them got that far.
pub fn Chart.farthest(
  self,
  known: Tables,
  merged: Network,
  line: [u8],
  meter_count: Size,
) -> (Size, List<u32>) {
  var leaders = Leaders { meter_count }
  for visit in reverse @visits {
    most_read = known.outcomes[visit.leaf].most_read
    if visit.position + most_read < leaders.position and not known.has_rare_links[visit.node] {
      continue
    }

    leaders.offer(visit.position, merged.finishers(visit.node))
    for link in merged.links_from(visit.node) {
      seat = known.seats[link.piece]
      leaf = if seat.group == common_group {
        visit.leaf
      } else {
        known.leaf(seat.group, visit.context, line, visit.position)
      }

      distance = known.outcomes[leaf].farthest.of(known.distances)[seat.index]
      leaders.offer(visit.position + distance, link.meters.of(merged.meters))
    }
  }

  leaders.meters.sort()
  leaders.meters.dedup()
  (leaders.position, leaders.meters)
}

data Leaders { meter_count: Size, position: Size = 0, meters: List<u32> = [] }

// The meters are in rising order.
fn Leaders.offer(edit self, position: Size, meters: [u32]) {
  if position < @position { return }

  for meter in meters {
    if meter >= @meter_count { return }
    if replace(edit @position, position) < position { @meters.clear() }
    @meters.push(meter)
  }
}
