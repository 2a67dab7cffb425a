// The places in a line where a piece may start, and the moves between them. The text at each place
// is read only once, however many readings come there.

import ./reader { Leaf }
import ./tables { Hop, Tables, common_group }

// A move, and the place that it ends at.
pub data Arrival { place: u16, move: u16 }

pub data Exit { arrival: Arrival, column: u8 }

const no_exit = Exit { arrival: Arrival { place: 0, move: 0 }, column: 0 }

// Once a place is explored, `leaf` has the results of the common pieces. It's simple if those are
// known and `exits` holds them all.
pub data Place {
  position: u32,
  context: u16,
  leaf: Leaf = 0,
  exits: [Exit; 2] = [no_exit; 2],
  is_simple: Bool = false,
}

const line_start = Place { position: 0, context: 0 }

const bucket_count = 128

// Exploring goes on for this many places beyond the one that's needed, which covers most lines.
const places_at_once = 40

pub type Lattice {
  // The first `count` are in use, and the first `explored` of those have been explored.
  pub readonly places: List<Place>,
  count: Size = 1,
  pub readonly explored: Size = 0,
  // The latest place with each hash. One that's pushed out may be added again, which does no harm.
  buckets: [u16; bucket_count] = [0; bucket_count],
}

pub fn Lattice.new(line_size: Size) -> Lattice {
  Lattice { places: List.filled(min(4 + line_size, places_at_once), line_start) }
}

pub inline fn Lattice.explore(edit self, tables: Tables, line: [u8], needed: Size) {
  if needed >= @explored { @explore_until(tables, line, needed + places_at_once) }
}

fn Lattice.explore_until(edit self, tables: Tables, line: [u8], end: Int) {
  while @explored < min(@count, end) {
    Place { position, context, .. } = @places[@explored]
    leaf = tables.leaf(common_group, context, line, position)
    outcome = tables.outcomes[leaf]
    is_simple = outcome.is_simple and @make_room()
    @places[@explored].leaf = leaf
    @places[@explored].is_simple = is_simple
    if is_simple {
      shifted = tables.shifted[context / 2]
      for index, hop in outcome.first_hops {
        arrival = @find_or_add(position, shifted, hop)
        @places[@explored].exits[index] = Exit { arrival, column: hop.column }
      }
    }

    @explored += 1
  }
}

// The place that a hop leads to, or none if there are too many places.
pub fn Lattice.arrive(edit self, tables: Tables, start: u16, hop: Hop) -> Arrival? {
  Place { position, context, .. } = @places[start]
  if @make_room() { @find_or_add(position, tables.shifted[context / 2], hop) } else { none }
}

// Returns whether two more places can be added.
inline fn Lattice.make_room(edit self) -> Bool {
  if @count + 2 > @places.size { @places.grow_by(@places.size, line_start) }
  @count + 2 <= u16.max_value()
}

// Whether the place is new is too hard to predict, so this has no branch.
inline fn Lattice.find_or_add(edit self, start: u32, shifted: [u16], hop: Hop) -> Arrival {
  context = shifted[hop.shift]
  position = start + hop.length
  bucket = (5 * Int(position) + context) % bucket_count
  latest = Int(@buckets[bucket])
  difference = (@places[latest].position ^ position) | (@places[latest].context ^ context)
  is_new = Int((difference != 0) & (hop.column != 0))
  place = u16(latest + is_new * (@count - latest))
  @places[@count].position = position
  @places[@count].context = context
  @buckets[bucket] = place
  @count += is_new
  Arrival { place, move: hop.move }
}

// The results of a group at a place that has been explored.
pub fn Lattice.leaf(self, tables: Tables, group: u32, line: [u8], index: u16) -> Leaf {
  place = @places[index]
  if group == common_group {
    place.leaf
  } else {
    tables.leaf(group, place.context, line, place.position)
  }
}
