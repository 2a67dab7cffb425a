// The places in a line where a piece may start, and the moves between them. The text at each place
// is read only once, however many readings come there.

import ./reader { Leaf }
import ./tables { Hop, Tables, common_group }

// A move, and the place that it ends at.
pub data Arrival { place: u16, move: u16 }

pub data Exit { arrival: Arrival, column: u8 }

const no_exit = Exit { arrival: Arrival { place: 0, move: 0 }, column: 0 }

// Once a place is explored, `leaf` has the results of the common pieces. It's simple if those are
// known and `exits` holds them all.
pub data Place {
  position: u32,
  context: u16,
  // The place that was in the same bucket before it.
  earlier: u16,
  exits: [Exit; 2] = [no_exit; 2],
  leaf: Leaf = 0,
  is_simple: Bool = false,
}

const bucket_count = 128

// Exploring goes on for this many places beyond the one that's needed, which covers most lines.
const places_at_once = 64

pub type Lattice {
  pub readonly places: List<Place>,
  explored: Size = 0,
  // The latest place for each remainder of a position. Every chain ends at place 0.
  buckets: [u16; bucket_count] = [0; bucket_count],
}

pub fn Lattice.new() -> Lattice {
  var places = List<Place>()
  places.reserve(places_at_once)
  places.push(Place { position: 0, context: 0, earlier: 0 })
  Lattice { places }
}

pub fn Lattice.explore(edit self, known: Tables, line: [u8], needed: Size) {
  if needed < @explored { return }

  while @explored < min(@places.size, needed + places_at_once) {
    index = u16(@explored)
    leaf = known.leaf(common_group, @places[index].context, line, @places[index].position)
    hops = known.outcomes[leaf].hops.of(known.hops)
    @places[index].leaf = leaf
    @places[index].is_simple = leaf != 0 and hops.size <= 2
    for number, hop in hops {
      if @arrive(index, hop) is some(arrival) {
        if number < 2 {
          @places[index].exits[number] = Exit { arrival, column: hop.column }
        }
      } else {
        @places[index].is_simple = false
      }
    }

    @explored += 1
  }
}

// Finds or adds the place that a hop leads to. Returns none if there are too many.
pub inline fn Lattice.arrive(edit self, start: u16, hop: Hop) -> Arrival? {
  position = @places[start].position + hop.length
  bucket = position % bucket_count
  var place = @buckets[bucket]
  while @places[place].position != position or @places[place].context != hop.context {
    if place == 0 {
      place = try u16.of(@places.size)
      @places.push(Place { position, context: hop.context, earlier: @buckets[bucket] })
      @buckets[bucket] = place
      break
    }

    place = @places[place].earlier
  }

  Arrival { place, move: hop.move }
}

// The results of a group at a place that has been explored.
pub fn Lattice.leaf(self, known: Tables, group: u32, line: [u8], index: u16) -> Leaf {
  place = @places[index]
  if group == common_group {
    place.leaf
  } else {
    known.leaf(group, place.context, line, place.position)
  }
}
