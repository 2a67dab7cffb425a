// Decisions as tables, which are read a byte at a time.

import ../vm/byte_set { ByteSet, end_of_line }
import ../vm/bytecode { Code }
import ./decisions { Decisions, Id, OutOfSteps, Turn, first_ahead, settled }

// Where a row starts in `ahead`, or a leaf, or where a row starts in `behind`, by its range.
pub type State = u32

const first_leaf: State = 1 << 30
const first_behind: State = 1 << 31

// The number of a settled decision. Leaf 0 is the unknown one.
pub type Leaf = u16

pub const unknown: State = first_leaf

// A row is the start of its pattern, and then each state that it can lead to. The pattern says
// where in the row each class of bytes goes. Most rows share one, so the tables stay in the cache.
pub type Reader { classes: [u8; 256], patterns: List<u8>, behind: List<u32>, ahead: List<u32> }

// Reads backward from the position and then forward, for as long as the state needs.
pub inline fn Reader.settle(self, start: State, line: [u8], position: Size) -> Leaf {
  var state = start, at: Int = position
  while state >= first_behind {
    at -= 1
    state = @next(@behind, state - first_behind, line.get(at) else end_of_line)
  }

  at = position
  while state < first_leaf {
    state = @next(@ahead, state, line.get(at) else end_of_line)
    at += 1
  }

  Leaf(state - first_leaf)
}

inline fn Reader.next(self, rows: [u32], row: Size, byte: u8) -> State {
  rows[row + @patterns[Int(rows[row]) + @classes[byte]]]
}

pub type Builder {
  classes: [u8; 256],
  // A byte of each class.
  samples: List<u8>,
  patterns: Pool<u8> = Pool {},
  behind: Pool<u32> = Pool {},
  ahead: Pool<u32> = Pool {},
  pub readonly leaves: Map<Id, ()> = Map.of_pairs([(decisions.unknown, ())]),
  states: Map<(Id, Turn), State> = Map(),
}

// Lists that are stored end to end, with no two alike.
type Pool<T: Key + Plain> { items: List<T> = [], starts: Map<List<T>, u32> = Map() }

fn Pool.add(edit self, list: [T]) -> u32 {
  start = @starts.get_or_insert(list, u32(@items.size))
  if start == @items.size { @items.extend(list) }
  start
}

// Each byte that the code names is a class by itself. The others differ only in the size of the
// character that they start.
pub fn Builder.new(code: Code) -> Builder {
  named = named_bytes(code)
  var builder = Builder { classes: [0; 256], samples: [] }, kinds = Map<Int, u8>()
  for number in 0..256 {
    byte = u8(number)
    kind = if named.has(byte) { number } else { 256 + (~byte).leading_zeros() }
    if not kinds.has(kind) { builder.samples.push(byte) }
    builder.classes[byte] = kinds.get_or_insert(kind, u8(builder.samples.size - 1))
  }

  builder
}

fn named_bytes(code: Code) -> ByteSet {
  var named = ByteSet.of([end_of_line])
  for op in code.ops {
    if op is :byte(byte) { named = named.union(ByteSet.of([byte])) }
  }

  for text in code.texts { named = named.union(ByteSet.of(text)) }
  for chars in code.char_sets {
    for front, last_bytes in chars.encodings() {
      named = named.union(ByteSet.of(front)).union(last_bytes)
    }
  }

  named
}

// Returns the state to start at. It fails if the steps or the leaves run out.
pub fn Builder.add(edit self, edit source: Decisions, id: Id) -> State fails OutOfSteps {
  @state(edit source, id, 0)
}

// The state for a decision that has been told every byte before this turn.
// allow(may-not-terminate): each call is for a later turn.
fn Builder.state(edit self, edit source: Decisions, id: Id, next_turn: Turn) -> State
    fails OutOfSteps {
  needed = source.turn(id)
  if needed == settled {
    return first_leaf + (Leaf.of(@leaves.position_or_insert(id, ())) else fail OutOfSteps {})
  }

  turn = if needed >= first_ahead { max(next_turn, first_ahead) } else { next_turn }
  if @states.get((id, turn)) is some(known) { return known }

  // Every byte is told before any is followed, while the decision's parts are still remembered.
  var ways = List<(Id, ByteSet)>(), told = byte_set.no_bytes
  for byte in @samples {
    if told.has(byte) { continue }

    way = if turn == needed { source.tell(id, byte) } else { (id, byte_set.all_bytes) }
    source.step()
    told = told.union(way.1)
    ways.push(way)
  }

  var row = List.filled(@samples.size, unknown)
  for (rest, alike) in ways {
    next = @state(edit source, rest, turn + 1)
    for class, byte in @samples {
      if alike.has(byte) { row[class] = next }
    }
  }

  state = @row_state(row, turn)
  @states[(id, turn)] = state
  state
}

// A row is left out if its byte doesn't matter, and no byte beyond it does either.
fn Builder.row_state(edit self, row: [State], turn: Turn) -> State {
  is_last = if turn < first_ahead { row[0] < first_behind } else { row[0] >= first_leaf }
  if is_last and row.all(state => state == row[0]) { return row[0] }

  var packed: List<u32> = [0]
  pattern = row.map(state => {
    index = packed[1..].find(state) else (packed.size - 1)
    if index == packed.size - 1 { packed.push(state) }
    u8(index + 1)
  })

  packed[0] = @patterns.add(pattern)
  if turn >= first_ahead { @ahead.add(packed) } else { first_behind + @behind.add(packed) }
}

pub fn Builder.finish(take self) -> Reader {
  Reader {
    classes: @classes,
    patterns: @patterns.items,
    behind: @behind.items,
    ahead: @ahead.items,
  }
}
