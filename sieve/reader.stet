// Decisions as tables, which take one lookup for each byte.

import ../vm/byte_set { ByteSet, end_of_line }
import ../vm/bytecode { Code }
import ./decisions { Decisions, Id, OutOfSteps, Turn, first_ahead, settled }

// A row of `ahead`, a leaf or a row of `behind`, by which of these ranges it's in.
pub type State = u16

const first_leaf = 0x8000
const first_behind = 0xc000

// The number of a settled decision. Leaf 0 is the unknown one.
pub type Leaf = u16

pub const unknown: State = first_leaf

// A row has the next state for each class of bytes.
pub type Reader { classes: [u8; 256], width: u16, behind: List<State>, ahead: List<State> }

// Reads backward from the position and then forward, for as long as the state needs.
pub inline fn Reader.settle(self, start: State, line: [u8], position: Size) -> Leaf {
  var state = Int(start), at: Int = position
  while state >= first_behind {
    at -= 1
    state = @behind[(state - first_behind) * @width + @classes[line.get(at) else end_of_line]]
  }

  at = position
  while state < first_leaf {
    state = @ahead[state * @width + @classes[line.get(at) else end_of_line]]
    at += 1
  }

  Leaf(state - first_leaf)
}

pub type Builder {
  classes: [u8; 256],
  // A byte of each class.
  samples: List<u8>,
  behind: Map<List<State>, ()> = Map(),
  ahead: Map<List<State>, ()> = Map(),
  pub readonly leaves: Map<Id, ()> = Map.of_pairs([(decisions.unknown, ())]),
  states: Map<(Id, Turn), State> = Map(),
}

// Each byte that the code names is a class by itself. The others differ only in the size of the
// character that they start.
pub fn Builder.new(code: Code) -> Builder {
  named = named_bytes(code)
  var builder = Builder { classes: [0; 256], samples: [] }, kinds = Map<Int, u8>()
  for number in 0..256 {
    byte = u8(number)
    kind = if named.has(byte) { number } else { 256 + (~byte).leading_zeros() }
    if not kinds.has(kind) { builder.samples.push(byte) }
    builder.classes[byte] = kinds.get_or_insert(kind, u8(builder.samples.size - 1))
  }

  builder
}

fn named_bytes(code: Code) -> ByteSet {
  var named = ByteSet.of([end_of_line])
  for op in code.ops {
    if op is :byte(byte) { named = named.union(ByteSet.of([byte])) }
  }

  for text in code.texts { named = named.union(ByteSet.of(text)) }
  for chars in code.char_sets {
    for front, last_bytes in chars.encodings() {
      named = named.union(ByteSet.of(front)).union(last_bytes)
    }
  }

  named
}

// Returns the state to start at. It fails if the steps or the states run out.
pub fn Builder.add(edit self, edit source: Decisions, id: Id) -> State fails OutOfSteps {
  @state(edit source, id, 0)
}

// The state for a decision that has been told every byte before this turn.
// allow(may-not-terminate): each call is for a later turn.
fn Builder.state(edit self, edit source: Decisions, id: Id, next_turn: Turn) -> State
    fails OutOfSteps {
  needed = source.turn(id)
  if needed == settled {
    return numbered(first_leaf, @leaves.position_or_insert(id, ()), first_behind)
  }

  turn = if needed >= first_ahead { max(next_turn, first_ahead) } else { next_turn }
  if @states.get((id, turn)) is some(known) { return known }

  var row = List.filled(@samples.size, unknown), filled = byte_set.no_bytes
  for first, byte in copy @samples {
    if filled.has(byte) { continue }

    source.step()
    (rest, alike) = if turn == needed { source.tell(id, byte) } else { (id, byte_set.all_bytes) }
    next = @state(edit source, rest, turn + 1)
    for class in first..row.size {
      if alike.has(@samples[class]) { row[class] = next }
    }

    filled = filled.union(alike)
  }

  state = @row_state(row, turn)
  @states[(id, turn)] = state
  state
}

// A row is left out if its byte doesn't matter, and no byte beyond it does either.
fn Builder.row_state(edit self, row: [State], turn: Turn) -> State fails OutOfSteps {
  is_last = if turn < first_ahead { row[0] < first_behind } else { row[0] >= first_leaf }
  if is_last and row.all(state => state == row[0]) { return row[0] }
  if turn >= first_ahead {
    return numbered(0, @ahead.position_or_insert(row, ()), first_leaf)
  }

  numbered(first_behind, @behind.position_or_insert(row, ()), 0x10000)
}

fn numbered(first: Size, index: Size, end: Size) -> State fails OutOfSteps {
  if first + index >= end { fail OutOfSteps {} }
  State(first + index)
}

pub fn Builder.finish(take self) -> Reader {
  width = u16(@samples.size)
  Reader { classes: @classes, width, behind: joined(@behind, width), ahead: joined(@ahead, width) }
}

fn joined(rows: Map<List<State>, ()>, width: Size) -> List<State> {
  var all = List<State>()
  all.reserve_exact(rows.size * width)
  for row, _ in rows { all.extend(row) }
  all
}
