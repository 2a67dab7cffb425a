// Decisions as tables, which are read a byte at a time.

import ../vm/byte_set { ByteSet, end_of_line }
import ../vm/bytecode { Code }
import ./decisions { Decisions, Id, Shortage, Turn, first_ahead, settled, window }

// From the top bit down, this has whether its byte is behind the start, the number of its pattern,
// and where its row starts. Pattern 0 marks a leaf, which has its own number in place of a row.
pub type State = u32

const behind: State = 1 << 31
const row_bits = 19
const max_cells = 1 << row_bits
const max_patterns = 1 << (31 - row_bits)

// The number of a settled decision.
pub type Leaf = u16

pub const unknown_leaf: Leaf = 0

// A row of cells has each state that can come next, and a pattern says which of them each class of
// bytes leads to. Most rows are short and share a pattern, so the tables stay in the cache.
pub type Reader {
  cells: List<State>,
  // The patterns lie side by side, with a column for each class. A byte's column starts here.
  columns: [u32; 256],
  patterns: List<u8>,
}

// Reads backward from the position and then forward, for as long as the state needs. None needs
// more than the window.
pub inline fn Reader.settle(self, start: State, line: [u8], position: Size) -> Leaf {
  var state = start, at: Int = position
  while state >= behind and at > position - window {
    at -= 1
    state = @next(state, line.get(at) else end_of_line)
  }

  at = position
  while not is_leaf(state) and at < position + window {
    state = @next(state, line.get(at) else end_of_line)
    at += 1
  }

  Leaf(state)
}

inline fn Reader.next(self, state: State, byte: u8) -> State {
  row = Int(state % max_cells)
  pattern = Int((state >> row_bits) % max_patterns)
  @cells.prefetch(row)
  @cells[row + @patterns[pattern + @columns[byte]]]
}

fn is_leaf(state: State) -> Bool { state < max_cells }

pub type Builder {
  classes: [u8; 256],
  // A byte of each class.
  samples: List<u8>,
  sampled: ByteSet = byte_set.no_bytes,
  patterns: Map<List<u8>, ()> = Map.of_pairs([([], ())]),
  // Where each row starts in `cells`.
  rows: Map<List<State>, u32> = Map(),
  cells: List<State> = [],
  pub readonly leaves: Map<Id, ()> = Map.of_pairs([(decisions.unknown, ())]),
  states: Map<(Id, Turn), State> = Map(),
}

// Each byte that the code names is a class by itself, as is each stand-in. The others differ only
// in the size of the character that they start.
pub fn Builder.new(code: Code, stand_ins: ByteSet) -> Builder {
  named = named_bytes(code).union(stand_ins)
  var builder = Builder { classes: [0; 256], samples: [] }, kinds = Map<Int, u8>()
  for number in 0..256 {
    byte = u8(number)
    kind = if named.has(byte) { number } else { 256 + (~byte).leading_zeros() }
    if not kinds.has(kind) { builder.samples.push(byte) }
    builder.classes[byte] = kinds.get_or_insert(kind, u8(builder.samples.size - 1))
  }

  builder.sampled = ByteSet.of(builder.samples)
  builder
}

fn named_bytes(code: Code) -> ByteSet {
  var named = ByteSet.of([end_of_line])
  for op in code.ops {
    if op is :byte(byte) { named = named.union(ByteSet.of([byte])) }
  }

  for text in code.texts { named = named.union(ByteSet.of(text)) }
  for chars in code.char_sets {
    for front, last_bytes in chars.encodings() {
      named = named.union(ByteSet.of(front)).union(last_bytes)
    }
  }

  named
}

// Returns the state to start at. It fails if the steps or the room for states run out.
pub fn Builder.add(edit self, edit source: Decisions, id: Id) -> State fails Shortage {
  @state(edit source, id, 0)
}

// The state for a decision that has been told every byte before this turn.
fn Builder.state(edit self, edit source: Decisions, id: Id, next_turn: Turn) -> State
    fails Shortage {
  decreases Turn.max_value() - next_turn

  needed = source.turn(id)
  if needed == settled {
    return Leaf.of(@leaves.position_or_insert(id, ())) else fail Shortage.room
  }

  turn = if needed >= first_ahead { max(next_turn, first_ahead) } else { next_turn }
  if @states.get((id, turn)) is some(known) { return known }

  // Every byte is told before any is followed, while the decision's parts are still remembered.
  var ways = List<(Id, ByteSet)>(), told = byte_set.no_bytes
  for byte in @samples {
    if told.has(byte) { continue }

    way = if turn == needed { source.tell(id, byte) } else { (id, byte_set.all_bytes) }
    source.step()
    told = told.union(way.1)
    ways.push(way)
  }

  var row = List<State>(), pattern = List.filled(@samples.size, u8(0))
  for (rest, alike) in ways {
    next = @state(edit source, rest, turn + 1)
    cell = row.find(next) else row.size
    if cell == row.size { row.push(next) }
    if cell > 0 {
      alike.intersection(@sampled).for_each(byte => pattern[@classes[byte]] = u8(cell))
    }
  }

  state = @row_state(row, pattern, turn)
  source.store()
  @states[(id, turn)] = state
  state
}

// A row is left out if its byte doesn't matter, and no byte beyond it does either.
fn Builder.row_state(edit self, row: [State], pattern: [u8], turn: Turn) -> State fails Shortage {
  is_behind = turn < first_ahead
  if row is [only] and (is_leaf(only) or (is_behind and only < behind)) { return only }

  start = @rows.get_or_insert(row, u32(@cells.size))
  if start == @cells.size { @cells.extend(row) }
  number = @patterns.position_or_insert(pattern, ())
  if start >= max_cells or number >= max_patterns { fail Shortage.room }
  (if is_behind { behind } else { 0 }) | (State(number) << row_bits) | start
}

pub fn Builder.finish(self) -> Reader {
  count = @patterns.size
  var patterns = List.filled(count * @samples.size, u8(0)), columns = [u32(0); 256]
  for number in 0..count {
    for class, cell in @patterns.key_at(number) { patterns[class * count + number] = cell }
  }

  for byte, class in @classes { columns[byte] = u32(count * class) }
  Reader { cells: @cells, columns, patterns }
}
