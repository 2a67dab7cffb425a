// A decision says what a piece's results are, for any bytes that may be around the place where it
// starts. It can be told those bytes one at a time, and gets simpler with each.
//
// Equal decisions have the same Id, so two texts that lead to one can share the rest of a table.

import ../vm/byte_set { ByteSet }
import ../vm/moves { Distance }

pub type Id = u32

// A decision looks at no more than this many bytes on either side of the start.
pub const window = 64

// The order in which bytes are told: backward from the start, and then forward from it.
pub type Turn = u8

pub const first_ahead: Turn = window
pub const settled: Turn = 2 * window

pub fn turn_of(offset: Int) -> Turn {
  require -window <= offset < window

  Turn(if offset < 0 { -1 - offset } else { first_ahead + offset })
}

// Beyond these, a decision is `unknown`, and the piece is left to the machine.
const max_moves = 64
const max_nesting = 250

// Storing something new takes this many steps, and one for each byte of any list that it holds. So
// the steps limit memory as well as time.
const steps_to_store = 32

type Shape =
  | unknown
  // A position in `move_lists`, and how far the piece read.
  | done(u32, Distance)
  // If a byte is in a set, which is a position in `sets`, it's the first, and else the second.
  | branch(Turn, u16, Id, Id)
  // The results of one, and then those of the other, unless the first commits.
  | both(Id, Id)
  // `commit` drops the alternatives between itself and the nearest `scope` or `look` around it.
  | commit(Id)
  | scope(Id)
  // If the first commits, it's the second, and else the third.
  | look(Id, Id, Id)
  // The decisions of two pieces, which are made together but kept apart.
  | pair(Id, Id)

// The first byte that a decision needs, a distance that it's sure to read, and its depth.
data Facts { turn: Turn, least_read: Distance, nesting: u8 }

pub const unknown: Id = 0

// What preparing the tables ran out of. No number of steps would make more room.
pub type Shortage = steps | room

data Telling { id: Id, rest: Id, alike: ByteSet }

const no_telling = Telling { id: unknown, rest: unknown, alike: byte_set.no_bytes }
const max_tellings = 1 << 14

pub type Decisions {
  // Both have an item for each Id.
  shapes: List<Shape> = [:unknown],
  facts: List<Facts> = [Facts { turn: settled, least_read: Distance.max_value(), nesting: 0 }],
  // A hash table of the Ids, with `unknown` in its free slots. A Map would take twice the memory.
  index: List<Id> = List.filled(256, unknown),
  sets: Map<ByteSet, ()> = Map(),
  move_lists: Map<List<u32>, ()> = Map(),
  failures: List<Id> = [],
  // The latest answers of `given`. Many decisions have large parts in common.
  tellings: List<Telling> = [],
  steps_left: Int,
  // Whether any decision was left unknown for its size.
  pub readonly has_oversized: Bool = false,
}
  // A decision is made of earlier ones, so taking one apart comes to an end.
  claim @facts.size == @shapes.size
  claim every id, shape in @shapes { is_made_before(shape, id) }
  claim every method { @fuel() <= (old self).fuel() }

// The steps that are left, as a measure for the loops and recursions that spend them.
pub spec fn Decisions.fuel(self) -> Int { max(@steps_left, 0) }

spec fn is_made_before(shape: Shape, id: Int) -> Bool {
  match shape {
    :commit(rest) => rest < id
    :pair(first, second) => first < id and second < id
    else => true
  }
}

pub fn Decisions.new(max_steps: Int) -> Decisions {
  var decisions = Decisions { steps_left: 0 }
  decisions.move_lists[List<u32>()] = ()
  for farthest in 0..=window {
    decisions.failures.push(decisions.done(no_moves, Distance(farthest)))
  }

  decisions.steps_left = max_steps
  decisions
}

// Takes steps, and fails if they've run out. Other calls take steps too, but leave that to this.
pub fn Decisions.step(edit self, count: Size = 1) fails Shortage {
  claim if succeeds and count > 0 { @fuel() < (old self).fuel() }

  if @steps_left <= 0 { fail Shortage.steps }
  @steps_left -= count
}

// Takes the steps for storing something, with this many bytes in its lists or other large parts.
pub fn Decisions.store(edit self, bytes: Size = 0) fails Shortage { @step(steps_to_store + bytes) }

// Stands for a decision that's too large to make. The others can still be made.
pub fn Decisions.oversized(edit self) -> Id {
  @has_oversized = true
  unknown
}

pub fn Decisions.turn(self, id: Id) -> Turn { @facts[id].turn }

fn Decisions.least_read(self, id: Id) -> Distance { @facts[id].least_read }

fn Decisions.shape(self, id: Id) -> Shape { @shapes[id] }

inline fn Decisions.add(edit self, shape: Shape, parts: [Id], least_read: Distance) -> Id {
  proved require if parts.all(id => id < @shapes.size) { is_made_before(shape, @shapes.size) }

  var facts = Facts { turn: settled, least_read, nesting: 0 }
  if shape is :branch(turn, _, _, _) { facts.turn = turn }
  for id in parts {
    inner = @facts[id]
    facts.turn = min(facts.turn, inner.turn)
    facts.nesting = max(facts.nesting, inner.nesting + 1)
  }

  @steps_left -= 1
  if facts.nesting > max_nesting { return @oversized() }

  slot = @find_slot(shape)
  if @index[slot] != unknown { @index[slot] } else { @insert(shape, facts, slot) }
}

// The slot that has this shape, or else the free one where it belongs.
inline fn Decisions.find_slot(self, shape: Shape) -> Size {
  first = @first_slot(shape)
  for distance in 0..@index.size {
    slot = (first + distance) & (@index.size - 1)
    if @index[slot] == unknown or @shapes[@index[slot]] == shape { return slot }
  }

  panic("a third of the slots are free")
}

fn Decisions.insert(edit self, shape: Shape, facts: Facts, slot: Size) -> Id {
  proved require is_made_before(shape, @shapes.size)

  id = Id(@shapes.size)
  @shapes.push(shape)
  @facts.push(facts)
  @index[slot] = id
  @steps_left -= steps_to_store
  if 3 * @shapes.size > 2 * @index.size { @grow_index() }
  id
}

fn Decisions.grow_index(edit self) {
  @index.grow_by(@index.size, unknown)
  @index.fill(unknown)
  for id in 1..@shapes.size { @index[@find_slot(@shapes[id])] = Id(id) }
}

inline fn Decisions.first_slot(self, shape: Shape) -> Size {
  words: [u32; 4] = match shape {
    :unknown => [0, 0, 0, 0]
    :done(list, farthest) => [1, list, farthest, 0]
    :branch(turn, set, yes, no) => [u32(turn) + 7, set, yes, no]
    :both(first, second) => [2, first, second, 0]
    :commit(inner) => [3, inner, 0, 0]
    :scope(inner) => [4, inner, 0, 0]
    :look(body, yes, no) => [5, body, yes, no]
    :pair(first, second) => [6, first, second, 0]
  }

  var hash: u64 = 0
  for word in words { hash = (hash +% u64(word)) *% 0x9e37_79b9_7f4a_7c15 }
  Int(hash >> 32) & (@index.size - 1)
}

const no_moves: u32 = 0

pub fn Decisions.failure(self, farthest: Distance) -> Id { @failures[farthest] }

pub fn Decisions.success(edit self, move: u32, length: Distance) -> Id {
  @done(@move_list([move]), length)
}

fn Decisions.done(edit self, list: u32, farthest: Distance) -> Id {
  @add(:done(list, farthest), [], farthest)
}

fn Decisions.move_list(edit self, list: [u32]) -> u32 {
  count = @move_lists.size
  position = @move_lists.position_or_insert(list, ())
  if position == count { @steps_left -= steps_to_store + 4 * list.size }
  u32(position)
}

pub fn Decisions.branch(edit self, offset: Int, bytes: ByteSet, yes: Id, no: Id) -> Id {
  if offset < -window or offset >= window { return unknown }

  @steps_left -= 1
  set = u16.of(@sets.position_or_insert(bytes, ())) else return @oversized()
  @branch_at(turn_of(offset), set, yes, no)
}

fn Decisions.branch_at(edit self, turn: Turn, set: u16, yes: Id, no: Id) -> Id {
  if yes == no { return yes }
  @add(:branch(turn, set, yes, no), [yes, no], min(@least_read(yes), @least_read(no)))
}

// allow(deep-input): a decision is no deeper than max_nesting.
pub fn Decisions.both(edit self, first: Id, second: Id) -> Id {
  claim terminates
  decreases second

  match (@shape(first), @shape(second)) {
    (:unknown | :commit(_), _) => first
    (:done(list, farthest), _) if list == no_moves and farthest <= @least_read(second) => second
    (_, :done(list, farthest)) if list == no_moves and farthest <= @least_read(first) => first
    (:done(_, _), :unknown) => unknown
    (:done(_, _), :commit(rest)) => @commit(@both(first, rest))
    (:done(earlier, one_reach), :done(later, other_reach)) => {
      list = @move_lists.key_at(earlier) + @move_lists.key_at(later)
      if list.size > max_moves { return @oversized() }
      @done(@move_list(list), max(one_reach, other_reach))
    }
    else => @add(:both(first, second), [first, second], @least_read(first))
  }
}

pub fn Decisions.commit(edit self, rest: Id) -> Id {
  @add(:commit(rest), [rest], @least_read(rest))
}

pub fn Decisions.scope(edit self, body: Id) -> Id {
  match @shape(body) {
    :unknown | :done(_, _) => body
    :commit(rest) => rest
    else => @add(:scope(body), [body], @least_read(body))
  }
}

pub fn Decisions.look(edit self, body: Id, yes: Id, no: Id) -> Id {
  match @shape(body) {
    :unknown => unknown
    :commit(_) => yes
    :done(_, _) => no
    else => @add(:look(body, yes, no), [body, yes, no], min(@least_read(yes), @least_read(no)))
  }
}

pub fn Decisions.pair(edit self, first: Id, second: Id) -> Id {
  if first == unknown or second == unknown { return unknown }
  @add(:pair(first, second), [first, second], 0)
}

// Tells a decision the first byte that it needs. Returns what it becomes, and some bytes that would
// do the same, including this one.
pub fn Decisions.tell(edit self, id: Id, byte: u8) -> (Id, ByteSet) {
  // The size stays a power of two. An answer that's left in the wrong slot is just never found.
  @tellings.grow_to(min(1 << u64(@shapes.size).bit_width(), max_tellings), no_telling)
  var alike = byte_set.all_bytes
  rest = @given(id, @turn(id), byte, edit alike)
  (rest, alike)
}

// allow(deep-input): a decision is no deeper than max_nesting.
fn Decisions.given(edit self, id: Id, now: Turn, byte: u8, edit alike: ByteSet) -> Id {
  claim terminates
  decreases (@fuel(), 0)

  if @turn(id) != now { return id }
  if @steps_left <= 0 { return unknown }

  var slot = @slot(id, unnamed_byte)
  if not @tellings[slot].answers(id, byte) { slot = @slot(id, byte) }
  if not @tellings[slot].answers(id, byte) {
    @steps_left -= 1
    var own = byte_set.all_bytes
    rest = @simplified(id, now, byte, edit own)
    if own.has(unnamed_byte) { slot = @slot(id, unnamed_byte) }
    @tellings[slot] = Telling { id, rest, alike: own }
  }

  alike = alike.intersection(@tellings[slot].alike)
  @tellings[slot].rest
}

// UTF-8 never has this byte, so its slot holds the answer for all that a decision doesn't name.
const unnamed_byte: u8 = 0xfe

fn Decisions.slot(self, id: Id, byte: u8) -> Size {
  (Int(id) + 1237 * Int(byte)) & (@tellings.size - 1)
}

fn Telling.answers(self, id: Id, byte: u8) -> Bool { @id == id and @alike.has(byte) }

fn Decisions.simplified(edit self, id: Id, now: Turn, byte: u8, edit alike: ByteSet) -> Id {
  decreases (@fuel(), 2)

  match @shape(id) {
    :unknown | :done(_, _) => id
    :branch(turn, set, yes, no) if turn == now => {
      bytes = @sets.key_at(set)
      is_in = bytes.has(byte)
      alike = alike.intersection(if is_in { bytes } else { bytes.complement() })
      @given(if is_in { yes } else { no }, now, byte, edit alike)
    }
    :branch(turn, set, yes, no) => {
      (then, otherwise) = @both_given(yes, no, now, byte, edit alike)
      @branch_at(turn, set, then, otherwise)
    }
    :both(first, second) => {
      earlier = @given(first, now, byte, edit alike)
      is_final = @shape(earlier) is :commit(_)
      if is_final { earlier } else { @both(earlier, @given(second, now, byte, edit alike)) }
    }
    :commit(inner) => @commit(@given(inner, now, byte, edit alike))
    :scope(inner) => @scope(@given(inner, now, byte, edit alike))
    :look(body, yes, no) => {
      seen = @given(body, now, byte, edit alike)
      if @turn(seen) == settled {
        @given(@look(seen, yes, no), now, byte, edit alike)
      } else {
        (then, otherwise) = @both_given(yes, no, now, byte, edit alike)
        @look(seen, then, otherwise)
      }
    }
    :pair(first, second) => {
      (one, other) = @both_given(first, second, now, byte, edit alike)
      @pair(one, other)
    }
  }
}

fn Decisions.both_given(
  edit self,
  a: Id,
  b: Id,
  now: Turn,
  byte: u8,
  edit alike: ByteSet,
) -> (Id, Id) {
  decreases (@fuel(), 1)

  first = @given(a, now, byte, edit alike)
  (first, @given(b, now, byte, edit alike))
}

// All of one piece's results, in order, and how far it read.
pub data Verdict { moves: List<u32>, farthest: Distance }

// What a settled decision says of each piece that was paired in it.
// allow(deep-input): a decision is no deeper than max_nesting.
pub fn Decisions.verdicts(self, id: Id) -> List<Verdict> {
  claim terminates
  decreases id

  match @shape(id) {
    :pair(first, second) => @verdicts(first) + @verdicts(second)
    :done(list, farthest) => [Verdict { moves: @move_lists.key_at(list), farthest }]
    else => panic("the decision should be settled and known")
  }
}
