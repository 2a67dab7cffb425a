// Runs a piece's bytecode on no line in particular, to get its decision. Where the machine would
// test a byte, this follows both ways. A way that can't be followed to its end is `unknown`.

import ../vm/byte_set { ByteSet, end_of_line }
import ../vm/bytecode { Comparison, Op }
import ../vm/linker { Linked }
import ../vm/machine { calculate, holds }
import ../vm/moves {
  Change, Distance, Effects, Mark, Move, Value, bytes_per_effect, bytes_per_move,
}
import ../vm/outlines { ending }
import ../vm/steering { Context }
import ./decisions { Decisions, Id, Shortage, unknown, window }
import ./gaps { Gap, Gaps }

// Each pass of a repetition and each number of a range makes the tables larger, so any more than
// these are left to the machine.
pub const max_passes = 4
const max_range_size = 16

// These bound the recursion, and the memory for one context.
const max_nesting = 100
const max_entries = 500_000

// A lookahead's body starts with a stack of its own, and what it reads doesn't count.
data Registers {
  pc: u32,
  at: Distance = 0,
  passes: u8 = 0,
  is_looking: Bool = false,
  // Positions in the unfolder's `cells` and `effects`.
  stack: u32 = 0,
  effects: u32 = 0,
}

data Cell { value: Value, below: u32 }

// How a move changes the context. Contexts in which a piece does the same get the same decision.
data Shift { is_in_syllable: Bool, changes: List<Change> }

pub type Unfolder {
  linked: read Linked,
  gaps: read Gaps,
  // Those of each set of characters.
  encodings: List<Frozen<Map<List<u8>, ByteSet>>>,
  pub decisions: Decisions,
  // A move's changes to the variables that steer are kept apart, as a position in `shifts`.
  pub readonly moves: Map<(Move, u32), ()> = Map(),
  shifts: Map<Shift, ()> = Map(),
  effects: Map<Effects, ()> = Map.of_pairs([(Effects {}, ())]),
  // Whether a decision has counted the bytes from the line's start, beyond asking if there are any.
  pub readonly counts_bytes: Bool = false,
  // The rest is for one call of `unfold`.
  context: Context = Context { is_in_syllable: false, values: [] },
  shifted: Map<u32, Context> = Map(),
  has_asked_in_syllable: Bool = false,
  cells: Map<Cell, ()> = Map(),
  // What came of the instructions that fork.
  unfolded: Map<Registers, Id> = Map(),
}

pub data Unfolding {
  decision: Id,
  // The context that each of its moves' shifts leads to.
  shifted: Map<u32, Context>,
  // If this is false, the context's `is_in_syllable` made no difference.
  has_asked_in_syllable: Bool,
}

pub fn Unfolder.new(linked: Linked, gaps: Gaps, max_steps: Int) -> Unfolder {
  encodings = linked.code.char_sets.map(chars => Frozen.of(chars.encodings()))
  Unfolder { linked, gaps, encodings, decisions: Decisions(max_steps) }
}

// The pieces' decisions are paired, in order.
pub fn Unfolder.unfold(edit self, pieces: [u32], take context: Context) -> Unfolding
    fails Shortage {
  @decisions.store()
  @decisions.step(context.values.size)
  @context = context
  var decision = unknown
  for index, piece in pieces {
    own = @nested(Registers { pc: @linked.pieces[piece] }, :kept)
    decision = if index == 0 { own } else { @decisions.pair(decision, own) }
  }

  @cells = Map()
  @unfolded = Map()
  Unfolding {
    decision,
    shifted: replace(edit @shifted, Map()),
    has_asked_in_syllable: replace(edit @has_asked_in_syllable, false),
  }
}

pub fn Unfolder.into_moves(take self) -> List<Move> {
  var all = List<Move>()
  for (move, _), _ in take @moves { all.push(move) }
  all
}

// Follows the instructions that have only one way to go on.
fn Unfolder.run(edit self, start: Registers, first_value: Value) -> Id fails Shortage | TooDeep {
  max_depth max_nesting

  var now = start, value = first_value
  loop {
    decreases @decisions.fuel()

    @decisions.step()
    if @unfolded.size + @cells.size > max_entries { fail Shortage.room }

    op = @linked.code.ops[now.pc]
    now.pc += 1
    match op {
      :number(number) => value = :number(number)
      :position => value = :position(now.at)
      :get(variable) => value = @variable(now, variable)
      :set(variable) => {
        if @slot(variable) is not none and value is not :number(_) { return unknown }
        @record(edit now, :set(variable, value))
      }
      :add(variable, amount) => {
        value = @variable(now, variable)
        if value is :number(before) {
          value = :number(before.checked_add(amount) else return unknown)
        }

        @record(edit now, :add(variable, amount))
      }
      :push => @push(edit now, value)
      :arithmetic(arithmetic) => {
        (:number(left), :number(right)) = (@pop(edit now), value) else return unknown
        value = :number(calculate(arithmetic, left, right) else return unknown)
      }
      :compare(comparison) => {
        operand = @pop(edit now)
        (:number(left), :number(right)) =
          (operand, value) else return @compare_positions(now, comparison, operand, value)

        if not holds(comparison, left, right) { return @failure(now) }
      }
      :range => return @count(@pop(edit now), value, now)
      :end_syllable(label) => {
        if not @is_in_syllable(now) { return @failure(now) }
        @mark(edit now, label)
        value = :number(label)
      }
      :jump(offset) => now = now.jumped(offset)
      :backtrack => return @failure(now)
      :call(address) | :tail_call(address) => {
        @push(edit now, :number(now.pc))
        now.pc = address
      }
      :leave => now.pc = u32(@pop_number(edit now))
      :push_position => {
        @push(edit now, :number(replace(edit now.passes, 0)))
        @push(edit now, :number(now.at))
        if @gaps.by_body.get(now.pc) is some(gap) { return @pass_of_gap(now, gap) }
      }
      :loop_if_moved(offset) => {
        if @pop_number(edit now) == now.at { return @failure(now) }
        now.passes = u8(@pop_number(edit now) + 1)
        if now.passes > max_passes { return unknown }
        now = now.jumped(offset)
      }
      :cut | :count_result => {
        if op is :count_result and @pop_number(edit now) > 1 { return unknown }
        rest = @nested(now, value)
        return @decisions.commit(rest)
      }
      :found => return @decisions.commit(@failure(now))
      :suspend => return @finish(now, value)
      :resume_range | :end_look(_) | :recall(_) | :dead_end =>
        panic("a piece's code doesn't run into this")
      :byte(_)
          | :text(_)
          | :one_of(_)
          | :any_char
          | :after(_)
          | :at_end
          | :choice(_)
          | :filtered_choice(_, _)
          | :fence
          | :look(_)
          | :filtered_look(_, _) => {
        if @unfolded.get(now) is some(known) { return known }
        id = @fork(op, now)
        @unfolded[now] = id
        return id
      }
    }
  }
}

fn Unfolder.nested(edit self, now: Registers, value: Value) -> Id fails Shortage {
  @decisions.step()
  @run(now, value) catch TooDeep(_) { @decisions.oversized() }
}

// Follows an instruction that doesn't use the value, and has several ways to go on.
fn Unfolder.fork(edit self, op: Op, now: Registers) -> Id fails Shortage {
  linked = @linked
  failure = @failure(now)
  match op {
    :byte(byte) => @read_text(now, [byte])
    :text(index) => @read_text(now, linked.code.texts[index])
    :one_of(index) => @read_one_of(now, copy @encodings[index])
    :any_char => {
      var id = failure
      for index, first_bytes in first_bytes_by_size {
        rest = @read_on(now, index + 1, :char(now.at))
        id = @if_byte(now.at, first_bytes, rest, id)
      }

      id
    }
    :after(index) => {
      text = linked.code.texts[index]
      rest = @nested(now, :position(now.at))
      @if_text_before(now.at, text, rest, failure)
    }
    :at_end => {
      rest = @nested(now, :kept)
      @if_text(now.at, [end_of_line], rest, failure)
    }
    :choice(_) | :filtered_choice(_, _) => @choose(now.jumped(-1))
    :fence => {
      body = @nested(now, :kept)
      @decisions.scope(body)
    }
    :look(offset) | :filtered_look(offset, _) => {
      body = @nested(Registers { ..now, stack: 0, is_looking: true }, :kept)
      rest = @nested(now.jumped(offset + 1), :position(now.at))
      is_wanted = linked.code.ops[now.jumped(offset).pc] is :end_look(true)
      if is_wanted {
        @decisions.look(body, rest, failure)
      } else {
        @decisions.look(body, failure, rest)
      }
    }
    else => panic("`run` follows the other instructions")
  }
}

// The bytes that start a character of one, two, three and four bytes in UTF-8.
const first_bytes_by_size = [(0, 0x80), (0xc0, 0xe0), (0xe0, 0xf0), (0xf0, 0xf8)].map(
  ((low, high)) => {
    ByteSet.of(List.filled_by(high - low, index => u8(low + index)))
  }
)

fn Unfolder.read_on(edit self, now: Registers, size: Size, value: Value) -> Id fails Shortage {
  @nested(Registers { ..now, at: now.ahead(size) else return unknown }, value)
}

fn Unfolder.read_text(edit self, now: Registers, text: [u8]) -> Id fails Shortage {
  rest = if now.ahead(text.size) is some(end) {
    @read_on(now, text.size, :position(end))
  } else {
    unknown
  }

  @if_text(now.at, text, rest, @failure(now))
}

fn Unfolder.read_one_of(edit self, now: Registers, encodings: Map<List<u8>, ByteSet>) -> Id
    fails Shortage {
  failure = @failure(now)
  var ways = List<Id>()
  for front, last_bytes in encodings {
    rest = @read_on(now, front.size + 1, :char(now.at))
    last = @if_byte(front.size + now.at, last_bytes, rest, failure)
    ways.push(@if_text(now.at, front, last, failure))
  }

  @in_order(ways, failure)
}

fn Unfolder.if_text(edit self, offset: Int, text: [u8], yes: Id, no: Id) -> Id {
  var id = yes

  // Wherever the text starts, one of these bytes is outside the window, and hides any after it.
  for index, byte in reverse text.first_items(2 * window + 1) {
    id = @if_byte(offset + index, ByteSet.of([byte]), id, no)
  }

  id
}

// The bytes before a stand-in are out of place, so a text that could match across one is tested
// from its end.
fn Unfolder.if_text_before(edit self, end: Int, text: [u8], yes: Id, no: Id) -> Id {
  nearest = text.last_items(2 * window + 1)
  if @gaps.stand_ins_for(ByteSet.of(nearest)) == byte_set.no_bytes {
    return @if_text(end - text.size, text, yes, no)
  }

  var id = yes
  for index, byte in nearest {
    id = @if_byte(end - nearest.size + index, ByteSet.of([byte]), id, no)
  }

  id
}

// It isn't known whether the bytes that a stand-in replaced would have matched.
fn Unfolder.if_byte(edit self, offset: Int, bytes: ByteSet, yes: Id, no: Id) -> Id {
  doubtful = @gaps.stand_ins_for(bytes)
  otherwise = if doubtful == byte_set.no_bytes {
    no
  } else {
    @decisions.branch(offset, doubtful, unknown, no)
  }

  @decisions.branch(offset, bytes, yes, otherwise)
}

// A gap reads a stand-in for its own characters in one pass.
fn Unfolder.pass_of_gap(edit self, now: Registers, gap: Gap) -> Id fails Shortage {
  squeezed = @read_on(Registers { ..now, pc: gap.pass_end }, 1, :kept)
  plain = @nested(now, :kept)
  @decisions.branch(now.at, gap.stand_ins, squeezed, plain)
}

// Follows a whole chain of choices, so that a long list of words needs no deep recursion.
fn Unfolder.choose(edit self, first: Registers) -> Id fails Shortage {
  var ways = List<Id>(), now = first
  while @linked.code.ops[now.pc] is :choice(offset) | :filtered_choice(offset, _) {
    decreases u32.max_value() - now.pc

    ways.push(@nested(now.jumped(1), :kept))
    now.pc += u32(offset) + 1
  }

  ways.push(@nested(Registers { ..now, passes: 0 }, :kept))
  @in_order(ways, @failure(now))
}

fn Unfolder.count(edit self, first: Value, last: Value, now: Registers) -> Id fails Shortage {
  (:number(low), :number(high)) = (first, last) else return unknown
  if i128(high) - i128(low) >= max_range_size { return unknown }

  var ways = List<Id>()
  for number in low..=high { ways.push(@nested(now.jumped(1), :number(number))) }
  @in_order(ways, @failure(now))
}

// allow(deep-input): each call has half of the ways.
fn Unfolder.in_order(edit self, ways: [Id], failure: Id) -> Id {
  claim terminates

  if ways.size <= 1 { return ways.first() else failure }

  earlier = @in_order(ways[..ways.size / 2], failure)
  later = @in_order(ways[ways.size / 2..], failure)
  @decisions.both(earlier, later)
}

// A position can be compared with a small number by looking back for the line's start.
fn Unfolder.compare_positions(
  edit self,
  now: Registers,
  comparison: Comparison,
  left: Value,
  right: Value,
) -> Id fails Shortage {
  rest = @nested(now, right)
  failure = @failure(now)
  (at, number, sign) = match (left, right) {
    (:position(one), :position(other)) => return if holds(comparison, one, other) {
      rest
    } else {
      failure
    }
    (:position(distance), :number(bound)) => (distance, bound, 1)
    (:number(bound), :position(distance)) => (distance, bound, -1)
    else => return unknown
  }

  if number < -window or number > window { return unknown }
  if number > 0 { @counts_bytes = true }

  below = if holds(comparison, -sign, 0) { rest } else { failure }
  level = if holds(comparison, 0, 0) { rest } else { failure }
  above = if holds(comparison, sign, 0) { rest } else { failure }
  not_below = @if_start_before(number - at + 1, level, above)
  @if_start_before(number - at, below, not_below)
}

// The bytes before the line are told as `end_of_line`, like those after it.
fn Unfolder.if_start_before(edit self, position: Int, yes: Id, no: Id) -> Id {
  if position <= 0 { no } else { @if_text(-position, [end_of_line], yes, no) }
}

fn Unfolder.failure(self, now: Registers) -> Id {
  @decisions.failure(if now.is_looking { 0 } else { now.at })
}

fn Unfolder.finish(edit self, now: Registers, value: Value) -> Id fails Shortage {
  piece = u32(@linked.pieces.partition_point(entry => entry < now.pc) - 1)
  var effects = copy @effects.key_at(now.effects)
  size = effects.count()
  changes = effects.changes.filter(change => @slot(change.variable()) is not none)
  effects.changes.retain(change => @slot(change.variable()) is none)

  is_in_syllable = piece != ending and @is_in_syllable(now)
  shift = u32(@shifts.position_or_insert(Shift { is_in_syllable, changes }, ()))
  if not @shifted.has(shift) {
    @decisions.store(8 * @linked.steering.size)
    values =
      @linked.steering.map(variable => @steering_value(now, variable) else panic("it steers"))
    @shifted[shift] = Context { is_in_syllable, values }
  }

  move = Move { piece, length: now.at, effects, value }
  count = @moves.size
  number = @moves.position_or_insert((move, shift), ())
  @decisions.step(size)

  // A new move takes its place here, and later another in the tables.
  if number == count {
    @decisions.store(2 * bytes_per_move + bytes_per_effect * size)
  }

  @decisions.success(u32(number), now.at)
}

fn Unfolder.is_in_syllable(edit self, now: Registers) -> Bool {
  if @effects.key_at(now.effects).marks.last() is some(mark) { return now.at > mark.end }
  if now.at > 0 { return true }

  @has_asked_in_syllable = true
  @context.is_in_syllable
}

// Where a context has a variable, if it's one that steers.
fn Unfolder.slot(self, variable: u32) -> Int? {
  slot = @linked.steering.partition_point(other => other < variable)
  if @linked.steering.get(slot) == variable { slot } else { none }
}

fn Unfolder.variable(self, now: Registers, variable: u32) -> Value {
  :number(@steering_value(now, variable) else return :variable(variable))
}

fn Unfolder.steering_value(self, now: Registers, variable: u32) -> Int? {
  before = @context.values[try @slot(variable)]
  match @effects.key_at(now.effects).change_to(variable) {
    some(:set(_, :number(number))) => number
    some(:add(_, amount)) => before + amount
    else => before
  }
}

fn Unfolder.record(edit self, edit now: Registers, change: Change) fails Shortage {
  @edit_effects(edit now, (edit effects) => effects.record(change))
}

fn Unfolder.mark(edit self, edit now: Registers, label: Int) fails Shortage {
  mark = Mark { end: now.at, label }
  @edit_effects(edit now, (edit effects) => effects.marks.push(mark))
}

fn Unfolder.edit_effects(edit self, edit now: Registers, update: fn(edit Effects)) fails Shortage {
  var effects = copy @effects.key_at(now.effects)
  update(edit effects)
  count = @effects.size
  now.effects = u32(@effects.position_or_insert(effects, ()))
  size = 1 + effects.count()
  @decisions.step(size)

  // A list that has just grown may have room for as many items again.
  if @effects.size > count { @decisions.store(2 * bytes_per_effect * size) }
}

fn Unfolder.push(edit self, edit now: Registers, value: Value) {
  now.stack = u32(@cells.position_or_insert(Cell { value, below: now.stack }, ()))
}

fn Unfolder.pop(self, edit now: Registers) -> Value {
  cell = @cells.key_at(now.stack)
  now.stack = cell.below
  cell.value
}

fn Unfolder.pop_number(self, edit now: Registers) -> Int {
  :number(number) = @pop(edit now) else panic("the machine's own cells hold numbers")
  number
}

fn Registers.jumped(self, offset: Int) -> Registers { Registers { ..self, pc: u32(offset + @pc) } }

// The distance after reading `size` more bytes, if that's inside the window.
fn Registers.ahead(self, size: Size) -> Distance? {
  if size + @at > window { none } else { Distance(size + @at) }
}
