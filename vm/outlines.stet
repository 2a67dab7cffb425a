// Splits the meters into the pieces that they share, which are usually the calls for syllables.
//
// A meter's outline is its code with a `recall` for each piece. All that's left around those is
// choices, jumps, loops and silent code, which has one result and can't affect what's read.

import ./bytecode { Fragment, Instruction, Offset, Op, loop_size }
import ./layout { Repeat }
import ./machine { bytes_per_step }
import ./moves { piece_bit }

// A rule that reads several syllables, such as a foot, is written out in its callers' outlines, so
// that they share its pieces. One that's larger or deeper than this stays a piece, which is only
// slower.
const max_foot_size = 256
const max_nesting = 16

// A loop costs far more as a piece, so the feet that it repeats may make it this large.
const max_looping_foot_size = 4096

// Writing feet out may add this many instructions in all, and some more for each call. After that
// they stay pieces too, so that a small rulebook can't have vast outlines.
const base_room = 100_000
const room_per_call = 16

// Every outline ends with this piece, which tests for the end of the line.
pub const ending: u32 = 0

pub type Outliner {
  rules: read Map<Text, Fragment>,
  steering: Set<Text>,
  // Every piece that was met, and whether it may mark a syllable. A draft recalls by position here.
  drafted: Map<List<Instruction>, Bool> = Map(),
  // The code and number of each piece that some meter's outline has.
  pub readonly pieces: Map<List<Instruction>, u32> = Map.of_pairs([([:op(:at_end)], ending)]),
  // For each of those, whether it may have a result that reads nothing.
  pub readonly may_be_empty: List<Bool> = [true],
  numbers: Map<u32, u32> = Map(),
  feet: Map<Text, List<Instruction>?> = Map(),
  marking_rules: Map<Text, Bool> = Map(),
  reading_rules: Map<Text, Bool> = Map(),
  room: Int = base_room,
}

// The rules have to define every name that's called.
pub fn Outliner.new(rules: Map<Text, Fragment>, take steering: Set<Text>) -> Outliner {
  Outliner { rules, steering }
}

pub fn Outliner.outline(edit self, meter: Fragment) -> List<Instruction> {
  var outline = @draft(meter, none, 0)
  for edit instruction in outline {
    if instruction is :op(:recall(drafted)) { instruction = :op(:recall(@number(drafted))) }
  }

  outline.push(:op(:recall(ending)))
  outline
}

fn Outliner.number(edit self, drafted: u32) -> u32 {
  number = @numbers.get_or_insert(drafted, u32(@pieces.size))
  if number == @pieces.size {
    code = copy @drafted.key_at(drafted)
    always_reads = @always_reads(code, 0)
    @may_be_empty.push(not always_reads)
    @pieces[code] = number
  }

  number
}

spec fn levels_left(depth: Int) -> Int { max(max_nesting - depth, 0) }

// `rule` is the body's name, unless it's a meter.
// allow(deep-input): `draft_foot` stops at max_nesting.
fn Outliner.draft(edit self, body: Fragment, rule: Str?, depth: Int) -> List<Instruction> {
  claim terminates
  decreases (levels_left(depth), 2)

  var draft = List<Instruction>()
  if body.spans.is_empty() {
    @add_span(edit draft, body.code, depth)
    return draft
  }

  // For the start of each span in the code, this has its start in the draft.
  var moved = List.filled(body.code.size + 1, 0), joints = List<Int>(), start = 0
  for size in @spans_of(body) {
    span = body.code[start..start + size]
    if span is [:op(:choice(_) | :jump(_) | :push_position | :loop_if_moved(_))] {
      joints.push(start)
      draft.extend(span)
    } else if span is [:call(callee)] and rule == callee and @can_start_again(body.code, start) {
      joints.push(start)
      draft.push(:op(:jump(Offset(-start - 1))))
    } else {
      @add_span(edit draft, span, depth)
    }

    start += size
    moved[start] = draft.size
  }

  for at in joints {
    if edit draft[moved[at]] is :op(:choice(offset) | :jump(offset) | :loop_if_moved(offset)) {
      offset = Offset(moved[at + 1 + offset] - moved[at + 1])
    }
  }

  draft
}

// A `repeat` of syllables becomes a loop in the outline, since as a piece it would have a result
// for every series of them. Any other, such as one of spaces, is kept whole.
fn Outliner.spans_of(edit self, body: Fragment) -> List<Int> {
  var spans = List<Int>(), start = 0, end = 0
  for size in body.spans {
    if start == end {
      end += size
      if size == 1
          and Repeat.starting_at(body.code, start) is some(repeat)
          and not @may_mark(body.code[repeat.body()..repeat.pass_end], 0) {
        end = repeat.end()
      }

      spans.push(end - start)
    }

    start += size
  }

  spans
}

// Whether a rule's call of itself can be a jump to its start. It has to be the last thing that the
// rule does, and come after something was read, or the network would hide an endless recursion.
fn Outliner.can_start_again(edit self, code: [Instruction], call: Size) -> Bool {
  layout.tail_calls(code).has(call) and @always_reads(code[..call], 0)
}

fn Outliner.add_span(edit self, edit draft: List<Instruction>, span: [Instruction], depth: Int) {
  decreases (levels_left(depth), 1)

  if span.all(instruction => @is_silent(instruction)) { return draft.extend(span) }

  if span is [:call(rule)] {
    @draft_foot(rule, depth + 1)
    @room += room_per_call
    if @feet[rule] is some(foot) and foot.sum(room_for) <= @room {
      @room -= foot.sum(room_for)
      return draft.extend(foot)
    }
  }

  position = @drafted.position(span) else @drafted.position_or_insert(span, @may_mark(span, 0))
  draft.push(:op(:recall(u32(position))))
}

// Each copy of an instruction has its own copy of any name.
fn room_for(instruction: Instruction) -> Int {
  match instruction {
    :get(variable) | :set(variable) | :add(variable, _) => 1 + variable.size / bytes_per_step
    else => 1
  }
}

fn Outliner.is_silent(self, instruction: Instruction) -> Bool {
  match instruction {
    :op(:number(_) | :position) => true
    :get(variable) | :set(variable) | :add(variable, _) => not @steering.has(variable)
    else => false
  }
}

// Decides whether a rule is a foot, unless that's been done. Inside itself, it's a piece or a jump.
fn Outliner.draft_foot(edit self, rule: Str, depth: Int) {
  decreases (levels_left(depth - 1), 0)

  if @feet.has(rule) { return }

  @feet[rule] = none
  rules = @rules
  if depth > max_nesting or @spans_of(rules[rule]).size > max_foot_size { return }

  draft = @draft(rules[rule], rule, depth)
  has_loop = draft.any(instruction => instruction is :op(op) and loop_size(op) > 0)
  max_size = if has_loop { max_looping_foot_size } else { max_foot_size }
  if draft.size <= max_size and @has_several_syllables(draft) { @feet[rule] = draft }
}

// Whether some way through a draft has more than one piece that may mark a syllable.
fn Outliner.has_several_syllables(self, draft: [Instruction]) -> Bool {
  var most = List.filled(draft.size + 1, 0)
  for at, instruction in reverse draft {
    most[at] = match instruction {
      :op(:recall(drafted)) => most[at + 1] + Int(@drafted.value_at(drafted))
      :op(:choice(offset)) => max(most[at + 1], most[at + 1 + offset])
      :op(:jump(offset)) if offset < 0 => 1  // Any syllable before this can come again.
      :op(:jump(offset)) => most[at + 1 + offset]
      :op(:loop_if_moved(_)) => return true
      else => most[at + 1]
    }
  }

  most[0] > 1
}

// This only guides which rules are feet, so it can afford to miss a mark in a deep or circular
// call.
// allow(deep-input): it stops at max_nesting.
fn Outliner.may_mark(edit self, code: [Instruction], depth: Int) -> Bool {
  claim terminates
  decreases levels_left(depth)

  rules = @rules
  for instruction in code {
    if instruction is :op(:end_syllable(_)) { return true }
    :call(rule) = instruction else continue
    if not @marking_rules.has(rule) {
      @marking_rules[rule] = false
      @marking_rules[rule] = depth < max_nesting and @may_mark(rules[rule].code, depth + 1)
    }

    if @marking_rules[rule] { return true }
  }

  false
}

// Whether every way to the end of this code reads something. A deep or circular call is taken to
// read nothing.
// allow(deep-input): it stops at max_nesting.
fn Outliner.always_reads(edit self, code: [Instruction], depth: Int) -> Bool {
  claim terminates
  decreases levels_left(depth)

  rules = @rules
  var reached_unread = Set.of([0])
  for at, instruction in code {
    if not reached_unread.has(at) { continue }

    if instruction is :op(:choice(offset) | :jump(offset) | :look(offset)) {
      reached_unread.add(at + 1 + offset)
    }

    if instruction is :call(rule) and not @reading_rules.has(rule) {
      @reading_rules[rule] = false
      @reading_rules[rule] = depth < max_nesting and @always_reads(rules[rule].code, depth + 1)
    }

    match instruction {
      :text(_) | :one_of(_) | :op(:byte(_) | :any_char | :loop_if_moved(_)) => {}
      :op(:jump(_) | :backtrack | :found) => {}
      :call(rule) if @reading_rules[rule] => {}
      else => reached_unread.add(at + 1)
    }
  }

  not reached_unread.has(code.size)
}

// A foot's choices lose their filters when it's written out, and `Code.next_pieces` takes their
// place. The ops from `start` on have to be whole outlines.
pub fn find_next_pieces(ops: [Op], start: Size) -> List<u64> {
  var next = List.filled(ops.size, ~u64(0))

  // The second pass sees back to the start of a loop.
  for _ in 0..2 {
    for address in reverse start..ops.size {
      match ops[address] {
        :recall(piece) => next[address] = piece_bit(piece)
        :choice(offset) => next[address] = next[address + 1] | next[address + 1 + offset]
        :jump(offset) | :loop_if_moved(offset) => next[address] = next[address + 1 + offset]
        :suspend | :backtrack => {}
        else => next[address] = next[address + 1]
      }
    }
  }

  next
}
