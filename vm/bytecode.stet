// The machine's instructions, as they're assembled and as they run.
//
// An expression's code either falls out of its end with a result in the value register and the
// stack as it found it, or fails. Failing resumes the most recent choice.

import ./byte_set { ByteSet }
import ./char_set { CharSet }

// A jump's distance from the next instruction. Code can therefore be moved without being changed.
pub type Offset = i32

pub type Arithmetic = plus | minus | times
pub type Comparison = equal | unequal | less | at_most

pub type Op =
  | number(Int)
  | position
  // A variable's operand is its index.
  | get(u32)
  | set(u32)
  // Adds a small constant to a variable, and yields the sum.
  | add(u32, i16)
  // These take their left operand from the stack, and their right one from the value register.
  | push
  | arithmetic(Arithmetic)
  | compare(Comparison)
  // `range` skips the `resume_range` that follows it, which is where it's resumed.
  | range
  | resume_range
  // Scanning. A u32 is an index into one of Code's tables.
  | byte(u8)
  | text(u32)
  | one_of(u32)
  | any_char
  | after(u32)
  | at_end
  | end_syllable(Int)
  // Control. `choice` carries on with the next instruction, and suspends the one at its offset.
  | choice(Offset)
  | jump(Offset)
  | backtrack
  // Notes that all that followed a state has failed, and backtracks (dead_ends.stet).
  | dead_end
  // A call's operand is the rule's address. One that ends its own rule needn't be returned to.
  | call(u32)
  | tail_call(u32)
  | leave
  // A pass of a repetition pushes its position, and only loops if it has moved on from there.
  | push_position
  | loop_if_moved(Offset)
  // `fence` pushes the number of choices, and `cut` pops it and drops those that were made since.
  | fence
  | cut
  // Pops a count of results and a fence, and cuts if this is the last result that's allowed.
  | count_result
  // A lookahead is `look`, the body, `found` and `end_look`, whose operand says whether the body
  // should have had a result. Either way it backtracks to `end_look`, undoing all that the body
  // did.
  | look(Offset)
  | found
  | end_look(Bool)
  // These do the same as `choice` and `look`, but consult a Filter to save work.
  | filtered_choice(Offset, u32)
  | filtered_look(Offset, u32)
  // Stands for a piece in a meter's outline (outlines.stet).
  | recall(u32)
  // Hands a result to the machine's caller.
  | suspend

// The size of the loop that an instruction closes, or 0.
pub fn loop_size(op: Op) -> Int {
  if op is :loop_if_moved(offset) | :jump(offset) and offset < 0 { -offset } else { 0 }
}

// An instruction that may still refer to something that isn't in a table yet.
pub type Instruction =
  | op(Op)
  | text(Text)
  | one_of(Text)
  | after(Text)
  | get(Text)
  | set(Text)
  | add(Text, i16)
  | call(Text)

// An expression's code. If it was made by `sequence`, `either` or `repeat`, `spans` has the size of
// each operand and each instruction that joins them in turn, with those of any operand that was
// made the same way.
pub data Fragment { code: List<Instruction>, spans: List<u32> }

// The next bytes that could be of any use to the following instruction, and to the one at the
// offset. The flags say whether each could end a syllable on its way to failing at another byte.
pub data Filter { first: ByteSet, second: ByteSet, first_may_mark: Bool, second_may_mark: Bool }

pub data Code {
  ops: List<Op> = [],
  texts: List<Text> = [],
  char_sets: List<CharSet> = [],
  filters: List<Filter> = [],
  // For each instruction of an outline, the bit of each piece that may be the next to be recalled.
  next_pieces: List<u64> = [],
  // The address of the only `dead_end`.
  dead_end: u32 = 0,
}
