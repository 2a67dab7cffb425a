// The shapes in the bytecode that are looked for after it has been assembled. Only this file knows
// where their instructions lie.

import ./bytecode { Instruction, Offset, Op }

// Where the parts of a `repeat` are. It's laid out like this:
//
//   start      choice, of the `position` below
//              push_position
//   body       the body's code
//   pass_end   loop_if_moved, back to the start
//              position
//   end
pub data Repeat { start: Size, pass_end: Size }

pub fn Repeat.body(self) -> Size { @start + 2 }
pub fn Repeat.end(self) -> Size { @pass_end + 2 }

// A repeat at address 0, with a body of this many instructions.
pub fn Repeat.around(body_size: Size) -> Repeat { Repeat { start: 0, pass_end: 2 + body_size } }

// The operands of its `choice` and its `loop_if_moved`.
pub fn Repeat.exit_offset(self) -> Offset { Offset(@pass_end - @start) }
pub fn Repeat.loop_offset(self) -> Offset { Offset(@start - @pass_end - 1) }

// The repeat that starts here, in code that isn't linked yet.
pub fn Repeat.starting_at(code: [Instruction], start: Size) -> Repeat? {
  [:op(:choice(offset)), :op(:push_position), ..] = code[start..] else return none
  Repeat { start, pass_end: start + offset }
}

// The repeat whose passes end here, in code that's linked.
pub fn Repeat.closed_at(ops: [Op], pass_end: Size) -> Repeat? {
  :loop_if_moved(offset) = ops[pass_end] else return none
  Repeat { start: pass_end + 1 + offset, pass_end }
}

// The addresses of the calls in a rule's code that leave it nothing more to do.
pub fn tail_calls(code: [Instruction]) -> List<Size> {
  var only_ends = List.filled(code.size + 1, false), calls = List<Size>()
  only_ends[code.size] = true
  for address, instruction in reverse code {
    match instruction {
      :op(:jump(offset)) => only_ends[address] = only_ends[address + 1 + offset]
      :call(_) if only_ends[address + 1] => calls.push(address)
      else => {}
    }
  }

  calls
}
