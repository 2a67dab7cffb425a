// Joins assembled fragments into the code that the machine runs.

import ./bytecode { Code, Instruction, Op }
import ./char_set { CharSet }

// The code, and where each meter starts in it.
pub data Linked { code: Code, entries: List<Size> }

pub fn link(meters: Map<Text, List<Instruction>>) -> Linked {
  var code = Code {}, entries = List<Size>()
  for _, body in meters {
    entries.push(code.ops.size)
    for instruction in body {
      op = resolve(instruction, edit code)
      code.ops.push(op)
    }

    // A result only counts if it has read the whole line. Asking for another is a failure.
    code.ops.extend([:at_end, :suspend, :backtrack])
  }

  Linked { code, entries }
}

fn resolve(instruction: Instruction, edit code: Code) -> Op {
  match instruction {
    :op(op) => op
    :text(text) => :text(store(edit code.texts, text))
    :one_of(chars) => :one_of(store(edit code.char_sets, CharSet.of(chars)))
    :after(text) => :after(store(edit code.texts, text))
  }
}

fn store<T: Owned>(edit items: List<T>, take item: T) -> u32 {
  items.push(item)
  u32(items.size - 1)
}
