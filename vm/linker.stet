// Joins assembled fragments into the code that the machine runs.

import ./bytecode { Code, Instruction, Op }

// The code, and where each meter starts in it.
pub data Linked { code: Code, entries: List<Size> }

pub fn link(meters: Map<Text, List<Instruction>>) -> Linked {
  var code = Code {}, entries = List<Size>()
  for _, body in meters {
    entries.push(code.ops.size)
    for instruction in body { code.ops.push(resolve(instruction, edit code.texts)) }

    // A result only counts if it has read the whole line. Asking for another is a failure.
    code.ops.extend([:at_end, :suspend, :backtrack])
  }

  Linked { code, entries }
}

fn resolve(instruction: Instruction, edit texts: List<Text>) -> Op {
  match instruction {
    :op(op) => op
    :text(text) => {
      texts.push(text)
      :text(u32(texts.size - 1))
    }
  }
}
