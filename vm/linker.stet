// Joins assembled fragments into the code that the machine runs.

import ./bytecode { Code, Instruction, Op }
import ./char_set { CharSet }
import ./filters

// The code, and where each meter starts in it.
pub data Linked { code: Code, entries: List<Size> }

// A name that's used but not defined.
pub type Missing = rule(Text) | variable(Text)

type Linker {
  code: Code = Code {},
  addresses: Map<Text, u32> = Map(),
  variables: Map<Text, u32> = Map(),
}

pub fn link(
  rules: Map<Text, List<Instruction>>,
  meters: Map<Text, List<Instruction>>,
  variables: [Text],
) -> Linked fails Missing {
  var linker = Linker {}, entries = List<Size>()
  for index, name in variables { linker.variables[name] = u32(index) }

  // The rules come first, each followed by a `leave`. One may call another that's defined later.
  var address = 0
  for name, body in rules {
    linker.addresses[name] = u32(address)
    address += body.size + 1
  }

  for _, body in rules {
    linker.append(body)
    linker.code.ops.push(:leave)
  }

  // Meters get no filters. One would depend on code that's never run, and prefixes.stet relies on
  // an outcome depending only on the code that was.
  filters.add_filters(edit linker.code)

  for _, body in meters {
    entries.push(linker.code.ops.size)
    linker.append(body)

    // A result only counts if it has read the whole line. Asking for another is a failure.
    linker.code.ops.extend([:at_end, :suspend, :backtrack])
  }

  Linked { code: linker.code, entries }
}

fn Linker.append(edit self, body: [Instruction]) fails Missing {
  for instruction in body {
    op = @resolve(instruction)
    @code.ops.push(op)
  }
}

fn Linker.resolve(edit self, instruction: Instruction) -> Op fails Missing {
  match instruction {
    :op(op) => op
    :text(text) => :text(store(edit @code.texts, text))
    :one_of(chars) => :one_of(store(edit @code.char_sets, CharSet.of(chars)))
    :after(text) => :after(store(edit @code.texts, text))
    :call(name) => :call(@addresses.get(name) else fail :rule(name))
    :get(name) => :get(@variable(name))
    :set(name) => :set(@variable(name))
    :add(name, amount) => :add(@variable(name), amount)
  }
}

fn Linker.variable(self, name: Str) -> u32 fails Missing {
  @variables.get(name) else fail :variable(name)
}

fn store<T: Owned>(edit items: List<T>, take item: T) -> u32 {
  items.push(item)
  u32(items.size - 1)
}
