// Joins assembled fragments into the code that the machine runs.

import unicode

import ./bytecode { Code, Fragment, Instruction, Op, loop_size }
import ./char_set { CharSet }
import ./filters
import ./layout
import ./outlines { Outliner }
import ./steering

// The code, and where each meter, each meter's outline and each piece starts in it.
pub data Linked {
  code: Code,
  meters: List<u32>,
  outlines: List<u32>,
  pieces: List<u32>,
  // For each piece, whether it may have a result that reads nothing.
  may_be_empty: List<Bool>,
  // Each variable's initial value, and the indexes of those that steer.
  initial_values: List<Int>,
  steering: List<u32>,
  // Whether any outline has a loop.
  has_loops: Bool,
  // About how many instructions there would be if the outlines' loops were written out. Limits go
  // by this, so that a meter isn't given fewer steps for being brief.
  written_out_size: Size,
}

// A name that's used but not defined.
pub type Missing = rule(Text) | variable(Text)

type Linker {
  ignores_case: Bool,
  code: Code = Code {},
  addresses: Map<Text, u32> = Map(),
  variables: Map<Text, u32> = Map(),
  texts: Map<Text, u32> = Map(),
  char_sets: Map<Text, u32> = Map(),
}

// Code that ignores case is spelled in small letters, and its lines have to be too (line.stet).
pub fn link(
  rules: Map<Text, Fragment>,
  meters: Map<Text, Fragment>,
  variables: Map<Text, Int>,
  ignores_case: Bool = false,
) -> Linked fails Missing {
  var linker = Linker { ignores_case }
  for name, _ in variables { linker.variables[name] = u32(linker.variables.size) }

  // The rules come first, each followed by a `leave`. One may call another that's defined later.
  var address = 0
  for name, body in rules {
    linker.addresses[name] = u32(address)
    address += body.code.size + 1
  }

  for _, body in rules { linker.append_rule(body.code) }

  // Meters get no filters. One would depend on code that's never run, and prefixes.stet relies on
  // an outcome depending only on the code that was.
  filters.add_filters(edit linker.code)

  // This comes before the meters, so that running it doesn't count as getting further into one.
  linker.code.dead_end = linker.append([], [:dead_end])
  entries = meters.map((_, body) => linker.append(body.code, meter_ending))

  initial_values = variables.values()
  steerers = steering.find(linker.code.ops, initial_values)
  var outliner = Outliner(rules, Set.of(steerers.map(index => copy variables.key_at(index))))
  outline_entries = meters.map((_, body) => linker.append(outliner.outline(body), piece_ending))
  pieces = outliner.pieces.map((code, _) => linker.append(code, piece_ending))
  first_outline = outline_entries.first() else pieces[0]
  linker.code.next_pieces = outlines.find_next_pieces(linker.code.ops[..pieces[0]], first_outline)
  looped_size = linker.code.ops[first_outline..pieces[0]].sum(loop_size)
  written_out_size = linker.code.ops.size + copies_per_loop * looped_size
  Linked {
    code: linker.code,
    meters: entries,
    outlines: outline_entries,
    pieces,
    may_be_empty: outliner.may_be_empty,
    initial_values,
    steering: steerers,
    has_loops: looped_size > 0,
    written_out_size,
  }
}

// Writing out enough passes for the longest lines of verse would put about this many copies of a
// loop in a meter and its outline.
const copies_per_loop = 256

// A meter's result only counts if it has read the whole line. Asking for another is a failure.
const meter_ending: List<Op> = [:at_end, :suspend, :backtrack]
const piece_ending: List<Op> = [:suspend, :backtrack]

// Returns the address of the code that it adds.
fn Linker.append(edit self, body: [Instruction], ending: [Op]) -> u32 fails Missing {
  start = u32(@code.ops.size)
  for instruction in body {
    op = if @ignores_case and lowered(instruction) is some(small) {
      @resolve(small)
    } else {
      @resolve(instruction)
    }

    @code.ops.push(op)
  }

  @code.ops.extend(ending)
  start
}

// A call that ends the rule isn't returned to. A rule that repeats by calling itself last then
// leaves the stack as it was, so that its readings can meet in one state.
fn Linker.append_rule(edit self, body: [Instruction]) fails Missing {
  start = @append(body, [:leave])
  for address in layout.tail_calls(body) {
    edit op = @code.ops[start + address]
    if op is :call(rule) { op = :tail_call(rule) }
  }
}

// The instruction in small letters, or none if it spells nothing.
fn lowered(instruction: Instruction) -> Instruction? {
  match instruction {
    :op(:byte(byte)) => :op(:byte(byte.lower_ascii()))
    :text(text) => :text(unicode.lower_simple(text))
    :one_of(chars) => :one_of(unicode.lower_simple(chars))
    :after(text) => :after(unicode.lower_simple(text))
    :op(_) | :get(_) | :set(_) | :add(_, _) | :call(_) => none
  }
}

fn Linker.resolve(edit self, instruction: Instruction) -> Op fails Missing {
  match instruction {
    :op(op) => op
    :text(text) => :text(@text(text))
    :one_of(chars) => :one_of(
      @char_sets.get_or_insert_by(chars, () => store(edit @code.char_sets, CharSet.of(chars)))
    )
    :after(text) => :after(@text(text))
    :call(name) => :call(@addresses.get(name) else fail :rule(name))
    :get(name) => :get(@variable(name))
    :set(name) => :set(@variable(name))
    :add(name, amount) => :add(@variable(name), amount)
  }
}

fn Linker.variable(self, name: Str) -> u32 fails Missing {
  @variables.get(name) else fail :variable(name)
}

fn Linker.text(edit self, text: Text) -> u32 {
  @texts.get_or_insert_by(text, () => store(edit @code.texts, text))
}

fn store<T: Owned>(edit items: List<T>, take item: T) -> u32 {
  items.push(item)
  u32(items.size - 1)
}
