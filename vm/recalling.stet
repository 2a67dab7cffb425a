// Runs a meter's outline. It suspends and backtracks as any code does, but takes each piece's
// results from the readings that were charted for the line.

part of machine

// This is `run` for the few instructions that an outline has. The farthest point is the chart's to
// give.
pub fn Machine.run_outline(
  edit self,
  code: Code,
  line: Line,
  readings: Readings,
  edit steps_left: Int,
) -> Stop {
  claim if result is :exhausted { @reading.choices.is_empty() }
  claim is_paid_for(result, old steps_left, steps_left)

  if line.has_offsets() {
    @interpret_outline(
      code,
      line.text(),
      position => line.offset(position),
      readings,
      edit steps_left,
    )
  } else {
    @interpret_outline(code, line.text(), position => position, readings, edit steps_left)
  }
}

fn Machine.interpret_outline(
  edit self,
  code: Code,
  line: [u8],
  offset_of: pure fn(Size) -> Size,
  readings: Readings,
  edit steps_left: Int,
) -> Stop {
  claim if result is :exhausted { @reading.choices.is_empty() }
  claim is_paid_for(result, old steps_left, steps_left)

  // The loop is faster with these as slices.
  ops = code.ops[..]
  next_pieces = code.next_pieces[..]
  var pc: Int = @pc, steps = steps_left, stop = Stop.exhausted
  loop {
    if steps <= 0 {
      stop = :out_of_steps
      break
    }

    steps -= 1
    op = ops[pc]
    pc += 1
    if op is :recall(piece) {
      taken = readings.find(@branch, piece)
      if taken != no_branch {
        branch = readings.branches[taken]
        @branch = readings.find(branch.next_sibling(taken), piece)
        if @branch != no_branch { @suspend(pc - 1) }

        move = readings.moves[branch.move]
        @make(move, line, offset_of)
        steps -= move.effects.changes.size
        @branch = branch.first_child
        continue
      }
    } else if op is :choice(offset) {
      // An outline may have many choices between syllables, so each of them is watched. The branch
      // stands for the variables that steer.
      if @watch(:every_choice, code, [], pc, edit steps) is :open {
        pieces = readings.piece_bits(@branch)
        if next_pieces[pc] & pieces == 0 {
          pc += offset
        } else if next_pieces[pc + offset] & pieces != 0 {
          @dead_ends.note_setback()
          @suspend(pc + offset)
        }

        continue
      }
    } else if op is :jump(offset) {
      pc += offset
      continue
    } else if op is :suspend {
      @dead_ends.note_result()
      stop = :suspended
      break
    } else if op is :loop_if_moved(offset) {
      if @stack.pop() < @reading.position {
        pc += offset
        continue
      }
    } else if op is :dead_end {
      @dead_ends.note_failure(@reading.choices.size)
    } else if op is not :backtrack {
      @run_silent(op, offset_of)
      continue
    }

    pc = @resume() else break
  }

  @pc = pc
  steps_left = steps
  stop
}

fn Machine.run_silent(edit self, op: Op, offset_of: pure fn(Size) -> Size) {
  match op {
    :number(number) => @value = number
    :position => @value = offset_of(@reading.position)
    :push_position => @stack.push(@reading.position)
    :get(variable) => @value = @reading.variables.values[variable]
    :set(variable) => @reading.assign(variable, @value)
    :add(variable, amount) => {
      @value = @reading.variables.values[variable] + amount
      @reading.assign(variable, @value)
    }
    else => panic("an outline has no other instructions")
  }
}

// Does what a piece that started here would have done.
inline fn Machine.make(edit self, move: Move, line: [u8], offset_of: pure fn(Size) -> Size) {
  start = @reading.position
  var done: moves.Distance = 0
  for mark in move.effects.marks {
    @reading.advance(mark.end - replace(edit done, mark.end))
    if not @reading.mark(mark.label) { panic("a move has no empty syllable") }
  }

  @reading.advance(move.length - done)
  for change in move.effects.changes {
    match change {
      :set(variable, value) => @reading.assign(variable, @evaluate(value, start, line, offset_of))
      :add(variable, amount) =>
        @reading.assign(variable, @reading.variables.values[variable] + amount)
    }
  }

  // A syllable's label is by far the most common value.
  @value = if move.value is :number(number) {
    number
  } else {
    @evaluate(move.value, start, line, offset_of)
  }
}

fn Machine.evaluate(
  self,
  value: Value,
  start: Size,
  line: [u8],
  offset_of: pure fn(Size) -> Size,
) -> Int {
  match value {
    :number(number) => number
    :position(distance) => offset_of(start + distance)
    :char(distance) =>
      Int(line.decode_char(start + distance)?.0 else panic("the move read this character"))
    :variable(variable) => @reading.variables.values[variable]
    :kept => @value
  }
}
