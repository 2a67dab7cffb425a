// Runs a meter's outline. It suspends and backtracks as any code does, but takes each piece's
// results from the readings that were charted for the line.

part of machine

// This is `run` for the few instructions that an outline has, and doesn't track the farthest point.
pub fn Machine.run_outline(
  edit self,
  ops: [Op],
  line: [u8],
  readings: Readings,
  edit steps_left: Int,
) -> Stop {
  var pc: Int = @pc, position: Int = @position, steps = steps_left, stop = Stop.exhausted
  loop {
    if steps <= 0 {
      stop = :out_of_steps
      break
    }

    steps -= 1
    op = ops[pc]
    pc += 1
    if op is :recall(piece) {
      taken = readings.find(@branch, piece)
      if taken != no_branch {
        branch = readings.branches[taken]
        @branch = readings.find(branch.next_sibling, piece)
        if @branch != no_branch { @suspend(pc - 1, position) }

        move = readings.moves[branch.move]
        @make(move, position, line)
        position += move.length
        steps -= move.effects.changes.size
        @branch = branch.first_child
        continue
      }
    } else if op is :choice(offset) {
      if @is_dead_end(ops[pc], readings) {
        pc += offset
      } else if not @is_dead_end(ops[pc + offset], readings) {
        @suspend(pc + offset, position)
      }

      continue
    } else if op is :jump(offset) {
      pc += offset
      continue
    } else if op is :suspend {
      stop = :suspended
      break
    } else if op is not :backtrack {
      @run_silent(op, position)
      continue
    }

    choice = @choices.pop() else break
    pc = choice.pc
    position = choice.position
    @restore(choice)
  }

  @pc = pc
  @position = position
  steps_left = steps
  stop
}

inline fn Machine.is_dead_end(self, op: Op, readings: Readings) -> Bool {
  op is :recall(piece) and readings.find(@branch, piece) == no_branch
}

fn Machine.run_silent(edit self, op: Op, position: Size) {
  match op {
    :number(number) => @value = number
    :position => @value = position
    :get(variable) => @value = @variables.values[variable]
    :set(variable) => @variables.assign(variable, @value)
    :add(variable, amount) => {
      @value = @variables.values[variable] + amount
      @variables.assign(variable, @value)
    }
    else => panic("an outline has no other instructions")
  }
}

// Does what a piece that started here would have done.
inline fn Machine.make(edit self, move: Move, start: Size, line: [u8]) {
  for mark in move.effects.marks {
    if not @boundaries.mark(start + mark.end, mark.label) { panic("a move has no empty syllable") }
  }

  for change in move.effects.changes {
    match change {
      :set(variable, value) => @variables.assign(variable, @evaluate(value, start, line))
      :add(variable, amount) => @variables.assign(variable, @variables.values[variable] + amount)
    }
  }

  // A syllable's label is by far the most common value.
  @value = if move.value is :number(number) { number } else { @evaluate(move.value, start, line) }
}

fn Machine.evaluate(self, value: Value, start: Size, line: [u8]) -> Int {
  match value {
    :number(number) => number
    :position(distance) => start + distance
    :char(distance) =>
      Int(line.decode_char(start + distance)?.0 else panic("the move read this character"))
    :variable(variable) => @variables.values[variable]
    :kept => @value
  }
}
