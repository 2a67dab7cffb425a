// The interpreter, which runs one meter's code on one line.

part recalling

import ./byte_set { end_of_line }
import ./bytecode { Arithmetic, Code, Comparison, Op }
import ./dead_ends { DeadEnds, State, Way }
import ./line { Line }
import ./moves { Move, Readings, Value, no_branch }
import ./reading { Reading }
import ./stack { Stack }
import ./steering { Context }

pub type Machine {
  pc: Size = 0,
  pub readonly value: Int = 0,
  // No instruction at this address or above it has been run.
  pub readonly code_end: Size = 0,
  pub readonly reading: Reading,
  // In an outline, the first of the moves that may come next.
  branch: u16 = no_branch,
  stack: Stack = Stack(),
  pub dead_ends: DeadEnds = DeadEnds(),
  // With a goal, `run` keeps the partial reading, and tries no more once that has got this far.
  pub goal: Size? = none,
}

// What a lookahead's fence is replaced with once its body has had a result.
const was_found = -1

// Comparing or copying this many bytes counts as a step, since a text can be of any size.
pub const bytes_per_step = 64

// A state has a copy of the stack, so one with more values than this isn't watched.
const deepest_watched_stack = 256

// Which of a loop's choices are watched.
type Spacing = every_choice | once_a_syllable

pub type Stop = suspended | exhausted | out_of_steps | overflow

// A run only gives up once its steps are gone, and it can't get any other answer for free.
pub spec fn is_paid_for(stop: Stop, steps_before: Int, steps_after: Int) -> Bool {
  if stop is :out_of_steps {
    steps_after <= min(steps_before, 0)
  } else {
    steps_before > max(steps_after, 0)
  }
}

pub fn Machine.new(take initial_values: List<Int>) -> Machine {
  Machine { reading: Reading(initial_values) }
}

// Goes back to the start of the line, to run the code at `entry`. The memory is kept for reuse.
pub fn Machine.start(edit self, entry: Size, branch: u16 = no_branch) {
  @pc = entry
  @branch = branch
  @code_end = entry
  @reading.restart()
  @stack.clear()
  @dead_ends.restart()
}

// Like `start`, but as if some reading had led to this position and context.
pub fn Machine.start_at(edit self, entry: Size, position: Size, context: Context, steering: [u32]) {
  @start(entry)
  @reading.advance(position)
  if not context.is_in_syllable { _ = @reading.mark(0) }
  for index, variable in steering { @reading.assign(variable, context.values[index]) }
}

pub fn Machine.context(self, steering: [u32]) -> Context {
  Context {
    is_in_syllable: @reading.position > @reading.boundaries.last_end(),
    values: steering.map(variable => @reading.variables.values[variable]),
  }
}

// Runs until there's a result, or no choices or steps are left. Each instruction takes one step,
// or more for a long text or a watched state. After a result, or once the steps have run out,
// another call carries on from where this one stopped.
pub fn Machine.run(
  edit self,
  code: Code,
  steering: [u32],
  line: Line,
  edit steps_left: Int,
) -> Stop {
  claim if result is :exhausted { @reading.choices.is_empty() }
  claim is_paid_for(result, old steps_left, steps_left)

  // Few lines have offsets, so the others get a copy of the loop that never looks up an offset.
  if line.has_offsets() {
    @interpret(code, steering, line.text(), position => line.offset(position), edit steps_left)
  } else {
    @interpret(code, steering, line.text(), position => position, edit steps_left)
  }
}

// A rule is only ever given a position's offset in the typed line.
fn Machine.interpret(
  edit self,
  code: Code,
  steering: [u32],
  line: [u8],
  offset_of: pure fn(Size) -> Size,
  edit steps_left: Int,
) -> Stop {
  claim if result is :exhausted { @reading.choices.is_empty() }
  claim is_paid_for(result, old steps_left, steps_left)

  // These are locals while the loop runs, so that they can stay in registers.
  var pc: Int = @pc, value = @value, steps = steps_left, stop = Stop.exhausted

  // An instruction that succeeds continues the loop, and one that fails falls out of the match.
  loop {
    if steps <= 0 {
      stop = :out_of_steps
      break
    }

    steps -= 1
    op = code.ops[pc]
    pc += 1
    if pc > @code_end { @code_end = pc }
    match op {
      :number(number) => {
        value = number
        continue
      }
      :position => {
        value = offset_of(@reading.position)
        continue
      }
      :get(variable) => {
        value = @reading.variables.values[variable]
        continue
      }
      :set(variable) => {
        @reading.assign(variable, value)
        continue
      }
      :add(variable, amount) => {
        value = @reading.variables.values[variable].checked_add(amount) else {
          stop = :overflow
          break
        }

        @reading.assign(variable, value)
        continue
      }
      :push => {
        @stack.push(value)
        continue
      }
      :arithmetic(arithmetic) => {
        value = calculate(arithmetic, @stack.pop(), value) else {
          stop = :overflow
          break
        }

        continue
      }
      :compare(comparison) => if holds(comparison, @stack.pop(), value) { continue }
      :range => {
        low = @stack.pop()
        if low < value { @suspend_range(pc, low + 1, value) }
        if low <= value {
          value = low
          pc += 1
          continue
        }
      }
      :resume_range => {
        value = @stack.pop()
        pc -= 2
        continue
      }
      :byte(byte) => if line.get(@reading.position) == byte {
        @reading.advance(1)
        value = offset_of(@reading.position)
        continue
      }
      :text(index) => {
        text = code.texts[index]
        steps -= min(text.size, line.size) / bytes_per_step
        if line[@reading.position..].starts_with(text) {
          @reading.advance(text.size)
          value = offset_of(@reading.position)
          continue
        }
      }
      :one_of(index) => if line.decode_char(@reading.position) is some((char, size))
          and code.char_sets[index].has(char) {
        @reading.advance(size)
        value = Int(char)
        continue
      }
      :any_char => if line.decode_char(@reading.position) is some((char, size)) {
        @reading.advance(size)
        value = Int(char)
        continue
      }
      :after(index) => {
        text = code.texts[index]
        steps -= min(text.size, line.size) / bytes_per_step
        if line[..@reading.position].ends_with(text) {
          value = offset_of(@reading.position)
          continue
        }
      }
      :at_end => if @reading.position == line.size { continue }
      :end_syllable(label) => if @reading.mark(label) and not @stop_at_goal() {
        // This syllable is being read again, or else only looked at.
        if @reading.position != @reading.farthest { @dead_ends.note_setback() }
        value = label
        continue
      }
      // Readings meet between syllables, so it's enough to watch one choice after each.
      :choice(offset) => if @watch(:once_a_syllable, code, steering, pc, edit steps) is :open {
        @suspend(pc + offset)
        continue
      }
      :filtered_choice(offset, index) => if @watch(:once_a_syllable, code, steering, pc, edit steps)
          is :open {
        next_byte = line.get(@reading.position) else end_of_line
        filter = code.filters[index]
        if not @is_worth_trying(filter.first.has(next_byte), filter.first_may_mark) {
          pc += offset
        } else if @is_worth_trying(filter.second.has(next_byte), filter.second_may_mark) {
          @suspend(pc + offset)
        }

        continue
      }
      :jump(offset) => {
        pc += offset
        continue
      }
      :backtrack => {}
      :dead_end => @dead_ends.note_failure(@reading.choices.size)
      :recall(_) => panic("only an outline has this, and `run_outline` runs those")
      :call(address) => {
        @stack.push(pc)
        pc = address
        continue
      }
      :tail_call(address) => {
        pc = address
        continue
      }
      :leave => {
        pc = @stack.pop()
        continue
      }
      :push_position => {
        @stack.push(@reading.position)
        continue
      }
      :loop_if_moved(offset) => if @stack.pop() < @reading.position {
        pc += offset
        continue
      }
      :fence => {
        @stack.push(@reading.choices.size)
        continue
      }
      :cut => {
        @cut(@stack.pop())
        continue
      }
      :count_result => {
        allowed = @stack.peek()
        @stack.overwrite(allowed - 1)
        _ = @stack.pop()
        fence = @stack.pop()
        if allowed == 1 { @cut(fence) } else { @dead_ends.drop_watches(fence) }
        continue
      }
      :look(offset) => {
        @stack.push(@reading.choices.size)
        @suspend(pc + offset)
        @reading.start_looking()
        continue
      }
      :filtered_look(offset, index) => {
        @stack.push(@reading.choices.size)
        if code.filters[index].first.has(line.get(@reading.position) else end_of_line) {
          @suspend(pc + offset)
          @reading.start_looking()
        } else {
          pc += offset
        }

        continue
      }
      :found => {
        @cut(@stack.peek() + 1)  // This keeps the lookahead's own choice.
        @stack.overwrite(was_found)
      }
      :end_look(is_wanted) => {
        is_found = @stack.pop() == was_found
        value = offset_of(@reading.position)
        if is_found == is_wanted { continue }
      }
      :suspend => {
        @dead_ends.note_result()
        stop = :suspended
        break
      }
    }

    pc = @resume() else break
  }

  @pc = pc
  @value = value
  steps_left = steps
  stop
}

inline fn Machine.suspend(edit self, pc: Size) { @reading.suspend(u32(pc), @branch, @stack.save()) }

// Goes back to the latest choice, and returns its `pc`, which the loops keep in a local.
inline fn Machine.resume(edit self) -> u32? {
  choice = try @reading.resume()
  @branch = choice.branch
  @stack.restore(choice.stack)
  choice.pc
}

// Keeps only the oldest `fence` choices.
fn Machine.cut(edit self, fence: Size) {
  if @reading.choices.get(fence) is some(oldest_dropped) { @stack.release(oldest_dropped.stack) }
  @reading.cut(fence)
  @dead_ends.drop_watches(fence)
}

// Called before the choice at `pc` is made. If a watch is due, this looks the state up, and starts
// to watch it unless it's a dead end.
inline fn Machine.watch(
  edit self,
  spacing: Spacing,
  code: Code,
  steering: [u32],
  pc: Size,
  edit steps: Int,
) -> Way {
  if not @dead_ends.is_watching() { return :open }
  if spacing is :once_a_syllable and @dead_ends.has_watch_after(@reading.boundaries.count()) {
    return :open
  }

  state = @state(steering, pc) else {
    @dead_ends.pause()
    return :open
  }

  steps -= state.steps()
  way = @dead_ends.watch(state, @reading.choices.size, @reading.boundaries.count())
  if way is :open { @suspend(code.dead_end) }
  way
}

fn Machine.state(self, steering: [u32], pc: Size) -> State? {
  var context = @context(steering)
  context.values += try @stack.values(deepest_watched_stack)
  State { pc: u32(pc), branch: @branch, position: @reading.position, context }
}

// An alternative that's sure to fail can still give the partial reading.
inline fn Machine.is_worth_trying(self, may_succeed: Bool, may_mark: Bool) -> Bool {
  may_succeed or (may_mark and @goal is not none)
}

// Called when a syllable has ended. If the goal is reached, this drops every choice and returns
// true.
inline fn Machine.stop_at_goal(edit self) -> Bool {
  goal = @goal else return false
  @reading.keep_if_farthest()
  if @reading.boundaries.kept_end() < goal { return false }

  @cut(0)
  true
}

// Only the choice sees the rest of the range, so it's pushed just while the stack is saved.
fn Machine.suspend_range(edit self, pc: Size, low: Int, high: Int) {
  @stack.push(low)
  @stack.push(high)
  @suspend(pc)
  _ = @stack.pop()
  _ = @stack.pop()
}

pub fn calculate(arithmetic: Arithmetic, left: Int, right: Int) -> Int? {
  match arithmetic {
    :plus => left.checked_add(right)
    :minus => left.checked_sub(right)
    :times => left.checked_mul(right)
  }
}

pub fn holds(comparison: Comparison, left: Int, right: Int) -> Bool {
  match comparison {
    :equal => left == right
    :unequal => left != right
    :less => left < right
    :at_most => left <= right
  }
}
