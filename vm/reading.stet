// The reading that's being tried, and the choices that it can go back to. Both of the machine's
// loops can change it only by these methods, so what's proved here holds for each of them.

import ./stack { Snapshot }
import ./syllables { Boundaries, Boundary, Syllable }
import ./variables { Variables }

// A copy of all that backtracking has to restore. Only proofs make one.
pub spec data Progress {
  position: Int,
  syllables: List<Boundary>,
  values: List<Int>,
  is_looking: Bool,
}

// A suspended expression. It holds only sizes and indexes, so it's always as cheap to make.
pub type Choice {
  pub readonly pc: u32,
  pub readonly branch: u16,
  pub readonly stack: Snapshot,
  is_looking: Bool,
  position: Size,
  syllable_count: Size,
  checkpoint: Size,
  made_at: ProofOnly<Progress>,
}

pub type Reading {
  pub readonly position: Size = 0,
  pub readonly boundaries: Boundaries = Boundaries(),
  pub readonly variables: Variables,
  pub readonly choices: List<Choice> = [],
  pub readonly farthest: Size = 0,
  // Whether this is inside a lookahead, which only backtracking can leave.
  is_looking: Bool = false,
  initial_values: ProofOnly<List<Int>>,
}
  // Whatever has happened since, the start and each choice can still be gone back to.
  claim @variables.had(0, @initial_values)
  claim every choice in @choices {
    choice.position == choice.made_at.position
      and choice.is_looking == choice.made_at.is_looking
      and @boundaries.had(choice.syllable_count, choice.made_at.syllables)
      and @variables.had(choice.checkpoint, choice.made_at.values)
  }
  // Going back to one choice undoes nothing that an older one needs.
  claim every j in 0..@choices.size {
    every i in 0..j {
      @choices[i].syllable_count <= @choices[j].syllable_count
        and @choices[i].checkpoint <= @choices[j].checkpoint
    }
  }
  // No other method loses, adds or reorders an alternative.
  claim every method except [restart, suspend, resume, cut] { identical(@choices, old @choices) }
  claim every method { @initial_values == old @initial_values }
  // No syllable ends beyond what has been read.
  claim @boundaries.last_end() <= @position
  claim every choice in @choices {
    if choice.made_at.syllables.last() is some(last) { last.end <= choice.position }
  }
  // No reading is ever past the farthest point, and only reading on moves that point.
  claim @is_looking or @position <= @farthest
  claim every choice in @choices { choice.is_looking or choice.position <= @farthest }
  claim every method except [restart, advance] { @farthest == old @farthest }
  // The partial reading is only ever a copy of a real one, and isn't past the farthest point
  // either.
  claim every method except [restart, keep_if_farthest] { @boundaries.kept == old @boundaries.kept }
  claim @boundaries.kept_end() <= @farthest

pub spec fn Reading.progress(self) -> Progress {
  Progress {
    position: @position,
    syllables: @boundaries.marked,
    values: @variables.values,
    is_looking: @is_looking,
  }
}

pub fn Reading.new(take initial_values: List<Int>) -> Reading {
  claim result.initial_values == old initial_values

  Reading { initial_values: proof_only(initial_values), variables: Variables(initial_values) }
}

// Goes back to the start of the line. The memory is kept for reuse.
pub fn Reading.restart(edit self) {
  // One meter leaves nothing behind for the next.
  claim @progress()
    == Progress { position: 0, syllables: [], values: @initial_values, is_looking: false }
  claim @choices.is_empty() and @farthest == 0 and @boundaries.kept.is_empty()
  claim never panics

  @position = 0
  @farthest = 0
  @is_looking = false
  @choices.clear()
  @boundaries.rewind(0)
  @boundaries.drop_kept()
  @variables.rewind(0)
}

// Reads this many more bytes.
pub inline fn Reading.advance(edit self, size: Size) {
  claim @progress() == Progress { ..(old self).progress(), position: old @position + size }
  claim @farthest == if @is_looking { old @farthest } else { max(old @farthest, @position) }

  @position += size
  if not @is_looking { @farthest = max(@farthest, @position) }
}

// What's read from here on doesn't count toward the farthest point, until an earlier choice is
// resumed.
pub inline fn Reading.start_looking(edit self) {
  claim @progress() == Progress { ..(old self).progress(), is_looking: true }

  @is_looking = true
}

// Ends a syllable here, and returns true, unless that syllable would be empty.
pub inline fn Reading.mark(edit self, label: Int) -> Bool { @boundaries.mark(@position, label) }

// Keeps the syllables so far as the partial reading, unless they're a lookahead's, or an earlier
// one's went as far.
pub fn Reading.keep_if_farthest(edit self) {
  spec is_farthest =
    not (old @is_looking) and (old @boundaries).last_end() > (old @boundaries).kept_end()

  claim @boundaries.kept == if is_farthest { @boundaries.marked } else { old @boundaries.kept }
  claim @progress() == (old self).progress()

  if not @is_looking and @boundaries.last_end() > @boundaries.kept_end() { @boundaries.keep() }
}

// Divides all that has been read, and no more. Returns none if there's no syllable to cover it.
pub fn Reading.divide(self) -> List<Syllable>? {
  claim if result is some(divided) { syllables.is_end_to_end(divided, @position) }
  claim never panics

  @boundaries.divide(@position)
}

pub inline fn Reading.assign(edit self, variable: Size, value: Int) {
  @variables.assign(variable, value)
}

// Makes a choice. The arguments are the machine's own state, which `resume` hands back.
pub inline fn Reading.suspend(edit self, pc: u32, branch: u16, stack: Snapshot) {
  claim @choices.last() is some(choice)
    and identical(@choices, old @choices + [choice])
    and choice.made_at == @progress()
    and (choice.pc, choice.branch, choice.stack) == (pc, branch, stack)
  claim @progress() == (old self).progress()
  claim never panics

  @choices.push(Choice {
    pc,
    branch,
    stack,
    is_looking: @is_looking,
    position: @position,
    syllable_count: @boundaries.count(),
    checkpoint: @variables.checkpoint(),
    made_at: proof_only(@progress()),
  })
}

// Gives up what was done since the latest choice, and returns that choice.
pub inline fn Reading.resume(edit self) -> Choice? {
  // It's always the most recent choice that's resumed, and only once.
  claim (result is none) == (old @choices).is_empty()
  claim identical(old @choices, if result is some(choice) { @choices + [choice] } else { @choices })

  // The reading that was given up leaves no trace.
  claim if result is some(choice) { @progress() == choice.made_at }
  claim never panics

  choice = try @choices.pop()
  @position = choice.position
  @is_looking = choice.is_looking
  @boundaries.rewind(choice.syllable_count)
  @variables.rewind(choice.checkpoint)
  choice
}

// Keeps only the oldest `fence` choices. The assignments that were made stay on the trail, so
// resuming one of those still reverses them.
pub inline fn Reading.cut(edit self, fence: Size) {
  claim identical(@choices[..], (old @choices).first_items(fence))
  claim @progress() == (old self).progress()

  @choices.truncate(fence)
}
