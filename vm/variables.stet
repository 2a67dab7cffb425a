// The editors' variables, with a trail of their assignments so that those can be reversed.

type Undo { variable: Size, previous: Int }

pub type Variables { pub readonly values: List<Int>, trail: List<Undo> }
  claim every undo in @trail { undo.variable < @values.size }

pub fn Variables.new(take initial: List<Int>) -> Variables {
  Variables { values: initial, trail: [] }
}

// A point in the variables' history, which `rewind` can go back to.
pub fn Variables.checkpoint(self) -> Size { @trail.size }

pub fn Variables.assign(edit self, variable: Size, value: Int) {
  claim @values.size == old @values.size and @checkpoint() == (old self).checkpoint() + 1
  claim every i in 0..@values.size {
    @values[i] == if i == variable { value } else { (old @values)[i] }
  }

  claim @shares_history(old self, (old self).checkpoint())

  @trail.push(Undo { variable, previous: @values[variable] })
  @values[variable] = value
}

// Reverses every assignment that was made since the checkpoint.
pub inline fn Variables.rewind(edit self, checkpoint: Size) {
  claim @values.size == old @values.size
    and @checkpoint() == min(checkpoint, (old self).checkpoint())
  claim @shares_history(old self, checkpoint)

  while @trail.size > checkpoint and @trail.pop() is some(undo) {
    @values[undo.variable] = undo.previous
  }
}

// Rewinding to this checkpoint would give these values.
pub spec fn Variables.had(self, checkpoint: Int, earlier: [Int]) -> Bool {
  0 <= checkpoint <= @trail.size
    and earlier.size == @values.size
    and every i in 0..@values.size { earlier[i] == undone(i, @values[i], @trail, checkpoint) }
}

// Rewinding either one to any checkpoint up to `last` would give the same values.
spec fn Variables.shares_history(self, other: Variables, last: Int) -> Bool {
  @values.size == other.values.size and every checkpoint in 0..=last {
    every i in 0..@values.size {
      undone(i, @values[i], @trail, checkpoint)
        == undone(i, other.values[i], other.trail, checkpoint)
    }
  }
}

// The value that a variable had at a checkpoint, given the one that it has at the trail's end.
spec fn undone(variable: Int, value: Int, trail: [Undo], checkpoint: Int) -> Int {
  if trail.size <= max(checkpoint, 0) { return value }

  undo = trail[trail.size - 1]
  earlier = if undo.variable == variable { undo.previous } else { value }
  undone(variable, earlier, trail[..trail.size - 1], checkpoint)
}
