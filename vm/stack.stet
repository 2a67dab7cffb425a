// The machine's stack of operands and return addresses, which can be saved without being copied.
//
// Each cell links to the one below it. Saving the stack freezes the cells that are in use, and a
// later push goes above those, so a suspended expression finds its stack as it left it. Every cell
// above both the top and the frozen ones is free, so there's no garbage to collect.

type Cell { value: Int, below: Size }

// Cell 0 stands for the bottom, and never holds a value.
pub type Stack {
  cells: List<Cell> = [Cell { value: 0, below: 0 }],
  top: Size = 0,
  last_frozen: Size = 0,
}

// A saved stack. Restoring or releasing it ends every snapshot that was saved after it.
pub type Snapshot { top: Size, last_frozen: Size }

pub fn Stack.new() -> Stack { Stack {} }

pub fn Stack.push(edit self, value: Int) {
  cell = Cell { value, below: @top }
  @top = max(@top, @last_frozen) + 1
  if @top < @cells.size { @cells[@top] = cell } else { @cells.push(cell) }
}

pub fn Stack.pop(edit self) -> Int {
  require @top > 0

  cell = @cells[@top]
  @top = cell.below
  cell.value
}

pub fn Stack.peek(self) -> Int {
  require @top > 0

  @cells[@top].value
}

// Changes the top value in place, so that snapshots which hold it see the change too. This is how a
// value outlives backtracking.
pub fn Stack.overwrite(edit self, value: Int) {
  require @top > 0

  @cells[@top].value = value
}

// The values from the top down, or none if there are more than `most`.
pub fn Stack.values(self, most: Size) -> List<Int>? {
  var values = List<Int>(), at = @top
  for _ in 0..=most {
    if at == 0 { return values }
    values.push(@cells[at].value)
    at = @cells[at].below
  }

  none
}

pub fn Stack.save(edit self) -> Snapshot {
  snapshot = Snapshot { top: @top, last_frozen: @last_frozen }
  @last_frozen = max(@top, @last_frozen)
  snapshot
}

pub fn Stack.restore(edit self, snapshot: Snapshot) {
  @top = snapshot.top
  @last_frozen = snapshot.last_frozen
}

// Gives up a snapshot without going back to it, so that its cells can be used again once the top
// is below them.
pub fn Stack.release(edit self, snapshot: Snapshot) { @last_frozen = snapshot.last_frozen }

pub fn Stack.clear(edit self) { @restore(Snapshot { top: 0, last_frozen: 0 }) }
