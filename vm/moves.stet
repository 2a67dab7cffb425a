// A piece's results, written down so that the machine can recall them without running the piece.

// A number of bytes from where the piece started.
pub type Distance = u8

pub type Value =
  | number(Int)
  | position(Distance)
  // The code point of the character that starts there.
  | char(Distance)
  // What the variable holds once the move's changes are made.
  | variable(u32)
  // The value that the piece started with.
  | kept

pub data Mark { end: Distance, label: Int }

pub type Change = set(u32, Value) | add(u32, Int)

// What a piece leaves behind. There's at most one change for each variable, in their order.
pub data Effects { marks: List<Mark> = [], changes: List<Change> = [] }

// The most memory that a mark or a change takes.
pub const bytes_per_effect = 24

// One result of a piece. Its changes to the variables that steer are left to the meter's ending.
pub data Move { piece: u32, length: Distance, effects: Effects, value: Value }

// The memory that a move takes, apart from its marks and changes.
pub const bytes_per_move = 80

pub fn Change.variable(self) -> u32 {
  match self {
    :set(variable, _) | :add(variable, _) => variable
  }
}

pub fn Effects.count(self) -> Int { @marks.size + @changes.size }

// Where the change to this variable is, or would go.
fn Effects.slot(self, variable: u32) -> Size {
  @changes.partition_point(other => other.variable() < variable)
}

pub fn Effects.change_to(self, variable: u32) -> Change? {
  change = try @changes.get(@slot(variable))
  if change.variable() == variable { change } else { none }
}

// A variable that's both set and added to steers (steering.stet), so it's only set to numbers.
pub fn Effects.record(edit self, change: Change) {
  at = @slot(change.variable())
  if @changes.get(at)?.variable() != change.variable() { return @changes.insert(at, change) }

  @changes[at] = match (@changes[at], change) {
    (:add(variable, earlier), :add(_, later)) => :add(variable, earlier + later)
    (:set(variable, :number(number)), :add(_, later)) => :set(variable, :number(number + later))
    else => change
  }
}

// A move in the tree of a line's readings, whose root is branch 0. `meters` has the bit of each
// meter that some reading through here gets to the end of.
pub data Branch {
  meters: u32 = 0,
  piece: u32 = 0,
  move: u32 = 0,
  first_child: u16 = 0,
  // How far on the next sibling is, or 0 if there's none. So siblings can't form a circle.
  sibling_distance: u16 = 0,
}

pub const no_branch: u16 = 0

// The next sibling of this branch, which is at `index`.
pub inline fn Branch.next_sibling(self, index: u16) -> u16 {
  if @sibling_distance == 0 { no_branch } else { index + @sibling_distance }
}

pub fn Branch.set_next_sibling(edit self, index: u16, sibling: u16) {
  @sibling_distance = if sibling == no_branch { 0 } else { sibling - index }
}

// How many branches could come from this one on, as siblings.
pub spec fn room_from(index: u16) -> Int {
  if index == no_branch { 0 } else { (1 << 16) - index }
}

// Meters share bits, which at worst has one try a reading in vain.
pub fn meter_bit(meter: Size) -> u32 { u32(1) << (meter % 32) }

// What the machine needs to run a meter's outline.
pub data Readings { moves: [Move], branches: [Branch], meter_bit: u32 }

// The first of a branch and its later siblings that's a result of this piece, and may be of use.
pub inline fn Readings.find(self, first: u16, piece: u32) -> u16 {
  var index = first
  while index != no_branch {
    decreases room_from(index)

    branch = @branches[index]
    if branch.meters & @meter_bit != 0 and branch.piece == piece { break }
    index = branch.next_sibling(index)
  }

  index
}

// Pieces share bits, which at worst has an alternative tried in vain.
pub fn piece_bit(piece: u32) -> u64 { u64(1) << (piece % 64) }

// The bit of each piece that `find` would find.
pub inline fn Readings.piece_bits(self, first: u16) -> u64 {
  var index = first, bits: u64 = 0
  while index != no_branch {
    decreases room_from(index)

    branch = @branches[index]
    if branch.meters & @meter_bit != 0 { bits |= piece_bit(branch.piece) }
    index = branch.next_sibling(index)
  }

  bits
}
