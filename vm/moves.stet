// A piece's results, written down so that the machine can recall them without running the piece.

// A number of bytes from where the piece started.
pub type Distance = u8

pub type Value =
  | number(Int)
  | position(Distance)
  // The code point of the character that starts there.
  | char(Distance)
  // What the variable holds once the move's changes are made.
  | variable(u32)

pub data Mark { end: Distance, label: Int }

pub type Change = set(u32, Value) | add(u32, Int)

// What a piece leaves behind. There's at most one change for each variable, in their order.
pub data Effects { marks: List<Mark> = [], changes: List<Change> = [] }

// One result of a piece.
pub data Move { piece: u32, length: Distance, effects: Effects, value: Value }

fn Change.variable(self) -> u32 {
  match self {
    :set(variable, _) | :add(variable, _) => variable
  }
}

// A variable that's added to is never also set, since it would then steer (steering.stet).
pub fn Effects.record(edit self, change: Change) {
  at = @changes.partition_point(other => other.variable() < change.variable())
  if @changes.get(at)?.variable() != change.variable() { return @changes.insert(at, change) }

  @changes[at] = match (@changes[at], change) {
    (:add(variable, earlier), :add(_, later)) => :add(variable, earlier + later)
    else => change
  }
}
