fn at(position: Size) -> State {
  State { pc: 0, branch: 0, is_in_syllable: false, position, values: [] }
}

// Returns whether the state was open, and if so has all that follows it fail.
fn DeadEnds.try_in_vain(edit self, position: Size) -> Bool {
  is_open = @watch(at(position), 0, 0)
  if is_open { @note_failure(0) }
  is_open
}

test "a dead end is only known until the machine is restarted" {
  var ends = DeadEnds(0)
  expect ends.try_in_vain(1) and not ends.try_in_vain(1)
  ends.restart()
  expect ends.try_in_vain(1)
}

test "a search that goes on for ever keeps only so many dead ends" {
  set_time_limit(120s)
  var ends = DeadEnds(0)
  for position in 0..400_000 {
    expect ends.try_in_vain(position) and ends.known.size <= 200_000
  }
}
