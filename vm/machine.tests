import sim

// The memory that a thousand choices take, after this many syllables, assignments and operands.
fn bytes_to_suspend(history: Size) -> Int {
  var machine = Machine([0])
  for index in 0..history {
    machine.reading.advance(1)
    expect machine.reading.mark(index)
    machine.reading.assign(0, index)
    machine.stack.push(index)
  }

  sim.bytes_allocated(() => for _ in 0..1000 { machine.suspend(0) })
}

test "suspending takes the same memory however much has been read" {
  expect bytes_to_suspend(5000) == bytes_to_suspend(0)
}
