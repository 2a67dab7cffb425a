type Step = push(u8) | pop | save | restore | release

test "the values are listed from the top, unless there are too many" {
  var stack = Stack()
  expect stack.values(0) is some([])
  stack.push(1)
  stack.push(2)
  _ = stack.save()
  _ = stack.pop()
  stack.push(3)
  expect stack.values(2) is some([3, 1]) and stack.values(1) is none
}

test "it agrees with a list that's copied whenever it's saved" (steps: List<Step>) {
  var stack = Stack(), model = List<Int>(), saved = List<(Snapshot, List<Int>)>()
  for step in steps {
    match step {
      :push(value) => {
        stack.push(value)
        model.push(value)
      }
      :pop => if model.pop() is some(value) {
        expect stack.peek() == value and stack.pop() == value
      }
      :save => saved.push((stack.save(), model))
      :restore => if saved.pop() is some((snapshot, values)) {
        stack.restore(snapshot)
        model = values
      }
      :release => if saved.pop() is some((snapshot, _)) { stack.release(snapshot) }
    }

    var rest = copy stack
    for value in reverse model { expect rest.pop() == value }
    expect rest.top == 0
  }
}

test "saving copies nothing, and cells are used again once they're released" {
  var stack = Stack()
  for value in 0..100 { stack.push(value) }
  for value in 0..1000 {
    // An expression is suspended with an operand on the stack, and later resumed or cut off.
    stack.push(value)
    snapshot = stack.save()
    _ = stack.pop()
    stack.push(-value)
    _ = stack.pop()
    if value % 2 == 0 {
      stack.restore(snapshot)
      expect stack.pop() == value
    } else {
      stack.release(snapshot)
    }
  }

  expect stack.cells.size == 103
}

test "a snapshot sees a value that's overwritten" {
  var stack = Stack()
  stack.push(1)
  snapshot = stack.save()
  stack.overwrite(2)
  _ = stack.pop()
  stack.push(3)
  stack.restore(snapshot)
  expect stack.pop() == 2
}
