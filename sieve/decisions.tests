// Tells a decision all that it asks about a line that it starts at the beginning of.
fn Decisions.settle(edit self, start: Id, line: Str) -> List<Verdict>? {
  var id = start
  while @turn(id) != settled {
    id = @tell(id, line.get(Int(@turn(id)) - first_ahead) else byte_set.end_of_line).0
  }

  if id == unknown { none } else { @verdicts(id) }
}

fn Decisions.if_byte(edit self, offset: Distance, byte: u8, yes: Id) -> Id {
  @branch(offset, ByteSet.of([byte]), yes, @failure(offset))
}

test "results keep their order, and a failed alternative still counts toward the farthest point" {
  var decisions = Decisions(1000)
  two = decisions.if_byte(1, 'b', decisions.if_byte(2, 'c', decisions.success(7, 3)))
  either = decisions.if_byte(0, 'a', decisions.both(two, decisions.success(8, 1)))
  expect decisions.settle(either, "abc") is some([Verdict { moves: [7, 8], farthest: 3 }])
  expect decisions.settle(either, "abx") is some([Verdict { moves: [8], farthest: 2 }])
  expect decisions.settle(either, "") is some([Verdict { moves: [], farthest: 0 }])
}

test "a commit drops the alternatives in its scope, even unknown ones, and no others" {
  var decisions = Decisions(1000)
  committed = decisions.if_byte(0, 'a', decisions.commit(decisions.success(7, 1)))
  whole =
    decisions.both(decisions.scope(decisions.both(committed, unknown)), decisions.success(8, 0))
  expect decisions.settle(whole, "a") is some([Verdict { moves: [7, 8], farthest: 1 }])
  expect decisions.settle(whole, "b") is none
}

test "a byte outside the window isn't decided" {
  var decisions = Decisions(1000)
  expect decisions.if_byte(window, 'a', decisions.success(7, 1)) == unknown
}
