test "a repeat is found where it was assembled, from either end, and an `either` isn't one" {
  body = each(text("a"), either([text("a"), text("b")]))
  var book = Rulebook()
  whole = sequence([optional(text("x")), repeat(body), number(7)])
  book.rule("rule", whole)
  ops = book.compile(0).linked.code.ops

  starts = List.filled_by(whole.code.size, at => Repeat.starting_at(whole.code, at))
  [found] = starts.filter_map(shape => shape) else panic("there's one")
  expect whole.code[found.body()..found.pass_end] == body.code
  expect whole.code[found.end()..] == number(7).code

  ends = List.filled_by(ops.size, at => Repeat.closed_at(ops, at))
  expect ends.filter_map(shape => shape) == [found]
}

test "a call ends its rule if only jumps follow it" {
  inner = either([call("last"), sequence([call("early"), text("a")]), repeat(call("looped"))])
  code = sequence([call("first"), either([inner, once(call("cut")), call("final")])]).code
  expect layout.tail_calls(code).map(address => code[address]) == [:call("final"), :call("last")]
}
