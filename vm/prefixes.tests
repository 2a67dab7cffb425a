test "each meter is paired with the first of those that share the most with it" {
  var meters = Map<Text, Fragment>()
  for name in ["abc", "xb", "abd", "abdd", "a", ""] {
    code = name.char_list().map(rule => Instruction.call("{rule}"))
    meters[name] = Fragment { code, spans: [] }
  }

  expect find_shared(meters).map(found => found.map(prefix => (prefix.meter, prefix.size)))
    == [none, none, (0, 2), (2, 3), (0, 1), none]
}
