// How the machine keeps a partial reading, while it has a goal.

// The labels of the partial reading that the machine keeps, with this rule as the only meter.
fn kept_labels(rule: Expr, line: Str, goal: Size = 100) -> List<Int> {
  var book = Rulebook(), machine = Machine([]), steps_left = 1000
  book.rule("rule", rule)
  book.rule("end", syllable(9, position()))
  book.rule("nothing", position())
  book.meter("meter", call("rule"))
  linked = book.compile(0).linked
  machine.goal = goal
  machine.start(linked.meters[0])
  expect machine.run(linked.code, [], Line.exact(line), edit steps_left) == :exhausted
  machine.reading.boundaries.kept.map(boundary => boundary.label)
}

test "the machine keeps the first reading to end a syllable farthest, outside a lookahead" {
  (a, b) = (syllable(1, text("a")), syllable(2, text("b")))
  expect kept_labels(either([a, sequence([a, b]), syllable(3, text("ab"))]), "abx") == [1, 2]
  expect kept_labels(sequence([a, ahead(b), text("b")]), "abx") == [1]
}

test "an alternative that's sure to fail is still tried if it would end a syllable first" {
  end = syllable(9, position())
  doomed =
    sequence([each(end, call("end"), optional(end), sequence([call("nothing"), end])), text("x")])
  alternatives =
    each<List<Expr>>([doomed, text("b")], [text("b"), doomed], [text("y"), text("z"), doomed])
  expect kept_labels(sequence([text("a"), either(alternatives)]), "abc") == [9]
}

test "the machine tries no more once the partial reading has reached its goal" {
  expect kept_labels(letters(40, either([text("a"), text("a")])), "a".repeat(39), 39).size == 39
}
