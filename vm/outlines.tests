// A sequence or a choice of single instructions.
fn spread(take code: List<Instruction>) -> Fragment {
  Fragment { spans: List.filled(code.size, u32(1)), code }
}

fn sample_rules() -> Map<Text, Fragment> {
  var rules = Map<Text, Fragment>()
  rules["long"] = Fragment { code: [:text("ā"), :op(:end_syllable(2))], spans: [] }
  rules["short"] = Fragment { code: [:text("ki"), :op(:end_syllable(1))], spans: [] }
  rules["any"] = spread([:op(:choice(2)), :call("long"), :op(:jump(1)), :call("short")])
  rules["foot"] = spread([:call("short"), :call("long")])
  rules["endless"] = spread([:call("long"), :call("endless"), :call("long")])
  rules["longs"] = spread([:call("long"), :call("longs")])
  rules["stuck"] =
    spread([:op(:choice(2)), :call("long"), :op(:jump(1)), :op(:position), :call("stuck")])
  rules
}

fn recall(piece: u32) -> Instruction { :op(:recall(piece)) }

test "a foot is written out, and the jumps around it are stretched" {
  rules = sample_rules()
  var outliner = Outliner(rules, Set())
  expect outliner.outline(spread([:op(:choice(2)), :call("foot"), :op(:jump(1)), :call("long")]))
    == [:op(:choice(3)), recall(1), recall(2), :op(:jump(1)), recall(2), recall(ending)]
  expect outliner.pieces.keys()[1..] == [[Instruction.call("short")], [Instruction.call("long")]]
}

test "a rule for one syllable stays a piece, as does a foot inside itself" {
  rules = sample_rules()
  var outliner = Outliner(rules, Set())
  expect outliner.outline(spread([:call("any"), :call("endless")]))
    == [recall(1), recall(2), recall(3), recall(2), recall(ending)]
  expect outliner.pieces.keys()[1..].map(code => code[0])
    == [:call("any"), :call("long"), :call("endless")]
}

test "an assignment is silent unless its variable steers" {
  rules = sample_rules()
  var outliner = Outliner(rules, Set<Text>.of(["steers"]))
  expect outliner.outline(spread([:add("counts", 1), :add("steers", 1)]))
    == [:add("counts", 1), recall(1), recall(ending)]
}

fn repeated(pass: Instruction) -> List<Instruction> {
  [:op(:choice(3)), :op(:push_position), pass, :op(:loop_if_moved(-4)), :op(:position)]
}

test "a repeat of syllables is a loop, and one of letters is a piece" {
  rules = sample_rules()
  var outliner = Outliner(rules, Set())
  expect outliner.outline(spread(repeated(:text("ā")) + repeated(:call("any"))))
    == [recall(1)] + repeated(recall(2)) + [recall(ending)]
  expect outliner.may_be_empty == [true, true, false]
}

test "a foot that ends by calling itself is a loop, unless it may have read nothing" {
  rules = sample_rules()
  var outliner = Outliner(rules, Set())
  expect outliner.outline(spread([:call("longs")])) == [recall(1), :op(:jump(-2)), recall(ending)]
  expect outliner.outline(spread([:call("stuck")])) is [.., :op(:recall(2)), _]
}

test "the pieces that may come next are found past silent code, and around a loop" {
  ops: List<Op> = [
    :choice(6),
    :push_position,
    :recall(1),
    :choice(1),
    :number(0),
    :position,
    :loop_if_moved(-7),
    :recall(2),
    :recall(ending),
    :suspend,
    :backtrack,
  ]
  expect find_next_pieces(ops, 0)[..9] == [6, 2, 2, 6, 6, 6, 6, 4, 1]
}
