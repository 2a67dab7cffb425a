const ending: List<Op> = [:at_end, :suspend, :backtrack]

test "a variable that's only noted, counted or yielded doesn't steer" {
  expect find([Op.position, :set(0), :add(1, 1), :get(2)] + ending, [0, 0, 0]) == []
}

test "a variable steers if its value is used, even through jumps, cuts and rules" {
  read = each(Op.get(1), Op.add(1, 1))
  rules: List<Op> = [:fence, read, :jump(1), :position, :cut, :leave, :call(0), :leave]
  expect find(rules + [:call(6)] + ending, [0, 0]) == []
  expect find(rules + [:call(6), :set(0)] + ending, [0, 0]) == [1]
}

test "a count steers if it could overflow" {
  expect find([Op.add(0, 1)] + ending, [each(Int.max_value(), Int.min_value())]) == [0]
  expect find([Op.number(Int.max_value()), :set(0), :add(0, 1)] + ending, [0]) == [0]
}
