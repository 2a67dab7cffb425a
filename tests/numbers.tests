import bahr { at_most, either, equal, less, minus, number, plus, range, times, unequal }
import ./helpers { plenty, program_of, values }

test "an operator takes every pair of results, resuming its right operand first" {
  tens = either([number(10), number(20)])
  ones = range(number(1), number(3))
  expect values(plus(tens, ones)) == [11, 12, 13, 21, 22, 23]
  expect values(minus(tens, times(number(2), ones))) == [8, 6, 4, 18, 16, 14]
}

test "a comparison resumes its operands until it holds" {
  digits = range(number(1), number(4))
  expect values(equal(number(3), digits)) == [3]
  expect values(unequal(number(3), digits)) == [1, 2, 4]
  expect values(less(number(3), digits)) == [4]
  expect values(at_most(number(3), digits)) == [3, 4]
}

test "a range starts again for each pair of bounds, and can end at the largest Int" {
  expect values(range(range(number(1), number(3)), range(number(1), number(2)))) == [1, 1, 2, 2]
  largest = Int.max_value()
  expect values(range(number(largest - 1), number(largest))) == [largest - 1, largest]
}

test "an overflow stops the search for good, and isn't taken for a failed alternative" {
  program = program_of(plus(either([number(0), number(1), number(0)]), number(Int.max_value())))
  var search = program.search("")
  expect search.next(plenty)?.value == Int.max_value()
  expect search.next(plenty) fails :overflow("meter")
  expect search.next(each(plenty, 0)) fails :overflow("meter")
}
