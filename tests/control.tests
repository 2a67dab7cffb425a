import bahr {
  Expr, ahead, any_char, either, first, if_else, not_ahead, number, once, plus, range, repeat,
  sequence, syllable, text,
}
import ./helpers { farthest, readings, values }

fn from_one_to(high: Int) -> Expr { range(number(1), number(high)) }

test "a limit takes the first results of an endless expression" {
  endless = from_one_to(Int.max_value())
  expect values(once(endless)) == [1]
  expect values(first(3, endless)) == [1, 2, 3]
  expect values(first(0, endless)) == []
  expect values(first(5, from_one_to(2))) == [1, 2]
}

test "a limit counts afresh each time it's entered, and leaves earlier choices alone" {
  tens = either([number(10), number(20)])
  expect values(plus(tens, first(2, from_one_to(9)))) == [11, 12, 21, 22]
  expect values(first(3, plus(tens, first(2, from_one_to(9))))) == [11, 12, 21]
}

test "once stops a digraph from being read as two letters" {
  letter = either([text("kh"), any_char()])
  expect readings(repeat(syllable(0, letter)), "kha") == ["kh.a", "k.h.a"]
  expect readings(repeat(syllable(0, once(letter))), "kha") == ["kh.a"]
}

test "a condition picks one branch, whose results all come out" {
  expect values(if_else(from_one_to(3), from_one_to(2), number(9))) == [1, 2]
  expect values(if_else(either([]), number(9), from_one_to(2))) == [1, 2]
  expect values(if_else(number(1), either([]), number(9))) == []
}

test "a lookahead reads nothing, marks no syllables and doesn't move the farthest point" {
  word = syllable(0, text("dil"))
  expect readings(sequence([ahead(syllable(0, text("d"))), word]), "dil") == ["dil"]
  expect readings(sequence([not_ahead(text("dx")), word]), "dil") == ["dil"]
  expect farthest(sequence([text("d"), not_ahead(text("il"))]), "dil") == 1
  expect farthest(sequence([text("d"), ahead(sequence([text("i"), text("x")]))]), "dil") == 1
}
