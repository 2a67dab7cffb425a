import bahr { Rulebook, either, number, position, sequence, syllable, text }
import ./helpers { fits_of, readings, values }

test "alternatives yield their results in the order they were written" {
  expect values(either([number(3), either([number(1), number(2)]), number(1)])) == [3, 1, 2, 1]
  expect values(either([])) == []
  expect values(sequence([])) == [0]
}

test "a failure resumes the most recent choice, at its position" {
  piece = syllable(0, either([text("a"), text("aa"), text("aaa")]))
  expect readings(sequence([piece, piece, piece]), "aaaaa")
    == ["a.a.aaa", "a.aa.aa", "a.aaa.a", "aa.a.aa", "aa.aa.a", "aaa.a.a"]
}

test "a reading has to reach the end of the line" {
  expect readings(syllable(0, text("dil")), "dil") == ["dil"]
  expect readings(syllable(0, text("dil")), "dile") == []
  expect readings(syllable(0, text("dil")), "di") == []
}

test "text outside a syllable joins the next one, or else the last" {
  body = sequence([syllable(0, text("kyā")), text(" "), syllable(0, text("hai")), text("?")])
  expect readings(body, "kyā hai?") == ["kyā. hai?"]
  expect readings(text("hai"), "hai") == []
}

test "a syllable can't be empty" {
  expect readings(sequence([syllable(0, text("a")), syllable(0, position())]), "a") == []
}

test "meters are tried in the order they were added" {
  var book = Rulebook()
  book.meter("two", sequence([syllable(1, text("a")), syllable(1, text("b"))]))
  book.meter("other", syllable(2, text("ax")))
  book.meter("one", syllable(2, text("ab")))
  expect book.meter("one", number(0)) fails :duplicate_meter("one")

  fits = fits_of(book.compile(), "ab")
  expect fits.map(fit => fit.meter) == ["two", "one"]
  expect fits.map(fit => fit.syllables.map(each_one => each_one.label)) == [[1, 1], [2]]
  expect fits_of(Rulebook().compile(), "ab").is_empty()
}
