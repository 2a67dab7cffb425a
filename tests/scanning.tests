import bahr { after, any_char, at_end, either, one_of, optional, repeat, sequence, syllable, text }
import ./helpers { farthest, readings, values }

test "a character is read whole, however many bytes it has" {
  expect readings(repeat(syllable(0, any_char())), "aāḳ𝔞") == ["a.ā.ḳ.𝔞"]
  expect readings(repeat(syllable(0, one_of("ḳāa"))), "aāḳ") == ["a.ā.ḳ"]
  expect farthest(repeat(syllable(0, one_of("āa"))), "aāī") == 3
}

test "a repetition takes the most that it can first" {
  run = syllable(0, repeat(text("a")))
  expect readings(sequence([run, run]), "aaaa") == ["aaa.a", "aa.aa", "a.aaa"]
}

test "a repetition of something that reads nothing still ends" {
  expect values(repeat(optional(text("a")))) == [0]
  expect readings(syllable(0, repeat(repeat(text("a")))), "aa") == ["aa", "aa"]
}

test "an optional part is tried before it's left out" {
  body = sequence([
    syllable(0, sequence([text("a"), optional(text("n"))])),
    syllable(0, repeat(any_char())),
  ])
  expect readings(body, "ana") == ["an.a", "a.na"]
}

test "a rule can ask what comes before it, and whether the line has ended" {
  letter = syllable(0, sequence([any_char(), either([after("ā"), at_end()])]))
  expect readings(repeat(letter), "āāb") == ["ā.ā.b"]
  expect farthest(repeat(letter), "ābā") == 3
}
