// Compares the machine with the model on both sides of each limit of the tables. Beyond a limit the
// tables should say that they don't know, and a slip there would give a wrong answer instead.

import ./model { Operator, Term }
import ./trials { Trial }

// Tries the body as a syllable, at the start of each line and after each of its letters. Returns
// how many lines fitted.
fn compare(body: Term, lines: [Text]) -> Int {
  rules = Map<Text, Term>.of_pairs([("edge", :syllable(1, body))])
  lines.count(line => {
    var meters = Map<Text, Term>()
    for skipped in 0..=line.char_count() {
      letters = List.filled(skipped, Term.syllable(0, :any_char))
      meters["{skipped}"] = :sequence(letters + [Term.call("edge")])
    }

    Trial { rules, meters, lines: [line] }.compare() == [line]
  })
}

test "reading at the end of the window, with a letter that may lie across it" {
  set_time_limit(120s)
  front = "a".repeat(each(60..=65))
  letter = each("b", "ā", "ḳ", "𝔞")
  lines: List<Text> = [front + letter, front + "𝔟", front]
  for last in [Term.text(letter), :one_of(letter)] {
    expect compare(:sequence([:text(front), last]), lines) == 1
  }

  expect compare(:text(front + letter), lines) == 1
  expect compare(:sequence([:text(front), :any_char]), lines) == 2
}

test "looking ahead to the end of the window" {
  front = "a".repeat(each(62..=66))
  lines: List<Text> = [front, front + "b", front + "c"]
  for last in [Term.at_end, :text("b")] {
    seen = Term.sequence([:text(front), last])
    meters = Map<Text, Term>.of_pairs([
      ("seen", :sequence([:ahead(seen), :syllable(0, :text("a"))])),
      ("unseen", :sequence([:not_ahead(seen), :syllable(0, :text("aa"))])),
    ])

    // No line fits, but the farthest point tells which meter got past its lookahead.
    expect Trial { rules: Map(), meters, lines }.compare().is_empty()
  }
}

test "looking back to the start of the window" {
  set_time_limit(120s)
  behind = "a".repeat(each(61..=65))
  lines: List<Text> = ["b{behind}x", "c{behind}x", "{behind}x", "cb{behind}x"]
  expect compare(:sequence([:after("b{behind}"), :text("x")]), lines) == 2
  expect compare(:sequence([:text("x"), :after("b{behind}x")]), lines) == 2
}

test "looking back over the whole window, from its far end" {
  set_time_limit(120s)
  (behind, read) = ("a".repeat(each(63..=65)), "b".repeat(63))
  body = Term.sequence([:text(read), :any_char, :after("{behind}{read}x")])
  expect compare(body, ["{behind}{read}x", "{behind}{read}y", "{behind[1..]}{read}x"]) == 1
}

test "the first and last letter of each size, whether or not a rule names it" {
  letters = "\u{0}\u{7f}\u{80}\u{7ff}\u{800}\u{ffff}\u{10000}\u{10ffff}"
  body = Term.either([:any_char, :one_of(each("", letters))])
  expect compare(body, letters.chars.map(letter => "{letter}{letter}")) == 8
}

test "comparing the position with a number at the edge of the window" {
  set_time_limit(120s)
  bound = Term.number(each(-65, -64, -1, 0, 63, 64, 65))
  operator = each(Operator.equal, :unequal, :less, :at_most)
  var meters = Map<Text, Term>()
  for test in [Term.binary(operator, :position, bound), :binary(operator, bound, :position)] {
    for tested in [Term.sequence([test, :any_char]), :sequence([:any_char, test])] {
      letter = Term.if_else(tested, :syllable(1, :position), :syllable(0, :any_char))
      meters["{meters.size}"] = :sequence(List.filled(67, letter))
    }
  }

  expect Trial { rules: Map(), meters, lines: ["a".repeat(67)] }.compare().size == 1
}

test "the last pass of a repetition, the last number of a range, and a piece's last result" {
  more = each(0..3)
  run = Term.sequence([:text("b"), :repeat(:text("a"))])
  expect compare(run, ["b" + "a".repeat(3 + more), "b" + "a".repeat(3 + more) + "c"]) == 1

  numbers = Term.binary(:range, :number(1), :number(15 + more))
  results = Term.either(List.filled_by(63 + more, index => Term.number(index)))
  for many in [numbers, results] {
    expect compare(:sequence([:text("a"), :set("note", many)]), ["a", "ab"]) == 1
  }
}

test "a piece that's nested about as deeply as the tables follow" {
  tests = List.filled(each(97..=102), Term.after("a"))
  expect compare(:sequence([Term.text("a")] + tests + [Term.text("b")]), ["ab", "aab", "aa"]) == 2
}

test "a piece that tests about as many bytes in a row as a decision can hold" {
  set_time_limit(120s)
  tests = [50, 50, 50, 50, each(45..=52)].map(size => Term.after("a".repeat(size)))
  lines = [49, 52].map(size => "a".repeat(size) + "b")
  expect compare(:sequence(tests + [Term.text("b")]), lines) == 1
}

test "a foot that's about as large or as deep as an outline writes out" {
  set_time_limit(120s)
  letter = Term.syllable(0, :text("a"))
  more = each(0..4)
  var rules = Map<Text, Term>.of_pairs([("0", letter)])
  for depth in 1..=15 + more {
    rules["{depth}"] = :sequence([letter, :optional(:call("{depth - 1}"))])
  }

  rules["large"] = :sequence(List.filled(255 + more, letter))
  meters =
    Map<Text, Term>.of_pairs([("deep", :call("{15 + more}")), ("large", :optional(:call("large")))])
  lines = [16, 17, 254, 255, 256].map(size => "a".repeat(size + more))
  expect Trial { rules, meters, lines }.compare() == [lines[0], lines[3]]
}

test "a foot that's written out in some meters, and stays a piece once there's no more room" {
  set_time_limit(120s)
  letter = Term.syllable(0, :text("a"))
  foot = Term.sequence([letter, letter] + List.filled(250, Term.number(1)))
  rules = Map<Text, Term>.of_pairs([("foot", foot)])
  meters = Map.of(List.filled_by(450, index => "{index}"), name => (name, Term.call("foot")))
  expect Trial { rules, meters, lines: ["a", "aa", "aab"] }.compare() == ["aa"]
}
