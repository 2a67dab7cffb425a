// The offset of each character's start, and then of the line's end.
fn char_offsets(line: Line) -> List<Size> {
  positions = unicode.char_indices(line.text().utf8() else panic("it isn't squeezed"))
    .map(((position, _)) => position)
  (positions + [line.text().size]).map(position => line.offset(position))
}

test "an exact line is read as it was typed" {
  line = Line.exact("İĀb")
  expect line.text() == "İĀb" and char_offsets(line) == [0, 2, 4, 5]
}

test "most capitals are the size of their small forms" {
  line = Line.ignoring_case("ĀḲhIR")
  expect line.text() == "āḳhir" and not line.has_offsets()
}

test "a capital that shrinks and one that grows are noticed, though the line keeps its size" {
  line = Line.ignoring_case("İaȺ")
  expect line.text() == "iaⱥ" and char_offsets(line) == [0, 2, 3, 5]

  syllables = [Syllable { start: 0, end: 2, label: 1 }, Syllable { start: 2, end: 5, label: 2 }]
  expect line.as_typed(copy syllables[..])
    == [Syllable { start: 0, end: 3, label: 1 }, Syllable { start: 3, end: 5, label: 2 }]
}

test "each character's offset is where it was typed" (picks: List<u8>, other: Text) {
  letters = "aAāĀİȺⱥẞ\u{212a}\u{2126}𐐀".char_list()
  typed = picks.map(pick => "{letters[Int(pick) % letters.size]}").join("") + other
  expect char_offsets(Line.ignoring_case(typed)) == char_offsets(Line.exact(typed))
}

test "a squeezed line keeps the offsets of what's left, even if it was resized already" {
  squeezes = [Squeeze { start: 2, end: 5, stand_in: 0xf8 }]
  line = Line.ignoring_case("İ     b").squeezed(squeezes)
  expect line.text() == [u8('i'), ' ', 0xf8, ' ', 'b']
  expect List.filled_by(6, position => line.offset(position)) == [0, 2, 3, 6, 7, 8]
}
