test "an empty syllable is refused, and the last one takes the rest of the line" {
  var boundaries = Boundaries()
  expect not boundaries.mark(0, 1)
  expect boundaries.mark(2, 1) and not boundaries.mark(2, 2) and boundaries.mark(3, 2)
  expect boundaries.divide(5)
    == [Syllable { start: 0, end: 2, label: 1 }, Syllable { start: 2, end: 5, label: 2 }]

  boundaries.rewind(1)
  expect boundaries.divide(2) == [Syllable { start: 0, end: 2, label: 1 }]
}

test "only an empty line can do without syllables" {
  expect Boundaries().divide(0) is some([])
  expect Boundaries().divide(1) is none
}

test "the kept syllables outlast rewinding, and are replaced whole by the next that are kept" {
  var boundaries = Boundaries()
  expect boundaries.mark(1, 1) and boundaries.mark(2, 2)
  boundaries.keep()
  boundaries.rewind(1)
  expect boundaries.mark(3, 3) and boundaries.mark(4, 4)
  expect boundaries.kept_syllables()
    == [Syllable { start: 0, end: 1, label: 1 }, Syllable { start: 1, end: 2, label: 2 }]

  boundaries.keep()
  expect boundaries.kept_syllables().map(syllable => syllable.label) == [1, 3, 4]
}
