test "an empty syllable is refused, and the last one takes the rest of the line" {
  var boundaries = Boundaries()
  expect not boundaries.mark(0, 1)
  expect boundaries.mark(2, 1) and not boundaries.mark(2, 2) and boundaries.mark(3, 2)
  expect boundaries.divide(5)
    == [Syllable { start: 0, end: 2, label: 1 }, Syllable { start: 2, end: 5, label: 2 }]

  boundaries.rewind(1)
  expect boundaries.divide(2) == [Syllable { start: 0, end: 2, label: 1 }]
}

test "only an empty line can do without syllables" {
  expect Boundaries().divide(0) is some([])
  expect Boundaries().divide(1) is none
}
