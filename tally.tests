// Each fit is given as its family and its cost, and has its place in the list as its value.
fn line_fits(fits: [(Size, Int)]) -> LineFits {
  var line = LineFits {}
  for value, (family, cost) in fits {
    line.add(family, Fit { meter: "", syllables: [], value, variables: Map() }, cost)
  }

  line
}

test "the preferred fit is the first of the cheapest in its family" {
  line = line_fits([(0, 2), (1, -5), (0, -1), (0, 3), (0, -1)])
  expect line.by_family.map((family, best) => (family, best.fit.value, best.cost, best.fit_count))
    == [(0, 2, -1, 4), (1, 1, -5, 1)]
}

test "families are ranked by lines, then by total cost, and then by their order" {
  lines = [line_fits([(3, 9), (2, 1), (4, 0)]), line_fits([]), line_fits([(1, 1), (3, 9)])]
  expect tally(lines).map(score => (score.family, score.lines, score.total))
    == [(3, 2, 18), (4, 1, 0), (1, 1, 1), (2, 1, 1)]
}
