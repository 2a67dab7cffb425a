// Picks each line's preferred fits, and ranks the families by them.

part of bahr

// The cheapest of a line's fits in some family, and how many it has there.
type Preferred { fit: Fit, cost: Int, fit_count: Size }

// This has an entry for the number of each family that fits the line.
type LineFits { by_family: Map<Size, Preferred> = Map() }

// The fits have to be added in the order that they come out, so that the first wins a tie.
fn LineFits.add(edit self, family: Size, take fit: Fit, cost: Int) {
  edit preferred = @by_family.get(family) else {
    @by_family[family] = Preferred { fit, cost, fit_count: 1 }
    return
  }

  preferred.fit_count += 1
  if cost < preferred.cost {
    preferred.fit = fit
    preferred.cost = cost
  }
}

// How many lines a family fits, and the total cost of their preferred fits.
type Score { family: Size, lines: Size = 0, total: i128 = 0 }

// Scores each family that fits a line, with the best first.
fn tally(lines: [LineFits]) -> List<Score> {
  var scores = Map<Size, Score>()
  for line in lines {
    for family, preferred in line.by_family {
      edit score = scores.get_or_insert(family, Score { family })
      score.lines += 1
      score.total += preferred.cost
    }
  }

  scores.values().sorted_by(score => (-score.lines, score.total, score.family))
}
