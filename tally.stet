// Picks each line's preferred fits, and ranks the families by them.

part of bahr

// The cheapest of a line's fits in some family, and how many it has there.
type Preferred { fit: Fit, cost: Int, fit_count: Size }

// This has an entry for the number of each family that fits the line.
type LineFits { by_family: Map<Size, Preferred> = Map() }

// The fits have to be added in the order that they come out, so that the first wins a tie.
fn LineFits.add(edit self, family: Size, take fit: Fit, cost: Int) {
  // Only a cheaper fit displaces the preferred one, and every fit is counted.
  claim @by_family.get(family) is some(now) and match (old @by_family).get(family) {
    some(was) => now.fit_count == was.fit_count + 1
      and now.cost == min(cost, was.cost)
      and identical(now.fit, if cost < was.cost { old fit } else { was.fit })
    none => now.fit_count == 1 and now.cost == cost and identical(now.fit, old fit)
  }

  claim every other: Size {
    other == family or identical(@by_family.get(other), (old @by_family).get(other))
  }

  edit preferred = @by_family.get(family) else {
    @by_family[family] = Preferred { fit, cost, fit_count: 1 }
    return
  }

  preferred.fit_count += 1
  if cost < preferred.cost {
    preferred.fit = fit
    preferred.cost = cost
  }
}

// How many lines a family fits, and the total cost of their preferred fits.
type Score { family: Size, lines: Size = 0, total: i128 = 0 }

spec fn lines_fitted(lines: [LineFits], family: Size) -> Int {
  lines.count(line => line.by_family.has(family))
}

spec fn total_cost(lines: [LineFits], family: Size) -> Int {
  lines.sum(line => line.by_family.get(family)?.cost else 0)
}

spec fn Score.is_ahead_of(self, other: Score) -> Bool {
  if @lines != other.lines { return @lines > other.lines }
  if @total != other.total { @total < other.total } else { @family < other.family }
}

// Scores each family that fits a line, with the best first.
fn tally(lines: [LineFits]) -> List<Score> {
  claim every score in result {
    score.lines == lines_fitted(lines, score.family) > 0
      and score.total == total_cost(lines, score.family)
  }

  claim every family: Size {
    lines_fitted(lines, family) == 0 or any score in result { score.family == family }
  }

  claim every i in 1..result.size { result[i - 1].is_ahead_of(result[i]) }

  var scores = Scores {}
  for done, line in lines {
    invariant every family: Size {
      scores.of(family).lines == lines_fitted(lines[..done], family)
        and scores.of(family).total == total_cost(lines[..done], family)
    }

    for family, preferred in line.by_family {
      invariant every other: Size {
        spec counted = if _rest.has(other) { none } else { line.by_family.get(other) }
        scores.of(other).lines == lines_fitted(lines[..done], other) + Int(counted is not none)
          and scores.of(other).total == total_cost(lines[..done], other) + (counted?.cost else 0)
      }

      scores.count(family, preferred.cost)
    }
  }

  scores.ranked()
}

type Scores { by_family: Map<Size, Score> = Map() }
  claim every family, score in @by_family { score.family == family and score.lines > 0 }

spec fn Scores.of(self, family: Size) -> Score { @by_family.get(family) else Score { family } }

fn Scores.count(edit self, family: Size, cost: Int) {
  claim @of(family).lines == (old self).of(family).lines + 1
    and @of(family).total == (old self).of(family).total + cost
  claim every other: Size { other == family or @of(other) == (old self).of(other) }

  edit score = @by_family.get_or_insert(family, Score { family })
  score.lines += 1
  score.total += cost
}

fn Scores.ranked(self) -> List<Score> {
  claim every score in result { score == @of(score.family) and score.lines > 0 }
  claim every _, score in @by_family { result.has(score) }
  claim every i in 1..result.size { result[i - 1].is_ahead_of(result[i]) }

  @by_family.values().sorted_by(score => (-score.lines, score.total, score.family))
}

// Reordering the lines never changes the tally.
pub proof fn order_is_ignored(lines: [LineFits], reordered: [LineFits]) {
  require is_permutation(lines, reordered)

  claim tally(lines) == tally(reordered)

  spec one = tally(lines)
  spec other = tally(reordered)
  prove every family: Size {
    lines_fitted(lines, family) == lines_fitted(reordered, family)
      and total_cost(lines, family) == total_cost(reordered, family)
  }

  prove every score in one { other.has(score) }
  prove every score in other { one.has(score) }
  same_members_sorted(one, other, (a, b) => a.is_ahead_of(b))
}
