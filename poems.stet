// Scans the lines of a poem together, to find the family of meters that it's in.

part of bahr

// The tally has each family that fits a line, and the first of them is the poem's.
pub data Poem { tally: List<Tally>, lines: List<PoemLine> }

// How many lines a family fits, and the total cost of their preferred fits.
pub data Tally { family: Text, lines: Size, total: i128 }

pub type PoemLine =
  // The preferred fit in the poem's family, and how many fits the line has there.
  | fitted(Fit, Size)
  | missed(Miss)

pub type PoemError =
  | unknown_variable(Text)
  | unknown_family(Text)
  // The search stopped early, in the line at this index. It says nothing about what fits.
  | stopped(Size, SearchError)

PoemError is Shown {
  fn text(self) -> Text {
    match self {
      :unknown_variable(name) => "there's no variable named \"{name}\""
      :unknown_family(name) => "there's no family named \"{name}\""
      :stopped(index, reason) => "in line {index + 1}, {reason}"
    }
  }
}

// Finds the family that fits the most lines, and reads each line in it. `max_steps` covers the
// whole poem. A fit costs what it left in the variable `cost`, or else 0. If `families` is given,
// the meters of any others are left out.
pub fn Program.scan_poem(
  self,
  lines: [Text],
  max_steps: Int,
  cost: Str? = none,
  families: [Text]? = none,
) -> Poem fails PoemError {
  // A poem that was cut short is never passed off as scanned.
  claim if succeeds {
    Program.line_fits never failed
      and Program.miss never failed
      and Program.line_fits.calls.size == lines.size
      and result.lines.size == lines.size
  }

  claim terminates

  cost_index = if cost is some(name) {
    @variables.position(name) else fail :unknown_variable(name)
  } else {
    none
  }

  is_tried = @families.meters_in(families)
  tried = Selection.of(is_tried)
  var budget = Budget(max_steps), found = List<LineFits>()
  for index, line in lines {
    fits = @line_fits(line, tried, cost_index, edit budget) catch reason {
      fail :stopped(index, reason)
    }

    found.push(fits)
  }

  scores = tally(found)
  family = scores.first()?.family
  is_in_family = @families.of_meter.map(own => own == family)
  compared = if family is none { tried } else { Selection.of(is_in_family) }
  var scanned = List<PoemLine>()
  for index, line in lines {
    if family is some(number) and found[index].by_family.swap_remove(number) is some(preferred) {
      scanned.push(:fitted(preferred.fit, preferred.fit_count))
    } else {
      miss = @miss(line, family, compared, edit budget) catch reason {
        fail :stopped(index, reason)
      }

      scanned.push(:missed(miss))
    }
  }

  Poem {
    tally: scores.map(score => Tally {
      family: @families.names.key_at(score.family),
      lines: score.lines,
      total: score.total,
    }),
    lines: scanned,
  }
}

fn Program.line_fits(
  self,
  line: Str,
  tried: Selection,
  cost_index: Size?,
  edit budget: Budget,
) -> LineFits fails SearchError {
  claim if succeeds {
    Search.advance never failed and last Search.advance returned none
  }

  claim if succeeds { LineFits.add.calls.size == Search.advance.calls.size - 1 }

  var search = Search { ..@search(line), tried }, fits = LineFits {}
  budget.plan(edit search)
  while search.advance(edit budget.steps_left) is some(fit) {
    decreases max(budget.steps_left, 0)

    cost = if cost_index is some(index) { fit.variables.value_at(index) } else { 0 }
    fits.add(@families.of_meter[search.meter], fit, cost)
  }

  fits
}

// A plan may take three quarters of the steps that it's offered, and come to nothing. If every
// line's were offered all that's left, a few of them could leave none for running the meters.
type Budget { steps_left: Int, largest_offer: Int }

fn Budget.new(max_steps: Int) -> Budget {
  Budget { steps_left: max_steps, largest_offer: max_steps }
}

// The offer shrinks by four steps for every three that are taken, so a poem's plans together get at
// most three quarters of its steps.
fn Budget.plan(edit self, edit search: Search) {
  offer = min(@steps_left, @largest_offer)
  var unused = offer
  search.plan(edit unused)
  taken = offer - unused
  @steps_left -= taken
  @largest_offer -= taken + taken.ceil_div(3)
}
