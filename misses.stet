// Shows how far a poem's meters got with a line that they don't fit.

part of bahr

// The farthest point that the meters of the poem's family reached, and which of them got there. If
// the poem has no family, it covers all the meters that were tried.
pub data Miss { family: Text?, position: Size, meters: List<Text>, partial: PartialReading? }

// The first reading to end a syllable as far into the line as any did, outside a lookahead.
pub data PartialReading { meter: Text, syllables: List<Syllable> }

// It has a syllable, and each starts where the last one ended, from the line's start.
spec fn PartialReading.is_unbroken(self) -> Bool {
  @syllables.last() is some(last) and syllables.is_end_to_end(@syllables, last.end)
}

// Like a Reach, this speaks of the rules, and passes no judgment on the verse.
Miss is Shown {
  fn text(self) -> Text {
    scope = if @family is some(name) { " in \"{name}\"" } else { "" }
    "these rules found no complete reading{scope}; the farthest they reached was byte {@position}"
  }
}

// None of the tried meters may fit the line.
fn Program.miss(self, line: Str, family: Size?, tried: Selection, edit budget: Budget) -> Miss
    fails SearchError {
  claim if succeeds {
    Search.advance never failed and last Search.advance returned none
  }

  claim if succeeds and result.partial is some(partial) { partial.is_unbroken() }

  var search = Search { ..@search(line), purpose: :partial_reading, tried }
  budget.plan(edit search)
  if search.advance(edit budget.steps_left) is not none { panic("these meters had no fit before") }

  (position, meters) = search.farthest()
  Miss {
    family: family.map(number => copy @families.names.key_at(number)),
    position: search.line.offset(position),
    meters: meters.filter(meter => tried.has(meter)).map(meter => @meter_names[meter]),
    partial: search.partial,
  }
}

// Takes the partial reading of the meter that has just finished, unless an earlier one got as far.
fn Search.keep_partial(edit self) {
  boundaries = @machine.reading.boundaries
  if @line.offset(boundaries.kept_end()) <= (@partial?.syllables.last()?.end else 0) { return }

  @partial = PartialReading {
    meter: @program.meter_names[@meter],
    syllables: @line.as_typed(boundaries.kept_syllables()),
  }
}
