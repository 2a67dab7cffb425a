// Shows how far a poem's meters got with a line that they don't fit.

part of bahr

// The farthest point that the meters of the poem's family reached, and which of them got there. If
// the poem has no family, it covers all the meters that were tried.
pub data Miss { family: Text?, position: Size, meters: List<Text>, partial: PartialReading? }

// The first reading to end a syllable as far into the line as any did, outside a lookahead.
pub data PartialReading { meter: Text, syllables: List<Syllable> }

// Like a Reach, this speaks of the rules, and passes no judgment on the verse.
Miss is Shown {
  fn text(self) -> Text {
    scope = if @family is some(name) { " in \"{name}\"" } else { "" }
    "these rules found no complete reading{scope}; the farthest they reached was byte {@position}"
  }
}

// None of the tried meters may fit the line. The tables leave out the syllables of a rule that goes
// on to fail, so the meters have to be run in full.
fn Program.miss(self, line: Str, family: Size?, tried: Selection, edit steps_left: Int) -> Miss
    fails SearchError {
  var search = @search(line)
  search.tried = tried
  search.guide = :unaided([])
  search.machine.goal = line.size
  if search.advance(edit steps_left) is not none { panic("these meters had no fit before") }

  (position, meters) = search.farthest()
  Miss {
    family: family.map(number => copy @families.names.key_at(number)),
    position,
    meters: meters.filter(meter => tried.has(meter)).map(meter => @meter_names[meter]),
    partial: search.partial,
  }
}

// Takes the partial reading of the meter that has just finished, unless an earlier one got as far.
fn Search.keep_partial(edit self) {
  boundaries = @machine.reading.boundaries
  if boundaries.kept_end() <= (@partial?.syllables.last()?.end else 0) { return }

  @partial = PartialReading {
    meter: @program.meter_names[@meter],
    syllables: boundaries.kept_syllables(),
  }
}
