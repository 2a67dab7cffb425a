// Tries a program's meters against a line.

part of bahr

// A compiled Rulebook. It never changes, so any number of searches can use it at once.
pub type Program { code: Code, entries: List<Size>, meter_names: List<Text> }

// One reading of a whole line. `value` is the result that the meter's body yielded.
pub data Fit { meter: Text, syllables: List<Syllable>, value: Int }

// A search of one line, which is suspended between one fit and the next.
pub type Search { program: read Program, line: Str, machine: Machine, meter: Size }

pub fn Program.search(self, line: Str) -> Search {
  var search = Search { program: self, line, machine: Machine(), meter: 0 }
  search.start_meter(0)
  search
}

// Returns the next fit, or none when there are no more.
pub fn Search.next(edit self) -> Fit? {
  claim if result is some(fit) { syllables.is_end_to_end(fit.syllables, @line.size) }

  while @meter < @program.entries.size {
    match @machine.run(@program.code, @line) {
      :suspended => if @fit() is some(fit) { return fit }
      :exhausted => @start_meter(@meter + 1)
    }
  }

  none
}

fn Search.start_meter(edit self, meter: Size) {
  @meter = meter
  if @program.entries.get(meter) is some(entry) { @machine.start(entry) }
}

// The reading that the machine has stopped at. A result that marked no syllables isn't one.
fn Search.fit(self) -> Fit? {
  Fit {
    syllables: try @machine.boundaries.divide(@line.size),
    meter: @program.meter_names[@meter],
    value: @machine.value,
  }
}
