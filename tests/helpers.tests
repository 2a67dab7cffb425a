import bahr { Expr, Fit, Poem, Program, Rulebook, Scansion, Syllable }

// More steps than any test needs.
pub const plenty = 10_000_000

pub fn program_of(body: Expr) -> Program {
  var book = Rulebook()
  book.meter("meter", body)
  book.compile()
}

// Scans a line, and checks that the machine gives the same answer with no plan to guide it.
fn checked_scan(program: Program, line: Str) -> Scansion {
  scansion = program.scan(line, plenty)

  // A search is planned by its first call, so this one gets no plan.
  var search = program.search(line), fits = List<Fit>()
  _ = search.next(0) catch :out_of_steps(_) { none }
  while search.next(plenty) is some(fit) { fits.push(fit) }
  expect scansion
    == if fits.is_empty() { Scansion.no_fit(search.reach()) } else { Scansion.fits(fits) }
  scansion
}

pub fn fits_of(program: Program, line: Str) -> List<Fit> {
  match checked_scan(program, line) {
    :fits(fits) => fits
    :no_fit(_) => []
  }
}

// The fewest steps that are enough to scan the line.
pub fn cost(program: Program, line: Str) -> Int {
  var too_few = 0, enough = plenty
  while too_few + 1 < enough {
    steps = (too_few + enough) / 2
    _ = program.scan(line, steps) catch :out_of_steps(_) {
      too_few = steps
      continue
    }

    enough = steps
  }

  enough
}

// The results of an expression that reads no text.
pub fn values(body: Expr) -> List<Int> { fits_of(program_of(body), "").map(fit => fit.value) }

// Each reading of a line, with a dot between its syllables.
pub fn readings(body: Expr, line: Str) -> List<Text> {
  fits_of(program_of(body), line).map(fit => dotted(fit, line))
}

pub fn dotted(fit: Fit, line: Str) -> Text {
  fit.syllables.map(syllable => line[syllable.start..syllable.end]).join(".")
}

// Each syllable as start-end:label.
pub fn spelled(fit: Fit) -> Text { spelled_out(fit.syllables) }

fn spelled_out(syllables: [Syllable]) -> Text {
  syllables.map(syllable => "{syllable.start}-{syllable.end}:{syllable.label}").join(" ")
}

// The farthest point reached, or none if the line fits.
pub fn farthest(body: Expr, line: Str) -> Int? {
  :no_fit(reach) = checked_scan(program_of(body), line) else return none
  reach.position
}

pub fn tally_of(poem: Poem) -> Text {
  poem.tally.map(entry => "({entry.family}, {entry.lines}, {entry.total})").join(", ")
}

// A meter and its syllables, each as start-end:label.
fn reading_of(meter: Str, syllables: [Syllable]) -> Text { "{meter} " + spelled_out(syllables) }

pub fn lines_of(poem: Poem) -> List<Text> {
  poem.lines.map(line => match line {
    :fitted(fit, count) => "{reading_of(fit.meter, fit.syllables)}, of {count}"
    :missed(miss) => {
      partial =
        miss.partial.map(reading => reading_of(reading.meter, reading.syllables)) else "none"
      "miss at {miss.position} in [{miss.meters.join("; ")}], partial {partial}"
    }
  })
}
