import bahr { Expr, Fit, Program, Rulebook }

// More steps than any test needs.
pub const plenty = 10_000_000

pub fn program_of(body: Expr) -> Program {
  var book = Rulebook()
  book.meter("meter", body)
  book.compile()
}

pub fn fits_of(program: Program, line: Str) -> List<Fit> {
  match program.scan(line, plenty) {
    :fits(fits) => fits
    :no_fit(_) => []
  }
}

// The results of an expression that reads no text.
pub fn values(body: Expr) -> List<Int> { fits_of(program_of(body), "").map(fit => fit.value) }

// Each reading of a line, with a dot between its syllables.
pub fn readings(body: Expr, line: Str) -> List<Text> {
  fits_of(program_of(body), line).map(fit => dotted(fit, line))
}

pub fn dotted(fit: Fit, line: Str) -> Text {
  fit.syllables.map(syllable => line[syllable.start..syllable.end]).join(".")
}

// The farthest point reached, or none if the line fits.
pub fn farthest(body: Expr, line: Str) -> Int? {
  :no_fit(reach) = program_of(body).scan(line, plenty) else return none
  reach.position
}
