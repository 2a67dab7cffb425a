// Times a poetry site's scan of its archive: 500 listed words, 300 meters and 100,000 lines, or as
// many lines as the argument says. The digest covers every answer, so builds can be compared.

import random

import bahr { Fit, Program }
import ./corpus { Corpus }
import ./site

const max_steps = 100_000_000

data Totals { fitted: Int = 0, ambiguous: Int = 0, fits: Int = 0, digest: Int = 0 }

fn Totals.mix(edit self, number: Int) { @digest = @digest *% 31 +% number }

fn Totals.read_name(edit self, meter: Str) { @mix(meter.bytes.sum(byte => Int(byte))) }

fn Totals.read_fit(edit self, fit: Fit) {
  @read_name(fit.meter)
  @mix(fit.value)
  for syllable in fit.syllables { @mix(syllable.start + 100 * syllable.end + syllable.label) }
  for _, value in fit.variables { @mix(value) }
}

fn scan_archive(program: Program, lines: [Text]) -> Totals {
  var totals = Totals {}
  for index, line in lines {
    match program.scan(line, max_steps) {
      :fits(fits) => {
        totals.fitted += 1
        totals.ambiguous += Int(fits.size > 1)
        totals.fits += fits.size
        for fit in fits { totals.read_fit(fit) }
      }
      :no_fit(reach) => {
        totals.mix(reach.position)
        for meter in reach.meters { totals.read_name(meter) }
      }
    }

    if index % 10 == 0 {
      var search = program.search(line)
      if search.next(max_steps) is some(fit) { totals.read_fit(fit) }
    }
  }

  totals
}

fn main() {
  line_count = Env.args().first()?.to_int() else 100_000
  var rng = random.new(1)
  source = Corpus(edit rng, 500, 300)
  lines = List.filled_by(line_count, _ => source.random_line(edit rng))

  start = Clock.monotonic()
  program = site.rulebook(source).compile()
  compiled = Clock.monotonic()
  Console.print("{scan_archive(program, lines)}")
  Log.line("compiled in {compiled - start}, and scanned in {Clock.monotonic() - compiled}")
}
