// Scans an archive as a site would, and sums up every answer in a digest.

import bahr { Fit, Program }

const max_steps = 100_000_000

pub data Totals { fitted: Int = 0, ambiguous: Int = 0, fits: Int = 0, digest: Int = 0 }

fn Totals.mix(edit self, number: Int) { @digest = @digest *% 31 +% number }

fn Totals.read_name(edit self, meter: Str) { @mix(meter.bytes.sum(byte => Int(byte))) }

fn Totals.read_fit(edit self, fit: Fit) {
  @read_name(fit.meter)
  @mix(fit.value)
  for syllable in fit.syllables { @mix(syllable.start + 100 * syllable.end + syllable.label) }
  for _, value in fit.variables { @mix(value) }
}

pub fn scan_archive(program: Program, lines: [Text]) -> Totals {
  var totals = Totals {}
  for index, line in lines {
    match program.scan(line, max_steps) {
      :fits(fits) => {
        totals.fitted += 1
        totals.ambiguous += Int(fits.size > 1)
        totals.fits += fits.size
        for fit in fits { totals.read_fit(fit) }
      }
      :no_fit(reach) => {
        totals.mix(reach.position)
        for meter in reach.meters { totals.read_name(meter) }
      }
    }

    if index % 10 == 0 {
      var search = program.search(line)
      if search.next(max_steps) is some(fit) { totals.read_fit(fit) }
    }
  }

  totals
}
