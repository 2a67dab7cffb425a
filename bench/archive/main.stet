// Times a poetry site's scan of its archive: 500 listed words, 300 meters and 100,000 lines, or as
// many lines as the argument says. The digest covers every answer, so builds can be compared.

import random

import ./corpus { Corpus }
import ./site
import ./totals { scan_archive }

fn main() {
  line_count = Env.args().first()?.to_int() else 100_000
  var rng = random.new(1)
  source = Corpus(edit rng, 500, 300)
  lines = List.filled_by(line_count, _ => source.random_line(edit rng))

  start = Clock.monotonic()
  program = site.rulebook(source).compile()
  compiled = Clock.monotonic()
  Console.print("{scan_archive(program, lines)}")
  Log.line("compiled in {compiled - start}, and scanned in {Clock.monotonic() - compiled}")
}
