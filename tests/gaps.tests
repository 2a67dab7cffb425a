// A long run of separators should cost about what a short one does, and change no answer.

import random { Rng }

import ../bench/archive/corpus { Corpus }
import ../bench/archive/site
import ./helpers { cost, plenty }
import ./wide { pick }

// Half of these are all spaces. Most have from 5 to 32 separators.
fn random_run(edit rng: Rng) -> Text {
  separators = pick(edit rng, [" ", " -,'?!"]).char_list()
  size = pick(edit rng, [5, 6, 5 + rng.below(28), 32, 32, 300])
  List.filled_by(size, _ => "{pick(edit rng, separators)}").join("")
}

// Puts runs around and between some of the words. Returns the line with just four separators of
// each run, and the line with them all.
fn respaced(edit rng: Rng, line: Str) -> (Text, Text) {
  var narrow = "", wide = ""
  share = pick(edit rng, [1, 4])
  for word in [""] + line.split_in(ascii_set(" -,'?!")).filter(word => not word.is_empty()) {
    run = if rng.below(share) == 0 { random_run(edit rng) } else { " " }
    narrow.add(word + if run.size > 4 { run[..2] + run[run.size - 2..] } else { run })
    wide.add(word + run)
  }

  (narrow, wide)
}

test "wherever a line has long runs of separators, it takes about as many steps as with four" (
  seed: u32,
) {
  set_time_limit(120s)
  var rng = random.new(seed)
  source = Corpus(edit rng, 10, 12)
  var book = site.rulebook(source)
  ignores_case = rng.below(2) == 0
  if ignores_case { book.ignore_case() }
  (program, unprepared) = (book.compile(), book.compile(0))
  for _ in 0..10 {
    typed = source.random_line(edit rng).replace("i", if ignores_case { "İ" } else { "i" })
    (narrow, wide) = respaced(edit rng, typed)
    expect program.scan(wide, 2 * cost(program, narrow)) == unprepared.scan(wide, plenty)
  }
}
