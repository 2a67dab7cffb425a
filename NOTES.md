# Notes

## Open questions about the spec
- **Does "each covers the whole line exactly once" also forbid equal readings?** It's taken to mean
  that a reading has no gap and no overlap. If two alternatives lead to the same syllables, both
  are returned, since the editors wrote both.
- **Is there an assignment that isn't reversible?** The spec names only reversible ones, so every
  assignment is. Nothing can then leak from a reading that failed, or from one meter to the next.
- **Should `compile` tell the editors when their rules have outgrown its tables?** Today it doesn't.
  The answers stay right, but every line can get hundreds of times slower, and run out of steps that
  used to be plenty (README.md, Speed). It could report that, or take its limit as an argument.
- **Should one careless meter stop the others?** Today it does. If a meter loops forever or
  overflows, `scan` fails for that line, and `search` never gets to the later meters. Each meter could
  have steps of its own instead, and a scan could list those that were cut short beside its fits.

## Rules that must always hold
1. Every reading that my rules allow comes out, in the order that I wrote my alternatives, and no
   other does.
2. A reading's syllables cover my whole line, with nothing left out and nothing read twice.
3. A reading that was given up leaves no trace: the position, the syllables and the variables are
   as they were before it was tried.
4. When nothing fits, I'm told the farthest point that was reached, and never that my verse is wrong.
5. A search that was cut short is never passed off as one that found nothing.
6. A mistake in my rules can't crash the site, and the time that it can take is bounded by the
   steps that the site allows.
7. Suspending an expression costs the same however much has been read, so I can try many meters.

## Other rules
- Text that's read outside any `syllable` belongs to the next syllable, or to the last one if none
  follows. So spaces and punctuation are covered too.
- A syllable that would be empty fails, as does the outer of two nested ones that end together.
- A result with no syllables is a fit only for an empty line.
- The farthest point counts only what was read: not a text that matched in part, nor what a
  lookahead saw. It's the end of the line if the line ran out before a meter did.
- Every meter starts at the beginning of the line, with each variable at its initial value.
- A number that overflows stops the search with `overflow`, and every later `next` fails the same way.
- How many steps a search takes isn't part of its answer. It's usually far fewer if the search was
  planned, though a foot with many choices in a row that read nothing can take far more. The meter
  that `out_of_steps` names can differ too.
- If `scan` stops early, it returns none of the fits that it had found. `search` gives each as it comes.
- A name that's defined twice is refused at once, and one that's never defined is refused by
  `compile`. Rules, meters and variables have separate names.
- A rule that calls itself before it reads anything is allowed, and may use up the steps.
