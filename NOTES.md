# Notes

## Open questions about the spec
- **Does "each covers the whole line exactly once" also forbid equal readings?** It's taken to mean
  that a reading has no gap and no overlap. If two alternatives lead to the same syllables, both
  are returned, since the editors wrote both.
- **Is there an assignment that isn't reversible?** The spec names only reversible ones, so every
  assignment is. Nothing can then leak from a reading that failed, or from one meter to the next.

## Rules that must always hold
1. Every reading that my rules allow comes out, in the order that I wrote my alternatives, and no
   other does.
2. A reading's syllables cover my whole line, with nothing left out and nothing read twice.
3. A reading that was given up leaves no trace: the position, the syllables and the variables are
   as they were before it was tried.
4. When nothing fits, I'm told the farthest point that was reached, and never that my verse is wrong.
5. A search that was cut short is never passed off as one that found nothing.
6. A mistake in my rules can't crash or hang the site.
7. Suspending an expression costs the same however much has been read, so I can try many meters.
