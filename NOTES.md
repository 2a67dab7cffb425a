# Notes

## Rules that must always hold
1. Every reading that my rules allow comes out, in the order that I wrote my alternatives, and no
   other does. If two alternatives lead to equal readings, both come out.
2. A reading's syllables cover my whole line, with nothing left out and nothing read twice.
3. A reading that was given up leaves no trace: the position, the syllables and the variables are
   as they were before it was tried. Every assignment is reversible, so each meter starts at the
   beginning of the line, with each variable at its initial value.
4. When nothing fits, I'm told the farthest point that was reached, and never that my verse is wrong.
5. Work that was cut short is never passed off as finished. A search that stopped, or gave up a
   meter, never says that nothing fits, and a poem that stopped is never passed off as scanned.
6. A mistake in my rules can't crash the site, or keep it busy beyond the steps that it allows.
7. Suspending an expression costs the same however much has been read, so I can try many meters.
8. Preparing loses nothing. The limit that I give compiling never changes the fits, their order or
   the farthest point, and a line that's answered at once without preparing is answered at once with it.
9. Giving up a meter changes no other meter's fits, and the fits that it gave before still stand.
10. A poem's answer never disagrees with its lines scanned singly, and reordering the lines never
    changes the tally.
11. A partial reading is one that my rules really made, from the line's start, with nothing left out,
    and never past the farthest point.
12. Every letter is compared exactly, unless I ask my rulebook to ignore case. My rules then accept a
    letter just where they accept its small form. But every position is a byte offset into the line
    as I typed it, even one that a rule yields, so a rule that counts bytes can tell "İ" from "i".
13. With one or a few meters that repeat syllables or count their morae, on reading rules like the
    demo's, a line of verse of up to 200 characters that doesn't fit is refused within ten million
    steps, singly or as a poem, however few other meters I have.
14. A line with up to 32 separators in a row takes about as long as one with four.

## Other rules

### Readings
- Text that's read outside any `syllable` belongs to the next syllable, or to the last one if none
  follows. So spaces and punctuation are covered too.
- A syllable that would be empty fails, as does the outer of two nested ones that end together.
- A result with no syllables is a fit only for an empty line.
- The farthest point counts only what was read: not a text that matched in part, nor what a
  lookahead saw. It's the end of the line if the line ran out before a meter did.
- A syllable counts toward a partial reading as soon as it has ended, even if its rule then fails.

### Rulebooks
- A name that's defined twice is refused at once, and one that's never defined is refused by
  `compile`. Rules, meters and variables have separate names.
- A rule that calls itself before it reads anything is allowed, and may use up the steps.
- A family may be listed before its meters are defined.
- Ignoring case can be asked for more than once, and can't be switched off again. It doesn't change a
  Program that was compiled earlier.
- Only the small form counts, whatever the language or the letters around it. So "İ" and "I" are both
  "i", but "ı" isn't, "Σ" is "σ" and never "ς", and "ß" isn't "ss".
- If some rule is too large to prepare and the steps run out too, the Program says that they ran out,
  since more may still help the other rules.

### Steps and failures
- A number that overflows stops the search with `overflow`, and every later `next` fails the same
  way, until that meter is given up.
- If `scan` stops early, it returns none of the fits that it had found.
- `out_of_steps` names the meter that was being tried when the steps ended. The plan or an earlier
  meter may have used most of them, so a site may want to call `next` again before it gives that one up.
- Neither that name nor the number of steps that a search takes is part of its answer. Both can
  differ if the search was planned, which usually takes far fewer.
- Setting up the variables, finding the line's small forms and its long runs of separators, and passing
  over or listing a meter, take no steps, once for each line. But a plan can pass over a meter that's
  left out many times in one line, so it does take steps for that, from planning's share.

### Poems
- A family that's named twice among those to try is tried once. With an empty list none is tried, so
  each line is a miss at byte 0, in no meter.
- If a poem's cost and one of its families are both unknown, it's the cost that's refused.
- An empty line in a poem is scanned like any other.
- Every line of a poem is searched before any miss is looked into. So a failure names the first line
  whose search stopped, and only otherwise a line whose partial reading was being found.
