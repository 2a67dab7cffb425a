# Reviews

## 2027-01-08, at 228656c
I found no wrong answer and no panic. I found two ways for a line that doesn't fit to take minutes.

### What I tried
- About 3,900 random rulebooks against a model that I wrote afresh, with 140,000 scans, searches and
  poems. They had feet, loops, recursion, up to 40 meters, families, costs, ties, overflows, mixed case
  and low limits. Every answer agreed.
- Every character but tab and the line ends, with case ignored, against Python's small forms. They
  differ only for 55 letters that are newer than its Unicode 14.
- No meters, empty lines and poems, the least and greatest limits, lines of three million characters,
  a poem of 120,000 lines, and the demo on stray punctuation and bytes that aren't UTF-8.
- The same line with one thing changed, such as the number of meters or the limit, to compare times.

### Bugs
Both start from `urdu.reading_rules()` and use a plain `compile()`. These are the lines:
- A is "dil-e nādāñ tujhe huā kyā hai āḳhir is dard kī davā kyā hai ham haiñ mushtāq aur vo be-zār
  yā ilāhī ye mājrā kyā hai", on one line.
- B is A and then " jab ki tujh bin nahīñ koī maujūd", which makes 149 characters.
- C is B and then " phir ye hangāma ai ḳhudā kyā hai", which makes 182.

**1. If free verse is a rulebook's only meter, a long line that doesn't fit takes minutes.**
- Input: the one meter "free" is `sequence([call("gap"), repeat(either([call("long"), call("short")]))])`,
  and `preparation()` is `finished`. Scan each line below with a full stop added, which the rules don't read.
- Right answer: no fit, with the farthest point just before the full stop, and at once. The spec
  promises that point, and it comes in under 0.2 ms if a second meter, `either([])`, is added.
- What it did:

  | Line | With a million steps | With no limit |
  |-|-|-|
  | "dil-e nādāñ tujhe huā kyā hai sitāroñ se āge jahāñ aur bhī haiñ" | `out_of_steps` | |
  | A | `out_of_steps` | 1.7 s |
  | B | `out_of_steps` | 33 s |
  | C | `out_of_steps` | 293 s |

  Of 40 lines of about 80 characters, 12 ran out of a million steps, and at about 150 all 40 did.
  `scan_poem` failed on as many. With khafif as a second meter, none did.

**2. A meter that counts morae takes minutes to refuse a long line, unless the rulebook is large.**
- Input: declare "m" as 0. Let `weigh(rule, n)` be
  `sequence([call(rule), set("m", plus(get("m"), number(n)))])`. The first meter, "matra", is
  `sequence([repeat(either([weigh("long", 2), weigh("short", 1)])), equal(get("m"), number(32))])`,
  and the demo's sixteen follow it. `preparation()` is `out_of_steps`. Scan B or C, with no full stop,
  as when a stanza is pasted as one line.
- Right answer: no fit, with the farthest point at the line's end, in "matra", and at once. With 300
  random meters of 14 syllables in place of the demo's, that comes in 2 ms and within a million steps,
  though `preparation()` is the same. Fewer meters shouldn't be 20,000 times slower.
- What it did: both lines ran out of a million steps. With no limit B took 40 s, and I stopped C after
  110 s. It's the same with khafif as the only other meter. A with a full stop was quick.

### For the owner to decide
README.md or NOTES.md names each of these, so I haven't counted them as bugs.
- **A rule that counts bytes can tell "İ" from "i", though case is ignored.** The meter
  `sequence([syllable(1, any_char()), equal(position(), number(1))])` fits "i" and "I", but not "İ".
  The ticket's "must hold" has no such exception.
- **"İ" slows a line if any rule compares a position with a number above 0.** With 500 words and 300
  meters, "āḳhir İs dard kī davā kyā hai" took 49 µs, and with "is" 1.5 µs. The ticket asks for about as fast.
- **Accents that are typed as separate marks don't match.** The demo's "āḳhir is dard kī davā kyā hai"
  looks the same in Unicode's decomposed form, but stops at byte 1, with no hint of why.
- **A small limit on the first `next` can slow the whole search.** With bug 1's two meters and line A
  with its full stop, calls of 100,000 steps finished in 0.15 ms, and calls of 10,000 took 1.7 s in all.
- **A few more listed words can cost a great deal.** The archive's lines take 12 µs each with 4,000 words,
  8 ms with 4,500 and 26 ms with 9,000. Only `preparation()` says so.
- **One meter that never ends makes `scan` fail, even on a line that other meters fit.** I tried a rule
  that calls itself before it reads. A site has to use `search` and `give_up`, or leave out that family.

## 2027-01-08, second review, at d0f3178
I found no wrong answer and no panic. I found one more bug, in which a poem takes minutes over a line
that `scan` refuses at once. The code hasn't changed, so the two bugs above are still open.

### What I tried
- A separate program that added the package with `stet add`, and README.md's first example in it.
- Rulebooks that fill the tables, against an unprepared search with no plan: tens of thousands of values
  of a variable, 70,000 listed words, 3,000 sets of letters, and lines of about 32,768 and 65,536
  syllables. Also an archive with tested counters, compiled under 96 random limits. Every answer agreed.
- 1,500 archive lines scanned by many tasks at once, and by searches that were copied after each call.
- 400 poems with repeated, blank and oddly spaced lines, whose tallies and preferred fits I worked out
  from the lines scanned singly. Under tight limits each one failed or gave the same answer.
- 18 kinds of long, repeating or counting meter, on real lines of up to 160 characters that don't fit,
  to compare `scan` with `scan_poem`.

### Bugs
Lines A, B and C are those above. Each rulebook is `urdu.reading_rules()` and the demo's sixteen meters,
then the meter that's given, with a plain `compile()`.

**3. A poem can take minutes over one long miss, though `scan` refuses that line in a millisecond.**
- Input: the meter "free" tries a strict reading, and then one that allows a stop after a syllable. With
  `any = either([call("long"), call("short")])`, it's `either([strict, loose])`, where
  - `strict` is `sequence([call("gap"), repeat(any)])`, and
  - `loose` is `sequence([call("gap"), repeat(sequence([any, optional(sequence([one_of(".;"), call("gap")]))]))])`.

  Add "; dil (sic)" to A, B or C, and pass that one line to `scan_poem`.
- Right answer: a miss just before the "(", with its partial reading, and at once. README.md gives
  under a millisecond for a miss over 300 meters. With `strict` and `loose` as two meters of one family,
  each of these poems takes under 1 ms, and for B I checked that the syllables are the same.
- What it did:

  | Line | `scan`, a million steps | `scan_poem`, a million steps | `scan_poem`, no limit |
  |-|-|-|-|
  | A | no fit, 0.5 ms | `out_of_steps` | 5 s |
  | B | no fit, 0.6 ms | `out_of_steps` | 70 s |
  | C | no fit, 0.7 ms | `out_of_steps` | I stopped it after 7 minutes |

  Running out fails the whole poem. Unlike bugs 1 and 2, more meters don't help: A took 4 s beside 300.
- It also happens with a meter of at most N morae. With bug 2's `weigh`, that's `sequence([call("gap"),
  repeat(sequence([either([weigh("long", 2), weigh("short", 1)]), at_most(get("m"), number(N))]))])`.
  For 32, poems of one 80-character line with a full stop ran out of a million steps 7 times in 40, and
  `scan` never did. For 64, B takes 2 ms in `scan`, and 9 s in `scan_poem`.

### For the owner to decide
README.md or NOTES.md names or allows each of these, so I haven't counted them as bugs.
- **Five spaces in a row take a line out of the tables.** With 4,000 listed words and 300 meters,
  "āḳhir is dard kī davā kyā hai" fits in 0.01 ms when it's indented by four. With five spaces before
  or after it, it runs out of a million steps. With 500 words it's about 60 times slower.
- **A line with only one fit can still take seconds.** With the meter of at most 64 morae, B without
  its last "jūd" has one fit. `scan` runs out of a million steps, and takes 13 s with no limit.
- **A poem counts every fit, so a long line of free verse can fail it.** With bug 1's meter beside the
  demo's, A has 4 million fits and takes 3 s, and B has 17 million and takes 60 s. A search gives B's
  first in 0.4 ms.
- **Leaving out a careless meter doesn't protect a poem.** Adding a rule that calls itself before it
  reads, in a meter that `families` left out, made 14 archive lines run out of a million steps. They
  had taken 0.2 ms.
- **Preparing can make a line far slower.** A foot whose first alternative has 30 `optional` assignments,
  and then fails at its first letter, took 27 s on the line "ab". With `compile(0)` it took 0.01 ms.
- **A blank line between couplets is a miss.** The demo prints "no complete reading" for it, and counts
  it in "1 of 3 lines". A site has to drop blank lines itself.
