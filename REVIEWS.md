# Reviews

## 2027-01-08, at 228656c
I found no wrong answer and no panic. I found two ways for a line that doesn't fit to take minutes.

### What I tried
- About 3,900 random rulebooks against a model that I wrote afresh, with 140,000 scans, searches and
  poems. They had feet, loops, recursion, up to 40 meters, families, costs, ties, overflows, mixed case
  and low limits. Every answer agreed.
- Every character but tab and the line ends, with case ignored, against Python's small forms. They
  differ only for 55 letters that are newer than its Unicode 14.
- No meters, empty lines and poems, the least and greatest limits, lines of three million characters,
  a poem of 120,000 lines, and the demo on stray punctuation and bytes that aren't UTF-8.
- The same line with one thing changed, such as the number of meters or the limit, to compare times.

### Bugs
Both start from `urdu.reading_rules()` and use a plain `compile()`. These are the lines:
- A is "dil-e nādāñ tujhe huā kyā hai āḳhir is dard kī davā kyā hai ham haiñ mushtāq aur vo be-zār
  yā ilāhī ye mājrā kyā hai", on one line.
- B is A and then " jab ki tujh bin nahīñ koī maujūd", which makes 149 characters.
- C is B and then " phir ye hangāma ai ḳhudā kyā hai", which makes 182.

**1. If free verse is a rulebook's only meter, a long line that doesn't fit takes minutes.**
- Input: the one meter "free" is `sequence([call("gap"), repeat(either([call("long"), call("short")]))])`,
  and `preparation()` is `finished`. Scan each line below with a full stop added, which the rules don't read.
- Right answer: no fit, with the farthest point just before the full stop, and at once. The spec
  promises that point, and it comes in under 0.2 ms if a second meter, `either([])`, is added.
- What it did:

  | Line | With a million steps | With no limit |
  |-|-|-|
  | "dil-e nādāñ tujhe huā kyā hai sitāroñ se āge jahāñ aur bhī haiñ" | `out_of_steps` | |
  | A | `out_of_steps` | 1.7 s |
  | B | `out_of_steps` | 33 s |
  | C | `out_of_steps` | 293 s |

  Of 40 lines of about 80 characters, 12 ran out of a million steps, and at about 150 all 40 did.
  `scan_poem` failed on as many. With khafif as a second meter, none did.

**2. A meter that counts morae takes minutes to refuse a long line, unless the rulebook is large.**
- Input: declare "m" as 0. Let `weigh(rule, n)` be
  `sequence([call(rule), set("m", plus(get("m"), number(n)))])`. The first meter, "matra", is
  `sequence([repeat(either([weigh("long", 2), weigh("short", 1)])), equal(get("m"), number(32))])`,
  and the demo's sixteen follow it. `preparation()` is `out_of_steps`. Scan B or C, with no full stop,
  as when a stanza is pasted as one line.
- Right answer: no fit, with the farthest point at the line's end, in "matra", and at once. With 300
  random meters of 14 syllables in place of the demo's, that comes in 2 ms and within a million steps,
  though `preparation()` is the same. Fewer meters shouldn't be 20,000 times slower.
- What it did: both lines ran out of a million steps. With no limit B took 40 s, and I stopped C after
  110 s. It's the same with khafif as the only other meter. A with a full stop was quick.

### For the owner to decide
README.md or NOTES.md names each of these, so I haven't counted them as bugs.
- **A rule that counts bytes can tell "İ" from "i", though case is ignored.** The meter
  `sequence([syllable(1, any_char()), equal(position(), number(1))])` fits "i" and "I", but not "İ".
  The ticket's "must hold" has no such exception.
- **"İ" slows a line if any rule compares a position with a number above 0.** With 500 words and 300
  meters, "āḳhir İs dard kī davā kyā hai" took 49 µs, and with "is" 1.5 µs. The ticket asks for about as fast.
- **Accents that are typed as separate marks don't match.** The demo's "āḳhir is dard kī davā kyā hai"
  looks the same in Unicode's decomposed form, but stops at byte 1, with no hint of why.
- **A small limit on the first `next` can slow the whole search.** With bug 1's two meters and line A
  with its full stop, calls of 100,000 steps finished in 0.15 ms, and calls of 10,000 took 1.7 s in all.
- **A few more listed words can cost a great deal.** The archive's lines take 12 µs each with 4,000 words,
  8 ms with 4,500 and 26 ms with 9,000. Only `preparation()` says so.
- **One meter that never ends makes `scan` fail, even on a line that other meters fit.** I tried a rule
  that calls itself before it reads. A site has to use `search` and `give_up`, or leave out that family.
