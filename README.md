# bahr
This package fits lines of verse to meters (*bahr* is Urdu for meter). It's for a program such as a
poetry site, whose editors supply their own reading rules and meters. A syllable may have several
acceptable readings, so the package tries them all, in the order that the editors wrote them. You get
each fit with its syllables, or else the farthest point that any reading reached.

The rules run on a small bytecode machine, in which any expression can fail or offer another result.
A failure resumes the most recent expression that has one, with the position in the line and the
variables put back as they were.

## Scanning a line
Add the package with `stet add DIR scope/bahr`, and then write `import scope/bahr` where the examples
have `import bahr`. You put rules and meters in a `Rulebook`, compile that once, and keep the `Program`
to scan lines with.

```stet
import bahr { Rulebook, call, either, one_of, optional, sequence, syllable }

fn main() {
  consonant = one_of("dhlmn")
  onset = optional(consonant)
  closed = sequence([one_of("aiu"), consonant])

  var book = Rulebook()
  book.rule("short", syllable(1, sequence([onset, one_of("aiue")])))
  book.rule("long", syllable(2, sequence([onset, either([one_of("āīūe"), closed])])))
  book.meter("long short", sequence([call("long"), call("short")]))
  book.meter("short long", sequence([call("short"), call("long")]))
  program = book.compile()

  for line in ["dile", "dilx"] {
    match program.scan(line, 100_000) {
      :fits(fits) => for fit in fits {
        spellings = fit.syllables.map(piece => line[piece.start..piece.end])
        Console.print("{fit.meter}: {spellings.join("·")}")
      }
      :no_fit(reach) => Console.print("{line}: {reach}")
    }
  }
}
```
```text
long short: dil·e
short long: di·le
dilx: these rules found no complete reading; the farthest they reached was byte 3
```

`program.scan(line, max_steps)` returns all the fits, by meter and then in the order of your
alternatives. A `Fit` has its meter's name, its syllables, its result and its variables. If there are
none, a `Reach` has the farthest position, and the meters that got there. Every position is a byte
offset into the line. Text is compared exactly, so give the rules and the lines the same Unicode form,
and the same case unless that's ignored (see [Capitals](#capitals)).

Rules can loop forever or have a vast number of readings, so you limit the steps that a call may take.
A million steps usually take a few milliseconds. Running out is the failure `out_of_steps`, and is never
reported as a line that doesn't fit.

demo/urdu.stet has fuller rules and sixteen meters to start from. `stet build demo/main.stet -o tmp/demo`
builds a program that scans some of Ghalib's lines with them, or the lines that you pass it. Put
`--poem` first to scan them as one poem.

## Writing rules
You build rules and meters from these calls. Every result is an Int. Where the table names none, it's
the position.

| Call | What it does |
|-|-|
| `text(s)` | Reads `s`. |
| `one_of(chars)`, `any_char()` | Reads one character, and yields its code point. |
| `position()`, `at_end()`, `after(s)` | Reads nothing. The last two hold at the line's end, and just after `s`. |
| `syllable(label, e)` | Runs `e`, ends a syllable there, and yields the label. |
| `sequence([a, b])` | For each result of `a`, yields those of `b`. |
| `either([a, b])` | Yields the results of `a`, and then those of `b`. `either([])` fails. |
| `optional(e)` | Yields the results of `e`, and then skips it. |
| `repeat(e)` | Runs `e` as often as it can, and then less often. Each pass has to read something. |
| `once(e)`, `first(n, e)` | Yields only the first result of `e`, or the first `n`. |
| `if_else(c, a, b)` | Yields the results of `a` if `c` has one, and else those of `b`. |
| `ahead(e)`, `not_ahead(e)` | Tests whether `e` has a result here, and undoes all that it did. |
| `call(rule)` | Yields the results of a rule, which may be recursive or be defined later. |
| `number(n)`, `range(a, b)` | Yields `n`, or each number from `a` to `b`, inclusive. |
| `plus`, `minus`, `times` | Yields the answer for each pair of its operands' results. |
| `equal`, `unequal`, `less`, `at_most` | Yields its right operand for each pair that it holds for. |
| `get(v)`, `set(v, e)` | Yields a variable, or reversibly assigns and yields each result of `e`. Declare it with `book.variable(v, initial)`. |

Each call copies its operands' code, so pass a long list at once, and put a large part that's used
often in a rule.

## Scanning a poem
A *family* lists meters that may alternate within a poem. `scan_poem` finds the family that fits the
most lines, and reads each line in it. Here a long vowel may be read as short, at a cost.

```stet
import bahr { Rulebook, call, either, get, number, one_of, plus, sequence, set, syllable }

fn main() {
  consonant = one_of("dhlmn")
  shortened = sequence([one_of("āī"), set("shortened", plus(get("shortened"), number(1)))])

  var book = Rulebook()
  book.variable("shortened", 0)
  book.rule("short", syllable(1, sequence([consonant, either([one_of("ai"), shortened])])))
  book.rule("long", syllable(2, sequence([consonant, one_of("āī")])))
  book.meter("long short", sequence([call("long"), call("short")]))
  book.meter("long long", sequence([call("long"), call("long")]))
  book.meter("short long", sequence([call("short"), call("long")]))
  book.family("long first", ["long short", "long long"])
  program = book.compile()

  lines: List<Text> = ["nāma", "mālī", "nāx"]
  poem = program.scan_poem(lines, 1_000_000, cost: "shortened")
  for entry in poem.tally {
    Console.print("{entry.family}: {entry.lines} of {lines.size} lines, at a cost of {entry.total}")
  }

  for index, line in poem.lines {
    match line {
      :fitted(fit, count) => Console.print("{lines[index]}: {fit.meter}, the best of {count}")
      :missed(miss) => Console.print("{lines[index]}: {miss}")
    }
  }
}
```
```text
long first: 2 of 3 lines, at a cost of 0
short long: 1 of 3 lines, at a cost of 1
nāma: long short, the best of 1
mālī: long long, the best of 2
nāx: these rules found no complete reading in "long first"; the farthest they reached was byte 3
```

A meter that's in no family is one by itself, under its own name. Families are ordered by their
earliest meters. A repeated name is refused at once. `compile` refuses an empty family, an unknown
meter, a meter that's listed twice, and a family that's named like a meter outside it.

- `cost` names the variable that holds a fit's cost, which is otherwise 0. A line's preferred fit in
  a family is its cheapest, or on a tie, the first to come out.
- `families` lists the ones to try, in any order. The other meters are never run. An unknown variable
  or family is refused before any line is read.
- `poem.tally` has each family that fits a line, with how many `lines` it fits and the `total` cost of
  their preferred fits, as an i128. Most lines comes first, then the lowest total, then the families'
  order. The first is the poem's family.
- `poem.lines` has each line's preferred fit in that family and its number of fits there, or else a
  `Miss`. That has the farthest point of the family's meters, those that got there, and a partial
  reading. If the tally is empty, it covers all the meters that were tried.
- A partial reading is the first that ended a syllable farthest into the line, outside a lookahead. Its
  last syllable isn't stretched over later text. There's none if no syllable was ended.
- `max_steps` covers the whole poem, with its partial readings. Running out or an overflow fails the
  call with `stopped`, which has the line's index, from 0, and the SearchError.

## Finding fits one at a time
`program.search(line)` returns a search, whose `next(max_steps)` returns the next fit, or none when
there are no more. If it runs out of steps, you can call it again to carry on.

`search.reach()` gives the farthest point of the meters that have been tried in full. Its
`nothing_fits` is only true once the search has finished with no fit and no meter given up.

When the latest `next` has failed, for steps or an overflow, `search.give_up()` gives up the meter that
it named, and the following `next` goes on with the later ones. At any other time it does nothing. A
Reach lists those meters in `given_up`, and leaves them out of its position and its meters.

## Capitals
`book.ignore_case()` makes two characters the same if they have the same small form, by Unicode's
simple lower-case mapping. Accents still count, so "Ā" is "ā", and isn't "a". It's off unless you call
it, since some transliterations use "T" and "t" for different sounds. The demo has it on.
- Call it at any time before `compile`. It covers the line and every `text`, `one_of` and `after`, in
  a scan, a search or a poem. The names of rules, meters, variables and families stay exact.
- `one_of` and `any_char` yield the code point of the small form.
- Every position is in the line as it was typed. A few capitals have more or fewer bytes than their
  small forms, as "İ" has two and "i" one, and a rule that counts bytes sees that.

## Speed and limits
Compiling *prepares* a rulebook: it runs the rules ahead of time, and keeps their results in *tables*.
Each search then begins with a *plan*, which follows the line through the tables to pick the meters
that are worth running. A line then takes about 2 µs with the demo's 16 meters, and about 8 µs with 300
meters and 500 listed words. A line that needs something outside the tables gets the same answers, but
can take over a hundred times as long.

One costly rule can stop the preparing, and so slow every line. So show the editors
`program.preparation()`, which prints in words. None of its values is a failure, and you can raise the
limit with `book.compile(max_steps)`.

| Value | What happened |
|-|-|
| `finished` | Everything was prepared, but for what the tables always leave out. |
| `out_of_steps` | The limit was reached, so a higher one may help. |
| `outgrown` | No limit would be enough. The tables are full, the meters are too tangled to merge, or a syllable has over 64 results, or about a hundred tests in a row. |

With a few meters that repeat syllables or count their morae, on reading rules like the demo's, ten
million steps are enough to refuse a line of 200 characters, singly or as a poem. They may not be
enough in these cases:
- Many meters count, and most of the line's syllables have two weights. It was enough for three, however
  we wrote them.
- The syllables come from a long word list, which is run again and again. With 500 words, one meter
  that counts takes up to 7 million steps for 190 characters of verse, and 11 million as a poem. With 4,000
  it takes several times that, and even free verse can take over 10 million as a poem.
- Different readings never come to the same position with the same counts. That's so if a tested
  variable records each choice, or if a rule still has something to do after calling itself, and that
  depends on the syllable that it read.

[SPEED.md](SPEED.md) has the measurements, and each of the other limits:
[what a step is](SPEED.md#steps), [what the tables leave out](SPEED.md#what-the-tables-leave-out),
[repeating meters](SPEED.md#repeating-meters), [long runs of separators](SPEED.md#long-runs-of-separators),
[long lines that don't fit](SPEED.md#long-lines-that-dont-fit),
[poems and capitals](SPEED.md#poems-and-capitals) and
[the limit on compiling](SPEED.md#the-limit-on-compiling).

## What's proved, and what's only tested
The package keeps the fourteen rules below, which NOTES.md numbers in the same way. Three things are
true of all the proofs:
- No proof says that a line that should fit does, or that any number of steps is enough.
- The proofs about backtracking cover the machine. But for most lines, your rules' results and the
  farthest point come from the tables, and a plan picks the meters to run. It's only tested that these
  and other shortcuts give the same answers as running every rule.
- A proof is about calls that don't panic.

1. **Every reading comes out, in the order of your alternatives.** It's proved that a failure resumes
   the most recent choice that's left, and only once. When choices are dropped, as by `once`, the rest
   keep their order, and `scan` returns as many fits as its search found. It's only tested that each
   expression makes and drops the right choices, and so which readings come out and in what order.
2. **A fit covers the whole line exactly once.** It's proved that its syllables run from the start of
   the line to its end, with no hole or overlap, and that none is empty. That rests on checks of each
   fit: that the whole line was read, and, if a capital like "İ" changed size or a long run of separators
   was shortened for the tables, that no syllable became empty. It's only tested that your rules accept
   the text that was read, and where the boundaries fall.
3. **A reading that was given up leaves no trace.** It's proved that resuming a choice puts the
   position, the syllables and the variables back as they were when it was made, and that restarting the
   machine gives them their first values. It's only tested that the machine is restarted for each meter,
   that a half-finished calculation or call is put back too, and that a fit gets the right variables.
4. **When nothing fits, you're told the farthest point.** It's proved that the machine keeps the
   greatest position that it has read to outside a lookahead. From a list of each meter's point, the
   greatest is picked, with just the meters that got there. The point that you're told is only tested:
   where a lookahead starts, how each meter's point gets into that list, and where it is in the typed line.
5. **Work that was cut short is never passed off as finished.** It's proved that:
   - `scan` and `next` fail if the machine runs out of steps or reports an overflow. They only leave a
     meter that they've started once it has no choice left.
   - A plan is dropped if its run of a rule was cut short.
   - `nothing_fits` is only true once the search has finished with no fit and no meter given up.
   - `scan_poem` only succeeds if it made as many searches for fits as there are lines, and none of
     those, or of the searches for its misses, was cut short. It then has as many entries as lines.

   It's only tested that a meter or an alternative that was skipped couldn't have fitted, and which line
   and meter a poem's failure names.
6. **A mistake in the rules can't crash your program, or keep it busy.** It's proved that `compile`,
   `scan`, `scan_poem`, `next` and `reach` always end, whatever the rules do. In `scan` and `next`, the
   steps that planning counts come out of `max_steps`. Leaving out the last fit, `scan` returns fewer
   than `max_steps` fits, syllables and variables in all. Putting back the position, the syllables and
   the variables can't panic. It's only tested how much time and memory a call takes, that planning
   counts all of its work, that a poem keeps to its limit, and that nothing else panics.
7. **Suspending an expression costs the same however much has been read.** None of this is proved. The
   tests cover its memory, and its time on a line of a million syllables.
8. **Preparing changes no answer, and holds up no line.** Both of those are only tested, as is that a
   syllable that's too large is reported. It's proved that `preparation()` only says `finished` if the
   meters were merged and making the tables wasn't stopped, and that the tables are marked
   `out_of_steps` just when the limit stopped them.
9. **Giving up a meter changes no other meter's fits.** That's only tested, as is that the farthest
   position leaves that meter out. It's proved that if the latest `next` failed, `give_up` records that
   meter and moves on to the next, and that otherwise it does neither. `next` never gives one up, and a
   meter that was given up isn't among those that got farthest.
10. **A poem agrees with its lines scanned singly, in any order.** It's proved that only a cheaper fit
    displaces a preferred one, and that each fit adds one to its family's count. Given each line's
    preferred fits, the tally has just the families that fit a line, with their exact counts and totals,
    in the stated order, and reordering those lines gives the same tally. The agreement itself is only
    tested: which meters are tried, each fit's family and cost, and what's copied into the Poem.
11. **A partial reading is one that your rules really made.** It's proved that it starts at the line's
    start, with no hole and no empty syllable. If a capital changed size, that rests on a check of each
    one, that no syllable became empty. The machine only keeps syllables that it really ended outside a
    lookahead, and only replaces them with ones that end farther on. It's only tested that every syllable
    is considered, which meter's reading is given, and that it isn't past the Miss's position.
12. **Letters are compared exactly, unless you ignore case.** It's proved that if a rulebook ignores
    case, each search starts with its line in small letters, and compiling is told to ignore case too.
    Otherwise each search starts with its line as it was typed, and compiling is told to leave the rules
    alone. It's only tested that the rules then accept just the right letters, and that each position is
    in the line as it was typed.
13. **A long line that doesn't fit is refused within ten million steps,** except as said
    [above](#speed-and-limits). None of this is proved. The tests cover the steps, and that passing over
    a state that has failed before changes no answer.
14. **A line with up to 32 separators in a row takes about as long as one with four,** within
    [some limits](SPEED.md#long-runs-of-separators). None of this is proved. The tests cover the steps,
    and that shortening a run changes no answer. The times for rules 13 and 14 were only measured by hand.

The indexes, conversions and sums in the compiler, the interpreter, the tables and poems are checked at
run time. They rely on the bytecode and the tables being well formed, which isn't proved, and would
panic if those weren't. `stet add` counts about 350 such guards and 15 calls of `panic`. It also
counts 13 loops that may not end, since it doesn't use the proofs that they do.

### The tests
`stet prove` proves the claims, and `stet test --scripts` runs these tests:
- Random rulebooks are compared with a plain model (tests/model.tests), with a plan and without.
  tests/trial_kinds.tests lists their five kinds: small ones with every expression, ones like real verse,
  ones with loops, ones that look into long runs of separators, and ones with up to 69 meters, lines of
  over 64 bytes and letters of up to four. planning.tests counts that enough of their lines go through
  the tables, and enough around them.
- Each kind is also compared as a poem, with random families, costs and limits (tests/poem_model.tests),
  in mixed case (tests/mixed_case.tests), under random limits on compiling (tests/preparation.tests), and
  with meters given up at random (tests/giving_up.tests). tests/capitals.tests tries every capital.
- vm/dead_ends.tests compares random searches that pass over failed states with ones that don't.
- Other tests count the steps of repeating meters (tests/repeats.tests), of long lines that don't fit
  (tests/long_lines.tests), of feet with many choices (tests/silent_choices.tests) and of long runs of
  separators (tests/gaps.tests).
- tests/edges.tests compares with the model on both sides of the tables' limits.
- tests/careless.tests runs what the model can't, such as endless recursion and extreme numbers.
- test/costs.stet compiles rulebooks that are built to be costly, under limits on time and memory.
  test/nestings.stet holds 300 random ones to the same limits.
- test/archive.stet scans a made-up archive of 300 meters under a site's limits, with free verse, with
  4,500 words, with capitals that change size, with indents and as a poem.
- test/large.stet runs 100,000 lines, a million syllables, 65,536 meters and 100,000 rules, and
  all but the last as poems too. It runs the first two with capitals as well, and gaps of a million
  separators.
