# bahr
A bytecode machine for fitting lines of verse to meters (*bahr* is Urdu for meter). You build reading
rules and meters by calls. Any expression can fail or offer another result, and a failure resumes
the most recent one, with the position in the line and the variables as they were. You get each fit
with its syllables, or else the farthest point that was reached.

Add it with `stet add DIR scope/bahr`, and then write `import scope/bahr` where this has `import bahr`.

```stet
import bahr { Rulebook, call, either, one_of, optional, sequence, syllable }

fn main() {
  consonant = one_of("dhlmn")
  onset = optional(consonant)
  closed = sequence([one_of("aiu"), consonant])

  var book = Rulebook()
  book.rule("short", syllable(1, sequence([onset, one_of("aiue")])))
  book.rule("long", syllable(2, sequence([onset, either([one_of("āīūe"), closed])])))
  book.meter("long short", sequence([call("long"), call("short")]))
  book.meter("short long", sequence([call("short"), call("long")]))
  program = book.compile()

  for line in ["dile", "dilx"] {
    match program.scan(line, 100_000) {
      :fits(fits) => for fit in fits {
        spellings = fit.syllables.map(piece => line[piece.start..piece.end])
        Console.print("{fit.meter}: {spellings.join("·")}")
      }
      :no_fit(reach) => Console.print("{line}: {reach}")
    }
  }
}
```
```text
long short: dil·e
short long: di·le
dilx: these rules found no complete reading; the farthest they reached was byte 3
```

demo/urdu.stet has fuller rules and sixteen meters to start from. `stet build demo/main.stet -o tmp/demo`
builds a program that scans some of Ghalib's lines with them, or the lines that you pass it. Put
`--poem` first to scan them as one poem.

## Expressions
Every result is an Int. Where the table names none, it's the position, which is a byte offset.

| Call | What it does |
|-|-|
| `text(s)` | Reads `s`. |
| `one_of(chars)`, `any_char()` | Reads one character, and yields its code point. |
| `position()`, `at_end()`, `after(s)` | Reads nothing. The last two hold at the line's end, and just after `s`. |
| `syllable(label, e)` | Runs `e`, ends a syllable there, and yields the label. |
| `sequence([a, b])` | For each result of `a`, yields those of `b`. |
| `either([a, b])` | Yields the results of `a`, and then those of `b`. `either([])` fails. |
| `optional(e)` | Yields the results of `e`, and then skips it. |
| `repeat(e)` | Runs `e` as often as it can, and then less often. Each pass has to read something. |
| `once(e)`, `first(n, e)` | Yields only the first result of `e`, or the first `n`. |
| `if_else(c, a, b)` | Yields the results of `a` if `c` has one, and else those of `b`. |
| `ahead(e)`, `not_ahead(e)` | Tests whether `e` has a result here, and undoes all that it did. |
| `call(rule)` | Yields the results of a rule, which may be recursive or be defined later. |
| `number(n)`, `range(a, b)` | Yields `n`, or each number from `a` to `b`, inclusive. |
| `plus`, `minus`, `times` | Yields the answer for each pair of its operands' results. |
| `equal`, `unequal`, `less`, `at_most` | Yields its right operand for each pair that it holds for. |
| `get(v)`, `set(v, e)` | Yields a variable, or reversibly assigns and yields each result of `e`. Declare it with `book.variable(v, initial)`. |

Each call copies its operands' code, so pass a long list at once, and put a large part that's used
often in a rule.

## Scanning
- `program.scan(line, max_steps)` returns all the fits, by meter and then in the order of your
  alternatives. A `Fit` has its meter's name, its syllables, its result and its variables. If there
  are none, a `Reach` has the farthest position, and the meters that got there.
- `program.search(line)` finds them one at a time, with `next(max_steps)` and then `reach()`. That
  covers the meters that have been tried in full, and its `nothing_fits` is only true once the search
  has finished with no fit and no meter given up.
- When the latest `next` has failed, for steps or an overflow, `search.give_up()` gives up the meter
  that it named, and the following `next` goes on with the later ones. At any other time it does
  nothing. A Reach lists those meters in `given_up`, and leaves them out of its position and its meters.
- A step is about one instruction, or 64 bytes of a text that's compared or of the names that a fit
  copies. Noting a state (see Speed) takes a dozen or more. Rules can loop forever or have a vast number of readings, so you choose the limit.
  A million steps usually take a few milliseconds. The worst that we've seen are 60 ms and 100 MB.
  Running out is the failure `out_of_steps`, and never a line that doesn't fit. After it, `next` can
  be called again to carry on.
- `scan` and the first `next` begin by planning which meters to run. That comes out of `max_steps`
  too, and gets at most three quarters of them. If that isn't enough, every meter is run, and the
  answers are the same. Only a call's last instruction or fit may overdraw its steps.
- Text is compared exactly, so give the rules and the lines the same Unicode form, and the same case
  unless that's ignored.

## Capitals
`book.ignore_case()` makes two characters the same if they have the same small form, by Unicode's
simple lower-case mapping. Accents still count, so "Ā" is "ā", and isn't "a". It's off unless you call
it, since some transliterations use "T" and "t" for different sounds. The demo has it on.
- Call it at any time before `compile`. It covers the line and every `text`, `one_of` and `after`, in
  a scan, a search or a poem. The names of rules, meters, variables and families stay exact.
- `one_of` and `any_char` yield the code point of the small form.
- Every position is in the line as it was typed. A few capitals have more or fewer bytes than their
  small forms, as "İ" has two and "i" one, and a rule that counts bytes sees that.
- It adds about a tenth to a line's time, with capitals or without, and up to a third if one of them
  changes size.

## Poems
`book.family(name, meters)` lists meters that may alternate within a poem. A meter that's in no family
is one by itself, under its own name. Families are ordered by their earliest meters. A repeated name is
refused at once. `compile` refuses an empty family, an unknown meter, a meter that's listed twice, and
a family that's named like a meter outside it.

```stet fragment
book.family("khafif", ["khafif", "khafif, open ending"])
poem = book.compile().scan_poem(lines, 10_000_000, cost: "shortened vowels")
for line in poem.lines {
  match line {
    :fitted(fit, count) => Console.print("{fit.meter}, the best of {count}")
    :missed(miss) => Console.print("{miss}")
  }
}
```
- `cost` names the variable that holds a fit's cost, which is otherwise 0. A line's preferred fit in
  a family is its cheapest, or on a tie, the first to come out.
- `families` lists the ones to try, in any order. The other meters are never run. An unknown variable
  or family is refused before any line is read.
- `poem.tally` has each family that fits a line, with how many `lines` it fits and the `total` cost of
  their preferred fits, as an i128. Most lines comes first, then the lowest total, then the families'
  order. The first is the poem's family.
- `poem.lines` has each line's preferred fit in that family and its number of fits there, or else a
  `Miss`. That has the farthest point of the family's meters, those that got there, and a partial
  reading. If the tally is empty, it covers all the meters that were tried.
- A partial reading is the first that ended a syllable farthest into the line, outside a lookahead. Its
  last syllable isn't stretched over later text. There's none if no syllable was ended.
- `max_steps` covers the whole poem, with its partial readings. Running out or an overflow fails the
  call with `stopped`, which has the line's index, from 0, and the SearchError. All the lines' plans
  together get at most three quarters of the steps.

A poem whose lines fit takes about as long as they do singly. A miss can't use the tables. With the
archive it takes about 0.2 ms and 20,000 steps in a family of one meter, and 0.6 ms and 80,000 steps
over all 300. Compiling prepares every meter, so a careless one that's left out can still slow a poem.

## Speed
Suspending an expression pushes 48 bytes, and copies nothing. `compile` merges all the meters into
one network, and runs the rules that they call ahead of time, to make tables of their results. A line
is first followed through those. The machine then runs only the meters that fit, and recalls each
syllable from the tables. So compile a rulebook once, and keep the Program.

| On one core | To compile | For a line |
|-|-|-|
| The demo's 16 meters (bench/main.stet) | 8 ms | 2 µs |
| 300 meters and 500 listed words, reading about three fits a line (bench/archive/main.stet) | 0.1 s, and briefly 10 MB | 8 µs |

A line that needs something outside the tables gets the same answers, but its rules have to be run.
That takes about 20 µs with the demo, and over a millisecond with 500 listed words. The tables always
leave out:
- A fifth pass of a `repeat` that isn't a loop or a gap (see below), `first` of more than one result,
  and a `range` of over 16 numbers.
- Text that's over 64 bytes from where a meter's call began, arithmetic on a position or a
  character, and a comparison of a character.
- A comparison of a position with a number beyond ±64, a position or a character that's assigned to
  a variable whose value the rules use, and arithmetic that overflows.
- When case is ignored, any line with a capital like "İ" that changes size, but only if the rules
  compare a position with a number above 0.

A `repeat` of syllables or feet is a loop in the network, and costs about what its written-out form
does. So is a rule that reads a syllable and ends by calling itself. A loop can be in a meter or in
a rule that it calls, inside `sequence`, `either`, `optional` and `repeat`. Syllables that are repeated
in any other way, as inside `once`, by two rules that call each other or in a rule of hundreds of
parts, can use up compiling's steps.

### Long runs of separators
A *gap* is a `once(repeat(c))`, where `c` just reads one character, by `one_of`, `text`, an `either` of
those or a call. The demo's "gap" is one. The tables read a gap of any length as if it had four
characters, so an indented line takes about as long as any other. A run of five or more still takes a
line out of the tables if:
- A rule reads or tests the run's middle in some other way, such as a `repeat` with no `once` around
  it, or `after` with two spaces. The run's first two characters and its last can be tested freely.
- The rules compare a position with a number above 0.
- The gap has over 256 bytes of characters or 256 instructions, or its set of characters comes after
  six other gaps' sets.

### Long lines that don't fit
A line can have a vast number of readings, but they keep meeting at the same position with the same
counts. Once a meter has backtracked for a while, the machine notes each such state that it fails
from, and doesn't try it again. So the steps to refuse a line grow with its states, and not with its
readings. It keeps only so many, and the most that we've seen them take is 75 MB. With the demo's
reading rules, these limits were enough:

| Steps to refuse a line, singly or as a poem | 190 characters of verse | 100 syllables that can all be long or short |
|-|-|-|
| Free verse | 0.3 million | 0.3 million |
| A meter that counts its morae | 1 million | 5 million |
| Six that count | 1.5 million | 7.5 million |

Ten million may not be enough in these cases:
- Many meters count, and most of the line's syllables have two weights. It was enough for three, however
  we wrote them.
- The syllables come from a long word list, which is run again for each state. With 500 words, one meter
  that counts takes up to 7 million steps for those 190 characters, and 11 million as a poem. With 4,000
  it takes several times that, and even free verse can take over 10 million as a poem.
- The readings never meet. That's so if a tested variable records each choice, or if a rule still has
  something to do after calling itself, and that depends on the syllable that it read.

### The limit on compiling
`book.compile(max_steps)` limits running the rules ahead of time, and with zero or less, none are
run. A plain `compile()` allows 3,000 steps for each instruction, with loops counted as if they were
written out, and at most 60 million. The costliest rulebooks that we've built then take about a second
and 75 MB. With two billion steps, they took up to 36 s or 1.5 GB. Linking the rules and merging the
meters are done whatever the limit, in time and memory that grow with the size of the rulebook.

The limit never changes an answer, but one costly rule can slow every line. So show the editors
`program.preparation()`, which prints in words. None of its values is a failure.

| Value | What happened |
|-|-|
| `finished` | Everything was prepared, but for what the tables always leave out. |
| `out_of_steps` | The limit was reached, so a higher one may help. |
| `outgrown` | No limit would be enough. The tables are full, the meters are too tangled to merge, or a syllable has over 64 results, or about a hundred tests in a row. |

Each value of a variable takes steps and room, if the rules test it or compute with it. One that's
only assigned, or only counted by a constant, costs nothing. The archive's rules finish with 4,000
listed words. With 4,500 they run out of steps, and a line takes over 5 ms, until the limit is raised.
With 9,000 they've outgrown the tables.

## What's proved, and what's tested
The numbers are those of the rules in NOTES.md. Three gaps are shared by all of them:
- No proof says that a line that should fit does, or that any number of steps is enough.
- The proofs about backtracking cover the machine. But for most lines your rules' results and the
  farthest point come from the tables (see Speed), and a plan picks the meters to run. It's only tested
  that these and other shortcuts give the same answers as running every rule.
- A proof is about calls that don't panic.

| Rule | Proved | Only tested |
|-|-|-|
| 1. Order | A failure resumes the most recent choice that's left, and only once. When choices are dropped, as by `once`, the rest keep their order. `scan` returns as many fits as its search found. | That each expression makes and drops the right choices, and so which readings come out and in what order. |
| 2. Coverage | A fit's syllables run from the start of the line to its end, with no gap or overlap, and none is empty. It's checked for each fit that the whole line was read, and, if a capital like "İ" changed size or a gap was shortened, that no syllable became empty. | That your rules accept the text that was read, and where the boundaries fall. |
| 3. No trace | Resuming a choice puts the position, the syllables and the variables back as they were when it was made. Restarting the machine gives them their first values. | That it's restarted for each meter, that a half-finished calculation or call is put back too, and that a fit gets the right variables. |
| 4. Farthest point | The machine keeps the greatest position that it has read to outside a lookahead. From a list of each meter's point, the greatest is picked, with just the meters that got there. | The point that you're told: where a lookahead starts, how each meter's point gets into that list, and where it is in the typed line. |
| 5. Cut short | `scan` and `next` fail if the machine runs out of steps or reports an overflow. They only leave a meter that they've started once it has no choice left. A plan is dropped if its run of a rule was cut short. `nothing_fits` is only true once the search has finished with no fit and no meter given up. `scan_poem` only succeeds if it made as many searches for fits as there are lines, and none of those, or of the searches for its misses, was cut short. It then has as many entries as lines. | That a meter or an alternative that was skipped couldn't have fitted. Which line and meter a failure names. |
| 6. No harm | `compile`, `scan`, `scan_poem`, `next` and `reach` always end, whatever the rules do. In `scan` and `next`, the steps that planning counts come out of `max_steps`. Leaving out the last fit, `scan` returns fewer than `max_steps` fits, syllables and variables in all. Putting back the position, the syllables and the variables can't panic. | How much time and memory a call takes, that planning counts all of its work, that a poem keeps to its limit, and that nothing else panics. |
| 7. Cheap to suspend | Nothing. | Its memory, and its time on a line of a million syllables. |
| 8. Preparing loses nothing | `preparation()` only says `finished` if the meters were merged and making the tables wasn't stopped. The tables are marked `out_of_steps` just when the limit stopped them. | That the limit changes no answer, that preparing holds up no line, and that a syllable that's too large is reported. |
| 9. Giving up | If the latest `next` failed, `give_up` records that meter and moves on to the next, and otherwise it does neither. `next` never gives one up. A meter that was given up isn't among those that got farthest. | That the other meters' fits stay the same, and that the farthest position leaves that meter out. |
| 10. Poems | Only a cheaper fit displaces a preferred one, and each fit adds one to its family's count. Given each line's preferred fits, the tally has just the families that fit a line, with their exact counts and totals, in the stated order. Reordering those lines gives the same tally. | That a poem agrees with its lines scanned singly: which meters are tried, each fit's family and cost, and what's copied into the Poem. |
| 11. Partial readings | A partial reading starts at the line's start, with no gap and no empty syllable. If a capital changed size, it's checked for each one that no syllable became empty. The machine only keeps syllables that it really ended outside a lookahead, and only replaces them with ones that end farther on. | That every syllable is considered, which meter's reading is given, and that it isn't past the Miss's position. |
| 12. Capitals | If a rulebook ignores case, each search starts with its line in small letters, and compiling is told to ignore case too. If it doesn't, each search starts with its line just as it was typed, and compiling is told to leave the rules alone. | That the rules then accept a letter just where they accept its small form, and that each position is in the line as it was typed. |
| 13. Long misses, 14. Long gaps | Nothing. | The steps that they take, and that passing over a dead end or shortening a gap changes no answer. Times were only measured by hand. |

**Checked at run time:** the indexes, conversions and sums in the compiler, the interpreter, the
tables and poems. They rely on the bytecode and the tables being well formed, which isn't proved, and would
panic if those weren't. `stet add` counts about 350 such guards and 15 calls of `panic`. It also
counts 13 loops that may not end, since it doesn't use the proofs that they do.

**The tests:**
- Random programs are compared with a plain model (tests/model.tests), with a plan and without. They
  include ones with up to 69 meters, lines of over 64 bytes and letters of up to four. bahr.tests
  counts that enough of their lines go through the tables, and enough around them.
- The same comparison is made on meters with loops (tests/loops.tests), under random limits on
  compiling (tests/preparation.tests), and with meters given up at random (tests/giving_up.tests).
- tests/poem_model.tests compares random poems with the model, with random families, costs and limits.
- tests/mixed_case.tests retypes the random programs and their lines in mixed case, with capitals that
  change size, and compares them with the model, as poems too. tests/capitals.tests tries every capital.
- tests/repeats.tests compares the steps of repeating meters with those of their written-out forms.
- tests/long_lines.tests refuses long lines in random repeating meters, within ten million steps.
  bahr.tests compares random searches that pass over dead ends with ones that don't.
- tests/silent_choices.tests checks that preparing doesn't hold up feet with many choices.
- tests/gaps.tests compares the steps of long runs of separators with those of four, and compares random
  rules that look into such runs with the model.
- tests/edges.tests compares with the model on both sides of the tables' limits.
- tests/careless.tests runs what the model can't, such as endless recursion and extreme numbers.
- test/costs.stet compiles rulebooks that are built to be costly, under limits on time and memory.
  test/nestings.stet holds 300 random ones to the same limits.
- test/archive.stet scans the archive under a site's limits, with free verse, with 4,500 words,
  with capitals that change size, with indents and as a poem.
- test/large.stet runs 100,000 lines, a million syllables, 65,536 meters and 100,000 rules, and
  all but the last as poems too. It runs the first two with capitals as well, and gaps of a million
  separators.
