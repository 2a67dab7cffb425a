# bahr
A bytecode machine for fitting lines of verse to meters (*bahr* is Urdu for meter). You build reading
rules and meters by calls. Any expression can fail or offer another result, and a failure resumes
the most recent one, with the position in the line and the variables as they were. You get each fit
with its syllables, or else the farthest point that was reached.

Add it with `stet add DIR scope/bahr`, and then write `import scope/bahr` where this has `import bahr`.

```stet
import bahr { Rulebook, call, either, one_of, optional, sequence, syllable }

fn main() {
  consonant = one_of("dhlmn")
  onset = optional(consonant)
  closed = sequence([one_of("aiu"), consonant])

  var book = Rulebook()
  book.rule("short", syllable(1, sequence([onset, one_of("aiue")])))
  book.rule("long", syllable(2, sequence([onset, either([one_of("āīūe"), closed])])))
  book.meter("long short", sequence([call("long"), call("short")]))
  book.meter("short long", sequence([call("short"), call("long")]))
  program = book.compile()

  for line in ["dile", "dilx"] {
    match program.scan(line, 100_000) {
      :fits(fits) => for fit in fits {
        spellings = fit.syllables.map(piece => line[piece.start..piece.end])
        Console.print("{fit.meter}: {spellings.join("·")}")
      }
      :no_fit(reach) => Console.print("{line}: {reach}")
    }
  }
}
```
```text
long short: dil·e
short long: di·le
dilx: these rules found no complete reading; the farthest they reached was byte 3
```

demo/urdu.stet has fuller rules and sixteen meters to start from. `stet build demo/main.stet -o tmp/demo`
builds a program that scans some of Ghalib's lines with them, or the lines that you pass it.

## Expressions
Every result is an Int. Where the table names none, it's the position, which is a byte offset.

| Call | What it does |
|-|-|
| `text(s)` | Reads exactly `s`. |
| `one_of(chars)`, `any_char()` | Reads one character, and yields its code point. |
| `position()`, `at_end()`, `after(s)` | Reads nothing. The last two hold at the line's end, and just after `s`. |
| `syllable(label, e)` | Runs `e`, ends a syllable there, and yields the label. |
| `sequence([a, b])` | For each result of `a`, yields those of `b`. |
| `either([a, b])` | Yields the results of `a`, and then those of `b`. `either([])` fails. |
| `optional(e)` | Yields the results of `e`, and then skips it. |
| `repeat(e)` | Runs `e` as often as it can, and then less often. Each pass has to read something. |
| `once(e)`, `first(n, e)` | Yields only the first result of `e`, or the first `n`. |
| `if_else(c, a, b)` | Yields the results of `a` if `c` has one, and else those of `b`. |
| `ahead(e)`, `not_ahead(e)` | Tests whether `e` has a result here, and undoes all that it did. |
| `call(rule)` | Yields the results of a rule, which may be recursive or be defined later. |
| `number(n)`, `range(a, b)` | Yields `n`, or each number from `a` to `b`, inclusive. |
| `plus`, `minus`, `times` | Yields the answer for each pair of its operands' results. |
| `equal`, `unequal`, `less`, `at_most` | Yields its right operand for each pair that it holds for. |
| `get(v)`, `set(v, e)` | Yields a variable, or reversibly assigns and yields each result of `e`. Declare it with `book.variable(v, initial)`. |

Each call copies its operands' code, so pass a long list at once, and put a large part that's used
often in a rule.

## Scanning
- `program.scan(line, max_steps)` returns all the fits, by meter and then in the order of your
  alternatives. A `Fit` has its meter's name, its syllables, its result and its variables. If there
  are none, a `Reach` has the farthest position, and the meters that got there.
- `program.search(line)` finds them one at a time, with `next(max_steps)` and then `reach()`. That
  covers the meters that have been tried in full, and its `nothing_fits` is only true once the search
  has finished with no fit.
- A step is about one instruction, or 64 bytes of a text that's compared or of the names that a fit
  copies. Rules can loop forever or have a vast number of readings, so you choose the limit.
  A million steps usually take a few milliseconds. The worst that we've seen are 60 ms and 100 MB.
  Running out is the failure `out_of_steps`, and never a line that doesn't fit. After it, `next` can
  be called again to carry on.
- `scan` and the first `next` begin by planning which meters to run. That has steps of its own, at
  most twice `max_steps`. If they run out, every meter is run, and the answers are the same.
- Text is compared exactly, so give the rules and the lines the same case and Unicode form.

## Speed
Suspending an expression pushes 48 bytes, and copies nothing. `compile` merges all the meters into
one network, and runs the rules that they call ahead of time, to make tables of their results. A line
is first followed through those. The machine then runs only the meters that fit, and recalls each
syllable from the tables. So compile a rulebook once, and keep the Program.

| On one core | To compile | For a line |
|-|-|-|
| The demo's 16 meters (bench/main.stet) | 8 ms | 2 µs |
| 300 meters and 500 listed words, reading about three fits a line (bench/archive/main.stet) | 0.1 s, and briefly 10 MB | 8 µs |

A line that needs something outside the tables gets the same answers, but its rules have to be run.
That takes about 20 µs with the demo, and over a millisecond with 500 listed words. The tables leave out:
- A fifth pass of a `repeat`, `first` of more than one result, and a `range` of over 16 numbers.
- Text that's over 64 bytes from where a meter's call began, arithmetic on a position or a
  character, and a comparison of a character.
- The values of a variable beyond the first few dozen or hundred, if the rules test it or compute
  with it. One that's only assigned, or only counted by a constant, costs nothing.

`compile` has a limit of its own on running the rules, and leaves out whatever it hasn't reached by
then. The costliest rulebooks that we've built take it about a second and 75 MB. Beyond that, its
time and memory grow with the size of the rulebook.

It doesn't tell you when it has reached that limit, and one costly part can slow every line. The
archive's rules take 12 µs a line with 4,000 listed words, and 5 ms with 4,500, when some ordinary
lines need over a million steps. With 500 words, adding one meter that's a `repeat` of a syllable
takes them from 8 µs to 0.5 ms.

## What's proved, and what's tested
A proof here is about calls that don't panic. None says that a line that should fit does, or that
any number of steps is enough. The numbers are those of the rules in NOTES.md.

| Rule | Proved | Where the proof stops, and only tests go on |
|-|-|-|
| 1. Order | A failure resumes the most recent choice that's left, and only once. A cut drops only the choices since its fence. `scan` returns as many fits as its search found. | That each expression makes the right choices and cuts, and so which readings come out and in what order. |
| 2. Coverage | A fit's syllables run from the start of the line to its end, and none is empty, so each byte is in exactly one. No fit is returned unless the machine stands at the line's end, which is checked for each one. | That the machine only moves over text that the rules accept, and where the boundaries fall. |
| 3. No trace | Resuming a choice gives the position, the syllables and the variables just what they had when it was made. Restarting gives them their first values. Both of the machine's loops have to go through this code (vm/reading.stet). | Restoring operands and return addresses, restarting for each meter, and copying the variables into a fit. |
| 4. Farthest point | The machine's farthest point is the greatest position that it has read to outside a lookahead. Given each meter's point, the greatest is picked, with just the meters that got there. | Marking where a lookahead starts, and passing each meter's point on. Most lines get their point from the tables, and none of that is proved. |
| 5. Cut short | `scan` and `next` fail if the machine runs out of steps or overflows, and only leave a meter that they've started once it has no choice left. `reach` only says that nothing fits once the search has finished with no fit. A plan is dropped if its run of a rule was cut short, or its general loop met a gap in the tables. | That the meters and alternatives that a plan or a shortcut skips couldn't have fitted, and that the chart's fast loop stops at a gap. |
| 6. No harm | `compile`, `scan`, `next` and `reach` always end, whatever the rules do. Leaving out the last fit, `scan` returns fewer than `max_steps` fits, syllables and variables in all. Putting back the position, the syllables and the variables can't panic. | How much time and memory a call takes, and that nothing else panics. |
| 7. Cheap to suspend | Nothing. | Its memory is tested, and its time on a line of a million syllables. |

**Checked at run time:** the indexes, conversions and sums in the compiler, the interpreter and the
tables. They rely on the bytecode and the tables being well formed, which isn't proved, and would
panic if those weren't. `stet add` counts about 270 such guards and 13 calls of `panic`. It also
counts 11 loops that may not end, since it doesn't use the proofs that they do.

**The tests:**
- Random programs are compared with a plain model (tests/model.tests), with a plan and without. They
  include ones with up to 69 meters, lines of over 64 bytes and letters of up to four. bahr.tests
  counts that enough of their lines go through the tables, and enough around them.
- tests/edges.tests makes that comparison on both sides of the tables' limits.
- tests/careless.tests runs what the model can't, such as endless recursion and extreme numbers.
- test/costs.stet compiles rulebooks that are built to be costly, under limits on time and memory.
  test/nestings.stet holds 300 random ones to the same limits.
- test/large.stet runs 100,000 lines, a million syllables, 65,536 meters and 100,000 rules.
