# bahr
A bytecode machine for fitting lines of verse to meters (*bahr* is Urdu for meter). You build reading
rules and meters by calls. Any expression can fail or offer another result, and a failure resumes
the most recent one, with the position in the line and the variables as they were. You get each fit
with its syllables, or else the farthest point that was reached.

Add it with `stet add DIR scope/bahr`, and then write `import scope/bahr` where this has `import bahr`.

```stet
import bahr { Rulebook, call, either, one_of, optional, sequence, syllable }

fn main() {
  consonant = one_of("dhlmn")
  onset = optional(consonant)
  closed = sequence([one_of("aiu"), consonant])

  var book = Rulebook()
  book.rule("short", syllable(1, sequence([onset, one_of("aiue")])))
  book.rule("long", syllable(2, sequence([onset, either([one_of("āīūe"), closed])])))
  book.meter("long short", sequence([call("long"), call("short")]))
  book.meter("short long", sequence([call("short"), call("long")]))
  program = book.compile()

  for line in ["dile", "dilx"] {
    match program.scan(line, 100_000) {
      :fits(fits) => for fit in fits {
        spellings = fit.syllables.map(piece => line[piece.start..piece.end])
        Console.print("{fit.meter}: {spellings.join("·")}")
      }
      :no_fit(reach) => Console.print("{line}: {reach}")
    }
  }
}
```
```text
long short: dil·e
short long: di·le
dilx: these rules found no complete reading; the farthest they reached was byte 3
```

demo/urdu.stet has fuller rules and sixteen meters to start from. `stet build demo/main.stet -o tmp/demo`
builds a program that scans some of Ghalib's lines with them, or the lines that you pass it.

## Expressions
Every result is an Int. Where the table names none, it's the position, which is a byte offset.

| Call | What it does |
|-|-|
| `text(s)` | Reads exactly `s`. |
| `one_of(chars)`, `any_char()` | Reads one character, and yields its code point. |
| `position()`, `at_end()`, `after(s)` | Reads nothing. The last two hold at the line's end, and just after `s`. |
| `syllable(label, e)` | Runs `e`, ends a syllable there, and yields the label. |
| `sequence([a, b])` | For each result of `a`, yields those of `b`. |
| `either([a, b])` | Yields the results of `a`, and then those of `b`. `either([])` fails. |
| `optional(e)` | Yields the results of `e`, and then skips it. |
| `repeat(e)` | Runs `e` as often as it can, and then less often. Each pass has to read something. |
| `once(e)`, `first(n, e)` | Yields only the first result of `e`, or the first `n`. |
| `if_else(c, a, b)` | Yields the results of `a` if `c` has one, and else those of `b`. |
| `ahead(e)`, `not_ahead(e)` | Tests whether `e` has a result here, and undoes all that it did. |
| `call(rule)` | Yields the results of a rule, which may be recursive or be defined later. |
| `number(n)`, `range(a, b)` | Yields `n`, or each number from `a` to `b`, inclusive. |
| `plus`, `minus`, `times` | Yields the answer for each pair of its operands' results. |
| `equal`, `unequal`, `less`, `at_most` | Yields its right operand for each pair that it holds for. |
| `get(v)`, `set(v, e)` | Yields a variable, or reversibly assigns and yields each result of `e`. Declare it with `book.variable(v, initial)`. |

Each call copies its operands' code, so pass a long list at once, and put a large part that's used
often in a rule.

## Scanning
- `program.scan(line, max_steps)` returns all the fits, by meter and then in the order of your
  alternatives. A `Fit` has its meter's name, its syllables, its result and its variables. If there
  are none, a `Reach` has the farthest position, and the meters that got there.
- `program.search(line)` finds them one at a time, with `next(max_steps)` and then `reach()`.
- A step is about one instruction. Rules can loop forever or have a vast number of readings, so you
  choose the limit. A million steps take a few milliseconds, and can hold some tens of megabytes.
  Running out is the failure `out_of_steps`, and never a line that doesn't fit. After it, `next` can
  be called again to carry on.
- `scan` and the first `next` begin by planning which meters to run. That has steps of its own, at
  most twice `max_steps`. If they run out, every meter is run, and the answers are the same.
- Text is compared exactly, so give the rules and the lines the same case and Unicode form.

## Speed
Suspending an expression pushes 48 bytes, and copies nothing. `compile` merges all the meters into
one network, and runs the rules that they call ahead of time, to make tables of their results. A line
is first followed through those. The machine then runs only the meters that fit, and recalls each
syllable from the tables. So compile a rulebook once, and keep the Program.

| On one core | To compile | For a line |
|-|-|-|
| The demo's 16 meters (bench/main.stet) | 8 ms | 2 µs |
| 300 meters and 500 listed words, reading about three fits a line (bench/archive/main.stet) | 0.1 s, and briefly 10 MB | 8 µs |

A line that needs something outside the tables gets the same answers, but its rules have to be run.
That takes about 20 µs with the demo, and over a millisecond with 500 listed words. The tables leave out:
- A fifth pass of a `repeat`, `first` of more than one result, and a `range` of over 16 numbers.
- Text that's over 64 bytes from where a meter's call began, arithmetic on a position or a
  character, and a comparison of a character.
- The values of a variable beyond the first few dozen or hundred, if the rules test it or compute
  with it. Compiling can spend two seconds and 60 MB on such a variable before it gives up. One that's
  only assigned, or only counted by a constant, costs nothing.

## What's proved, and what's tested
Proved, for calls that return:
- The syllables of every fit that `scan` or `next` returns run from the start of the line to its
  end, and none is empty. So each byte is in exactly one.
- Rewinding the variables to a checkpoint gives each the value that it had there, whatever was
  assigned since. That the machine rewinds to the right checkpoint is only tested.

Only tested, by examples and by comparing random programs with a plain model (tests/model.tests):
which readings come out and their order, where their boundaries fall, restoring the position, the
farthest point, the values of a fit's variables, and that the tables and other shortcuts change no
answer. The limit on steps and the lack of crashes are tested too, and test/large.stet runs 100,000
lines, a million syllables, 65,536 meters and 100,000 rules. The indexes in the interpreter and the
tables are checked at run time.
