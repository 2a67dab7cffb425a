# Speed and its limits
This page says how long a line takes, and what makes one take longer. None of it changes which readings
fit, but a slower line may need a higher `max_steps`.

`compile` merges all the meters into one network, and runs the rules that they call ahead of time, to
make tables of their results. A search first follows its line through those, which is its plan. The
machine then runs only the meters that fit, and recalls each syllable from the tables. Suspending an
expression pushes 48 bytes, and copies nothing.

| On one core | To compile | For a line |
|-|-|-|
| The demo's 16 meters (bench/main.stet) | 8 ms | 2 µs |
| 300 meters and 500 listed words, reading about three fits a line (bench/archive/main.stet) | 0.1 s, and briefly 10 MB | 8 µs |

Below, "the archive" is the second of those.

## Steps
A step is about one instruction, or 64 bytes of a text that's compared or of the names that a fit
copies. Noting a state (see [below](#long-lines-that-dont-fit)) takes a dozen or more. A million steps
usually take a few milliseconds. The worst that we've seen are 60 ms and 100 MB. Only a call's last
instruction or fit may overdraw its steps.

`scan` and the first `next` begin by planning. That comes out of `max_steps` too, and gets at most three
quarters of them. If that isn't enough, every meter is run. In a poem, all the lines' plans together get
at most three quarters of the steps.

## What the tables leave out
A line that needs something outside the tables gets the same answers, but its rules have to be run.
That takes about 20 µs with the demo, and over a millisecond with 500 listed words. The tables always
leave out:
- A fifth pass of a `repeat` that isn't a loop or a gap (see below), `first` of more than one result,
  and a `range` of over 16 numbers.
- Text that's over 64 bytes from where a meter's call began, arithmetic on a position or a
  character, and a comparison of a character.
- A comparison of a position with a number beyond ±64, a position or a character that's assigned to
  a variable whose value the rules use, and arithmetic that overflows.
- When case is ignored, any line with a capital like "İ" that changes size, but only if the rules
  compare a position with a number above 0.

## Repeating meters
A `repeat` of syllables or feet is a loop in the network, and costs about what its written-out form
does. So is a rule that reads a syllable and ends by calling itself. A loop can be in a meter or in
a rule that it calls, inside `sequence`, `either`, `optional` and `repeat`. Syllables that are repeated
in any other way, as inside `once`, by two rules that call each other or in a rule of hundreds of
parts, can use up compiling's steps.

## Long runs of separators
A *gap* is a `once(repeat(c))`, where `c` just reads one character, by `one_of`, `text`, an `either` of
those or a call. The demo's "gap" is one. The tables read a gap of any length as if it had four
characters, so an indented line takes about as long as any other. A run of five or more still takes a
line out of the tables if:
- A rule reads or tests the run's middle in some other way, such as a `repeat` with no `once` around
  it, or `after` with two spaces. The run's first two characters and its last can be tested freely.
- The rules compare a position with a number above 0.
- The gap has over 256 bytes of characters or 256 instructions, or its set of characters comes after
  six other gaps' sets.

## Long lines that don't fit
A line can have a vast number of readings, but they keep meeting at the same position with the same
counts. Once a meter has backtracked for a while, the machine notes each such state that it fails
from, and doesn't try it again. So the steps to refuse a line grow with its states, and not with its
readings. It keeps only so many, and the most that we've seen them take is 75 MB. With the demo's
reading rules, these limits were enough:

| Steps to refuse a line, singly or as a poem | 190 characters of verse | 100 syllables that can all be long or short |
|-|-|-|
| Free verse | 0.3 million | 0.3 million |
| A meter that counts its morae | 1 million | 5 million |
| Six that count | 1.5 million | 7.5 million |

[README.md](README.md#speed-and-limits) says where ten million stop being enough.

## Poems and capitals
A poem whose lines fit takes about as long as they do singly. A miss can't use the tables. With the
archive it takes about 0.2 ms and 20,000 steps in a family of one meter, and 0.6 ms and 80,000 steps
over all 300. Compiling prepares every meter, so a careless one that's left out can still slow a poem.

Ignoring case adds about a tenth to a line's time, with capitals or without, and up to a third if one of
them changes size.

## The limit on compiling
`book.compile(max_steps)` limits running the rules ahead of time, and with zero or less, none are
run. A plain `compile()` allows 3,000 steps for each instruction, with loops counted as if they were
written out, and at most 60 million. The costliest rulebooks that we've built then take about a second
and 75 MB. With two billion steps, they took up to 36 s or 1.5 GB. Linking the rules and merging the
meters are done whatever the limit, in time and memory that grow with the size of the rulebook.

[README.md](README.md#speed-and-limits) explains `program.preparation()`, which says how preparing ended.

Each value of a variable takes steps and room, if the rules test it or compute with it. One that's
only assigned, or only counted by a constant, costs nothing. The archive's rules finish with 4,000
listed words. With 4,500 they run out of steps, and a line takes over 5 ms, until the limit is raised.
With 9,000 they've outgrown the tables.
