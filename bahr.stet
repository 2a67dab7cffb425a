// A goal-directed machine for fitting lines of verse to meters.
//
// Build expressions by calls (expressions.stet), name them in a Rulebook (rulebook.stet), and scan
// lines with the Program that it compiles (search.stet and planning.stet), or whole poems
// (poems.stet). Positions are byte offsets into the line as it was typed.

pub module

part expressions, families, misses, planning, poems, rulebook, search, tally

import unicode

import ./sieve/chart { Chart }
import ./sieve/network { Network }
import ./sieve/selection { Selection }
import ./sieve/survey { Survey }
import ./sieve/tables { Tables }
import ./vm/bytecode { Fragment, Instruction, Offset, Op }
import ./vm/layout { Repeat }
import ./vm/line { Line, Squeeze }
import ./vm/linker { Linked }
import ./vm/machine { Machine, Stop }
import ./vm/moves { Readings }
import ./vm/prefixes { SharedPrefix }
import ./vm/syllables

pub type Preparation = tables.Preparation
pub type Syllable = syllables.Syllable
