// What compiling puts in the tables and the network (sieve/), and what it has to leave out.

import ./demo/urdu
import ./sieve/reader { unknown_leaf }
import ./sieve/tables { common_group }

// Each result of the common pieces at the start of a line, as its spelling and its labels.
fn first_moves(program: Program, line: Str) -> List<(Text, List<Int>)>? {
  tables = (program.sieve else panic("the meters should merge")).tables
  leaf = tables.leaf(common_group, 0, line, 0)
  if leaf == unknown_leaf { return none }

  tables.outcomes[leaf].hops.of(tables.hops).map(hop => {
    (copy line[..hop.length], tables.moves[hop.move].effects.marks.map(mark => mark.label))
  })
}

test "the demo's syllables are in the tables, unless the gap after one needs squeezing" {
  program = urdu.program()
  expect first_moves(program, "dil-e nādāñ") is some([("di", [1]), ("dil-", [2])])
  expect first_moves(program, "kyā, hai") is some([("kyā, ", [1]), ("kyā, ", [2])])
  expect first_moves(program, "xyz") is some([])
  expect first_moves(program, "kyā{" ".repeat(20)}hai") is none
}

test "a variable with endless values is in the tables for as long as the steps lasted" {
  set_time_limit(120s)
  digit = either([sequence([text("a"), number(1)]), sequence([text("b"), number(2)])])
  shift = set("v", plus(times(get("v"), number(2)), digit))
  program = numbered_program([letters(2, shift), letters(30, shift)])
  expect checked_guide(program, "ab") is :charted(_, _)
  expect checked_guide(program, "ab".repeat(15)) is :surveyed(_)
  expect program.preparation() == :out_of_steps
}

test "at every limit, preparing has only finished if more steps would add nothing to the tables" {
  set_time_limit(120s)
  var book = Rulebook()
  book.variable("v", 0)
  flip = set("v", minus(number(1), get("v")))
  book.meter("flips", letters(2, sequence([either([text("a"), text("ab")]), flip])))
  whole = book.compile(Int.max_value()).charting_sieve().tables
  expect book.compile(0).charting_sieve().tables.first_ending == 0  // There are no moves.
  for limit in 0..100_000 {
    tables = book.compile(limit).charting_sieve().tables
    expect tables.preparation
      == if tables.starts == whole.starts { Preparation.finished } else { Preparation.out_of_steps }
    if tables.preparation is :finished { return }
  }

  panic("preparing should have finished")
}

test "the pieces that the tables have no room for, in patterns or in cells, are left out" {
  set_time_limit(120s)
  has_many_patterns = each(true, false)
  var pieces = List<Expr>(), spellings = List<Text>()
  for index in 1..=5000 {
    // Each set of letters needs a pattern of its own, and each text two cells for each byte.
    chars = "abcdefghijklm".char_list()
      .filter(char => (index >> (Int(char) - 'a')) & 1 == 1)
      .map(char => "{char}")
    spelling = if has_many_patterns { chars[0] } else { index.zero_pad(60) }
    pieces.push(
      syllable(0, if has_many_patterns { one_of(chars.join("")) } else { text(spelling) })
    )
    spellings.push(spelling)
  }

  program = numbered_program([sequence(pieces[..3000]), sequence(pieces)])
  expect checked_guide(program, spellings[..3000].join("")) is :charted(_, _)
  expect checked_guide(program, spellings.join("")) is :surveyed(_)
  expect program.preparation() == :outgrown
}

test "meters that are too tangled to merge are all run in full" {
  set_time_limit(120s)
  (a, b) = (syllable(1, text("a")), syllable(2, text("b")))
  program = numbered_program(List.filled_by(24, fixed => {
    sequence(List.filled_by(24, index => if index == fixed { a } else { either([a, b]) }))
  }))

  expect program.sieve is none and program.preparation() == :outgrown
  expect program.scan("b".repeat(22) + "ab", 10_000) is :fits([fit]) and fit.meter == "22"
}
