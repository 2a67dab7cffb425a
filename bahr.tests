import ./demo/urdu

// Each result of the common pieces at the start of a line, as its spelling and its labels.
fn first_moves(program: Program, line: Str) -> List<(Text, List<Int>)>? {
  known = (program.sieve else panic("the meters should merge")).tables
  leaf = known.leaf(tables.common_group, 0, line, 0)
  if leaf == 0 { return none }

  var found = List<(Text, List<Int>)>()
  for batch in known.outcomes[leaf].batches.of(known.batches) {
    for hop in batch.filter(hop => hop.column > 0) {
      found.push((line[..hop.length], known.moves[hop.move].effects.marks.map(mark => mark.label)))
    }
  }

  found
}

test "the demo's syllables are in the tables, unless the gap after one is very long" {
  program = urdu.program()
  expect first_moves(program, "dil-e nādāñ") is some([("di", [1]), ("dil-", [2])])
  expect first_moves(program, "kyā, hai") is some([("kyā, ", [1]), ("kyā, ", [2])])
  expect first_moves(program, "xyz") is some([])
  expect first_moves(program, "kyā{" ".repeat(20)}hai") is none
}
