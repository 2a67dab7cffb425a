import ../vm/bytecode { Fragment, Instruction }
import ../vm/linker
import ./decisions { settled }

// The length of each of a piece's results at the start of a line, or none if they aren't known.
fn lengths(take code: List<Instruction>, line: Str) -> List<Distance>? {
  meters = Map<Text, Fragment>.of_pairs([("meter", Fragment { code, spans: [] })])
  linked = linker.link(Map(), meters, Map())
  context = Context { is_in_syllable: false, values: [] }
  gaps = Gaps.of(linked.code)
  var unfolder = Unfolder(linked, gaps, 100_000), id = unfolder.unfold([1], context).decision
  while unfolder.decisions.turn(id) != settled {
    offset = Int(unfolder.decisions.turn(id)) - decisions.first_ahead
    id = unfolder.decisions.tell(id, line.get(offset) else end_of_line).0
  }

  if id == unknown { return none }
  unfolder.decisions.verdicts(id)[0].moves.map(move => unfolder.moves.key_at(move).0.length)
}

test "a repetition is followed for a few passes, and is unknown beyond them" {
  repeated: List<Instruction> = [
    :op(:choice(3)),
    :op(:push_position),
    :one_of("aā"),
    :op(:loop_if_moved(-4)),
    :op(:position),
  ]
  expect lengths(repeated, "āaī") is some([3, 2, 0])
  expect lengths(repeated, "aaaa") is some([4, 3, 2, 1, 0])
  expect lengths(repeated, "aaaaa") is none
}

test "a text that's longer than the window is only unknown where it may match" {
  long = "a".repeat(100)
  expect lengths([:text(long)], "aab") is some([])
  expect lengths([:text(long)], long) is none
}

test "an overflow is unknown, so that the machine reports it" {
  largest = Instruction.op(:number(Int.max_value()))
  sum: List<Instruction> = [:op(:byte('a')), largest, :op(:push), largest, :op(:arithmetic(:plus))]
  expect lengths(sum, "b") is some([])
  expect lengths(sum, "a") is none
}
