import bahr {
  Expr, Miss, Poem, PoemError, PoemLine, Program, Rulebook, ahead, call, either, number, plus,
  sequence, set, syllable, text,
}
import ./helpers { lines_of, plenty, tally_of }

fn a() -> Expr { syllable(1, text("a")) }
fn b() -> Expr { syllable(2, text("b")) }
fn costing(cost: Int, body: Expr) -> Expr { sequence([body, set("c", number(cost))]) }

fn book_of(meters: [(Str, Expr)]) -> Rulebook {
  var book = Rulebook()
  book.variable("c", 0)
  book.rule("loop", call("loop"))
  for (name, body) in meters { book.meter(name, body) }
  book
}

fn program_with_family() -> Program {
  var book = book_of([
    ("p", costing(2, a())),
    ("q", costing(1, a())),
    ("r", either([costing(1, syllable(3, text("a"))), costing(1, syllable(4, text("a")))])),
  ])
  book.family("f", ["r", "p"])
  book.compile()
}

test "a line's preferred fit is its cheapest in the family, or the first to come out" {
  program = program_with_family()
  costed = program.scan_poem(["a"], plenty, "c")
  expect tally_of(costed) == "(f, 1, 1), (q, 1, 1)" and lines_of(costed) == ["r 0-1:3, of 3"]

  free = program.scan_poem(["a"], plenty)
  expect tally_of(free) == "(f, 1, 0), (q, 1, 0)" and lines_of(free) == ["p 0-1:1, of 3"]
}

test "an unknown cost or family is refused before any line is read" {
  program = program_with_family()
  lines = each<List<Text>>([], ["a"])
  expect program.scan_poem(lines, 0, "d") fails :unknown_variable("d")
  expect program.scan_poem(lines, 0, families: ["f", "r"]) fails :unknown_family("r")
}

fn four_meters() -> Program {
  book_of([
    ("x", costing(3, a())),
    ("y", costing(-1, a())),
    ("z", costing(9, either([a(), b()]))),
    ("w", sequence([a(), a()])),
  ]).compile()
}

const four_lines: List<Text> = ["a", "b", "aa", "a"]

test "the family with the most lines wins, and a line that only another fits is a miss" {
  poem = four_meters().scan_poem(four_lines, plenty, "c")
  expect tally_of(poem) == "(z, 3, 27), (y, 2, -2), (x, 2, 6), (w, 1, 0)"
  expect lines_of(poem)
    == ["z 0-1:1, of 1", "z 0-1:2, of 1", "miss at 1 in [z], partial z 0-1:1", "z 0-1:1, of 1"]
}

test "only the families that are asked for are tried, whatever order they're named in" {
  families = each<List<Text>>(["y", "x"], ["x", "y", "x"])
  poem = four_meters().scan_poem(four_lines, plenty, "c", families)
  expect tally_of(poem) == "(y, 2, -2), (x, 2, 6)"
  expect lines_of(poem)[1] == "miss at 0 in [y], partial none"
  expect tally_of(four_meters().scan_poem(four_lines, plenty, families: families))
    == "(x, 2, 0), (y, 2, 0)"
}

test "with no family to try, each line is a miss in no meter" {
  poem = four_meters().scan_poem(["a"], 0, families: List<Text>())
  expect poem.tally.is_empty() and lines_of(poem) == ["miss at 0 in [], partial none"]
}

test "with an empty tally, each line is a miss over all the meters" {
  book = book_of([
    ("one", sequence([a(), ahead(sequence([b(), a(), b()])), text("ba"), text("x")])),
    ("two", either([sequence([a(), b(), b()]), syllable(3, text("ab"))])),
    ("three", syllable(4, text("ab"))),
  ])

  poem = book.compile(each<Int?>(none, 0)).scan_poem(["abab", "c"], plenty, "c")
  expect poem.tally.is_empty()
  expect lines_of(poem) == [
    "miss at 3 in [one], partial two 0-1:1 1-2:2",
    "miss at 0 in [one; two; three], partial none",
  ]
}

fn careless_meters() -> Program {
  book_of([
    ("one", a()),
    ("big", sequence([b(), plus(number(Int.max_value()), number(1))])),
    ("endless", sequence([text("c"), call("loop")])),
  ]).compile()
}

test "an overflow or running out fails the whole poem, and names the line and the meter" {
  program = careless_meters()
  expect program.scan_poem(["a", "b"], 1_000_000) fails :stopped(1, :overflow("big"))
  expect program.scan_poem(["a", "c"], 1_000_000) fails :stopped(1, :out_of_steps("endless"))
}

test "careless meters do no harm if they're left out" {
  poem = careless_meters().scan_poem(["a", each<Text>("b", "c")], 1_000_000, families: ["one"])
  expect tally_of(poem) == "(one, 1, 0)"
  expect lines_of(poem) == ["one 0-1:1, of 1", "miss at 0 in [one], partial none"]
}

test "the limit covers the whole poem" {
  expect careless_meters()
    .scan_poem(List.filled<Text>(1000, "a"), 100, families: ["one"]) fails :stopped(
      _,
      :out_of_steps("one"),
    )
}

test "totals are exact beyond 64 bits, and a poem may have no lines" {
  program = book_of([
    ("p", costing(Int.max_value(), a())),
    ("q", costing(Int.max_value() - 1, a())),
  ]).compile()
  expect tally_of(program.scan_poem(["a", "a", "a"], plenty, "c"))
    == "(q, 3, 27670116110564327418), (p, 3, 27670116110564327421)"
  expect program.scan_poem([], 0, "c") == Poem { tally: [], lines: [] }
}

test "a miss names the poem's family, if it has one, and speaks only of the rules" {
  program = program_with_family()
  expect program.scan_poem(["a", "ab"], plenty).lines[1] is :missed(miss)
    and "{miss}"
      == `these rules found no complete reading in "f"; the farthest they reached was byte 1`
  expect program.scan_poem(["ab"], plenty).lines[0] is :missed(alone)
    and "{alone}" == "these rules found no complete reading; the farthest they reached was byte 1"
}

test "a poem that fails says why, and counts its lines from 1" {
  expect "{PoemError.unknown_variable("d")}" == `there's no variable named "d"`
  expect "{PoemError.unknown_family("r")}" == `there's no family named "r"`
  expect "{PoemError.stopped(1, :overflow("big"))}"
    == `in line 2, a number grew too large while the search was trying "big"`
}

test "plans that come to nothing leave a quarter of the poem's steps for the meters" {
  set_time_limit(120s)

  // A plan has to pass over each of these, but running "one" takes seven steps for a line.
  var book = book_of([("one", a())])
  for index in 0..1000 { book.meter("{index}", syllable(index, text("b"))) }
  poem = book.compile().scan_poem(List.filled<Text>(100, "a"), 4 * 700, families: ["one"])
  expect tally_of(poem) == "(one, 100, 0)"
}

test "a poem of one line that fits takes just the steps that the line does by itself" {
  program =
    book_of([("long", sequence(List.filled(20, either([b(), a()])))), ("short", a())]).compile()
  (line, max_steps) = ("a".repeat(20), each(0..200))
  is_scanned = (program.scan(line, max_steps) is :fits(_)) catch :out_of_steps(_) { false }
  is_poem_scanned = (program.scan_poem([line], max_steps).tally.size == 1) catch :stopped(0, _) {
    false
  }

  expect is_poem_scanned == is_scanned
  if max_steps is 0 | 199 { expect is_scanned == (max_steps == 199) }
}

test "meters that are known to fail take no steps, though a miss lists them" {
  set_time_limit(120s)
  var book = Rulebook()
  for index in 0..1000 { book.meter("{index}", sequence([a(), b(), text("{index}")])) }
  poem = book.compile().scan_poem(List.filled<Text>(10, "ax"), 4 * 10 * 6)
  expect poem.lines.all(
    line => line is :missed(miss) and miss.meters.size == 1000 and miss.partial?.meter == "0"
  )
}

test "a miss doesn't wait for each of a vast number of readings" {
  letter = either([a(), syllable(2, text("a"))])
  program = book_of([("free", bahr.repeat(letter)), ("short", b())]).compile()
  poem = program.scan_poem(["a", "a".repeat(40) + "x"], 100_000)
  expect poem.lines[1] is :missed(Miss { position: 40, partial: some(partial), .. })
    and partial.syllables.map(piece => piece.label) == List.filled(40, 1)
}

test "finding a partial reading comes out of the limit" {
  // A search passes over the first alternative, since no "x" follows. But it ends a syllable first.
  slow = sequence([bahr.range(number(1), number(10_000)), syllable(1, bahr.position()), text("x")])
  var book = book_of([("meter", sequence([text("a"), call("rest"), text("c"), b()]))])
  book.rule("rest", either([slow, text("b")]))
  program = book.compile()
  expect program.scan("abc", 100) is :no_fit(_)
  expect program.scan_poem(["abcb", "abc"], 1000) fails :stopped(1, :out_of_steps("meter"))
  expect lines_of(program.scan_poem(["abcb", "abc"], plenty))[1]
    == "miss at 3 in [meter], partial meter 0-1:1"
}

test "an alternative that's sure to fail without ending a syllable is still passed over for a miss" {
  vast = sequence([bahr.range(number(1), number(Int.max_value())), text("x")])
  marking = sequence([syllable(1, bahr.position()), text("y")])
  var book = book_of([("meter", sequence([text("a"), call("rest")]))])
  book.rule("rest", either(each([vast, marking, b()], [marking, vast, b()])))
  program = book.compile()
  expect program.scan("ac", 1000) is :no_fit(_)
  expect lines_of(program.scan_poem(["ac"], 1000)) == ["miss at 1 in [meter], partial meter 0-1:1"]
}

fn nested_syllables() -> Program {
  var book = Rulebook()
  book.meter("nested", syllable(1, syllable(2, text("a"))))
  book.compile(each<Int?>(none, 0))
}

test "of two syllables that end together the outer fails, and the inner is a partial reading" {
  program = nested_syllables()
  expect program.scan("a", 1_000_000) is :no_fit(reach) and reach.position == 1
  expect lines_of(program.scan_poem(["a"], 1_000_000))
    == ["miss at 1 in [nested], partial nested 0-1:2"]
}

test "if the cost and a family are both unknown, it's the cost that's refused" {
  expect nested_syllables().scan_poem(["a"], 1_000_000, "d", ["g"]) fails :unknown_variable("d")
}
