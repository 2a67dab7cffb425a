// A long line has a vast number of readings in a meter that repeats. If it doesn't fit, it has to
// be refused without trying each of them.

import random { Rng }

import bahr {
  Expr, Miss, PartialReading, Poem, Program, Reach, Rulebook, Scansion, Syllable, at_end, at_most,
  call, either, equal, first, get, not_ahead, number, once, one_of, optional, plus, repeat,
  sequence, set, syllable, text,
}
import ../demo/urdu
import ../support/picking { pick }
import ./helpers { lines_of }

const million = 1_000_000

const line_a = "dil-e nādāñ tujhe huā kyā hai āḳhir is dard kī davā kyā hai"
  + " ham haiñ mushtāq aur vo be-zār yā ilāhī ye mājrā kyā hai"

const line_b = line_a + " jab ki tujh bin nahīñ koī maujūd"
const line_c = line_b + " phir ye hangāma ai ḳhudā kyā hai"

// `demo` stands for the demo's sixteen.
type Meter = demo | free | lenient | matra | capped

fn weigh(rule: Str, morae: Int) -> Expr {
  sequence([call(rule), set("m", plus(get("m"), number(morae)))])
}

fn optional_stop() -> Expr { optional(sequence([one_of(".;"), call("gap")])) }

fn urdu_program(meters: [Meter]) -> Program {
  var book = urdu.reading_rules()
  book.variable("m", 0)
  any = either([call("long"), call("short")])
  weighed = either([weigh("long", 2), weigh("short", 1)])
  free = sequence([call("gap"), repeat(any)])
  loose = sequence([call("gap"), repeat(sequence([any, optional_stop()]))])
  capped = sequence([call("gap"), repeat(sequence([weighed, at_most(get("m"), number(64))]))])
  for meter in meters {
    match meter {
      :demo => for (name, pattern) in urdu.meters { book.meter(name, urdu.meter(pattern)) }
      :free => book.meter("free", free)
      :lenient => book.meter("lenient", either([free, loose]))
      :matra => book.meter("matra", sequence([repeat(weighed), equal(get("m"), number(32))]))
      :capped => book.meter("capped", capped)
    }
  }

  book.compile()
}

fn no_fit(position: Size, meter: Text) -> Scansion { :no_fit(Reach { position, meters: [meter] }) }

// The line's miss as a poem by itself, in words, and the size of its partial reading.
fn miss_of(program: Program, line: Str) -> (Text, Size) {
  poem = program.scan_poem([line], 10 * million)
  Poem { tally: [], lines: [:missed(miss)] } = poem else panic("nothing should fit")
  (lines_of(poem)[0], miss.partial?.syllables.size else 0)
}

test "a miss's partial reading may come from an alternative that follows a vast one" {
  set_time_limit(120s)
  program = urdu_program([:demo, :lenient])
  (miss, size) = miss_of(program, line_b + "; dil (sic)")
  expect miss.starts_with("miss at 179 in [lenient], partial lenient 0-4:2 4-6:2 6-9:2 ")
  expect miss.ends_with(" 169-172:2 172-173:1 173-179:2") and size == 52

  (longer, longer_size) = miss_of(program, line_c + "; dil (sic)")
  expect longer.starts_with("miss at 217 in [lenient], partial lenient ")
  expect longer.ends_with(" 211-217:2") and longer_size == 62
}

test "a meter that caps its morae gets farthest by one of its last readings" {
  set_time_limit(120s)
  program = urdu_program([:demo, :capped])
  (miss, size) = miss_of(program, line_b)
  expect miss.starts_with("miss at 169 in [capped], partial capped 0-4:2 4-6:1 6-9:2 ")
  expect miss.ends_with(" 161-163:2 163-166:1 166-169:2") and size == 49
  expect miss_of(program, line_c) == (miss, size)
}

test "free verse refuses a line when it's the only meter" {
  set_time_limit(120s)
  program = urdu_program([:free])
  couplet = "dil-e nādāñ tujhe huā kyā hai sitāroñ se āge jahāñ aur bhī haiñ"
  expect program.scan("{couplet}.", million) == no_fit(75, "free")
  expect program.scan("{line_a}.", million) == no_fit(136, "free")
  expect program.scan("{line_b}.", million) == no_fit(173, "free")
  expect program.scan("{line_c}.", million) == no_fit(211, "free")

  (miss, size) = miss_of(program, "{line_c}.")
  expect miss.starts_with("miss at 211 in [free], partial free ")
  expect miss.ends_with(" 208-211:2") and size == 61
}

test "a meter that counts morae refuses a long line" {
  set_time_limit(120s)
  program = urdu_program(each<List<Meter>>([:matra, :demo], [:matra]))
  expect program.scan(line_b, 10 * million) == no_fit(173, "matra")
  expect program.scan(line_c, 10 * million) == no_fit(211, "matra")

  (miss, size) = miss_of(program, line_b)
  expect miss.starts_with("miss at 173 in [matra], partial matra ")
  expect miss.ends_with(" 169-172:2 172-173:1") and size == 51
}

test "several meters that count morae refuse a line whose every syllable has two weights" {
  set_time_limit(120s)
  var book = urdu.reading_rules()
  book.variable("m", 0)
  (count, line) = each((4, "e ".repeat(100)), (8, "e ".repeat(100)), (12, "kā ".repeat(66)))
  meters = List.filled_by(count, index => "{20 + index} morae")
  for index, name in meters {
    weighed = either([weigh("long", 2), weigh("short", 1)])
    book.meter(name, sequence([repeat(weighed), equal(get("m"), number(20 + index))]))
  }

  program = book.compile(0)
  expect program.scan(line, 10 * million) == :no_fit(Reach { position: line.size, meters })
  expect miss_of(program, line).1 == line.count(" ")
}

test "a lookahead that repeats syllables doesn't try each reading either" {
  var book = urdu.reading_rules()
  whole = sequence([repeat(either([call("long"), call("short")])), at_end()])
  book.meter("checked", sequence([bahr.ahead(whole), whole]))
  expect book.compile(0).scan("{line_c}.", million) == no_fit(0, "checked")
}

test "a line's only fit is found after an alternative whose many readings all fail" {
  (one, two) = (syllable(1, text("a")), syllable(2, text("a")))
  var book = Rulebook()
  book.variable("n", 0)
  book.meter("meter", either([
    sequence([repeat(either([one, two])), text("x")]),
    repeat(sequence([one, set("n", plus(get("n"), number(1)))])),
  ]))
  expect book.compile(each<Int?>(none, 0)).scan("a".repeat(60), 100_000) is :fits([fit])
    and fit.syllables.map(piece => piece.label) == List.filled(60, 1)
    and fit.variables["n"] == 60
}

// Whatever comes next, each of these is one syllable, with its greatest and least weights.
const spellings: List<(Text, Int, Int)> = [
  ("kā ", 2, 1),
  ("se-", 2, 1),
  ("rī", 2, 2),
  ("dil ", 2, 2),
  ("tu", 1, 1),
]

type Count = uncounted | tested | capped

// One pass of a meter. However it's written, it reads a long syllable before a short one.
fn random_pass(edit rng: Rng, rule: Str, morae: Int, count: Count, cap: Int) -> Expr {
  read = if count is :uncounted { call(rule) } else { weigh(rule, morae) }
  sequence([
    pick(edit rng, [read, read, once(read), first(2, read)]),
    if count is :capped { at_most(get("m"), number(cap)) } else { sequence([]) },
    pick(edit rng, [sequence([]), optional_stop(), not_ahead(either([text("x"), text("y")]))]),
  ])
}

// Repeats one pass or the other, in any of the ways that editors might.
fn random_repetition(
  edit rng: Rng,
  edit book: Rulebook,
  name: Str,
  long: Expr,
  short: Expr,
) -> Expr {
  any = either([long, short])
  book.rule(name, match rng.below(6) {
    0 => return repeat(any)
    1 => return either([sequence([repeat(any), text("x")]), repeat(any)])
    2 => repeat(any)
    3 => once(sequence([repeat(any), at_end()]))
    4 => optional(sequence([any, call(name)]))
    else => optional(either([sequence([long, call(name)]), sequence([short, call(name)])]))
  })

  call(name)
}

// The syllables of a line of 150 to 200 characters. Many of them have two weights, and at times
// all.
fn random_spellings(edit rng: Rng) -> List<(Text, Int, Int)> {
  var chosen = List<(Text, Int, Int)>(), room = 150 + rng.below(47)
  kinds = spellings[..2 + rng.below(spellings.size - 1)]
  while room > 0 {
    next = pick(edit rng, kinds)
    room -= next.0.char_count()
    chosen.push(next)
  }

  chosen
}

test "however a meter repeats, a line of 200 characters is refused within ten million steps" (
  seed: u32,
) {
  set_time_limit(120s)
  var rng = random.new(seed)
  chosen = random_spellings(edit rng)
  verse = chosen.map(((spelling, _, _)) => spelling).join("")
  count = pick(edit rng, Count.all)

  // Under this cap, only the very last of the readings gets to the last syllable.
  cap = chosen[..chosen.size - 1].sum(((_, _, least)) => least)
  var syllables = List<Syllable>()
  for index, (spelling, greatest, least) in chosen {
    start = syllables.last()?.end else 0
    label = if count is :capped and index < chosen.size - 1 { least } else { greatest }
    syllables.push(Syllable { start, end: start + spelling.size, label })
  }

  var book = urdu.reading_rules()
  book.variable("m", 0)
  for (name, pattern) in urdu.meters[..pick(edit rng, [0, 1, 16])] {
    book.meter(name, urdu.meter(pattern))
  }

  // Each meter that counts adds to the steps, and more so the more syllables have two weights.
  is_extreme = 2 * chosen.count(((_, greatest, least)) => greatest > least) > chosen.size
  most_meters = if is_extreme and count is not :uncounted { 3 } else { 8 }
  meters = List.filled_by(pick(edit rng, [1, 1, 2, most_meters]), index => "repeating {index}")
  for name in meters {
    long = random_pass(edit rng, "long", 2, count, cap)
    short = random_pass(edit rng, "short", 1, count, cap)
    total = if count is :tested { equal(get("m"), number(32)) } else { sequence([]) }
    passes = random_repetition(edit rng, edit book, name, long, short)
    book.meter(name, sequence([passes, total]))
  }

  program = book.compile(pick(edit rng, [0, 2 * million]))
  position = verse.size
  expect program.scan("{verse}(", 10 * million) == :no_fit(Reach { position, meters })

  partial = PartialReading { meter: meters[0], syllables }
  expect program.scan_poem(["{verse}("], 10 * million).lines
    == [:missed(Miss { family: none, position, meters, partial })]
}
