// A long line has a vast number of readings in a meter that repeats. If it doesn't fit, it has to
// be refused without trying each of them.

import bahr {
  Expr, Poem, Program, Reach, Scansion, at_most, call, either, equal, get, number, one_of, optional,
  plus, repeat, sequence, set,
}
import ../demo/urdu
import ./helpers { lines_of }

const million = 1_000_000

const line_a = "dil-e nādāñ tujhe huā kyā hai āḳhir is dard kī davā kyā hai"
  + " ham haiñ mushtāq aur vo be-zār yā ilāhī ye mājrā kyā hai"

const line_b = line_a + " jab ki tujh bin nahīñ koī maujūd"
const line_c = line_b + " phir ye hangāma ai ḳhudā kyā hai"

// `demo` stands for the demo's sixteen.
type Meter = demo | free | lenient | matra | capped

fn weigh(rule: Str, morae: Int) -> Expr {
  sequence([call(rule), set("m", plus(get("m"), number(morae)))])
}

fn optional_stop() -> Expr { optional(sequence([one_of(".;"), call("gap")])) }

fn program_of(meters: [Meter]) -> Program {
  var book = urdu.reading_rules()
  book.variable("m", 0)
  any = either([call("long"), call("short")])
  weighed = either([weigh("long", 2), weigh("short", 1)])
  free = sequence([call("gap"), repeat(any)])
  loose = sequence([call("gap"), repeat(sequence([any, optional_stop()]))])
  capped = sequence([call("gap"), repeat(sequence([weighed, at_most(get("m"), number(64))]))])
  for meter in meters {
    match meter {
      :demo => for (name, pattern) in urdu.meters { book.meter(name, urdu.meter(pattern)) }
      :free => book.meter("free", free)
      :lenient => book.meter("lenient", either([free, loose]))
      :matra => book.meter("matra", sequence([repeat(weighed), equal(get("m"), number(32))]))
      :capped => book.meter("capped", capped)
    }
  }

  book.compile()
}

fn no_fit(position: Size, meter: Text) -> Scansion { :no_fit(Reach { position, meters: [meter] }) }

// The line's miss as a poem by itself, in words, and the size of its partial reading.
fn miss_of(program: Program, line: Str) -> (Text, Size) {
  poem = program.scan_poem([line], 10 * million)
  Poem { tally: [], lines: [:missed(miss)] } = poem else panic("nothing should fit")
  (lines_of(poem)[0], miss.partial?.syllables.size else 0)
}

test "a miss's partial reading may come from an alternative that follows a vast one" {
  set_time_limit(120s)
  program = program_of([:demo, :lenient])
  (miss, size) = miss_of(program, line_b + "; dil (sic)")
  expect miss.starts_with("miss at 179 in [lenient], partial lenient 0-4:2 4-6:2 6-9:2 ")
  expect miss.ends_with(" 169-172:2 172-173:1 173-179:2") and size == 52

  (longer, longer_size) = miss_of(program, line_c + "; dil (sic)")
  expect longer.starts_with("miss at 217 in [lenient], partial lenient ")
  expect longer.ends_with(" 211-217:2") and longer_size == 62
}

test "a meter that caps its morae gets farthest by one of its last readings" {
  set_time_limit(120s)
  program = program_of([:demo, :capped])
  (miss, size) = miss_of(program, line_b)
  expect miss.starts_with("miss at 169 in [capped], partial capped 0-4:2 4-6:1 6-9:2 ")
  expect miss.ends_with(" 161-163:2 163-166:1 166-169:2") and size == 49
  expect miss_of(program, line_c) == (miss, size)
}

test "free verse refuses a line when it's the only meter" {
  set_time_limit(120s)
  program = program_of([:free])
  couplet = "dil-e nādāñ tujhe huā kyā hai sitāroñ se āge jahāñ aur bhī haiñ"
  expect program.scan("{couplet}.", million) == no_fit(75, "free")
  expect program.scan("{line_a}.", million) == no_fit(136, "free")
  expect program.scan("{line_b}.", million) == no_fit(173, "free")
  expect program.scan("{line_c}.", million) == no_fit(211, "free")

  (miss, size) = miss_of(program, "{line_c}.")
  expect miss.starts_with("miss at 211 in [free], partial free ")
  expect miss.ends_with(" 208-211:2") and size == 61
}

test "a meter that counts morae refuses a long line" {
  set_time_limit(120s)
  program = program_of(each<List<Meter>>([:matra, :demo], [:matra]))
  expect program.scan(line_b, 10 * million) == no_fit(173, "matra")
  expect program.scan(line_c, 10 * million) == no_fit(211, "matra")

  (miss, size) = miss_of(program, line_b)
  expect miss.starts_with("miss at 173 in [matra], partial matra ")
  expect miss.ends_with(" 169-172:2 172-173:1") and size == 51
}
