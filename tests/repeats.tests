// A meter that repeats syllables or feet should cost about what its written-out form does.

import bahr {
  Expr, Program, Rulebook, call, either, get, number, optional, plus, repeat, sequence, set,
  syllable, text,
}
import ../demo/urdu
import ./helpers { cost, fits_of, plenty, spelled }

// What's repeated.
type Pass =
  | syllable
  | counted
  | after_gap
  | foot
  | named_feet
  | many_feet
  | or_nothing
  | or_empty_rule
  | word

// Where the repetition is.
type Home = meter | rule | inner_rule | recursion | inner_recursion

// Each has more syllables than the tables follow passes.
const lines: List<Text> = [
  "dil-e nādāñ tujhe huā kyā hai",
  "hazāroñ ḳhvāhisheñ aisī ki har ḳhvāhish pe dam nikle",
  "sitāroñ se āge jahāñ aur bhī haiñ sitāroñ se āge",
  "sitāroñ se āge jahāñ aur bhī haiñ sitāroñ se xyz",
]

fn written_out(pass: Expr, most: Size) -> Expr {
  if most == 0 { sequence([]) } else { optional(sequence([pass, written_out(pass, most - 1)])) }
}

// Returns a pass, and another with the same readings that has no `repeat` and always reads.
fn forms(pass: Pass) -> (Expr, Expr) {
  any = either([call("long"), call("short")])
  plain = match pass {
    :syllable | :or_nothing | :or_empty_rule => any
    :counted => sequence([any, set("count", plus(get("count"), number(1)))])
    :after_gap => sequence([call("gap"), any])
    :foot => sequence([any, any])
    :named_feet => either([call("-=="), call("-="), call("==")])
    :many_feet => either([any] + List.filled(45, sequence([text("z"), call("-==")])))
    :word => sequence([written_out(call("short"), 8), call("long")])
  }

  match pass {
    :or_nothing => (optional(plain), plain)
    :or_empty_rule => (call("any or none"), plain)
    :word => (sequence([repeat(call("short")), call("long")]), plain)
    else => (plain, plain)
  }
}

// A recursion is given the plain pass, since one that read nothing would never end.
fn repeated(edit book: Rulebook, pass: Expr, plain: Expr, home: Home) -> Expr {
  match home {
    :meter => return repeat(pass)
    :rule => book.rule("passes", repeat(pass))
    :inner_rule => {
      book.rule("passes", sequence([call("gap"), call("inner")]))
      book.rule("inner", repeat(pass))
    }
    :recursion => book.rule("passes", optional(sequence([plain, call("passes")])))
    :inner_recursion => {
      book.rule("passes", optional(call("inner")))
      book.rule("inner", sequence([plain, optional(call("inner"))]))
    }
  }

  call("passes")
}

// The demo's rules, and this many of its meters.
fn demo_book(meter_count: Size) -> Rulebook {
  var book = urdu.reading_rules()
  book.variable("count", 0)
  book.rule("any or none", either([call("long"), call("short"), text("")]))
  book.rule("-==", sequence([call("short"), call("long"), call("long")]))
  book.rule("-=", sequence([call("short"), call("long")]))
  book.rule("==", sequence([call("long"), call("long")]))
  for (name, pattern) in urdu.meters[..meter_count] { book.meter(name, urdu.meter(pattern)) }
  book
}

test "whatever a meter repeats, and wherever, it needs about as many steps as if written out" {
  set_time_limit(120s)
  (pass, plain) = forms(each(Pass.all))
  start = demo_book(each(0, 16))
  var plain_book = copy start
  plain_book.meter("free", written_out(plain, 20))
  expected = plain_book.compile()
  costs = lines.map(line => cost(expected, line))

  for home in Home.all {
    var book = copy start
    meter = repeated(edit book, pass, plain, home)
    book.meter("free", meter)
    program = book.compile()
    for index, line in lines {
      expect program.scan(line, 3 * costs[index]) == expected.scan(line, plenty)
    }
  }
}

test "a repeat's readings come in order, and a pass that reads nothing adds none" {
  var book = Rulebook()
  book.rule("l", syllable(2, text("aa")))
  book.rule("s", syllable(1, text("a")))
  book.meter("free", repeat(either([call("l"), call("s"), sequence([])])))
  program = book.compile()
  expect fits_of(program, "aaa").map(spelled) == ["0-2:2 2-3:1", "0-1:1 1-3:2", "0-1:1 1-2:1 2-3:1"]
  expect program.scan("aab", plenty) is :no_fit(reach) and reach.position == 2
}
