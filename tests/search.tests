import bahr { Expr, Fit, Reach, Rulebook, SearchError, either, sequence, syllable, text }
import ./helpers { farthest, fits_of, plenty, program_of }

test "when nothing fits, the farthest point is reported, with the meters that reached it" {
  var book = Rulebook()
  book.meter("early", syllable(0, text("d")))
  book.meter("late", syllable(0, either([sequence([text("dil"), text("x")]), text("di")])))
  book.meter("never", syllable(0, text("x")))
  book.meter("also late", syllable(0, text("dil")))

  :no_fit(reach) = book.compile().scan("dil-e", plenty) else panic("nothing should fit")
  expect reach == Reach { position: 3, meters: ["late", "also late"] }
  expect "{reach}" == "these rules found no complete reading; the farthest they reached was byte 3"
}

test "a text that matches only in part isn't progress" {
  // The two vowels share their first byte.
  expect farthest(sequence([text("k"), text("yā")]), "kyī") == 1
}

test "with no meters, nothing is reached" {
  expect Rulebook().compile().scan("dil", 0) == :no_fit(Reach { position: 0, meters: [] })
}

// Has as many readings of a run of a's as there are ways to make it from `count` ones and twos.
fn ambiguous(count: Size) -> Expr {
  sequence(List.filled(count, syllable(0, either([text("a"), text("aa")]))))
}

test "running out of steps is a failure, and not a line that doesn't fit" {
  program = program_of(ambiguous(60))
  expect program.scan("a".repeat(90) + "b", 10_000) fails :out_of_steps("meter")
  expect program.scan("", each(0, -1, Int.min_value())) fails :out_of_steps("meter")
}

test "the reach of a search that was cut short, or that had a fit, doesn't say that nothing fits" {
  program = program_of(ambiguous(2))
  var search = program.search("aaaa")
  expect search.next(1) fails :out_of_steps("meter")
  expect not "{search.reach()}".contains("no complete reading")

  expect search.next(plenty) is not none and search.next(plenty) is none
  expect "{search.reach()}" == "the meters that were tried in full reached byte 4"
}

test "the first fit doesn't wait for the others" {
  program = program_of(ambiguous(60))
  line = "a".repeat(61)
  var search = program.search(line)
  expect search.next(1000) is not none
}

test "a search that runs out of steps can carry on, and loses nothing" {
  program = program_of(ambiguous(4))
  steps = each(1..=8)
  var search = program.search("aaaaaa"), fits = List<Fit>()
  loop {
    found = search.next(steps) catch :out_of_steps(_) { continue }
    fits.push(found else break)
  }

  expect fits.size == 6 and fits == fits_of(program, "aaaaaa")
  expect search.next(steps) is none
}

// Counts up to this number, in three steps for each, and then fails.
fn idle(count: Int) -> Expr {
  bahr.equal(bahr.number(0), bahr.range(bahr.number(1), bahr.number(count)))
}

test "the steps that a survey takes are gone when the meters are run" {
  var book = Rulebook()
  book.rule("room to plan", sequence(List.filled(1000, text("a"))))
  book.rule("slow", either([idle(1000), syllable(0, text("a"))]))
  for name in ["x", "y", "z"] { book.meter(name, bahr.call("slow")) }
  program = book.compile()

  // The rule takes 3,000 steps. It's run by the survey, and then by each meter.
  expect program.scan("a", 11_900) fails :out_of_steps("z")
  expect program.scan("a", 12_500) is :fits([_, _, _])
}

test "the steps of a plan that's given up are gone too" {
  var book = Rulebook()
  book.rule("room to plan", sequence(List.filled(1000, text("a"))))
  book.meter("slow", either([idle(1000), syllable(0, text("a"))]))
  book.meter("endless", idle(Int.max_value()))
  program = book.compile()

  var hurried = program.search("a"), patient = program.search("a")
  expect hurried.next(5900) fails :out_of_steps("slow")
  expect patient.next(6200)?.meter == "slow"
}

test "a survey that can't pay for copying the variables leaves the steps to the meters" {
  var book = Rulebook()
  names = List.filled_by(600, index => "{index}")
  for name in names { book.variable(name, 0) }
  book.meter("plain", syllable(0, text("a")))
  book.meter("tests", sequence(names.map(name => bahr.equal(bahr.get(name), bahr.number(1)))))
  program = book.compile(0)
  var search = program.search("a")
  expect search.next(each(100, 600, 1210))?.meter == "plain"
}

test "the steps that a chart takes are gone when the meter is run" {
  // Each syllable takes a step to chart, one to recall and one to return.
  program = program_of(sequence(List.filled(1000, syllable(0, text("a")))))
  expect program.scan("a".repeat(1000), 2900) fails :out_of_steps("meter")
  expect program.scan("a".repeat(1000), 3200) is :fits([_])
}

test "searches of one program don't disturb each other" {
  program = program_of(ambiguous(3))
  var one = program.search("aaaa"), other = program.search("aaaaa")
  for index in 0..3 {
    expect one.next(plenty) == fits_of(program, "aaaa")[index]
    expect other.next(plenty) == fits_of(program, "aaaaa")[index]
  }
}

test "meters that begin like one that failed take no steps, but are still reported" {
  var book = Rulebook()
  for index in 0..1000 {
    book.meter("{index}", syllable(0, sequence([text("dil"), text("-e"), text("{index}")])))
  }

  :no_fit(reach) = book.compile().scan("dil kā", 10) else panic("nothing should fit")
  expect reach.position == 3 and reach.meters.size == 1000
}

test "a meter isn't skipped for beginning like one that failed later, or that fitted" {
  var book = Rulebook()
  book.meter("longer", sequence([syllable(0, text("a")), text("b")]))
  book.meter("exact", syllable(0, text("a")))
  book.meter("the same", syllable(0, text("a")))
  expect fits_of(book.compile(), "a").map(fit => fit.meter) == ["exact", "the same"]
}

test "a search that stopped says why, and in which meter" {
  expect "{SearchError.out_of_steps("hazaj")}"
    == `the search used up max_steps while it was trying "hazaj"`
  expect "{SearchError.overflow("hazaj")}"
    == `a number grew too large while the search was trying "hazaj"`
}

test "fits are paid for by their size, so that a few steps can't fill memory" {
  // Each further fit takes the machine a few instructions, but has a thousand syllables.
  variants = bahr.range(bahr.number(1), bahr.number(100))
  program = program_of(sequence([bahr.repeat(syllable(0, text("a"))), variants]))
  expect program.scan("a".repeat(1000), 50_000) fails :out_of_steps("meter")
  expect program.scan("a".repeat(1000), 1_000_000) is :fits(fits) and fits.size == 100
}

test "a fit pays for its copies of long names too" {
  long = "n".repeat(6400)
  (meter, variable) = if each(true, false) { (long[..], "v") } else { ("m", long[..]) }
  var book = Rulebook()
  book.variable(variable, 0)
  book.meter(meter, bahr.range(bahr.number(1), bahr.number(100)))
  program = book.compile()
  expect program.scan("", 9000) fails :out_of_steps(_)
  expect program.scan("", 11_000) is :fits(fits) and fits.size == 100
}

test "comparing a long text is paid for by its size, unless the line is too short to hold it" {
  literal = "a".repeat(6400) + "b"
  tries = bahr.range(bahr.number(1), bahr.number(100))
  skip = bahr.once(bahr.optional(text("a".repeat(6401))))
  program = program_of(sequence([skip, tries, each(text(literal), bahr.after(literal))]))
  line = "a".repeat(20_000)
  expect program.scan(line, 9000) fails :out_of_steps("meter")
  expect program.scan(line, 11_000) is :no_fit(_)
  expect program.scan("aaa", 1000) is :no_fit(_)
}
