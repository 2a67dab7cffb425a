// Runs the rules that the model can't: endless recursion, vast ranges and counts, and any numbers
// and text at all. None may crash, and a plan mustn't change any answer that's found.

import bahr { Fit, Program, Reach, Rulebook, Search }
import ./model { Term }
import ./terms { build }

data Draft { terms: List<Term>, initial: Int } where 1 <= terms.size <= 6

// Each term makes two meters. Whatever rule one calls is defined as another of them, so they often
// call each other in circles.
fn program_of_draft(draft: Draft) -> Program {
  var book = Rulebook(), defined = 0
  bodies = draft.terms.map(build)
  rest = bahr.optional(bahr.syllable(0, bahr.repeat(bahr.any_char())))
  for index, body in bodies {
    book.meter("{index}", bahr.sequence([body, rest]))
    book.meter("{index} later", bahr.sequence([
      bahr.syllable(1, bahr.any_char()),
      body,
      body,
      rest,
    ]))
  }

  loop {
    return book.compile() catch error {
      match error {
        :unknown_rule(name) => book.rule(name, bodies[defined % bodies.size])
        :unknown_variable(name) => book.variable(name, draft.initial)
        else => fail error
      }

      defined += 1
      continue
    }
  }
}

type Ending = finished(Reach) | overflow(Text) | unfinished

fn says_nothing_fits(search: Search) -> Bool { "{search.reach()}".contains("no complete reading") }

// However a search stands, it only says that nothing fits once it has finished with no fit. And
// whatever steps it's given after an overflow, it fails the same way.
fn course(program: Program, line: Str, first_steps: Int) -> (List<Fit>, Ending) {
  var search = program.search(line), fits = List<Fit>(), steps = first_steps
  for _ in 0..30 {
    expect not says_nothing_fits(search)
    found = search.next(replace(edit steps, 300)) catch error {
      :overflow(meter) = error else continue
      expect not says_nothing_fits(search)
      for later_steps in [first_steps, -first_steps, 1, Int.max_value()] {
        expect search.next(later_steps) fails :overflow(later_meter) and later_meter == meter
      }

      return (fits, :overflow(meter))
    }

    fit = found else {
      expect says_nothing_fits(search) == fits.is_empty()
      return (fits, :finished(search.reach()))
    }

    fits.push(fit)
  }

  (fits, :unfinished)
}

fn check(program: Program, line: Str, first_steps: Int) {
  (plain, plain_ending) = course(program, line, 0)
  (fits, ending) = course(program, line, first_steps)
  if ending is not :unfinished { expect plain.size <= fits.size }
  if plain_ending is not :unfinished { expect fits.size <= plain.size }
  expect fits.first_items(plain.size) == plain.first_items(fits.size)
  expect ending == plain_ending or ending is :unfinished or plain_ending is :unfinished

  // A site slices the line at these positions, which would panic inside a letter.
  if ending is :finished(reach) { expect line.slice(0, reach.position) is not none }
  for fit in fits {
    expect fit.syllables.map(syllable => line[syllable.start..syllable.end]).join("") == line
  }
}

// If a poem is scanned at all, a line is missed just where it stops by itself, and its partial
// reading is a start of the line that's no longer than that.
fn check_poem(program: Program, line: Str, max_steps: Int) {
  poem = program.scan_poem([line], max_steps) catch :stopped(0, _) { return }
  scansion = program.scan(line, max_steps)
  :missed(miss) = poem.lines[0] else {
    expect scansion is :fits(_)
    return
  }

  expect scansion == :no_fit(Reach { position: miss.position, meters: miss.meters })
  partial = miss.partial else return
  read = partial.syllables.map(syllable => line[syllable.start..syllable.end]).join("")
  expect line[..miss.position].starts_with(read)
}

test "careless rules don't crash, however few steps the plan has" (
  draft: Draft,
  line: Text,
  few_steps: u8,
) {
  set_time_limit(120s)
  program = program_of_draft(draft)
  for steps in [Int(few_steps), 5000] {
    for tried in [line[..], "", "aāḳ𝔞"] {
      check(program, tried, steps)
      check_poem(program, tried, steps)
    }
  }
}

test "a rule that calls itself from inside any kind of expression doesn't crash" {
  set_time_limit(120s)
  again = Term.call("again")
  body = each<Term>(
    again,
    :optional(again),
    :repeat(again),
    :sequence([:any_char, again]),
    :either([:position, again]),
    :either([again, again]),
    :syllable(0, again),
    :once(again),
    :first(2, :either([:any_char, again])),
    :if_else(again, again, again),
    :ahead(again),
    :not_ahead(again),
    :set("v", again),
    :sequence([:set("v", :binary(:plus, :get("v"), :number(1))), again]),
    :binary(:times, :number(2), :either([:get("v"), again])),
    :binary(:range, :get("v"), :either([:number(Int.max_value()), again])),
    :sequence([:binary(:less, :position, :number(3)), again]),
  )

  program =
    program_of_draft(Draft { terms: [body], initial: each(1, Int.min_value(), Int.max_value()) })
  for line in ["", "aāḳ𝔞"] {
    check(program, line, 5000)
    check_poem(program, line, 5000)
  }
}
