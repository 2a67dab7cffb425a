// Times the machine on many meters per line, and on suspending and resuming alone.

import extra/timing

import bahr { Program, Rulebook, either, number, sequence }
import ../demo/urdu

const no_limit = Int.max_value()

const lines: List<Text> = [
  "dil-e nādāñ tujhe huā kyā hai",
  "āḳhir is dard kī davā kyā hai",
  "hazāroñ ḳhvāhisheñ aisī ki har ḳhvāhish pe dam nikle",
  "naqsh faryādī hai kis kī shoḳhi-e tahrīr kā",
  "ye na thī hamārī qismat ki visāl-e yār hotā",
  "sitāroñ se āge jahāñ aur bhī haiñ",
  "har ek bāt pe kahte ho tum ki tū kyā hai",
  "dil-e nādāñ tujhe ye kyā sūjhī hai",
]

// Joins the first half of each of the demo's meters to the second half of each.
fn crossed_meters() -> Program {
  var book = urdu.reading_rules()
  for (front_name, front) in urdu.meters {
    for (back_name, back) in urdu.meters {
      pattern = front[..front.size / 2] + back[back.size / 2..]
      book.meter("{front_name} with {back_name}", urdu.meter(pattern))
    }
  }

  book.compile()
}

// Makes a million choices, and resumes each of them.
fn bare_choices() -> Program {
  var book = Rulebook()
  flips = sequence(List.filled(20, either([number(0), number(1)])))

  // A long range isn't compiled into tables, so this leaves the choices to the machine.
  opening = bahr.once(bahr.range(number(0), number(100)))
  book.meter("flips", bahr.equal(number(2), sequence([opening, flips])))
  book.compile()
}

fn count_fits(program: Program, line: Str) -> Int {
  if program.scan(line, no_limit) is :fits(fits) { fits.size } else { 0 }
}

fn main() {
  few = urdu.program()
  many = crossed_meters()
  choices = bare_choices()
  verses = timing.inputs(lines)
  report = timing.run((edit bench) => {
    bench.time("a line, 16 meters", verses, line => count_fits(few, line))
    bench.time("a line, 256 meters", verses, line => count_fits(many, line))
    bench.time(
      "a million resumptions",
      timing.inputs<Text>([""]),
      line => count_fits(choices, line),
    )
  })

  Console.print(report.text())
}
