// Scans each argument as a line of verse, or some lines of Ghalib's if there are none.

import bahr { Fit, Program }
import ./urdu

const max_steps = 1_000_000

const samples: List<Text> = [
  "dil-e nādāñ tujhe huā kyā hai",
  "āḳhir is dard kī davā kyā hai",
  "hazāroñ ḳhvāhisheñ aisī ki har ḳhvāhish pe dam nikle",
  "naqsh faryādī hai kis kī shoḳhi-e tahrīr kā",
  "ye na thī hamārī qismat ki visāl-e yār hotā",
  "dil-e nādāñ tujhe ye kyā sūjhī hai",
]

fn print_fit(fit: Fit, line: Str) {
  spellings =
    fit.syllables.map(syllable => line[syllable.start..syllable.end].trim_chars(ascii_set(" -")))
  weights = fit.syllables.map(syllable => if syllable.label == urdu.long { "=" } else { "-" })
  Console.print("  {fit.meter}: {spellings.join("·")}  {weights.join("")}")
}

fn print_scansion(program: Program, line: Str) {
  Console.print(line)
  match program.scan(line, max_steps) {
    :fits(fits) => for fit in fits { print_fit(fit, line) }
    :no_fit(reach) => {
      Console.print("  no complete reading under these rules")
      Console.print("  read as far as \"{line[..reach.position]}\", in: {reach.meters.join("; ")}")
    }
  }
}

fn main() {
  program = urdu.program()
  arguments = Env.args().map(argument => argument.utf8_lossy())
  for line in if arguments.is_empty() { samples } else { arguments } {
    print_scansion(program, line)
  }
}
