// Scans each argument as a line of verse, or some lines of Ghalib's if there are none. After
// `--poem`, the lines are scanned together as one poem, and the sample is some of Faiz's.

import bahr { Miss, Program, Syllable }
import ./urdu

const max_steps = 1_000_000

const samples: List<Text> = [
  "dil-e nādāñ tujhe huā kyā hai",
  "āḳhir is dard kī davā kyā hai",
  "hazāroñ ḳhvāhisheñ aisī ki har ḳhvāhish pe dam nikle",
  "naqsh faryādī hai kis kī shoḳhi-e tahrīr kā",
  "ye na thī hamārī qismat ki visāl-e yār hotā",
  "dil-e nādāñ tujhe ye kyā sūjhī hai",
]

// The last line has lost a word.
const sample_poem: List<Text> = [
  "guloñ meñ rang bhare bād-e nau-bahār chale",
  "jo ham pe guzrī so guzrī magar shab-e hijrāñ",
  "hamāre ashk āqibat sañvār chale",
]

fn print_reading(title: Str, syllables: [Syllable], line: Str) {
  spellings =
    syllables.map(syllable => line[syllable.start..syllable.end].trim_chars(ascii_set(" -")))
  weights = syllables.map(syllable => if syllable.label == urdu.long { "=" } else { "-" })
  Console.print("  {title}: {spellings.join("·")}  {weights.join("")}")
}

fn print_farthest(position: Size, meters: [Text], line: Str) {
  Console.print("  read as far as \"{line[..position]}\", in: {meters.join("; ")}")
}

fn print_scansion(program: Program, line: Str) {
  Console.print(line)
  match program.scan(line, max_steps) {
    :fits(fits) => for fit in fits { print_reading(fit.meter, fit.syllables, line) }
    :no_fit(reach) => {
      Console.print("  no complete reading under these rules")
      print_farthest(reach.position, reach.meters, line)
    }
  }
}

fn print_miss(miss: Miss, line: Str) {
  Console.print("  {miss}")
  print_farthest(miss.position, miss.meters, line)
  if miss.partial is some(partial) {
    print_reading("{partial.meter}, in part", partial.syllables, line)
  }
}

fn print_poem(program: Program, lines: [Text]) {
  poem = program.scan_poem(lines, max_steps * lines.size, cost: "shortened vowels")
  for entry in poem.tally {
    Console.print(
      "{entry.family}: {entry.lines} of {lines.size.with_noun("line", "lines")}, at a cost of {entry.total}"
    )
  }

  if poem.tally.is_empty() { Console.print("no family fits any line under these rules") }
  for index, line in lines {
    Console.print(line)
    match poem.lines[index] {
      :fitted(fit, count) =>
        print_reading("{fit.meter} ({count.with_noun("fit", "fits")})", fit.syllables, line)
      :missed(miss) => print_miss(miss, line)
    }
  }
}

fn main() {
  program = urdu.program()
  arguments = Env.args().map(argument => argument.utf8_lossy())
  if arguments.first() == "--poem" {
    return print_poem(program, if arguments.size == 1 { sample_poem } else { arguments[1..] })
  }

  for line in if arguments.is_empty() { samples } else { arguments } {
    print_scansion(program, line)
  }
}
