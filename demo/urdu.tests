import bahr { Fit }

fn fits(line: Str) -> List<Fit> {
  :fits(found) = program().scan(line, 100_000) else return []
  found
}

// Each fit's meter, and its syllables with their spaces left in.
fn readings(line: Str) -> List<Text> {
  fits(line).map(fit => {
    spellings = fit.syllables.map(piece => line[piece.start..piece.end])
    "{fit.meter}: {spellings.join(".")}"
  })
}

test "a line with two readings has the long opening first, as the meter asks" {
  expect readings("dil-e nādāñ tujhe huā kyā hai") == [
    "khafif: dil-.e .nā.dāñ .tu.jhe .hu.ā .kyā .hai",
    "khafif: di.l-e .nā.dāñ .tu.jhe .hu.ā .kyā .hai",
  ]
}

test "words are grafted, and a left-over consonant is a syllable" {
  expect readings("āḳhir is dard kī davā kyā hai")
    == ["khafif: ā.ḳhi.r is .dar.d .kī .da.vā .kyā .hai"]
}

test "a fit says how many vowels it shortened" {
  found = fits("hazāroñ ḳhvāhisheñ aisī ki har ḳhvāhish pe dam nikle")
  expect found.map(fit => (fit.meter, fit.variables["shortened vowels"])) == [("hazaj", 1)]
}

test "well-known lines fit the meters they were written in" {
  (line, name) = each(
    ("koī ummīd bar nahīñ ātī", "khafif"),
    ("naqsh faryādī hai kis kī shoḳhi-e tahrīr kā", "ramal"),
    ("ye na thī hamārī qismat ki visāl-e yār hotā", "ramal mashkul"),
    ("sitāroñ se āge jahāñ aur bhī haiñ", "mutaqarib"),
    ("bāzīcha-e atfāl hai dunyā mire āge", "hazaj akhrab"),
    ("har ek bāt pe kahte ho tum ki tū kyā hai", "mujtass"),
  )

  expect Set.of(fits(line).map(fit => fit.meter)).keys() == [name]
}

test "a pattern with an unknown mark is refused" {
  expect meter("=-u") fails UnknownMark { mark: 'u' }
}
