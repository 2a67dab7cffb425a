import bahr { Fit, Reach }
import ../tests/helpers { lines_of, spelled, tally_of }

fn fits(line: Str) -> List<Fit> {
  :fits(found) = program().scan(line, 100_000) else return []
  found
}

// Each fit's meter, and its syllables with their spaces left in.
fn readings(line: Str) -> List<Text> {
  fits(line).map(fit => {
    spellings = fit.syllables.map(piece => line[piece.start..piece.end])
    "{fit.meter}: {spellings.join(".")}"
  })
}

test "a line with two readings has the long opening first, as the meter asks" {
  expect readings("dil-e nādāñ tujhe huā kyā hai") == [
    "khafif: dil-.e .nā.dāñ .tu.jhe .hu.ā .kyā .hai",
    "khafif: di.l-e .nā.dāñ .tu.jhe .hu.ā .kyā .hai",
  ]
}

test "words are grafted, and a left-over consonant is a syllable" {
  expect readings("āḳhir is dard kī davā kyā hai")
    == ["khafif: ā.ḳhi.r is .dar.d .kī .da.vā .kyā .hai"]
}

test "a fit says how many vowels it shortened" {
  found = fits("hazāroñ ḳhvāhisheñ aisī ki har ḳhvāhish pe dam nikle")
  expect found.map(fit => (fit.meter, fit.variables["shortened vowels"])) == [("hazaj", 1)]
}

test "well-known lines fit the meters they were written in" {
  (line, name) = each(
    ("koī ummīd bar nahīñ ātī", "khafif"),
    ("naqsh faryādī hai kis kī shoḳhi-e tahrīr kā", "ramal"),
    ("ye na thī hamārī qismat ki visāl-e yār hotā", "ramal mashkul"),
    ("sitāroñ se āge jahāñ aur bhī haiñ", "mutaqarib"),
    ("bāzīcha-e atfāl hai dunyā mire āge", "hazaj akhrab"),
    ("har ek bāt pe kahte ho tum ki tū kyā hai", "mujtass"),
  )

  expect Set.of(fits(line).map(fit => fit.meter)).keys() == [name]
}

test "a pattern with an unknown mark is refused" {
  expect meter("=-u") fails UnknownMark { mark: 'u' }
}

test "a line that has lost a word is a miss in the poem's family, though other meters get farther" {
  lines: List<Text> = [
    "guloñ meñ rang bhare bād-e nau-bahār chale",
    "jo ham pe guzrī so guzrī magar shab-e hijrāñ",
    "hamāre ashk āqibat sañvār chale",
  ]

  poem = program().scan_poem(lines, 1_000_000, "shortened vowels")
  expect tally_of(poem) == "(mujtass, 2, 6)"
  expect poem.lines[0] is :fitted(first, 1) and first.meter == "mujtass, open ending"
  expect poem.lines[1] is :fitted(second, 1) and second.meter == "mujtass"
  expect lines_of(poem)[2]
    == "miss at 15 in [mujtass; mujtass, open ending], partial mujtass 0-2:1 2-5:2 5-8:1 8-11:2 11-13:1"
  expect program().scan(lines[2], 1_000_000)
    == :no_fit(Reach { position: 18, meters: ["hazaj", "hazaj musaddas"] })
}

test "an open ending is in its meter's family" {
  name = each("khafif", "mujtass", "ramal makhbun")
  expect program().scan_poem(["x"], 1000, families: ["{name}"]).lines[0] is :missed(miss)
    and miss.meters == ["{name}", "{name}, open ending"]
}

test "a name's capital is read as its small form, but only if case is ignored" {
  line = "maiñ ne mānā ki kuchh nahīñ Ġhālib"
  rest = "6-9:1 9-12:2 12-16:2 16-19:1 19-25:2 25-27:1 27-33:2 33-38:2 38-41:2"
  expect fits(line).map(fit => "{fit.meter} {spelled(fit)}")
    == ["khafif 0-6:2 {rest}", "khafif 0-6:1 {rest}"]
  expect rulebook().compile().scan(line, 100_000) is :no_fit(reach) and reach.position == 33
}

test "a line may be all in capitals" {
  expect fits("ĀḲHIR IS DARD KĪ DAVĀ KYĀ HAI").map(fit => "{fit.meter} {spelled(fit)}")
    == ["khafif 0-2:2 2-7:1 7-12:2 12-15:2 15-17:1 17-21:2 21-23:1 23-27:2 27-32:2 32-35:2"]
}

test "a poem's lines may have capitals, but its cost and its families are named exactly" {
  lines: List<Text> = [
    "Guloñ meñ rang bhare bād-e nau-bahār chale",
    "Jo ham pe guzrī so guzrī magar Shab-e Hijrāñ",
    "Hamāre Ashk Āqibat sañvār chale",
  ]

  demo = program()
  poem = demo.scan_poem(lines, 1_000_000, "shortened vowels")
  expect tally_of(poem) == "(mujtass, 2, 6)"
  expect lines_of(poem)[2]
    == "miss at 15 in [mujtass; mujtass, open ending], partial mujtass 0-2:1 2-5:2 5-8:1 8-11:2 11-13:1"
  expect demo.scan_poem(lines, 1_000_000, "Shortened Vowels") fails :unknown_variable(
    "Shortened Vowels"
  )
  expect demo.scan_poem(lines, 1_000_000, families: ["Mujtass"]) fails :unknown_family("Mujtass")
}

test "a poem's lines may be indented or empty" {
  indent = " ".repeat(8)
  lines: List<Text> = [
    "{indent}āḳhir is dard kī davā kyā hai",
    "",
    "{indent}dil-e nādāñ tujhe ye kyā sūjhī hai",
  ]
  poem = rulebook().compile(each<Int?>(none, 0)).scan_poem(lines, 1_000_000, "shortened vowels")
  expect tally_of(poem) == "(khafif, 1, 0)"
  expect lines_of(poem) == [
    "khafif 0-10:2 10-15:1 15-20:2 20-23:2 23-25:1 25-29:2 29-31:1 31-35:2 35-40:2 40-43:2, of 1",
    "miss at 0 in [khafif; khafif, open ending], partial none",
    "miss at 45 in [khafif], partial khafif "
      + "0-12:2 12-14:1 14-17:2 17-23:2 23-25:1 25-29:2 29-32:1 32-37:2 37-40:2 40-45:2",
  ]
}

test "the farthest point is in the typed line, after a capital that changes size and a long gap" {
  var book = rulebook()
  book.ignore_case()
  line = "DİL-E{" ".repeat(9)}nādāñ tujhe ye kyā sūjhī hai"
  expect book.compile(each<Int?>(none, 0)).scan(line, 1_000_000)
    == :no_fit(Reach { position: 46, meters: ["khafif"] })
}
