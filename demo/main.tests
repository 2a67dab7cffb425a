import system { FakeStdout }

test "a line that doesn't fit is shown as far as it was read" {
  var stdout = FakeStdout.new()
  with Console = edit stdout {
    print_scansion(urdu.program(), "dil-e nādāñ tujhe ye kyā sūjhī hai")
  }

  expect stdout.out.utf8_lossy().lines() == [
    "dil-e nādāñ tujhe ye kyā sūjhī hai",
    "  no complete reading under these rules",
    "  read as far as \"dil-e nādāñ tujhe ye kyā sūjhī \", in: khafif",
  ]
}

test "a poem is shown with its tally, and with a partial reading of the line that's missed" {
  var stdout = FakeStdout.new()
  with Console = edit stdout { print_poem(urdu.program(), sample_poem) }

  expect stdout.out.utf8_lossy().lines() == [
    "mujtass: 2 of 3 lines, at a cost of 6",
    "guloñ meñ rang bhare bād-e nau-bahār chale",
    "  mujtass, open ending (1 fit): gu·loñ·meñ·ran·g·bha·re·bā·d-e·nau·ba·hā·r·cha·le  -=-=--==-=-=--=",
    "jo ham pe guzrī so guzrī magar shab-e hijrāñ",
    "  mujtass (1 fit): jo·ham·pe·guz·rī·so·guz·rī·ma·gar·sha·b-e·hij·rāñ  -=-=--==-=-===",
    "hamāre ashk āqibat sañvār chale",
    "  these rules found no complete reading in \"mujtass\"; the farthest they reached was byte 15",
    "  read as far as \"hamāre ashk ā\", in: mujtass; mujtass, open ending",
    "  mujtass, in part: ha·mā·re·ash·k  -=-=-",
  ]
}

test "a line and its syllables are shown as they were typed" {
  var stdout = FakeStdout.new()
  with Console = edit stdout {
    print_scansion(urdu.program(), "maiñ ne mānā ki kuchh nahīñ Ġhālib")
    print_scansion(urdu.program(), "DİL-E NĀDĀÑ tujhe ye kyā sūjhī hai")
  }

  expect stdout.out.utf8_lossy().lines() == [
    "maiñ ne mānā ki kuchh nahīñ Ġhālib",
    "  khafif: maiñ·ne·mā·nā·ki·kuchh·na·hīñ·Ġhā·lib  =-==-=-===",
    "  khafif: maiñ·ne·mā·nā·ki·kuchh·na·hīñ·Ġhā·lib  --==-=-===",
    "DİL-E NĀDĀÑ tujhe ye kyā sūjhī hai",
    "  no complete reading under these rules",
    "  read as far as \"DİL-E NĀDĀÑ tujhe ye kyā sūjhī \", in: khafif",
  ]
}
