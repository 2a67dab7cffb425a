import system { FakeStdout }

test "a line that doesn't fit is shown as far as it was read" {
  var stdout = FakeStdout.new()
  with Console = edit stdout {
    print_scansion(urdu.program(), "dil-e nādāñ tujhe ye kyā sūjhī hai")
  }

  expect stdout.out.utf8_lossy().lines() == [
    "dil-e nādāñ tujhe ye kyā sūjhī hai",
    "  no complete reading under these rules",
    "  read as far as \"dil-e nādāñ tujhe ye kyā sūjhī \", in: khafif",
  ]
}
