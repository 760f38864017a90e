import system { FakeLog, FakeStdout }

test "the rhyme's repeated phrases are found within its lines" {
  var stdout = FakeStdout.new()
  code = with Console = edit stdout, Log = FakeLog.new() { main() }
  expect code == 0
  expect stdout.out.utf8_lossy() == """
    35 words became 10 symbols:
      [this is] [the house that jack built]
      [this is] [the malt that lay in the house that jack built]
      [this is] the rat that ate [the malt that lay in the house that jack built]
    Word 12 was in a phrase from 9 to 19, which splits in two:
      [this is] [the house that jack built]
      [this is] [the malt that lay] [in the house that jack built]
      [this is] the rat that ate [the malt that lay in the house that jack built]

    """
}
