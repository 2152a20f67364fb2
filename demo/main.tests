import system { FakeLog, FakeStdout }

test "the leaders meet, and the last player has the bye" {
  var stdout = FakeStdout.new()
  code = with Console = edit stdout, Log = FakeLog.new() { main() }
  expect code == 0
  expect stdout.out.utf8_lossy().lines() == [
    "Ada plays Cyd",
    "Ben plays Eve",
    "Gus plays Dov",
    "Fay has a bye",
    "The certificate shows that no draw is better.",
    "Without its first game, the draw is rejected: the pairing scores less than the certificate's bound.",
  ]
}
