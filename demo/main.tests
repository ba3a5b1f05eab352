import system { FakeLog, FakeStdout }

test "the captions name places across the 180th meridian" {
  var stdout = FakeStdout.new()
  with Console = edit stdout, Log = FakeLog.new() { _ = main() }
  expect stdout.out.utf8_lossy().lines() == [
    "6 places in 174 bytes",
    "reef.jpg: near Waiyevo and Savusavu. The nearest town is Savusavu.",
    "lagoon.jpg: near Lomaloma and Waiyevo. The nearest town is Savusavu.",
    "whale.jpg: near Nuku'alofa and Lomaloma. The nearest town is Nuku'alofa.",
  ]
}
