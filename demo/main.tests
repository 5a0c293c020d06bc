import system { FakeLog, FakeStdout }

test "the lemons stay on screen through the rotation, and the book is read to its end" {
  var stdout = FakeStdout.new()
  code = with Console = edit stdout, Log = FakeLog.new() { main() }
  expect code == 0

  output = stdout.out.utf8_lossy()
  screens = output.trim().split_text("\n\n").list()
  expect screens.size == 8
  expect screens[1..4].all(screen => screen.contains("lemons") and screen.contains("24%"))
  expect screens[7].starts_with("Turn: page 7 of 8") and screens[7].contains("first.")
}
