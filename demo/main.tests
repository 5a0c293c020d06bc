import system { FakeLog, FakeStdout }

test "the lemons stay on screen through the rotation, and the book is read to its end" {
  var stdout = FakeStdout.new()
  code = with Console = edit stdout, Log = FakeLog.new() { main() }
  expect code == 0

  output = stdout.out.utf8_lossy()
  screens = output.trim().split_text("\n\n").list()
  expect screens.size == 11
  expect screens[2..5].all(screen => screen.contains("lemons") and screen.contains("28%"))
  expect screens[10].starts_with("Turn: page 8 of 9") and screens[10].contains("first.")

  // The cover is an ordinary page in portrait, and is centered in landscape.
  expect screens[0].lines()[1] == "| THE LEMON FERRY            |"
  expect screens[5].lines()[1] == "          | THE LEMON FERRY    |"
}
