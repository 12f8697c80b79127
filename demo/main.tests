import system { FakeStdout }

test "keys appear sooner with the pointer, and the screens match either way" {
  set_time_limit(120s)
  var stdout = FakeStdout.new()
  code = with Console = edit stdout { main() }
  expect code == 0
  expect stdout.out.utf8_lossy().lines() == [
    "The cameras draw 25,344,000 bytes in 3s.",
    "Without the pointer: the slowest key took 740ms to appear.",
    "  921,898 bytes were sent in 3.7s, and the screens match.",
    "With the pointer: the slowest key took 60ms to appear.",
    "  921,898 bytes were sent in 3.7s, and the screens match.",
  ]
}
