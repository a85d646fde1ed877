import system { FakeLog, FakeStdout }

test "the player digs a door and walks through it" {
  var stdout = FakeStdout.new()
  code = with Console = edit stdout, Log = FakeLog.new() { main() }
  lines = stdout.out.utf8_lossy().lines().map(line => "{line}")
  expect code == 0 and lines.size == 4 + rows
  expect lines[0] == "The player meets a wall, at y = 0 and z = 2.5."
  expect lines[1] == "They dig out Cell \{ x: 0, y: 1, z: 3 }, which is 0.25 blocks away."
  expect lines[3] == "The player walks on, at y = 0 and z = 7.5."
}
