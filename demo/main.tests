import system { FakeLog, FakeStdout }

test "each frame uploads only what changed, and the buffer ends up right" {
  var stdout = FakeStdout.new()
  code = with Console = edit stdout, Log = FakeLog.new() { main() }
  expect code == 0

  printed = stdout.out.utf8_lossy()
  expect printed.lines().filter(line => line.contains(":")).join("\n") == """
    The fire is lit: copy 0..24
    Ember Y appears: copy 8..9, 16..17, 24..25
    Ember f catches fire: copy 5..9
    Flame k goes out: copy 10..11, 16..17
    The smoke rises: copy 16..24
    The buffer matches the array: true
    """
}
