import system { FakeLog, FakeStdout }

test "the demo prints each stage's lists" {
  var stdout = FakeStdout.new()
  code = with Console = edit stdout, Log = FakeLog.new() { main() }
  expect code == 0
  expect stdout.out.utf8_lossy().trim_end() == """
    Two springs
      offsets [0, 2, 5, 7]
      indexes [0, 1, 0, 1, 2, 1, 2]
      values  [1, -1, -1, 3, -2, -2, 2]
    The first one breaks
      offsets [0, 2, 5, 7]
      indexes [0, 1, 0, 1, 2, 1, 2]
      values  [0, 0, 0, 5, -5, -5, 5]
    Without its zeros, by column
      offsets [0, 0, 2, 4]
      indexes [1, 2, 1, 2]
      values  [5, -5, -5, 5]
    """
}
