import system { FakeLog, FakeStdout }

test "the world survives a night and a flood" {
  var stdout = FakeStdout.new()
  code = with Console = edit stdout, Log = FakeLog.new() { main() }
  expect code == 0
  expect stdout.out.utf8_lossy() == """
    File 0 is 1,126,216,633,319,161,868 bytes long, in 3 runs.
    509 of 512 runs are free.
    (0, 0): a campfire, in 2 transfers
    (40, -7): wilderness, in 2 transfers
    (-52000, 913): an iron mine, in 2 transfers
    (8000000, 8000000): a lighthouse, in 2 transfers
    A 9 MiB flood is refused: the volume is full, or the option max_moves allows too few moves to make room.
    (0, 0): a campfire, in 2 transfers
    The world is deleted.
    512 of 512 runs are free.

    """
}
