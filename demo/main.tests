import system { FakeLog, FakeStdout }

test "the chart's names move with its rows, and its profile is halved" {
  var stdout = FakeStdout.new()
  code = with Console = edit stdout, Log = FakeLog.new() { main() }
  expect code == 0

  printed = stdout.out.utf8_lossy()
  expect printed.contains("(sloan):\nEcuador       o # . . . . # . . . . . .\n")
  expect printed.lines().last_items(4) == [
    "incoming: bandwidth 11, profile 63, wavefront 10",
    "reverse_cuthill_mckee: bandwidth 6, profile 35, wavefront 6",
    "sloan: bandwidth 9, profile 30, wavefront 4",
    "piece_by_piece: bandwidth 9, profile 30, wavefront 4",
  ]
}
