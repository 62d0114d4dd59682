import system { FakeLog, FakeStdout }

test "the demo finds the stern, whether it's in memory or in the store" {
  set_time_limit(120s)
  var stdout = FakeStdout.new()
  code = with Console = edit stdout, Log = FakeLog.new() { main() }
  expect code == 0

  printed = stdout.out.utf8_lossy()
  expect printed.contains("#%%@@@@@@@@@%%#")
  expect printed.ends_with("""
    After the survey: 2000 blocks in memory, 4831 in the store
    Down to the stern, from the store: 5.58 m (really 5.60 m)
    Back at the stern: 2000 blocks in memory, 4831 in the store
    Down to the stern, from memory: 5.58 m (really 5.60 m)
    Down to the seabed, off the survey: unknown (really 7.00 m)

    """)
}
