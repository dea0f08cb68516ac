import system { FakeLog, FakeStdout }

test "the demo finds both bugs, and gives ranges for the one that began late" {
  var stdout = FakeStdout.new()
  code = with Console = edit stdout, Log = FakeLog.new() { main() }
  expect code == 0
  expect stdout.out.utf8_lossy().trim() == """
    20000 reports, 496 counts kept
    In more than 2% of the reports:
      freeze + low-memory: 2710
      black-screen + gpu-reset: 1351 to 1366
      black-screen + freeze: 870 to 885
      black-screen + freeze + gpu-reset: 782 to 797
      freeze + gpu-reset: 782 to 797
    What usually comes with black-screen:
      gpu-reset: 89.1% to 90.1%
      freeze: 57.4% to 58.4%
      anything else: at most 50.0%
    What's over twice as likely as chance:
      black-screen -> gpu-reset: 13.0 to 13.3 times
      gpu-reset -> black-screen: 13.0 to 13.3 times
      low-memory -> freeze: 3.8 to 3.8 times
      freeze -> low-memory: 3.8 to 3.8 times
    """
}
