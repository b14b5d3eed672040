import system { FakeLog, FakeStdout }

test "the hoist's cooling is learned, and its second lift waits" {
  var stdout = FakeStdout.new()
  code = with Console = edit stdout, Log = FakeLog.new() { main() }
  expect code == 0
  expect stdout.out.utf8_lossy() == """
    Cold, going by the data sheet:
      winding 25 C, cooling 1.25 W/K
      up to 947 W for 5 s
      up to 189 W for 1 min
      up to 85 W for 10 min
      up to 56 W for ever
    After half an hour at 35 W:
      winding 86 C, cooling 0.84 W/K
      up to 428 W for 5 s
      up to 113 W for 1 min
      up to 43 W for 10 min
      up to 37 W for ever
    A lift of 150 W for 20 s:
      granted, and the winding reached 124 C
    A lift of 150 W for 20 s:
      refused for the winding's sake, and would fit in 17s
      granted, and the winding reached 130 C
    A lift of 400 W for 20 s:
      refused for the winding's sake, and no wait would help

    """
}
