import system { FakeLog, FakeStdout }

test "the demo prints its prices and resistors" {
  var stdout = FakeStdout.new()
  code = with Console = edit stdout, Log = FakeLog.new() { main() }
  expect code == 0
  expect stdout.out.utf8_lossy() == """
    From a bid of 2.98 to an ask of 3.15 is 5 ticks
    Three ticks above the bid is 3.05
    3.15 + 0.07 snaps to 3.25, leaving -0.03
    3.15 * 1.075 snaps to 3.35, leaving 0.03625
    The nearest E6 resistor to 530 ohms is 470.0
    With those in the drawer too, it's 510.0
    The drawer's E6 values are [100.0, 470.0, 10000.0]

    """
}
