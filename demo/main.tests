import sim
import system { FakeLog, FakeStdout }

test "the ten reports get their blocks, for a third of the reads" {
  sim.set_max_delay(0ms)
  var stdout = FakeStdout.new()
  code = with Console = edit stdout, Log = FakeLog.new() { main() }
  expect code == 0
  expect stdout.out.utf8_lossy() == """
    report    joined at     blocks      lines  held back  allowance
    sales             0        256      4,080      50 ms     500 ms
    stock             0        256      4,080      50 ms     500 ms
    returns           0        256      4,080      50 ms     500 ms
    fraud             0        256      4,080       0 ms     500 ms
    audit             0        256      4,080       0 ms     500 ms
    january           0         64      1,007      50 ms     500 ms
    may              96         64      1,010     230 ms    2000 ms
    payroll          74        256      4,080       0 ms     500 ms
    tax             130        256      4,080      50 ms     500 ms
    forecast        179        256      4,080      48 ms     500 ms

    jobs              10
    laggards moved    4
    blocks delivered  2,176
    disk reads        661
    reads saved       1,515

    """
}
