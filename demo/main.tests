import system { FakeLog, FakeStdout }

test "the demo prints the layers, and the best group around one person" {
  var stdout = FakeStdout.new()
  code = with Console = edit stdout, Log = FakeLog.new() { main() }
  expect code == 0
  expect stdout.out.utf8_lossy() == """
    Calls per person, from the center outward:
      Ada, Ben, Cy: 23/3
      Dee, Eli: 9/2
      Flo: 1
      Gus, Hal: 1/2
    The busiest group that has Flo:
      Ada, Ben, Cy, Flo: 23/4

    """
}
