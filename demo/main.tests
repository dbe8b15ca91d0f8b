import system { FakeLog, FakeStdout }

test "the controller meets its deadlines, on less stack than one for each job" {
  var stdout = FakeStdout.new()
  code = with Console = edit stdout, Log = FakeLog.new() { main() }
  expect code == 0
  expect stdout.out.utf8_lossy() == """
    job     deadline  runs  late  worst response  worst blocking  total blocking
    motor         10  1000     0               6               4             112
    sensor        40   233     0              27              12             124
    radio         40   143     0              30              12              66
    log          200    50     0              70               0               0
    deepest stack use: 288 bytes, of a bound of 288
    a stack for each job would take 336 bytes

    """
}
