import system { FakeLog, FakeStdout }

test "the toy plays its tune, ignores a backward turn, and jams at its last beat" {
  var stdout = FakeStdout.new()
  with Console = edit stdout, Log = FakeLog.new() { main() }
  expect stdout.out.utf8_lossy() == """
    Four turns of the crank
      bells: C D E C C D E C E F G E F G
      turns: crank 4, barrel 1, bird 0, dial -1/10
    One turn backward
      turns: crank 3, barrel 1, bird 0, dial -1/10
    Another 500 degrees
      bells: C D E C C
      turns: crank 79/18, barrel 97/72, bird -7/72, dial -1/10
    Four more turns, with the dial held
      the crank is jammed by click, barrel chain, counter, dial brake
      bells: D E C E F G E F G
      turns: crank 27/4, barrel 31/16, bird -1/16, dial -1/10
    A quarter turn, with the dial let go
      turns: crank 7, barrel 2, bird 0, dial -1/5

    """
}
