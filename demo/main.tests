import system { FakeLog, FakeStdout }

test "the robot kicks as the actor does, as far as its knee allows" {
  var stdout = FakeStdout.new()
  code = with Console = edit stdout, Log = FakeLog.new() { main() }
  expect code == 0
  expect stdout.out.utf8_lossy().lines() == [
    "thigh follows LeftUpLeg",
    "knee follows LeftLeg",
    "ankle stays at rest",
    "not used: Hips",
    "frame 0:   0  90   0 |   0   0  10 |   0   0 -10",
    "frame 1:  20  90   0 |   0   0  80 |   0   0 -10",
    "frame 2:  30  90   0 |   0   0 110 |   0   0 -10",
    "frame 3: -60  90   0 |   0   0  15 |   0   0 -10",
    "frame 2: knee hit a limit on [z], wanting   0   0 140",
  ]
}
