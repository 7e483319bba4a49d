import system { FakeLog, FakeStdout }

test "the demo tells the story of three parcels" {
  var stdout = FakeStdout.new()
  code = with Console = edit stdout, Log = FakeLog.new() { main() }
  expect code == 0
  expect stdout.out.utf8_lossy().lines() == [
    "novel: door 1 opens",
    "novel: the door jammed, so the deposit is canceled",
    "novel: door 1 opens",
    "novel: stored until 2027-03-04T09:00:00.000Z",
    "novel: was deposited in 1 already",
    "boots: door 0 opens",
    "boots: stored until 2027-03-04T09:00:00.000Z",
    "sandals: on the overflow list",
    "keypad: door 1 opens for novel",
    "keypad: that code is wrong, used or expired",
    "sandals: a compartment is ready",
    "sandals: door 0 opens",
    "boots: taken out, to be sent back",
    "sandals: stored until 2027-03-08T09:00:00.000Z",
    "keypad: that code is wrong, used or expired",
  ]
}
