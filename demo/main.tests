import system { FakeLog, FakeStdout }

test "the demo tells the story of five parcels, two jams, a power cut and an extension" {
  var stdout = FakeStdout.new()
  code = with Console = edit stdout, Log = FakeLog.new() { main() }
  expect code == 0
  expect stdout.out.utf8_lossy().lines() == [
    "novel: door 1 opens",
    "novel: the door jammed, so it's out of service and the deposit is canceled",
    "novel: door 2 opens",
    "novel: stored until 2027-03-04T09:00:00.000Z",
    "novel: was deposited in 2 already",
    "boots: door 0 opens",
    "boots: stored until 2027-03-04T09:00:00.000Z",
    "sandals: on the overflow list",
    "keypad: door 2 opens for novel",
    "keypad: that code is wrong, used or expired",
    "sandals: a compartment is ready",
    "sandals: door 0 opens",
    "boots: taken out, to be sent back",
    "sandals: stored until 2027-03-08T09:00:00.000Z",
    "keypad: that code is wrong, used or expired",
    "skates: on the overflow list",
    "keypad: door 0 jammed, so staff hand over sandals",
    "keypad: that code is wrong, used or expired",
    "skates: on the overflow list",
    "door 0: mended, and back in service",
    "door 1: mended, and back in service",
    "skates: a compartment is ready",
    "skates: door 0 opens, and the power fails",
    "restart: door 0 was open for skates",
    "skates: stored until 2027-03-10T10:00:00.000Z",
    "keypad: that code is wrong, used or expired",
    "keypad: door 0 opens for skates",
    "atlas: door 1 opens",
    "atlas: stored until 2027-03-11T09:00:00.000Z",
    "atlas: stays in 1 until 2027-03-13T09:00:00.000Z",
    "atlas: no more time, since a parcel's extensions may add up to one storage period at most",
    "keypad: door 1 opens for atlas",
  ]
}
