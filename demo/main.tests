import system { FakeLog, FakeStdout }
import ../helpers { restore, stamp_from, start }

test "the demo tells the story of five parcels, two jams, a power cut and an extension" {
  var stdout = FakeStdout.new()
  code = with Console = edit stdout, Log = FakeLog.new() { main() }
  expect code == 0
  expect stdout.out.utf8_lossy().lines() == [
    "novel: door 1 opens",
    "novel: the door jammed, so it's out of service and the deposit is canceled",
    "novel: door 2 opens",
    "novel: stored until 2027-03-04T09:00:00.000Z",
    "novel: was deposited in 2 already",
    "boots: door 0 opens",
    "boots: stored until 2027-03-04T09:00:00.000Z",
    "sandals: on the overflow list",
    "keypad: door 2 opens for novel",
    "keypad: that code is wrong, used or expired",
    "sandals: a compartment is ready",
    "sandals: door 0 opens",
    "boots: taken out, to be sent back",
    "sandals: stored until 2027-03-08T09:00:00.000Z",
    "keypad: that code is wrong, used or expired",
    "skates: on the overflow list",
    "keypad: door 0 jammed, so staff hand over sandals",
    "keypad: that code is wrong, used or expired",
    "skates: on the overflow list",
    "door 0: mended, and back in service",
    "door 1: mended, and back in service",
    "skates: a compartment is ready",
    "skates: door 0 opens, and the power fails",
    "restart: door 0 was open for skates",
    "skates: stored until 2027-03-10T10:00:00.000Z",
    "keypad: that code is wrong, used or expired",
    "keypad: door 0 opens for skates",
    "atlas: door 1 opens",
    "atlas: stored until 2027-03-11T09:00:00.000Z",
    "atlas: stays in 1 until 2027-03-13T09:00:00.000Z",
    "atlas: no more time, since a parcel's extensions may add up to one storage period at most",
    "keypad: door 1 opens for atlas",
  ]
}

with Console = FakeStdout.new()

fn Files.restored(self) -> Bank { restore(@save else [], stamp_from(@stamp else ""), key) }

test "an install stores the new bank, and is refused if either file is there" {
  files = Kiosk.install(Files {}).files
  expect files.restored().revision == 0
  taken = each(files, Files { ..files, save: none }, Files { ..files, stamp: none })
  expect Kiosk.install(taken) fails error.Error { .. }
}

test "a restart finishes an install that the power cut short" {
  var kiosk = Kiosk.install(Files {})
  kiosk.files.save = none
  expect kiosk.restart([], start) == []
  expect kiosk.files.restored().stamp() == kiosk.bank.stamp()
}

test "a restart stores a stamp that the power cut off, and what became of an open door" {
  var kiosk = Kiosk.install(Files {})
  first_stamp = kiosk.files.stamp
  has_open_door = each(false, true)
  if has_open_door {
    kiosk.deliver_in_a_power_cut("novel", book, start)
  } else {
    _ = kiosk.deliver("novel", book, :works, start)
  }

  kiosk.files.stamp = first_stamp
  expect kiosk.restart([], start) == []
  expect kiosk.files.stamp == "{kiosk.bank.stamp()}"
  expect (kiosk.files.restored().status("novel") is none) == has_open_door
}
