// README.md's steps for storing a bank, on a simulated disk.

import lockers { WrongCode }
import system { FakeDisk }
import tasks

const low = Dimensions { width: 400, height: 80, depth: 500 }
const tall = Dimensions { width: 400, height: 300, depth: 500 }
const book = Dimensions { width: 150, height: 40, depth: 220 }
const key = "a key of thirty-two bytes, or so"

with Fs, Disk, FileInfo, FileControl = FakeDisk.new()

fn desk_of(take bank: Bank) -> Desk { Desk { bank, key: copy key.bytes } }

fn new_desk() -> Desk {
  desk_of(Bank.new([low, low, tall], 72h) catch e { panic("{e}") })
}

// Returns the parcel's code.
fn deposit(parcel: Text) -> Text {
  deliver(parcel, book, _ => {}) else panic("{parcel} got no door")
}

// Restores what's on the disk, where no door is open.
fn restored() -> Bank {
  lowest = io.read_text("bank.revision").to_int() else panic("the revision is damaged")
  (bank, doors) = Bank.restore(io.read("bank.save"), key, lowest)
  for _ in take doors { panic("a reservation was handed back") }
  bank
}

test "two pickups at once both outlast a restart" with Lockers = new_desk() {
  codes = ["A", "B"].map(parcel => deposit(parcel))
  opened = simulate(only: [], () => tasks.map(codes, digits => pick_up(digits)?.compartment))
  expect opened == [0, 1]

  var bank = restored()
  for parcel in ["A", "B"] { expect bank.status(parcel) is some(:collected(_)) }
  for digits in codes { expect bank.collect(digits, Clock.now()) fails WrongCode {} }
}

test "two deposits at once both outlast a restart" with Lockers = new_desk() {
  store()
  codes = simulate(only: [], () => tasks.map(["A", "B"], parcel => deposit(parcel)))

  var bank = restored()
  opened = codes.map(digits => bank.collect(digits, Clock.now()))
  expect opened.map(stay => stay.parcel) == ["A", "B"]
  expect opened.map(stay => stay.compartment).sorted() == [0, 1]
  for digits in codes { expect bank.collect(digits, Clock.now()) fails WrongCode {} }
}
