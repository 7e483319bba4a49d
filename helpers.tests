// What the tests share. It only uses what a user of the package can.

import ./lockers { Assignment, Bank, Dimensions, Receipt, Reservation, Stamp }

// Cubes, which serve both as parcels and as compartments.
pub const small = Dimensions { width: 100, height: 100, depth: 100 }
pub const medium = Dimensions { width: 200, height: 200, depth: 200 }
pub const large = Dimensions { width: 400, height: 400, depth: 400 }

// The usual bank's compartments, and the usual parcel, which fits either.
pub const low = Dimensions { width: 400, height: 80, depth: 500 }
pub const tall = Dimensions { width: 400, height: 300, depth: 500 }
pub const book = Dimensions { width: 150, height: 40, depth: 220 }

pub const start = Moment.from_seconds(1_800_000_000)
pub const longest = Duration.from_ms(Int.max_value())

pub const key = "a key of thirty-two bytes, or so"

// These were saved with that key, and every later version has to restore them. So never make them
// again, and only add to them.
pub const first_format: [u8] = embed "tests/first_format.save"          // It's at revision 22.
pub const second_format: [u8] = embed "tests/second_format.save"        // At 14, with extensions.
pub const second_format_with_door: [u8] = embed "tests/open_door.save"  // At 6.
pub const third_format: [u8] = embed "tests/third_format.save"          // At 6, after two runs.

pub fn hour(count: Int) -> Moment { start + count * 1h }

pub fn new_bank(compartments: [Dimensions] = [low, low, tall]) -> Bank {
  Bank.new(compartments, 72h) catch e { panic("{e}") }
}

// Enters a parcel that should get a door.
pub fn open(
  edit bank: Bank,
  parcel: Text,
  size: Dimensions = book,
  now: Moment = start,
) -> Reservation {
  :reserved(door) = bank.reserve(parcel, size, now) else panic("{parcel} got no door")
  door
}

// Opens a door for the parcel, and confirms it.
pub fn deposit(
  edit bank: Bank,
  parcel: Text,
  size: Dimensions = book,
  now: Moment = start,
) -> Receipt {
  door = open(edit bank, parcel, size, now)
  bank.confirm(door, now) catch e { panic("{e}") }
}

// An Answer that can be compared, because it doesn't hold a reservation.
pub type Reply =
  | waiting
  | door_already_open(Size)
  | already_deposited(Assignment)
  | too_large
  | size_changed

// Enters a parcel that shouldn't get a door.
pub fn ask(edit bank: Bank, parcel: Text, size: Dimensions = book, now: Moment = start) -> Reply {
  match bank.reserve(parcel, size, now) {
    :reserved(_) => panic("{parcel} got a door")
    :waiting => :waiting
    :door_already_open(compartment) => :door_already_open(compartment)
    :already_deposited(original) => :already_deposited(original)
    :too_large => :too_large
    :size_changed => :size_changed
  }
}

pub fn digits_of(bank: Bank, parcel: Text) -> Text {
  (bank.code_of(parcel) else panic("{parcel} has no code")).expose()
}

// The usual bank, with A, B and C stored in 0, 1 and 2, and these parcels waiting.
pub fn full_bank(waiting: [Text]) -> Bank {
  var bank = new_bank()
  for number, parcel in ["A", "B", "C"] {
    expect deposit(edit bank, parcel).assignment.compartment == number
  }

  for parcel in waiting { expect ask(edit bank, parcel) == :waiting }
  bank
}

// `until` is the hour of the deadline, which is 72 for a parcel that was confirmed at the start.
pub fn stay(parcel: Text, compartment: Size, until: Int = 72) -> Assignment {
  Assignment { parcel, compartment, deadline: hour(until) }
}

pub fn stamp_from(text: Str) -> Stamp { Stamp.parse(text) else panic("the stamp is damaged") }

// What callers stored before there were stamps. It accepts any save with that revision or above.
pub fn bare_revision(revision: Int) -> Stamp { stamp_from("{revision}") }

// Restores a save in which no door was open.
pub fn restore(save: [u8], stamp: Stamp, with_key: [u8] = key) -> Bank {
  (bank, doors) = Bank.restore(save, with_key, stamp)
  for _ in take doors { panic("a reservation was handed back") }
  bank
}

// Restores a save in which just one door was open.
pub fn restore_with_one_door(save: [u8], stamp: Stamp) -> (Bank, Reservation) {
  var (bank, doors) = Bank.restore(save, key, stamp) catch e { panic("{e}") }
  door = doors.remove(0)
  for _ in take doors { panic("a second reservation was handed back") }
  (bank, door)
}

// Restores a save, cancels each deposit whose door was open, and returns those parcels too.
pub fn restore_and_cancel(save: [u8], stamp: Stamp) -> (Bank, List<Text>) {
  var (bank, doors) = Bank.restore(save, key, stamp)
  var parcels = List<Text>()
  for door in take doors {
    parcels.push(door.parcel)
    expect bank.cancel(door)
  }

  (bank, parcels)
}

const readme: [u8] = embed "README.md"

// True if README.md shows this example, with the import that a user would write.
pub fn is_in_readme(source: [u8]) -> Bool {
  readme.contains(source.replace("import lockers", "import parcels/lockers"))
}
