// Revisions, saves and restarts, as a user of the package sees them.

import lockers { Assignment, Bank, Dimensions, Reservation, WrongCode }

const low = Dimensions { width: 400, height: 80, depth: 500 }
const tall = Dimensions { width: 400, height: 300, depth: 500 }
const book = Dimensions { width: 150, height: 40, depth: 220 }
const start = Moment.from_seconds(1_800_000_000)

fn new_bank() -> Bank { Bank.new([low, low, tall], 72h) }

fn open(edit bank: Bank, parcel: Text, now: Moment = start) -> Reservation {
  :reserved(reservation) = bank.reserve(parcel, book, now) else panic("{parcel} got no door")
  reservation
}

// Returns the parcel's code.
fn store(edit bank: Bank, parcel: Text, now: Moment = start) -> Text {
  reservation = open(edit bank, parcel, now)
  bank.confirm(reservation, now).code.expose()
}

// An Answer that can be compared, because it doesn't hold a reservation.
type Reply =
  | waiting
  | door_already_open(Size)
  | already_deposited(Assignment)
  | too_large
  | size_changed

// Enters a parcel that shouldn't get a door.
fn ask(edit bank: Bank, parcel: Text, size: Dimensions = book, now: Moment = start) -> Reply {
  match bank.reserve(parcel, size, now) {
    :reserved(_) => panic("{parcel} got a door")
    :waiting => :waiting
    :door_already_open(compartment) => :door_already_open(compartment)
    :already_deposited(assignment) => :already_deposited(assignment)
    :too_large => :too_large
    :size_changed => :size_changed
  }
}

// The assignment of a parcel that was confirmed at the start.
fn stay(parcel: Text, compartment: Size) -> Assignment {
  Assignment { parcel, compartment, deadline: start + 72h }
}

test "the revision only rises when something changes" {
  var bank = new_bank()
  expect bank.revision == 0
  digits = store(edit bank, "A")
  revision = bank.revision
  expect revision > 0

  wrong = if digits == "000000" { "000001" } else { "000000" }
  expect bank.collect(wrong, start + 1h) fails WrongCode {}
  expect ask(edit bank, "A") == :already_deposited(stay("A", 0))
  expect ask(edit bank, "huge", Dimensions { width: 500, height: 500, depth: 500 }) == :too_large
  expect bank.put_back_in_service(1) and not bank.withdraw("G")
  bank.expire(start + 72h)
  expect bank.revision == revision

  expect bank.collect(wrong, start + 73h) fails WrongCode {}
  expect bank.revision > revision and bank.flagged() == [stay("A", 0)]
}
