// Compartments that are out of service, as a user of the package sees them.

import lockers { Assignment, Bank, Dimensions, Reservation, WrongCode }

const low = Dimensions { width: 400, height: 80, depth: 500 }
const tall = Dimensions { width: 400, height: 300, depth: 500 }
const book = Dimensions { width: 150, height: 40, depth: 220 }
const start = Moment.from_seconds(1_800_000_000)

fn new_bank() -> Bank { Bank.new([low, low, tall], 72h) }

fn open(edit bank: Bank, parcel: Text) -> Reservation {
  :reserved(reservation) = bank.reserve(parcel, book, start) else panic("{parcel} got no door")
  reservation
}

fn store(edit bank: Bank, parcel: Text) -> Assignment {
  reservation = open(edit bank, parcel)
  bank.confirm(reservation, start).assignment
}

// Enters a parcel that shouldn't get a door, and returns true if it's told to wait.
fn waits(edit bank: Bank, parcel: Text, size: Dimensions = book) -> Bool {
  match bank.reserve(parcel, size, start) {
    :reserved(_) => panic("{parcel} got a door")
    :waiting => true
    :door_already_open(_) | :already_deposited(_) | :too_large | :size_changed => false
  }
}

fn digits_of(bank: Bank, parcel: Text) -> Text {
  (bank.code_of(parcel) else panic("{parcel} has no code")).expose()
}

// Types a parcel's code, and returns the compartment that opens.
fn pick_up(edit bank: Bank, parcel: Text) -> Size {
  bank.collect(digits_of(bank, parcel), start + 1h).compartment
}

// A, B and C are stored in 0, 1 and 2, and these parcels wait.
fn full_bank(waiting: [Text]) -> Bank {
  var bank = new_bank()
  for number, parcel in ["A", "B", "C"] { expect store(edit bank, parcel).compartment == number }
  for parcel in waiting { expect waits(edit bank, parcel) }
  bank
}

test "after a jam at a deposit, no parcel is sent to that door until it's put back" {
  var bank = new_bank()
  reservation = open(edit bank, "A")
  expect reservation.compartment == 0
  expect bank.take_out_of_service(0) and bank.status("A") == :door_open(0)
  expect bank.cancel(reservation)
  expect store(edit bank, "A").compartment == 1 and store(edit bank, "B").compartment == 2
  expect waits(edit bank, "C") and bank.out_of_service() == [0]
  expect bank.put_back_in_service(0)
  expect bank.status("C") == :assigned(0) and bank.out_of_service() == []
}

test "after a jam at a pickup, the next parcel waits at its place and the code stays used" {
  var bank = full_bank(["D", "E"])
  digits = digits_of(bank, "A")
  expect pick_up(edit bank, "A") == 0 and bank.status("D") == :assigned(0)
  expect bank.take_out_of_service(0)
  expect bank.waiting() == ["D", "E"] and bank.assigned() == []
  expect bank.status("A") is some(:collected(_))
  expect bank.collect(digits, start + 1h) fails WrongCode {}
  expect pick_up(edit bank, "B") == 1
  expect bank.status("D") == :assigned(1) and bank.waiting() == ["E"]
}

test "a parcel that's stored out of service is collected or flagged, and nobody gets its place" {
  var bank = full_bank(["D"])
  expect bank.take_out_of_service(0) and bank.take_out_of_service(1)
  expect pick_up(edit bank, "A") == 0 and bank.waiting() == ["D"]
  bank.expire(start + 73h)
  expect bank.flagged().map(stay => stay.parcel) == ["B", "C"]
  expect bank.status("D") == :assigned(2) and bank.out_of_service() == [0, 1]
}

test "a parcel that loses its hold gets the smallest free compartment" {
  var bank = full_bank(["D"])
  for parcel in ["A", "C", "B"] { _ = pick_up(edit bank, parcel) }
  expect bank.status("D") == :assigned(0)
  expect bank.take_out_of_service(0)
  expect bank.status("D") == :assigned(1)
  expect store(edit bank, "D").compartment == 1
}

test "a parcel that loses its hold takes nothing from a later one, and is next in line" {
  var bank = full_bank(["D", "E", "F"])
  for parcel in ["A", "B"] { _ = pick_up(edit bank, parcel) }
  expect bank.status("D") == :assigned(0) and bank.status("E") == :assigned(1)
  expect bank.take_out_of_service(0)
  expect bank.status("E") == :assigned(1) and bank.waiting() == ["D", "F"]
  _ = pick_up(edit bank, "C")
  expect bank.status("D") == :assigned(2) and bank.waiting() == ["F"]
}

test "a canceled deposit's compartment goes to no waiting parcel while it's out of service" {
  var bank = full_bank(["D", "E"])
  _ = pick_up(edit bank, "A")
  reservation = open(edit bank, "D")
  expect bank.take_out_of_service(0) and bank.status("D") == :door_open(0)
  expect bank.cancel(reservation)
  expect waits(edit bank, "D")

  // It's the cancellation that costs D its place: a canceled parcel is new, even after a jam.
  expect bank.waiting() == ["E", "D"] and bank.assigned() == []
}

test "a parcel that only fits a compartment that's out of service waits for it" {
  var bank = new_bank()
  expect bank.take_out_of_service(2)
  expect waits(edit bank, "fits", Dimensions { width: 300, height: 200, depth: 400 })
  match bank.reserve("huge", Dimensions { width: 500, height: 500, depth: 500 }, start) {
    :too_large => {}
    else => panic("it should be too large")
  }

  expect bank.put_back_in_service(2) and bank.status("fits") == :assigned(2)
}

test "an open door can be confirmed out of service, and its parcel stays when it's put back" {
  var bank = new_bank()
  reservation = open(edit bank, "A")
  expect bank.take_out_of_service(0)
  stay = bank.confirm(reservation, start).assignment
  expect stay.compartment == 0 and bank.status("A") == :stored(stay)
  expect bank.put_back_in_service(0)
  expect store(edit bank, "B").compartment == 1 and pick_up(edit bank, "A") == 0
}

test "a parcel that lost its hold gets the compartment again when it's put back" {
  var bank = full_bank(["D", "E"])
  _ = pick_up(edit bank, "A")
  expect bank.take_out_of_service(0) and bank.put_back_in_service(0)
  expect bank.status("D") == :assigned(0) and bank.waiting() == ["E"]
  expect bank.put_back_in_service(0)
  expect bank.status("D") == :assigned(0) and bank.waiting() == ["E"]
}

test "those that are out are listed lowest first, and a repeat changes nothing" {
  var bank = new_bank()
  for number in [2, 0, 0] { expect bank.take_out_of_service(number) }
  expect bank.put_back_in_service(1) and bank.out_of_service() == [0, 2]
  expect bank.put_back_in_service(0) and bank.out_of_service() == [2]
}

test "a number that the bank doesn't have is refused" {
  var bank = new_bank()
  number = each(3, -1, Int.min_value(), Int.max_value())
  expect bank.take_out_of_service(2)
  expect not bank.take_out_of_service(number) and not bank.put_back_in_service(number)
  expect bank.out_of_service() == [2]
}
