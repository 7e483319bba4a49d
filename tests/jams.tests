// Compartments that are out of service, as a user of the package sees them.

import lockers { Bank, Dimensions, WrongCode }
import ../helpers { ask, deposit, digits_of, full_bank, new_bank, open, start }

// Types a parcel's code, and returns the compartment that opens.
fn pick_up(edit bank: Bank, parcel: Text) -> Size {
  bank.collect(digits_of(bank, parcel), start + 1h).compartment
}

test "after a jam at a deposit, no parcel is sent to that door until it's put back" {
  var bank = new_bank()
  reservation = open(edit bank, "A")
  expect reservation.compartment == 0
  expect bank.take_out_of_service(0) and bank.status("A") == :door_open(0)
  expect bank.cancel(reservation)
  expect deposit(edit bank, "A").assignment.compartment == 1
  expect deposit(edit bank, "B").assignment.compartment == 2
  expect ask(edit bank, "C") == :waiting and bank.out_of_service() == [0]
  expect bank.put_back_in_service(0)
  expect bank.status("C") == :assigned(0) and bank.out_of_service() == []
}

test "after a jam at a pickup, the next parcel waits at its place and the code stays used" {
  var bank = full_bank(["D", "E"])
  digits = digits_of(bank, "A")
  expect pick_up(edit bank, "A") == 0 and bank.status("D") == :assigned(0)
  expect bank.take_out_of_service(0)
  expect bank.waiting() == ["D", "E"] and bank.assigned() == []
  expect bank.status("A") is some(:collected(_))
  expect bank.collect(digits, start + 1h) fails WrongCode {}
  expect pick_up(edit bank, "B") == 1
  expect bank.status("D") == :assigned(1) and bank.waiting() == ["E"]
}

test "a parcel that's stored out of service is collected or flagged, and nobody gets its place" {
  var bank = full_bank(["D"])
  expect bank.take_out_of_service(0) and bank.take_out_of_service(1)
  expect pick_up(edit bank, "A") == 0 and bank.waiting() == ["D"]
  bank.expire(start + 73h)
  expect bank.flagged().map(stay => stay.parcel) == ["B", "C"]
  expect bank.status("D") == :assigned(2) and bank.out_of_service() == [0, 1]
}

test "a parcel that loses its hold gets the smallest free compartment" {
  var bank = full_bank(["D"])
  for parcel in ["A", "C", "B"] { _ = pick_up(edit bank, parcel) }
  expect bank.status("D") == :assigned(0)
  expect bank.take_out_of_service(0)
  expect bank.status("D") == :assigned(1)
  expect deposit(edit bank, "D").assignment.compartment == 1
}

test "a parcel that loses its hold takes nothing from a later one, and is next in line" {
  var bank = full_bank(["D", "E", "F"])
  for parcel in ["A", "B"] { _ = pick_up(edit bank, parcel) }
  expect bank.status("D") == :assigned(0) and bank.status("E") == :assigned(1)
  expect bank.take_out_of_service(0)
  expect bank.status("E") == :assigned(1) and bank.waiting() == ["D", "F"]
  _ = pick_up(edit bank, "C")
  expect bank.status("D") == :assigned(2) and bank.waiting() == ["F"]
}

test "a canceled deposit's compartment goes to no waiting parcel while it's out of service" {
  var bank = full_bank(["D", "E"])
  _ = pick_up(edit bank, "A")
  reservation = open(edit bank, "D")
  expect bank.take_out_of_service(0) and bank.status("D") == :door_open(0)
  expect bank.cancel(reservation)
  expect ask(edit bank, "D") == :waiting

  // It's the cancellation that costs D its place: a canceled parcel is new, even after a jam.
  expect bank.waiting() == ["E", "D"] and bank.assigned() == []
}

test "a parcel that only fits a compartment that's out of service waits for it" {
  var bank = new_bank()
  expect bank.take_out_of_service(2)
  expect ask(edit bank, "fits", Dimensions { width: 300, height: 200, depth: 400 }) == :waiting
  expect ask(edit bank, "huge", Dimensions { width: 500, height: 500, depth: 500 }) == :too_large
  expect bank.put_back_in_service(2) and bank.status("fits") == :assigned(2)
}

test "an open door can be confirmed out of service, and its parcel stays when it's put back" {
  var bank = new_bank()
  reservation = open(edit bank, "A")
  expect bank.take_out_of_service(0)
  stay = bank.confirm(reservation, start).assignment
  expect stay.compartment == 0 and bank.status("A") == :stored(stay)
  expect bank.put_back_in_service(0)
  expect deposit(edit bank, "B").assignment.compartment == 1 and pick_up(edit bank, "A") == 0
}

test "a parcel that lost its hold gets the compartment again when it's put back" {
  var bank = full_bank(["D", "E"])
  _ = pick_up(edit bank, "A")
  expect bank.take_out_of_service(0) and bank.put_back_in_service(0)
  expect bank.status("D") == :assigned(0) and bank.waiting() == ["E"]
  expect bank.put_back_in_service(0)
  expect bank.status("D") == :assigned(0) and bank.waiting() == ["E"]
}

test "those that are out are listed lowest first, and a repeat changes nothing" {
  var bank = new_bank()
  for number in [2, 0, 0] { expect bank.take_out_of_service(number) }
  expect bank.put_back_in_service(1) and bank.out_of_service() == [0, 2]
  expect bank.put_back_in_service(0) and bank.out_of_service() == [2]
}

test "a number that the bank doesn't have is refused" {
  var bank = new_bank()
  number = each(3, -1, Int.min_value(), Int.max_value())
  expect bank.take_out_of_service(2)
  expect not bank.take_out_of_service(number) and not bank.put_back_in_service(number)
  expect bank.out_of_service() == [2]
}
