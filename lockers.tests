import ./helpers {
  ask, deposit, digits_of, full_bank, hour, large, longest, medium, new_bank, open, small, start,
  stay,
}

test "a confirmed parcel is stored in the smallest compartment that fits" {
  var bank = new_bank([large, small, medium])
  assignment = deposit(edit bank, "a", medium).assignment
  expect assignment == Assignment { parcel: "a", compartment: 2, deadline: start + 72h }
  expect bank.status("a") == :stored(assignment)
}

test "a compartment isn't offered to another courier while its door is open" {
  var bank = new_bank([small, medium])
  first = open(edit bank, "a", small)
  second = open(edit bank, "b", small)
  expect bank.status("a") == :door_open(0) and bank.status("b") == :door_open(1)
  expect ask(edit bank, "c", small) == :waiting
  receipt = bank.confirm(second, start) catch e { panic("{e}") }
  expect receipt.assignment.compartment == 1
  expect bank.confirm(first, start).assignment.compartment == 0
}

test "a canceled deposit frees its compartment, and can be tried again in another size" {
  var bank = new_bank([small, medium])
  reservation = open(edit bank, "a", small)
  expect bank.cancel(reservation)
  expect bank.status("a") is none
  expect deposit(edit bank, "a", medium).assignment.compartment == 1
  expect deposit(edit bank, "b", small).assignment.compartment == 0
}

test "a retry of a confirmed deposit gets the original assignment, whatever size it gives" {
  var bank = new_bank([small, medium])
  original = deposit(edit bank, "a", small).assignment
  expect ask(edit bank, "a", each(small, medium, large)) == :already_deposited(original)
  expect deposit(edit bank, "b", small).assignment.compartment == 1
}

test "a retry while the door is open gets no second door" {
  var bank = new_bank([small, small])
  reservation = open(edit bank, "a", small)
  expect ask(edit bank, "a", small) == :door_already_open(0)
  expect deposit(edit bank, "b", small).assignment.compartment == 1
  expect bank.cancel(reservation)
}

test "ids are compared exactly, and a blank one is an id like any other" {
  var bank = new_bank()
  for number, parcel in ["1Z9a", "1Z9A", ""] {
    expect deposit(edit bank, parcel).assignment == stay(parcel, number)
  }

  expect ask(edit bank, "") == :already_deposited(stay("", 2))
  expect ask(edit bank, "1Z9A\n") == :waiting
}

test "a parcel that could never fit is refused" {
  var bank = new_bank(each<List<Dimensions>>([], [small, medium]))
  expect ask(edit bank, "a", large) == :too_large
  expect bank.status("a") is none
}

test "a storage period has to be longer than zero" {
  expect Bank.new([small], each(0s, -1h)) fails :storage_period_not_positive
}

test "a bank can't have more compartments than it has codes for" {
  expect Bank.new(List.filled(500_001, small), 72h) fails :too_many_compartments
}

test "a code opens its own compartment, once" {
  var bank = new_bank([small, small])
  other = deposit(edit bank, "a", small).assignment
  receipt = deposit(edit bank, "b", small)
  digits = receipt.code.expose()
  expect digits_of(bank, "b") == digits

  expect bank.collect(digits, start) == receipt.assignment
  expect bank.status("a") == :stored(other) and bank.status("b") == :collected(receipt.assignment)
  expect bank.code_of("b") is none

  expect deposit(edit bank, "c", small).assignment.compartment == receipt.assignment.compartment
  expect bank.collect(digits, start) fails WrongCode {}
}

test "a wrong code opens nothing" {
  var bank = new_bank([small])
  assignment = deposit(edit bank, "a", small).assignment
  digits = digits_of(bank, "a")
  near_miss = digits[..5] + if digits[5] == '0' { "1" } else { "0" }
  expect bank.collect(each(near_miss, "", "a"), start) fails WrongCode {}
  expect bank.collect(digits, start) == assignment
}

test "a retry that comes after the pickup takes no compartment" {
  var bank = new_bank([small])
  original = deposit(edit bank, "a", small).assignment
  _ = bank.collect(digits_of(bank, "a"), start)
  expect ask(edit bank, "a", small) == :already_deposited(original)
  expect deposit(edit bank, "b", small).assignment.compartment == 0
}

// Has a medium compartment that holds "a", a large one that holds "b", and three parcels waiting.
fn bank_with_mixed_line() -> Bank {
  var bank = new_bank([medium, large])
  _ = deposit(edit bank, "a", small)
  _ = deposit(edit bank, "b", large)
  for (parcel, size) in [("big", large), ("older", small), ("newer", medium)] {
    _ = ask(edit bank, parcel, size)
  }

  bank
}

test "a parcel keeps its place on the overflow list when it's entered again" {
  var bank = bank_with_mixed_line()
  expect ask(edit bank, "older", small) == :waiting
  expect bank.waiting() == ["big", "older", "newer"] and bank.assigned() == []
}

test "a collected parcel's compartment is held for the oldest waiting parcel that fits" {
  var bank = bank_with_mixed_line()
  _ = bank.collect(digits_of(bank, "a"), start)
  expect bank.status("older") == :assigned(0) and bank.assigned() == ["older"]
  expect ask(edit bank, "newcomer", small) == :waiting
  expect deposit(edit bank, "older", small).assignment.compartment == 0
  expect bank.waiting() == ["big", "newer", "newcomer"] and bank.assigned() == []
}

test "a canceled or withdrawn parcel's compartment goes to the next in line" {
  var bank = bank_with_mixed_line()
  _ = bank.collect(digits_of(bank, "a"), start)
  if each(true, false) {
    reservation = open(edit bank, "older", small)
    expect bank.cancel(reservation)
  } else {
    expect bank.withdraw("older")
  }

  expect bank.status("older") is none and bank.status("newer") == :assigned(0)
}

test "a hold has no time limit, and isn't traded for a smaller compartment" {
  var bank = full_bank(["D"])
  for parcel in ["C", "A"] { _ = bank.collect(digits_of(bank, parcel), start) }
  expect bank.status("D") == :assigned(2)

  bank.expire(hour(1_000))
  expect bank.flagged() == [stay("B", 1)] and bank.status("D") == :assigned(2)
  expect deposit(edit bank, "E", now: hour(1_000)).assignment.compartment == 0
  expect deposit(edit bank, "D", now: hour(1_000)).assignment.compartment == 2
}

test "a parcel can't change its size without losing its place" {
  var bank = bank_with_mixed_line()
  _ = bank.collect(digits_of(bank, "a"), start)
  expect ask(edit bank, "older", large) == :size_changed
    and ask(edit bank, "big", small) == :size_changed
  expect bank.withdraw("big")
  expect ask(edit bank, "big", small) == :waiting
  expect bank.waiting() == ["newer", "big"]
}

test "a parcel that's stored, or whose door is open, can't be withdrawn" {
  var bank = new_bank([small, small])
  assignment = deposit(edit bank, "a", small).assignment
  reservation = open(edit bank, "b", small)
  expect not bank.withdraw(each("a", "b", "unknown"))
  expect bank.status("a") == :stored(assignment) and bank.status("b") == :door_open(1)
  expect bank.cancel(reservation)
}

const too_late = start + 72h + 1us

test "a code works at its deadline, and not a moment later" {
  var bank = new_bank([small, small])
  first = deposit(edit bank, "a", small).assignment
  second = deposit(edit bank, "b", small).assignment
  expect bank.collect(digits_of(bank, "a"), first.deadline) == first
  expect bank.collect(digits_of(bank, "b"), too_late) fails WrongCode {}
  expect bank.status("a") == :collected(first) and bank.status("b") == :flagged(second)
}

test "an open door has no time limit, and the storage period starts when it's confirmed" {
  var bank = new_bank()
  door = open(edit bank, "A")
  bank.expire(hour(100))
  expect bank.status("A") == :door_open(0)

  receipt = bank.confirm(door, hour(100))
  expect receipt.assignment == stay("A", 0, 172)
  expect bank.collect(receipt.code.expose(), hour(172)) == stay("A", 0, 172)
}

test "an expired code stays dead if the clock is set back" {
  var bank = new_bank([small])
  _ = deposit(edit bank, "a", small)
  digits = digits_of(bank, "a")
  bank.expire(too_late)
  expect bank.collect(digits, start) fails WrongCode {}
}

test "a code stays dead if the clock is set back, when only a confirmation came after its deadline" {
  var bank = new_bank([small, small])
  overdue = deposit(edit bank, "a", small).assignment
  digits = digits_of(bank, "a")
  reservation = open(edit bank, "b", small, overdue.deadline)
  _ = bank.confirm(reservation, too_late)
  expect bank.collect(digits, start) fails WrongCode {}
  expect bank.flagged() == [overdue]
}

test "a new parcel can have an overdue one's compartment, and a late retry takes none" {
  var bank = new_bank([small, medium])
  original = deposit(edit bank, "a", small).assignment
  expect ask(edit bank, "a", small, too_late) == :already_deposited(original)
  expect deposit(edit bank, "b", small, too_late).assignment.compartment == 0
  expect bank.flagged() == [original]
}

test "an overdue parcel's compartment goes to the oldest waiting parcel that fits" {
  var bank = bank_with_mixed_line()
  bank.expire(too_late)
  expect bank.status("big") == :assigned(1) and bank.status("older") == :assigned(0)
  expect bank.waiting() == ["newer"]
}

test "when several compartments are freed at once, the oldest parcel gets the smallest" {
  var bank = new_bank([large, small])
  _ = deposit(edit bank, "a", large, start - 1h)
  _ = deposit(edit bank, "b", small)
  _ = ask(edit bank, "older", small)
  _ = ask(edit bank, "newer", large)
  bank.expire(too_late)
  expect bank.status("older") == :assigned(1) and bank.status("newer") == :assigned(0)
}

test "an overdue compartment is handed on before the one that a code is opening" {
  var bank = new_bank([large, small])
  _ = deposit(edit bank, "a", large)
  _ = deposit(edit bank, "b", small, start + 1h)
  _ = ask(edit bank, "older", small)
  _ = ask(edit bank, "newer", small)
  _ = bank.collect(digits_of(bank, "b"), too_late)
  expect bank.status("older") == :assigned(0) and bank.status("newer") == :assigned(1)
}

test "a parcel stays flagged until it's marked as returned" {
  var bank = new_bank([small, small])
  later = deposit(edit bank, "a", small).assignment
  earlier = deposit(edit bank, "b", small, start - 1h).assignment
  expect not bank.mark_returned("a")
  bank.expire(too_late)
  expect bank.flagged() == [earlier, later]
  expect bank.mark_returned("a") and not bank.mark_returned("a")
  expect bank.status("a") == :returned(later) and bank.flagged() == [earlier]
}

test "a storage period that reaches past the end of time never runs out" {
  var bank = Bank.new([small], longest)
  assignment = deposit(edit bank, "a", small).assignment
  expect bank.collect(digits_of(bank, "a"), start + 24h * 365 * 10_000) == assignment
}

test "a reservation from another bank is refused, and doesn't store the parcel over someone else's" {
  var here = new_bank([small]), there = new_bank([small])
  assignment = deposit(edit there, "a", small).assignment
  revision = there.revision
  expect there.confirm(open(edit here, "b", small), start) fails WrongReservation {}
  expect there.status("a") == :stored(assignment) and there.status("b") is none
  expect there.revision == revision and here.status("b") == :door_open(0)
}

test "canceling another bank's reservation is refused, and frees no stored parcel's compartment" {
  var here = new_bank([small]), there = new_bank([small])
  assignment = deposit(edit there, "a", small).assignment
  revision = there.revision
  expect not there.cancel(open(edit here, "a", small))
  expect there.status("a") == :stored(assignment) and there.revision == revision
}

test "a refused confirmation still flags what's overdue" {
  var here = new_bank([small]), there = new_bank([small])
  overdue = deposit(edit there, "a", small).assignment
  expect there.confirm(open(edit here, "b", small), too_late) fails WrongReservation {}
  expect there.flagged() == [overdue] and there.status("b") is none
}
