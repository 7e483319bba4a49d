import ./helpers { large, medium, small }

const monday = Moment.from_seconds(1_800_000_000)

fn bank_of(compartments: [Dimensions]) -> Bank { Bank.new(compartments, 72h) }

fn Bank.open(edit self, parcel: Text, size: Dimensions, now: Moment = monday) -> Reservation {
  :reserved(reservation) = @reserve(parcel, size, now) else panic("{parcel} got no door")
  reservation
}

fn Bank.deposit(edit self, parcel: Text, size: Dimensions, now: Moment = monday) -> Assignment {
  reservation = @open(parcel, size, now)
  @confirm(reservation, now).assignment catch e { panic("{e}") }
}

fn Bank.digits(self, parcel: Text) -> Text {
  (@code_of(parcel) else panic("{parcel} has no code")).expose()
}

// An Answer that can be compared, because it doesn't hold a reservation.
type Reply =
  | waiting
  | door_already_open(Size)
  | already_deposited(Assignment)
  | too_large
  | size_changed

// Enters a parcel that shouldn't get a door.
fn Bank.ask(edit self, parcel: Text, size: Dimensions, now: Moment = monday) -> Reply {
  match @reserve(parcel, size, now) {
    :reserved(_) => panic("{parcel} got a door")
    :waiting => :waiting
    :door_already_open(compartment) => :door_already_open(compartment)
    :already_deposited(assignment) => :already_deposited(assignment)
    :too_large => :too_large
    :size_changed => :size_changed
  }
}

test "a confirmed parcel is stored in the smallest compartment that fits" {
  var bank = bank_of([large, small, medium])
  assignment = bank.deposit("a", medium)
  expect assignment == Assignment { parcel: "a", compartment: 2, deadline: monday + 72h }
  expect bank.status("a") == :stored(assignment)
}

test "a compartment isn't offered to another courier while its door is open" {
  var bank = bank_of([small, medium])
  first = bank.open("a", small)
  second = bank.open("b", small)
  expect bank.status("a") == :door_open(0) and bank.status("b") == :door_open(1)
  expect bank.ask("c", small) == :waiting
  receipt = bank.confirm(second, monday) catch e { panic("{e}") }
  expect receipt.assignment.compartment == 1
  expect bank.confirm(first, monday).assignment.compartment == 0
}

test "a canceled deposit frees its compartment, and can be tried again in another size" {
  var bank = bank_of([small, medium])
  reservation = bank.open("a", small)
  expect bank.cancel(reservation)
  expect bank.status("a") is none
  expect bank.deposit("a", medium).compartment == 1
  expect bank.deposit("b", small).compartment == 0
}

test "a retry of a confirmed deposit gets the original assignment, whatever size it gives" {
  var bank = bank_of([small, medium])
  original = bank.deposit("a", small)
  expect bank.ask("a", each(small, medium, large)) == :already_deposited(original)
  expect bank.deposit("b", small).compartment == 1
}

test "a retry while the door is open gets no second door" {
  var bank = bank_of([small, small])
  reservation = bank.open("a", small)
  expect bank.ask("a", small) == :door_already_open(0)
  expect bank.deposit("b", small).compartment == 1
  expect bank.cancel(reservation)
}

test "a parcel that could never fit is refused" {
  var bank = bank_of(each<List<Dimensions>>([], [small, medium]))
  expect bank.ask("a", large) == :too_large
  expect bank.status("a") is none
}

test "a storage period has to be longer than zero" {
  expect Bank.new([small], each(0s, -1h)) fails :storage_period_not_positive
}

test "a bank can't have more compartments than it has codes for" {
  expect Bank.new(List.filled(500_001, small), 72h) fails :too_many_compartments
}

test "a code opens its own compartment, once" {
  var bank = bank_of([small, small])
  other = bank.deposit("a", small)
  reservation = bank.open("b", small)
  receipt = bank.confirm(reservation, monday)
  digits = receipt.code.expose()
  expect bank.digits("b") == digits

  expect bank.collect(digits, monday) == receipt.assignment
  expect bank.status("a") == :stored(other) and bank.status("b") == :collected(receipt.assignment)
  expect bank.code_of("b") is none

  expect bank.deposit("c", small).compartment == receipt.assignment.compartment
  expect bank.collect(digits, monday) fails WrongCode {}
}

test "a wrong code opens nothing" {
  var bank = bank_of([small])
  assignment = bank.deposit("a", small)
  digits = bank.digits("a")
  near_miss = digits[..5] + if digits[5] == '0' { "1" } else { "0" }
  expect bank.collect(each(near_miss, "", "a"), monday) fails WrongCode {}
  expect bank.collect(digits, monday) == assignment
}

test "a retry that comes after the pickup takes no compartment" {
  var bank = bank_of([small])
  original = bank.deposit("a", small)
  _ = bank.collect(bank.digits("a"), monday)
  expect bank.ask("a", small) == :already_deposited(original)
  expect bank.deposit("b", small).compartment == 0
}

// Has a medium compartment that holds "a", a large one that holds "b", and three parcels waiting.
fn full_bank() -> Bank {
  var bank = bank_of([medium, large])
  _ = bank.deposit("a", small)
  _ = bank.deposit("b", large)
  for (parcel, size) in [("big", large), ("older", small), ("newer", medium)] {
    _ = bank.ask(parcel, size)
  }

  bank
}

test "a parcel keeps its place on the overflow list when it's entered again" {
  var bank = full_bank()
  expect bank.ask("older", small) == :waiting
  expect bank.waiting() == ["big", "older", "newer"] and bank.assigned() == []
}

test "a collected parcel's compartment is held for the oldest waiting parcel that fits" {
  var bank = full_bank()
  _ = bank.collect(bank.digits("a"), monday)
  expect bank.status("older") == :assigned(0) and bank.assigned() == ["older"]
  expect bank.ask("newcomer", small) == :waiting
  expect bank.deposit("older", small).compartment == 0
  expect bank.waiting() == ["big", "newer", "newcomer"] and bank.assigned() == []
}

test "a canceled or withdrawn parcel's compartment goes to the next in line" {
  var bank = full_bank()
  _ = bank.collect(bank.digits("a"), monday)
  if each(true, false) {
    reservation = bank.open("older", small)
    expect bank.cancel(reservation)
  } else {
    expect bank.withdraw("older")
  }

  expect bank.status("older") is none and bank.status("newer") == :assigned(0)
}

test "a parcel can't change its size without losing its place" {
  var bank = full_bank()
  _ = bank.collect(bank.digits("a"), monday)
  expect bank.ask("older", large) == :size_changed and bank.ask("big", small) == :size_changed
  expect bank.withdraw("big")
  expect bank.ask("big", small) == :waiting
  expect bank.waiting() == ["newer", "big"]
}

test "a parcel that's stored, or whose door is open, can't be withdrawn" {
  var bank = bank_of([small, small])
  assignment = bank.deposit("a", small)
  reservation = bank.open("b", small)
  expect not bank.withdraw(each("a", "b", "unknown"))
  expect bank.status("a") == :stored(assignment) and bank.status("b") == :door_open(1)
  expect bank.cancel(reservation)
}

const too_late = monday + 72h + 1us

test "a code works at its deadline, and not a moment later" {
  var bank = bank_of([small, small])
  first = bank.deposit("a", small)
  second = bank.deposit("b", small)
  expect bank.collect(bank.digits("a"), first.deadline) == first
  expect bank.collect(bank.digits("b"), too_late) fails WrongCode {}
  expect bank.status("a") == :collected(first) and bank.status("b") == :flagged(second)
}

test "an expired code stays dead if the clock is set back" {
  var bank = bank_of([small])
  _ = bank.deposit("a", small)
  digits = bank.digits("a")
  bank.expire(too_late)
  expect bank.collect(digits, monday) fails WrongCode {}
}

test "a code stays dead if the clock is set back, when only a confirmation came after its deadline" {
  var bank = bank_of([small, small])
  overdue = bank.deposit("a", small)
  digits = bank.digits("a")
  reservation = bank.open("b", small, overdue.deadline)
  _ = bank.confirm(reservation, too_late)
  expect bank.collect(digits, monday) fails WrongCode {}
  expect bank.flagged() == [overdue]
}

test "a new parcel can have an overdue one's compartment, and a late retry takes none" {
  var bank = bank_of([small, medium])
  original = bank.deposit("a", small)
  expect bank.ask("a", small, too_late) == :already_deposited(original)
  expect bank.deposit("b", small, too_late).compartment == 0
  expect bank.flagged() == [original]
}

test "an overdue parcel's compartment goes to the oldest waiting parcel that fits" {
  var bank = full_bank()
  bank.expire(too_late)
  expect bank.status("big") == :assigned(1) and bank.status("older") == :assigned(0)
  expect bank.waiting() == ["newer"]
}

test "when several compartments are freed at once, the oldest parcel gets the smallest" {
  var bank = bank_of([large, small])
  _ = bank.deposit("a", large, monday - 1h)
  _ = bank.deposit("b", small)
  _ = bank.ask("older", small)
  _ = bank.ask("newer", large)
  bank.expire(too_late)
  expect bank.status("older") == :assigned(1) and bank.status("newer") == :assigned(0)
}

test "an overdue compartment is handed on before the one that a code is opening" {
  var bank = bank_of([large, small])
  _ = bank.deposit("a", large)
  _ = bank.deposit("b", small, monday + 1h)
  _ = bank.ask("older", small)
  _ = bank.ask("newer", small)
  _ = bank.collect(bank.digits("b"), too_late)
  expect bank.status("older") == :assigned(0) and bank.status("newer") == :assigned(1)
}

test "a parcel stays flagged until it's marked as returned" {
  var bank = bank_of([small, small])
  later = bank.deposit("a", small)
  earlier = bank.deposit("b", small, monday - 1h)
  expect not bank.mark_returned("a")
  bank.expire(too_late)
  expect bank.flagged() == [earlier, later]
  expect bank.mark_returned("a") and not bank.mark_returned("a")
  expect bank.status("a") == :returned(later) and bank.flagged() == [earlier]
}

test "a storage period that reaches past the end of time never runs out" {
  var bank = Bank.new([small], Duration.from_ms(Int.max_value()))
  assignment = bank.deposit("a", small)
  expect bank.collect(bank.digits("a"), monday + 24h * 365 * 10_000) == assignment
}

test "a reservation from another bank is refused, and doesn't store the parcel over someone else's" {
  var here = bank_of([small]), there = bank_of([small])
  assignment = there.deposit("a", small)
  revision = there.revision
  expect there.confirm(here.open("b", small), monday) fails WrongReservation {}
  expect there.status("a") == :stored(assignment) and there.status("b") is none
  expect there.revision == revision and here.status("b") == :door_open(0)
}

test "canceling another bank's reservation is refused, and frees no stored parcel's compartment" {
  var here = bank_of([small]), there = bank_of([small])
  assignment = there.deposit("a", small)
  revision = there.revision
  expect not there.cancel(here.open("a", small))
  expect there.status("a") == :stored(assignment) and there.revision == revision
}

test "a refused confirmation still flags what's overdue" {
  var here = bank_of([small]), there = bank_of([small])
  overdue = there.deposit("a", small)
  expect there.confirm(here.open("b", small), too_late) fails WrongReservation {}
  expect there.flagged() == [overdue] and there.status("b") is none
}
