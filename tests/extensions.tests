// Giving a recipient more time, as a user of the package sees it.

import lockers { Assignment, Bank, Dimensions, Reservation, WrongCode }

const low = Dimensions { width: 400, height: 80, depth: 500 }
const tall = Dimensions { width: 400, height: 300, depth: 500 }
const book = Dimensions { width: 150, height: 40, depth: 220 }
const start = Moment.from_seconds(1_800_000_000)
const longest = Duration.from_ms(Int.max_value())

fn hour(count: Int) -> Moment { start + count * 1h }

fn new_bank() -> Bank { Bank.new([low, low, tall], 72h) }

fn open(edit bank: Bank, parcel: Text) -> Reservation {
  :reserved(reservation) = bank.reserve(parcel, book, start) else panic("{parcel} got no door")
  reservation
}

// Returns the parcel's code.
fn store(edit bank: Bank, parcel: Text) -> Text {
  reservation = open(edit bank, parcel)
  bank.confirm(reservation, start).code.expose() catch e { panic("{e}") }
}

fn join_line(edit bank: Bank, parcel: Text) {
  :waiting = bank.reserve(parcel, book, start) else panic("{parcel} should wait")
}

fn retry(edit bank: Bank, parcel: Text) -> Assignment {
  :already_deposited(original) = bank.reserve(parcel, book, start) else panic("it was forgotten")
  original
}

fn stay(parcel: Text, compartment: Size, until: Int) -> Assignment {
  Assignment { parcel, compartment, deadline: hour(until) }
}

test "an extended parcel keeps its compartment and its code until the new deadline" {
  var bank = new_bank()
  digits = store(edit bank, "A")
  expect bank.extend("A", 24h, hour(60)) == stay("A", 0, 96)
  expect bank.status("A") == :stored(stay("A", 0, 96))
  expect bank.code_of("A").map(code => code.expose()) == digits

  expect bank.collect(digits, hour(96)) == stay("A", 0, 96)
  expect bank.status("A") == :collected(stay("A", 0, 96))
  expect bank.collect(digits, hour(96)) fails WrongCode {}
}

test "an extended parcel outstays the others, and is flagged with its new deadline" {
  var bank = new_bank()
  codes = ["A", "B", "C"].map(parcel => store(edit bank, parcel))
  join_line(edit bank, "D")
  _ = bank.extend("A", 24h, hour(1))

  bank.expire(hour(73))
  expect bank.flagged() == [stay("B", 1, 72), stay("C", 2, 72)]
  expect bank.status("A") == :stored(stay("A", 0, 96)) and bank.status("D") == :assigned(1)

  expect bank.collect(codes[0], hour(97)) fails WrongCode {}
  expect bank.flagged() == [stay("B", 1, 72), stay("C", 2, 72), stay("A", 0, 96)]
  expect bank.status("A") == :flagged(stay("A", 0, 96))
  expect bank.mark_returned("A") and bank.status("A") == :returned(stay("A", 0, 96))
}

test "extensions add up to one storage period, and one that would go over is refused whole" {
  var bank = new_bank()
  _ = store(edit bank, "A")
  expect bank.extend("A", 48h, hour(1)) == stay("A", 0, 120)
  expect bank.extend("A", 25h, hour(1)) fails :over_limit
  expect bank.status("A") == :stored(stay("A", 0, 120))
  expect bank.extend("A", 24h, hour(1)) == stay("A", 0, 144)
  expect bank.extend("A", each(1s, 1us), hour(1)) fails :over_limit
}

test "no time, negative time and far too much time are refused, and change nothing" {
  var bank = new_bank()
  _ = store(edit bank, "A")
  revision = bank.revision
  for extra in [0s, -1h, -longest] {
    expect bank.extend("A", extra, hour(1)) fails :extra_time_not_positive
  }

  for extra in [24h * 365 * 100, longest] {
    expect bank.extend("A", extra, hour(1)) fails :over_limit
  }

  expect bank.status("A") == :stored(stay("A", 0, 72)) and bank.revision == revision
  expect bank.extend("A", 72h, hour(1)) == stay("A", 0, 144) and bank.revision > revision
}

test "a parcel that isn't stored is refused for that, whatever the extra time" {
  var bank = new_bank()
  a = store(edit bank, "A")
  b = open(edit bank, "B")
  _ = store(edit bank, "C")
  for parcel in ["D", "E"] { join_line(edit bank, parcel) }
  _ = bank.collect(a, hour(1)) catch e { panic("{e}") }
  expect bank.status("B") == :door_open(1) and bank.status("D") == :assigned(0)

  parcel = each("A", "B", "D", "E", "G")
  expect bank.extend(parcel, each(1h, 0s, 73h), hour(1)) fails :not_stored
  expect bank.cancel(b)
}

test "a parcel can be extended at its deadline, and a moment later it's flagged instead" {
  var bank = new_bank()
  for parcel in ["A", "B"] { _ = store(edit bank, parcel) }
  expect bank.extend("A", 1h, hour(72)) == stay("A", 0, 73)
  expect bank.extend("B", 24h, hour(72) + 1s) fails :not_stored
  expect bank.flagged() == [stay("B", 1, 72)] and bank.status("A") == :stored(stay("A", 0, 73))

  // Setting the clock back doesn't help.
  expect bank.extend("B", 24h, hour(1)) fails :not_stored
  expect bank.mark_returned("B")
  expect bank.extend("B", 24h, hour(1)) fails :not_stored
}

test "a parcel in a compartment that's out of service can be extended" {
  var bank = new_bank()
  digits = store(edit bank, "A")
  expect bank.take_out_of_service(0)
  expect bank.extend("A", 24h, hour(1)) == stay("A", 0, 96)
  expect bank.collect(digits, hour(90)) == stay("A", 0, 96) and bank.out_of_service() == [0]
}

test "a courier's retry gets the original assignment, even after an extension" {
  var bank = new_bank()
  digits = store(edit bank, "A")
  _ = bank.extend("A", 24h, hour(1))
  expect retry(edit bank, "A") == stay("A", 0, 72)
  expect bank.collect(digits, hour(90)) == stay("A", 0, 96)
  expect retry(edit bank, "A") == stay("A", 0, 72)
}

test "the limit holds for a storage period that reaches past the end of time" {
  var bank = Bank.new([low], longest)
  _ = store(edit bank, "A")
  original = retry(edit bank, "A")
  expect bank.extend("A", longest - 1h, hour(1)) == original
  expect bank.extend("A", 2h, hour(1)) fails :over_limit
  expect bank.extend("A", 1h, hour(1)) == original
  expect bank.extend("A", 1us, hour(1)) fails :over_limit
  expect retry(edit bank, "A") == original
}
