// Giving a recipient more time, as a user of the package sees it.

import lockers { Bank, WrongCode }
import ../helpers { ask, deposit, digits_of, full_bank, hour, longest, low, new_bank, open, stay }

test "an extended parcel keeps its compartment and its code until the new deadline" {
  var bank = new_bank()
  digits = deposit(edit bank, "A").code.expose()
  expect bank.extend("A", 24h, hour(60)) == stay("A", 0, 96)
  expect bank.status("A") == :stored(stay("A", 0, 96))
  expect digits_of(bank, "A") == digits

  expect bank.collect(digits, hour(96)) == stay("A", 0, 96)
  expect bank.status("A") == :collected(stay("A", 0, 96))
  expect bank.collect(digits, hour(96)) fails WrongCode {}
}

test "an extended parcel outstays the others, and is flagged with its new deadline" {
  var bank = full_bank(["D"])
  digits = digits_of(bank, "A")
  _ = bank.extend("A", 24h, hour(1))

  bank.expire(hour(73))
  expect bank.flagged() == [stay("B", 1, 72), stay("C", 2, 72)]
  expect bank.status("A") == :stored(stay("A", 0, 96)) and bank.status("D") == :assigned(1)

  expect bank.collect(digits, hour(97)) fails WrongCode {}
  expect bank.flagged() == [stay("B", 1, 72), stay("C", 2, 72), stay("A", 0, 96)]
  expect bank.status("A") == :flagged(stay("A", 0, 96))
  expect bank.mark_returned("A") and bank.status("A") == :returned(stay("A", 0, 96))
}

test "extensions add up to one storage period, and one that would go over is refused whole" {
  var bank = new_bank()
  _ = deposit(edit bank, "A")
  expect bank.extend("A", 48h, hour(1)) == stay("A", 0, 120)
  expect bank.extend("A", 25h, hour(1)) fails :over_limit
  expect bank.status("A") == :stored(stay("A", 0, 120))
  expect bank.extend("A", 24h, hour(1)) == stay("A", 0, 144)
  expect bank.extend("A", each(1s, 1us), hour(1)) fails :over_limit
}

test "no time, negative time and far too much time are refused, and change nothing" {
  var bank = new_bank()
  _ = deposit(edit bank, "A")
  revision = bank.revision
  for extra in [0s, -1h, -longest] {
    expect bank.extend("A", extra, hour(1)) fails :extra_time_not_positive
  }

  for extra in [24h * 365 * 100, longest] {
    expect bank.extend("A", extra, hour(1)) fails :over_limit
  }

  expect bank.status("A") == :stored(stay("A", 0, 72)) and bank.revision == revision
  expect bank.extend("A", 72h, hour(1)) == stay("A", 0, 144) and bank.revision > revision
}

test "a parcel that isn't stored is refused for that, whatever the extra time" {
  var bank = new_bank()
  a = deposit(edit bank, "A").code.expose()
  b = open(edit bank, "B")
  _ = deposit(edit bank, "C")
  for parcel in ["D", "E"] { expect ask(edit bank, parcel) == :waiting }
  _ = bank.collect(a, hour(1)) catch e { panic("{e}") }
  expect bank.status("B") == :door_open(1) and bank.status("D") == :assigned(0)

  parcel = each("A", "B", "D", "E", "G")
  expect bank.extend(parcel, each(1h, 0s, 73h), hour(1)) fails :not_stored
  expect bank.cancel(b)
}

test "a parcel can be extended at its deadline, and a moment later it's flagged instead" {
  var bank = new_bank()
  for parcel in ["A", "B"] { _ = deposit(edit bank, parcel) }
  expect bank.extend("A", 1h, hour(72)) == stay("A", 0, 73)
  expect bank.extend("B", 24h, hour(72) + 1s) fails :not_stored
  expect bank.flagged() == [stay("B", 1, 72)] and bank.status("A") == :stored(stay("A", 0, 73))

  // Setting the clock back doesn't help.
  expect bank.extend("B", 24h, hour(1)) fails :not_stored
  expect bank.mark_returned("B")
  expect bank.extend("B", 24h, hour(1)) fails :not_stored
}

test "a parcel in a compartment that's out of service can be extended" {
  var bank = new_bank()
  digits = deposit(edit bank, "A").code.expose()
  expect bank.take_out_of_service(0)
  expect bank.extend("A", 24h, hour(1)) == stay("A", 0, 96)
  expect bank.collect(digits, hour(90)) == stay("A", 0, 96) and bank.out_of_service() == [0]
}

test "a courier's retry gets the original assignment, even after an extension" {
  var bank = new_bank()
  digits = deposit(edit bank, "A").code.expose()
  _ = bank.extend("A", 24h, hour(1))
  expect ask(edit bank, "A") == :already_deposited(stay("A", 0, 72))
  expect bank.collect(digits, hour(90)) == stay("A", 0, 96)
  expect ask(edit bank, "A") == :already_deposited(stay("A", 0, 72))
}

test "the limit holds for a storage period that reaches past the end of time" {
  var bank = Bank.new([low], longest)
  original = deposit(edit bank, "A").assignment
  expect ask(edit bank, "A") == :already_deposited(original)
  expect bank.extend("A", longest - 1h, hour(1)) == original
  expect bank.extend("A", 2h, hour(1)) fails :over_limit
  expect bank.extend("A", 1h, hour(1)) == original
  expect bank.extend("A", 1us, hour(1)) fails :over_limit
  expect ask(edit bank, "A") == :already_deposited(original)
}
