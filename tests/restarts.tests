// Revisions, saves and restarts, as a user of the package sees them.

import lockers {
  Assignment, Bank, Dimensions, KeyTooShort, Reservation, Stamp, WrongCode, WrongReservation,
}
import ../helpers {
  ask, bare_revision, book, deposit, digits_of, first_format, full_bank, hour, key, longest, low,
  new_bank, open, restore, restore_and_cancel, restore_with_one_door, second_format,
  second_format_with_door, stamp_from, start, stay, tall, third_format,
}

fn restart(edit bank: Bank) { bank = restore(bank.save(key), bank.stamp()) }

test "after a restart, a used code is dead, a live one works once, and a retry is recognized" {
  var bank = new_bank()
  a = deposit(edit bank, "A").code.expose()
  b = deposit(edit bank, "B").code.expose()
  expect bank.collect(a, start + 1h).compartment == 0

  restart(edit bank)
  expect bank.collect(a, start + 1h) fails WrongCode {}
  expect ask(edit bank, "A") == :already_deposited(stay("A", 0))
  expect bank.collect(b, start + 72h) == stay("B", 1)
  expect bank.collect(b, start + 72h) fails WrongCode {}
}

test "a restart keeps the line, its holds and what's out of service" {
  var bank = full_bank(["D", "E", "F"])
  codes = ["A", "B", "C"].map(parcel => digits_of(bank, parcel))
  for digits in codes[..2] { _ = bank.collect(digits, start + 1h) }
  expect bank.take_out_of_service(0)

  restart(edit bank)
  expect bank.out_of_service() == [0] and bank.status("E") == :assigned(1)
  expect bank.waiting() == ["D", "F"]
  expect ask(edit bank, "G", book, start + 1h) == :waiting and bank.waiting() == ["D", "F", "G"]
  _ = bank.collect(codes[2], start + 1h)
  expect bank.status("D") == :assigned(2)
}

test "a restart flags nothing, time that's spent off counts, and flags are kept" {
  var bank = full_bank(["D"])
  codes = ["A", "B", "C"].map(parcel => digits_of(bank, parcel))
  restart(edit bank)
  expect bank.flagged() == []
  expect bank.collect(codes[0], start + 80h) fails WrongCode {}
  expect bank.flagged() == [stay("A", 0), stay("B", 1), stay("C", 2)]
  expect bank.status("D") == :assigned(0) and bank.mark_returned("A")

  restart(edit bank)
  expect bank.status("A") == :returned(stay("A", 0)) and bank.status("D") == :assigned(0)
  expect bank.flagged() == [stay("B", 1), stay("C", 2)]
  expect bank.collect(codes[1], start + 2h) fails WrongCode {}
}

test "flagged parcels with the same deadline and compartment keep their order" {
  var bank = new_bank()
  for parcel in ["A", "B", "C", "D"] {
    _ = deposit(edit bank, parcel)
    bank.expire(start + 73h)  // The clock is set back for the next one.
  }

  expect bank.mark_returned("A")
  before = bank.flagged()
  restart(edit bank)
  expect bank.flagged() == before
}

test "a restart keeps a new deadline, and how much more time can be granted" {
  var bank = new_bank()
  digits = deposit(edit bank, "A").code.expose()
  extended = bank.extend("A", 48h, start + 1h)

  restart(edit bank)
  expect bank.status("A") == :stored(extended) and extended.deadline == start + 120h
  expect bank.extend("A", 25h, start + 100h) fails :over_limit
  expect bank.extend("A", 24h, start + 100h).deadline == start + 144h

  restart(edit bank)
  expect bank.extend("A", 1us, start + 100h) fails :over_limit
  expect ask(edit bank, "A") == :already_deposited(stay("A", 0))
  expect bank.collect(digits, start + 144h).deadline == start + 144h
}

test "each door that was open is handed back, lowest compartment first" {
  var before = new_bank()
  a = open(edit before, "A")
  b = open(edit before, "B")
  expect before.cancel(a)
  c = open(edit before, "C")
  expect before.take_out_of_service(1)
  save = before.save(key) catch _ { panic("the key is long enough") }
  stamp = before.stamp()
  for door in take [b, c] { expect before.cancel(door) }

  var (bank, doors) = Bank.restore(save, key, stamp)
  first = doors.remove(0)
  second = doors.remove(0)
  for _ in take doors { panic("only two were open") }
  expect first.parcel == "C" and first.compartment == 0
  expect second.parcel == "B" and second.compartment == 1
  expect ask(edit bank, "B") == :door_already_open(1)

  stored = bank.confirm(second, start + 5h).assignment catch e { panic("{e}") }
  expect stored == stay("B", 1, 77)
  expect bank.status("B") == :stored(stored)
  expect bank.cancel(first)
  d = open(edit bank, "D", now: start + 5h)
  expect d.compartment == 0
  expect bank.cancel(d)
}

// Saves and restores a bank that has one door open, and returns the reservation that's handed back.
fn recover(edit bank: Bank) -> Reservation {
  save = bank.save(key) catch e { panic("{e}") }
  (restored, door) = restore_with_one_door(save, bank.stamp())
  bank = restored
  door
}

test "a reservation from before a restore doesn't confirm the door that was handed back" {
  var bank = new_bank()
  earlier = open(edit bank, "A")
  handed_back = recover(edit bank)
  expect bank.confirm(earlier, start) fails WrongReservation {}
  expect bank.status("A") == :door_open(0)
  expect bank.confirm(handed_back, start).assignment == stay("A", 0)
}

test "nor does it cancel a later opening of that door, for the same parcel" {
  var bank = new_bank()
  earlier = open(edit bank, "A")
  handed_back = recover(edit bank)
  expect bank.cancel(handed_back)
  again = open(edit bank, "A")
  revision = bank.revision
  expect not bank.cancel(earlier)
  expect again.compartment == 0 and bank.revision == revision

  b = open(edit bank, "B")
  expect b.compartment == 1
  expect bank.cancel(b)
  expect bank.confirm(again, start).assignment == stay("A", 0)
}

test "nor does it touch a parcel that was stored since, except to flag it when it's overdue" {
  var before = new_bank()
  a = open(edit before, "A")
  b = open(edit before, "B")
  save = before.save(key) catch e { panic("{e}") }
  var (bank, doors) = Bank.restore(save, key, before.stamp()) catch e { panic("{e}") }
  for door in take doors {
    _ = bank.confirm(door, start) catch e { panic("{e}") }
  }

  revision = bank.revision
  expect not bank.cancel(a)
  expect bank.revision == revision
  pickup = bank.collect(digits_of(bank, "A"), start) catch e { panic("{e}") }
  expect pickup == stay("A", 0)
  expect bank.confirm(b, hour(73)) fails WrongReservation {}
  expect bank.status("B") == :flagged(stay("B", 1))
}

test "a restart alone changes neither the save nor the stamp, and the next change names a new run" {
  var bank = new_bank()
  _ = deposit(edit bank, "A")
  var door = open(edit bank, "B")
  save = bank.save(key) catch e { panic("{e}") }
  stamp = bank.stamp()

  for _ in 0..2 {
    handed_back = recover(edit bank)
    expect not bank.cancel(replace(edit door, handed_back))
    new_save = bank.save(key) catch e { panic("{e}") }
    expect new_save == save and "{bank.stamp()}" == "{stamp}"
    expect door.parcel == "B" and door.compartment == 1
  }

  _ = bank.confirm(door, start)
  expect bank.stamp().revision > stamp.revision and run_in(bank.stamp()) != run_in(stamp)
}

fn run_in(stamp: Stamp) -> Text {
  "{stamp}".cut_text(" of ").1 else panic("it's a bare revision")
}

test "the revision only rises when something changes" {
  var bank = new_bank()
  expect bank.revision == 0
  digits = deposit(edit bank, "A").code.expose()
  revision = bank.revision
  expect revision > 0

  wrong = if digits == "000000" { "000001" } else { "000000" }
  expect bank.collect(wrong, start + 1h) fails WrongCode {}
  expect ask(edit bank, "A") == :already_deposited(stay("A", 0))
  expect ask(edit bank, "huge", Dimensions { width: 500, height: 500, depth: 500 }) == :too_large
  expect bank.put_back_in_service(1) and not bank.withdraw("G")
  bank.expire(start + 72h)
  restart(edit bank)
  expect bank.revision == revision

  expect bank.collect(wrong, start + 73h) fails WrongCode {}
  expect bank.revision > revision and bank.flagged() == [stay("A", 0)]
}

test "a save whose revision is below the stamp's is too old" {
  var bank = new_bank()
  a = deposit(edit bank, "A").code.expose()
  first = bank.save(key)
  _ = bank.collect(a, start + 1h)
  b = deposit(edit bank, "B", now: start + 1h).code.expose()
  second = bank.save(key)
  revision = bank.revision

  stamp = each(bank.stamp(), bare_revision(revision))
  expect restore(first, stamp) fails :too_old
  bank = restore(second, stamp)
  expect bank.revision == revision
  expect bank.collect(a, start + 1h) fails WrongCode {}
  expect bank.collect(b, start + 1h).compartment == 0
  expect restore(second, bare_revision(revision + 1)) fails :too_old
}

test "a save shows no id and no code, and only restores whole and with its key" {
  var bank = new_bank()
  digits = deposit(edit bank, "parcel-for-flat-12").code.expose()
  save = bank.save(key)
  expect not save.contains("parcel-for-flat-12") and not save.contains(digits)

  var altered = copy save
  altered[save.size / 2] ^= 1
  stamp = each(bare_revision(0), bank.stamp(), bare_revision(bank.revision + 1))
  expect restore(save, stamp, "another key of thirty-two bytes.") fails :unreadable
  expect restore(save, stamp, "four") fails :unreadable
  expect restore(altered, stamp) fails :unreadable
  expect restore(save[..save.size / 2], stamp) fails :unreadable
  expect restore([], stamp) fails :unreadable

  bank = restore(save, bank.stamp())
  expect bank.collect(digits, start + 1h).compartment == 0
  expect bank.save("four") fails KeyTooShort {}
}

test "a bank with no compartments, or a storage period that never runs out, is restored" {
  compartments = each<List<Dimensions>>([], [low])
  bank = Bank.new(compartments, each(1us, longest))
  save = bank.save(key)
  expect restore(save, bank.stamp()).save(key) == save
}

test "a save in the first format still restores" {
  var (bank, door) = restore_with_one_door(first_format, bare_revision(22))
  expect bank.revision == 22 and door.parcel == "open"
  expect bank.confirm(door, start).assignment == stay("open", 2)

  long_ago = start - 28h
  expect bank.status("returned")
    == :returned(Assignment { parcel: "returned", compartment: 0, deadline: long_ago })
  expect bank.flagged() == [Assignment { parcel: "flagged", compartment: 1, deadline: long_ago }]
  expect bank.status("collected") == :collected(stay("collected", 1))
  expect bank.status("held") == :assigned(1) and bank.out_of_service() == [3]
  expect ask(edit bank, "newest", tall) == :waiting and ask(edit bank, "older") == :waiting
  expect bank.waiting() == ["older", "newer", "newest"]

  for dead in ["978629", "797771", "628607"] { expect bank.collect(dead, start) fails WrongCode {} }
  expect bank.collect("830727", start) == stay("stored", 0)
  expect bank.status("older") == :assigned(0)
}

test "a parcel in a save of the first format can be extended by a whole storage period" {
  var (bank, _) = restore_and_cancel(first_format, bare_revision(22))
  expect bank.extend("stored", 72h, start).deadline == start + 144h
  expect bank.extend("stored", 1us, start) fails :over_limit
}

test "a save in the second format still restores" {
  var bank = restore(second_format, bare_revision(14))
  expect bank.revision == 14
  expect bank.flagged() == [stay("flagged", 2, 73)]
  expect bank.status("collected") == :collected(stay("collected", 1, 144))
  expect ask(edit bank, "stored") == :already_deposited(stay("stored", 0))

  expect bank.extend("stored", 24h + 1us, start) fails :over_limit
  for dead in ["398436", "222630"] { expect bank.collect(dead, start) fails WrongCode {} }
  expect bank.collect("714234", start + 120h) == stay("stored", 0, 120)
}

test "a save in the second format keeps an extension and an open door" {
  var (bank, door) = restore_with_one_door(second_format_with_door, bare_revision(6))
  expect door.parcel == "B" and door.compartment == 1
  expect bank.cancel(door)

  extended = stay("A", 0, 73)
  expect bank.status("A") == :stored(extended) and bank.collect("077412", start) == extended
}

test "a save in the third format still restores, with its own stamp or the one before" {
  stored = each(
    "revision 3 of 76225241-e24f-4b9c-82f9-f4fa226dac15",
    "revision 6 of 819aeddc-1dc2-40d6-83da-7407172b3655",
  )

  var bank = restore(third_format, stamp_from(stored))
  expect "{bank.stamp()}" == "revision 6 of 819aeddc-1dc2-40d6-83da-7407172b3655"
  expect bank.collect("030907", start) == stay("A", 0)
  expect bank.collect("213333", start) == stay("B", 1)
}

test "a bank that's restored from a save in the third format writes the very same bytes" {
  expect restore(third_format, bare_revision(6)).save(key) == third_format
}
