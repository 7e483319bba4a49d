// A claim says nothing about a call that can't be made or never returns, so these make some.

import ./helpers { small }

const monday = Moment.from_seconds(1_800_000_000)

fn deposit_for_owner(edit bank: Bank) -> Text {
  :reserved(door) = bank.reserve("owner", small, monday) else panic("the bank is empty")
  bank.confirm(door, monday).code.expose() catch e { panic("{e}") }
}

test "a code still opens its own door after another parcel has come and gone" {
  var bank = Bank.new([small, small], 72h), doors = List<Reservation>()
  digits = deposit_for_owner(edit bank)
  calls: List<Call> = [:reserve("other", small, monday), :confirm(0, monday - 73h), :expire(monday)]
  expect opened_later(edit bank, edit doors, "owner", digits, calls, monday)?.parcel == "owner"
  expect bank.status("other") is some(:flagged(_))
  for door in take doors { _ = bank.cancel(door) }
}

test "a used or expired code doesn't open the door of the stranger who has its compartment now" {
  var bank = Bank.new([small], 72h), doors = List<Reservation>()
  digits = deposit_for_owner(edit bank)
  ending = each<Call>(:collect(digits, monday), :expire(monday + 73h))
  later: List<Call> = [:reserve("stranger", small, monday), :confirm(0, monday)]
  expect not old_code_opens(edit bank, edit doors, "owner", digits, [ending], later, monday)
  expect bank.status("stranger") is some(:stored(_))
  for door in take doors { _ = bank.cancel(door) }
}

test "a parcel is sent past a compartment that's out of service, and to it once it's back" {
  var bank = Bank.new([small, small], 72h)
  set_service(edit bank, 0, false)
  expect not opens_out_of_service(edit bank, "other", small, monday)
  _ = deposit_for_owner(edit bank)
  expect bank.status("owner") is some(:stored(stay)) and stay.compartment == 1
  expect not opens_out_of_service(edit bank, "other", small, monday)
  set_service(edit bank, 0, true)
  expect bank.status("other") == :assigned(0)
}

test "a used code stays dead through a restart, and a live one still works" {
  var bank = Bank.new([small], 72h), doors = List<Reservation>()
  digits = deposit_for_owner(edit bank)
  key = copy "a key of thirty-two bytes, or so".bytes
  restart(edit bank, edit doors, key) catch e { panic("{e}") }
  later: List<Call> = [:reserve("stranger", small, monday), :confirm(0, monday), :restart(key)]
  earlier: List<Call> = [:collect(digits, monday), :restart(key)]
  expect not old_code_opens(edit bank, edit doors, "owner", digits, earlier, later, monday)
  expect bank.status("owner") is some(:collected(_)) and bank.status("stranger") is some(:stored(_))
  for door in take doors { _ = bank.cancel(door) }
}

test "an extended code opens its door after the old deadline, a restart and another's extension" {
  var bank = Bank.new([small, small], 72h), doors = List<Reservation>()
  digits = deposit_for_owner(edit bank)
  key = copy "a key of thirty-two bytes, or so".bytes
  later: List<Call> = [
    :reserve("other", small, monday),
    :confirm(0, monday),
    :extend("other", 1h, monday),
    :expire(monday + 96h),
    :restart(key),
  ]

  request = Request { extra: 24h, now: monday, later }
  outcome = opened_after_extension(edit bank, edit doors, "owner", digits, request, monday + 96h)
  expect outcome is some((promised, opened)) and opened == promised
  expect bank.status("other") is some(:flagged(stay)) and stay.deadline == monday + 73h
  for door in take doors { _ = bank.cancel(door) }
}

test "a restart between requests doesn't renew the time that can be granted" {
  var bank = Bank.new([small], 72h), doors = List<Reservation>()
  _ = deposit_for_owner(edit bank)
  key = copy "a key of thirty-two bytes, or so".bytes
  requests =
    [48h, 25h, 24h, 1h].map(extra => { Request { extra, now: monday, later: [:restart(key)] } })

  expect time_granted(edit bank, edit doors, "owner", requests) == 72h.micros()
  for door in take doors { _ = bank.cancel(door) }
}

test "asking for time for a stranger leaves the owner's deadline alone" {
  var bank = Bank.new([small, small], 72h)
  _ = deposit_for_owner(edit bank)
  :reserved(door) = bank.reserve("stranger", small, monday) else panic("a door is free")
  _ = bank.confirm(door, monday)
  ask_for_time(edit bank, "stranger", 24h, monday)
  expect bank.status("stranger") is some(:stored(stay)) and stay.deadline == monday + 96h
  expect bank.status("owner") is some(:stored(stay)) and stay.deadline == monday + 72h
}

test "a stamp from before two restarts still accepts the bank's save" {
  var bank = Bank.new([small], 72h), doors = List<Reservation>()
  digits = deposit_for_owner(edit bank)
  key = copy "a key of thirty-two bytes, or so".bytes
  calls: List<Call> = [:restart(key), :collect(digits, monday), :restart(key)]
  expect not is_locked_out(edit bank, edit doors, calls, key)
  for door in take doors { _ = bank.cancel(door) }
}
