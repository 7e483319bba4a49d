// A claim says nothing about a call that can't be made or never returns, so these make some.

import ./helpers { deposit, key, new_bank, small, start }

test "a code still opens its own door after another parcel has come and gone" {
  var bank = new_bank([small, small]), doors = List<Reservation>()
  digits = deposit(edit bank, "owner", small).code.expose()
  calls: List<Call> = [:reserve("other", small, start), :confirm(0, start - 73h), :expire(start)]
  expect opened_later(edit bank, edit doors, "owner", digits, calls, start)?.parcel == "owner"
  expect bank.status("other") is some(:flagged(_))
  for door in take doors { _ = bank.cancel(door) }
}

test "a code that was just used, or refused as overdue, doesn't open on a second try" {
  var bank = new_bank([small])
  receipt = deposit(edit bank, "owner", small)
  is_late = each(false, true)
  first = if is_late { start + 73h } else { start }
  expect not opens_on_second_try(edit bank, receipt.code.expose(), first, start)
  expect bank.status("owner")
    == if is_late { :flagged(receipt.assignment) } else { :collected(receipt.assignment) }
}

test "a used or expired code doesn't open the door of the stranger who has its compartment now" {
  var bank = new_bank([small]), doors = List<Reservation>()
  digits = deposit(edit bank, "owner", small).code.expose()
  ending = each<Call>(:collect(digits, start), :expire(start + 73h))
  later: List<Call> = [:reserve("stranger", small, start), :confirm(0, start)]
  expect not old_code_opens(edit bank, edit doors, "owner", digits, [ending], later, start)
  expect bank.status("stranger") is some(:stored(_))
  for door in take doors { _ = bank.cancel(door) }
}

test "a parcel is sent past a compartment that's out of service, and to it once it's back" {
  var bank = new_bank([small, small])
  set_service(edit bank, 0, false)
  expect not opens_out_of_service(edit bank, "other", small, start)
  _ = deposit(edit bank, "owner", small)
  expect bank.status("owner") is some(:stored(stay)) and stay.compartment == 1
  expect not opens_out_of_service(edit bank, "other", small, start)
  set_service(edit bank, 0, true)
  expect bank.status("other") == :assigned(0)
}

test "a used code stays dead through a restart, and a live one still works" {
  var bank = new_bank([small]), doors = List<Reservation>()
  digits = deposit(edit bank, "owner", small).code.expose()
  restart(edit bank, edit doors, key) catch e { panic("{e}") }
  later: List<Call> = [:reserve("stranger", small, start), :confirm(0, start), :restart(key.bytes)]
  earlier: List<Call> = [:collect(digits, start), :restart(key.bytes)]
  expect not old_code_opens(edit bank, edit doors, "owner", digits, earlier, later, start)
  expect bank.status("owner") is some(:collected(_)) and bank.status("stranger") is some(:stored(_))
  for door in take doors { _ = bank.cancel(door) }
}

test "an extended code opens its door after the old deadline, a restart and another's extension" {
  var bank = new_bank([small, small]), doors = List<Reservation>()
  digits = deposit(edit bank, "owner", small).code.expose()
  later: List<Call> = [
    :reserve("other", small, start),
    :confirm(0, start),
    :extend("other", 1h, start),
    :expire(start + 96h),
    :restart(key.bytes),
  ]

  request = Request { extra: 24h, now: start, later }
  outcome = opened_after_extension(edit bank, edit doors, "owner", digits, request, start + 96h)
  expect outcome is some((promised, opened)) and opened == promised
  expect bank.status("other") is some(:flagged(stay)) and stay.deadline == start + 73h
  for door in take doors { _ = bank.cancel(door) }
}

test "a restart between requests doesn't renew the time that can be granted" {
  var bank = new_bank([small]), doors = List<Reservation>()
  _ = deposit(edit bank, "owner", small)
  requests = [48h, 25h, 24h, 1h].map(extra => {
    Request { extra, now: start, later: [:restart(key.bytes)] }
  })

  expect time_granted(edit bank, edit doors, "owner", requests) == 72h.micros()
  for door in take doors { _ = bank.cancel(door) }
}

test "asking for time for a stranger leaves the owner's deadline alone" {
  var bank = new_bank([small, small])
  _ = deposit(edit bank, "owner", small)
  _ = deposit(edit bank, "stranger", small)
  ask_for_time(edit bank, "stranger", 24h, start)
  expect bank.status("stranger") is some(:stored(stay)) and stay.deadline == start + 96h
  expect bank.status("owner") is some(:stored(stay)) and stay.deadline == start + 72h
}

test "a stamp from before two restarts still accepts the bank's save" {
  var bank = new_bank([small]), doors = List<Reservation>()
  digits = deposit(edit bank, "owner", small).code.expose()
  calls: List<Call> = [:restart(key.bytes), :collect(digits, start), :restart(key.bytes)]
  expect not is_locked_out(edit bank, edit doors, calls, key)
  for door in take doors { _ = bank.cancel(door) }
}
