// A claim says nothing about a call that can't be made or never returns, so these make some.

import ./helpers { small }

const monday = Moment.from_seconds(1_800_000_000)

fn deposit_for_owner(edit bank: Bank) -> Text {
  :reserved(door) = bank.reserve("owner", small, monday) else panic("the bank is empty")
  bank.confirm(door, monday).code.expose()
}

test "a code still opens its own door after another parcel has come and gone" {
  var bank = Bank.new([small, small], 72h), doors = List<Reservation>()
  digits = deposit_for_owner(edit bank)
  calls: List<Call> = [:reserve("other", small, monday), :confirm(0, monday - 73h), :expire(monday)]
  expect opened_later(edit bank, edit doors, "owner", digits, calls, monday)?.parcel == "owner"
  expect bank.status("other") is some(:flagged(_))
  for door in take doors { bank.cancel(door) }
}

test "a used or expired code doesn't open the door of the stranger who has its compartment now" {
  var bank = Bank.new([small], 72h), doors = List<Reservation>()
  digits = deposit_for_owner(edit bank)
  ending = each<Call>(:collect(digits, monday), :expire(monday + 73h))
  later: List<Call> = [:reserve("stranger", small, monday), :confirm(0, monday)]
  expect not old_code_opens(edit bank, edit doors, "owner", digits, [ending], later, monday)
  expect bank.status("stranger") is some(:stored(_))
  for door in take doors { bank.cancel(door) }
}

test "a parcel is sent past a compartment that's out of service, and to it once it's back" {
  var bank = Bank.new([small, small], 72h)
  set_service(edit bank, 0, false)
  expect not opens_out_of_service(edit bank, "other", small, monday)
  _ = deposit_for_owner(edit bank)
  expect bank.status("owner") is some(:stored(stay)) and stay.compartment == 1
  expect not opens_out_of_service(edit bank, "other", small, monday)
  set_service(edit bank, 0, true)
  expect bank.status("other") == :assigned(0)
}

test "a used code stays dead through a restart, and a live one still works" {
  var bank = Bank.new([small], 72h), doors = List<Reservation>()
  digits = deposit_for_owner(edit bank)
  key = copy "a key of thirty-two bytes, or so".bytes
  restart(edit bank, edit doors, key) catch e { panic("{e}") }
  later: List<Call> = [:reserve("stranger", small, monday), :confirm(0, monday), :restart(key)]
  earlier: List<Call> = [:collect(digits, monday), :restart(key)]
  expect not old_code_opens(edit bank, edit doors, "owner", digits, earlier, later, monday)
  expect bank.status("owner") is some(:collected(_)) and bank.status("stranger") is some(:stored(_))
  for door in take doors { bank.cancel(door) }
}
