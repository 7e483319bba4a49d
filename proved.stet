// The harm that must never happen, stated only in terms of what a bank's users can see. This file
// is here for its proofs, and can't be imported.

import ./lockers { Assignment, Bank, Dimensions, Reservation, Status }

spec fn compartment_in(status: Status?) -> Size? {
  match try status {
    :assigned(number) | :door_open(number) => number
    :stored(assignment) => assignment.compartment
    :waiting | :collected(_) | :flagged(_) | :returned(_) => none
  }
}

spec fn stay_in(status: Status?) -> Assignment? {
  match try status {
    :stored(stay) | :collected(stay) | :flagged(stay) | :returned(stay) => stay
    :waiting | :assigned(_) | :door_open(_) => none
  }
}

pub proof fn no_compartment_is_shared(bank: Bank, first: Text, second: Text) {
  require first != second

  claim if compartment_in(bank.status(first)) is some(number) {
    compartment_in(bank.status(second)) != number
  }
}

pub proof fn no_code_is_shared(bank: Bank, first: Text, second: Text, digits: Text) {
  require first != second

  claim not (is_code_of(bank, first, digits) and is_code_of(bank, second, digits))
}

pub proof fn nothing_is_held_out_of_service(bank: Bank, parcel: Text) {
  claim if bank.status(parcel) is some(:assigned(number)) { not bank.out_of_service().has(number) }
}

// Returns true if a courier is sent to a door that was listed as out of service.
pub fn opens_out_of_service(edit bank: Bank, parcel: Text, size: Dimensions, now: Moment) -> Bool {
  claim not result

  listed = bank.out_of_service()
  :reserved(door) = bank.reserve(parcel, size, now) else return false
  is_listed = listed.has(door.compartment)
  _ = bank.cancel(door)
  is_listed
}

// Takes a compartment out or puts it back, which mustn't cost any parcel its place or its code.
pub fn set_service(edit bank: Bank, number: Int, is_in_service: Bool) {
  claim every parcel: Text {
    if (old bank).status(parcel) is some(:waiting | :assigned(_)) {
      bank.status(parcel) is some(:waiting | :assigned(_))
    } else {
      bank.status(parcel) == (old bank).status(parcel)
        and identical(bank.code_of(parcel), (old bank).code_of(parcel))
    }
  }

  _ = if is_in_service {
    bank.put_back_in_service(number)
  } else {
    bank.take_out_of_service(number)
  }
}

// Returns true if what's typed opens a door when it's typed again at once, even with the clock set
// back, and whether it was accepted or refused the first time. `old_code_opens` doesn't cover this,
// since it's only about a code that was issued, and allows for that code's rest having ended.
pub fn opens_on_second_try(edit bank: Bank, typed: Str, first: Moment, second: Moment) -> Bool {
  claim not result

  _ = bank.collect(typed, first) catch _ {}
  _ = bank.collect(typed, second) catch _ { return false }
  true
}

// Asks for more time for one parcel, which mustn't move anybody else's deadline.
pub fn ask_for_time(edit bank: Bank, parcel: Text, extra: Duration, now: Moment) {
  claim every other: Text {
    other == parcel or stay_in(bank.status(other)) == stay_in((old bank).status(other))
  }

  _ = bank.extend(parcel, extra, now) catch _ { return }
}

// Saves the bank and goes on with the restored one, which mustn't change what any parcel is told.
pub fn restart(edit bank: Bank, edit doors: List<Reservation>, key: [u8]) {
  claim every parcel: Text { bank.status(parcel) == (old bank).status(parcel) }
  claim every parcel: Text { identical(bank.code_of(parcel), (old bank).code_of(parcel)) }
  claim every number: Size {
    bank.out_of_service().has(number) == (old bank).out_of_service().has(number)
  }

  claim bank.revision == old bank.revision and bank.has_same_setup_and_line(old bank)
  claim bank.revives_no_code_of(old bank) and (old bank).revives_no_code_of(bank)
  claim bank.keeps_stamps_of(old bank)

  save = bank.save(key)
  (restored, handed_back) = Bank.restore(save, key, bank.stamp())
  proof lockers.one_save_has_one_bank(restored, bank, save, key)
  bank = restored
  for door in take handed_back { doors.push(door) }
}

// Every call that changes a bank. `confirm` and `cancel` pick one of the doors that are open.
pub type Call =
  | reserve(Text, Dimensions, Moment)
  | confirm(Size, Moment)
  | cancel(Size)
  | withdraw(Text)
  | collect(Text, Moment)
  | extend(Text, Duration, Moment)
  | expire(Moment)
  | mark_returned(Text)
  | take_out_of_service(Int)
  | put_back_in_service(Int)
  | restart(List<u8>)

// It gives the bank a time that's past the deadline.
spec fn Call.is_after(self, deadline: Moment) -> Bool {
  match self {
    :reserve(_, _, now) | :confirm(_, now) | :collect(_, now) | :expire(now) => now > deadline
    :extend(_, _, now) => now > deadline
    :cancel(_) | :withdraw(_) | :mark_returned(_) => false
    :take_out_of_service(_) | :put_back_in_service(_) | :restart(_) => false
  }
}

spec fn Call.asks_time_for(self, parcel: Text) -> Bool {
  self is :extend(extended, _, _) and extended == parcel
}

spec fn Call.types(self, digits: Text) -> Bool { self is :collect(typed, _) and typed == digits }

// A recipient asks for `extra` time at `now`, and then any calls at all are made.
pub data Request { extra: Duration, now: Moment, later: List<Call> }

// Returns how many microseconds the owner is granted in all.
pub fn time_granted(
  edit bank: Bank,
  edit doors: List<Reservation>,
  owner: Text,
  requests: [Request],
) -> Int {
  claim result <= (old bank).period().micros()

  var total = 0
  for request in requests {
    invariant total <= bank.extension_of(owner) and bank.period() == (old bank).period()

    granted = some(bank.extend(owner, request.extra, request.now)) catch _ { none }
    if granted is not none { total += request.extra.micros() }
    apply_calls(edit bank, edit doors, request.later)
  }

  total
}

// The owner has been told the code `digits`, asks for more time, and comes to type them at `now`.
// Returns the new assignment and what the digits open, or none if the time was refused.
pub fn opened_after_extension(
  edit bank: Bank,
  edit doors: List<Reservation>,
  owner: Text,
  digits: Text,
  request: Request,
  now: Moment,
) -> (Assignment, Assignment?)? {
  require is_code_of(bank, owner, digits)

  claim if result is some((promised, opened))
      and now <= promised.deadline
      and leaves_alone(request.later, digits, promised.deadline) {
    opened is some(stay) and stay.parcel == owner and stay.compartment == promised.compartment
  }

  promised = bank.extend(owner, request.extra, request.now) catch _ { return none }
  apply_calls(edit bank, edit doors, request.later)
  opened = some(bank.collect(digits, now)) catch _ { none }
  (promised, opened)
}

// The owner has been told the code `digits`. This makes any calls at all, then types those digits,
// and returns what they open.
pub fn opened_later(
  edit bank: Bank,
  edit doors: List<Reservation>,
  owner: Text,
  digits: Text,
  calls: [Call],
  now: Moment,
) -> Assignment? {
  require is_code_of(bank, owner, digits)

  // They don't open a stranger's door until the owner's stay and 500,000 others have ended.
  claim if result is some(opened) and not has_rested(old bank, bank) {
    opened.parcel == owner
      and (old bank).status(owner) is some(:stored(stay))
      and opened.compartment == stay.compartment
      and stay.deadline <= opened.deadline <= stay.deadline + bank.period()
      and (opened == stay or any call in calls { call.asks_time_for(owner) })
      and now <= opened.deadline
  }

  // Once any call has come after the owner's deadline, setting the clock back doesn't help.
  claim if result is some(opened) and opened.parcel == owner {
    every call in calls { not call.is_after(opened.deadline) }
  }

  apply_calls(edit bank, edit doors, calls)
  some(bank.collect(digits, now)) catch _ { none }
}

// Returns true if a code that the `earlier` calls used up, or let expire, opens any door after the
// `later` ones.
pub fn old_code_opens(
  edit bank: Bank,
  edit doors: List<Reservation>,
  owner: Text,
  digits: Text,
  earlier: [Call],
  later: [Call],
  now: Moment,
) -> Bool {
  require is_code_of(bank, owner, digits)

  claim if result { has_rested(old bank, bank) }

  apply_calls(edit bank, edit doors, earlier)
  if bank.status(owner) is some(:stored(_)) { return false }
  apply_calls(edit bank, edit doors, later)

  // The owner's stay is over for good, and the digits are barred to everyone else.
  prove bank.status(owner) is not some(:stored(_))
  prove every other: Text {
    other == owner or bank.barred_until(other, digits) > (old bank).ended_stays() + 500_000
  }

  _ = bank.collect(digits, now) catch _ { return false }
  true
}

// The stamp is stored, any calls are made, and the power fails once their save is stored but not
// its stamp. Returns true if that save is refused on account of the stamp.
pub fn is_locked_out(
  edit bank: Bank,
  edit doors: List<Reservation>,
  calls: [Call],
  key: [u8],
) -> Bool {
  claim not result

  stamp = bank.stamp()
  apply_calls(edit bank, edit doors, calls)
  save = bank.save(key) catch _ { return false }
  (_, handed_back) = Bank.restore(save, key, stamp) catch e {
    return e is :too_old | :other_history
  }

  for door in take handed_back { doors.push(door) }
  false
}

// The stays that have ended are the owner's, 500,000 others, and the one that was just collected.
// The 500,000 is spelled out, here and above, so that a shorter rest in codes.stet would fail.
spec fn has_rested(before: Bank, after: Bank) -> Bool {
  after.ended_stays() - before.ended_stays() >= 1 + 500_000 + 1
}

// Each parcel that was stored before, and whose deadline the call came after, is stored no longer.
spec fn has_heeded(call: Call, before: Bank, after: Bank) -> Bool {
  every parcel: Text {
    if before.status(parcel) is some(:stored(stay)) and call.is_after(stay.deadline) {
      after.status(parcel) is not some(:stored(_))
    }
  }
}

// Only a parcel that one of the calls asked time for has another compartment or deadline.
spec fn moves_only_as_asked(calls: [Call], before: Bank, after: Bank) -> Bool {
  every parcel: Text {
    if stay_in(before.status(parcel)) is some(stay) and stay_in(after.status(parcel)) != stay {
      any call in calls { call.asks_time_for(parcel) }
    }
  }
}

// Each parcel that's been stored all along has a deadline that none of the calls came after.
spec fn has_heeded_all(calls: [Call], before: Bank, after: Bank) -> Bool {
  every parcel: Text {
    if before.status(parcel) is some(:stored(_)) and after.status(parcel) is some(:stored(stay)) {
      every call in calls { not call.is_after(stay.deadline) }
    }
  }
}

// None of the calls types these digits, or comes after the deadline.
spec fn leaves_alone(calls: [Call], digits: Text, deadline: Moment) -> Bool {
  every call in calls { not call.types(digits) and not call.is_after(deadline) }
}

// Each stored parcel that the calls left alone still has its code.
spec fn ends_no_stay_early(calls: [Call], before: Bank, after: Bank) -> Bool {
  every parcel: Text {
    if before.status(parcel) is some(:stored(stay))
        and before.code_of(parcel) is some(code)
        and leaves_alone(calls, code.expose(), stay.deadline) {
      identical(after.code_of(parcel), some(code))
    }
  }
}

fn is_code_of(bank: Bank, parcel: Text, digits: Text) -> Bool {
  bank.code_of(parcel) is some(code) and code.expose() == digits
}

// Stands for anything that a caller might do between two moments. Its claims are all that the
// functions above know of that time.
fn apply_calls(edit bank: Bank, edit doors: List<Reservation>, calls: [Call]) {
  // For `old_code_opens` and `opened_later`, an ended stay is over for good, and its code rests.
  claim bank.revives_no_code_of(old bank)

  // For `time_granted` and `opened_later`, the limit on extensions stays the same.
  claim bank.period() == (old bank).period()

  // For `opened_later`, no stay outlasts a call after its deadline, and none moves unasked.
  claim has_heeded_all(calls, old bank, bank)
  claim moves_only_as_asked(calls, old bank, bank)

  // For `opened_after_extension`, a code lasts until it's typed or its deadline passes.
  claim ends_no_stay_early(calls, old bank, bank)

  // For `is_locked_out`, an earlier stamp still accepts the bank.
  claim bank.keeps_stamps_of(old bank)

  for at, call in calls {
    invariant bank.revives_no_code_of(old bank)
    invariant bank.period() == (old bank).period()
    invariant has_heeded_all(calls[..at], old bank, bank)
    invariant moves_only_as_asked(calls[..at], old bank, bank)
    invariant ends_no_stay_early(calls[..at], old bank, bank)
    invariant bank.keeps_stamps_of(old bank)

    apply_call(edit bank, edit doors, call)
  }
}

// Makes the real call. Its claims are those of `apply_calls`, in the same order, for a single step.
fn apply_call(edit bank: Bank, edit doors: List<Reservation>, call: Call) {
  claim bank.revives_no_code_of(old bank)
  claim bank.period() == (old bank).period()
  claim has_heeded(call, old bank, bank)
  claim moves_only_as_asked([call], old bank, bank)
  claim ends_no_stay_early([call], old bank, bank)
  claim bank.keeps_stamps_of(old bank)

  match call {
    :reserve(parcel, size, now) => match bank.reserve(parcel, size, now) {
      :reserved(door) => doors.push(door)
      :waiting | :door_already_open(_) | :already_deposited(_) | :too_large | :size_changed => {}
    }
    :confirm(at, now) => _ = bank.confirm(doors.remove(at), now) catch _ { return }
    :cancel(at) => _ = bank.cancel(doors.remove(at))
    :withdraw(parcel) => _ = bank.withdraw(parcel)
    :collect(typed, now) => _ = bank.collect(typed, now) catch _ { return }
    :extend(parcel, extra, now) => _ = bank.extend(parcel, extra, now) catch _ { return }
    :expire(now) => bank.expire(now)
    :mark_returned(parcel) => _ = bank.mark_returned(parcel)
    :take_out_of_service(number) => _ = bank.take_out_of_service(number)
    :put_back_in_service(number) => _ = bank.put_back_in_service(number)
    :restart(key) => restart(edit bank, edit doors, key) catch _ {}
  }
}
