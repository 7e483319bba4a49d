// The harm that must never happen, stated only in terms of what a bank's users can see. This file
// is here for its proofs, and can't be imported.

import ./lockers { Bank, Status }

spec fn compartment_in(status: Status?) -> Size? {
  match try status {
    :assigned(number) | :door_open(number) => number
    :stored(assignment) => assignment.compartment
    :waiting | :collected(_) | :flagged(_) | :returned(_) => none
  }
}

pub proof fn no_compartment_is_shared(bank: Bank, first: Text, second: Text) {
  require first != second

  claim if compartment_in(bank.status(first)) is some(number) {
    compartment_in(bank.status(second)) != number
  }
}

// Returns true if a code was accepted twice in a row.
pub fn opens_twice(edit bank: Bank, typed: Str, first: Moment, second: Moment) -> Bool {
  claim not result

  _ = bank.collect(typed, first) catch _ { return false }
  _ = bank.collect(typed, second) catch _ { return false }
  true
}

// Returns true if a code that was once refused is accepted later, even with the clock set back.
pub fn revives(edit bank: Bank, typed: Str, first: Moment, second: Moment) -> Bool {
  claim not result

  _ = bank.collect(typed, first) catch _ {
    _ = bank.collect(typed, second) catch _ { return false }
    return true
  }

  false
}
