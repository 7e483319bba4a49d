// The rules that a bank keeps, and the terms that they use. lockers.stet claims them of every bank
// or every call. They stay apart from the code that they check, so that one slip can't change both.
//
// One that's `internal` is either used by proved.stet, or only in a `claim every pub method`, where
// `stet check` would wrongly call a private one unused.

part of lockers

// The setup.

// The 500,000 is spelled out, so that a slip in `max_live_codes` would fail the proofs.
spec fn Bank.has_valid_setup(self) -> Bool { @storage_period > 0s and @rack.count() <= 500_000 }

internal spec fn Bank.keeps_setup_of(self, before: Bank) -> Bool {
  @rack.has_same_sizes(before.rack) and @storage_period == before.storage_period
}

// They have the same compartments and storage period, and each parcel has the same size and age.
internal spec fn Bank.has_same_setup_and_line(self, other: Bank) -> Bool {
  @storage_period == other.storage_period
    and @rack.has_same_sizes(other.rack)
    and (every number: Size {
      @rack.is_in_service(number) == other.rack.is_in_service(number)
    })
    and every parcel: Text { @rack.details_of(parcel) == other.rack.details_of(parcel) }
}

// It lets proved.stet speak of the storage period, which is private.
internal spec fn Bank.period(self) -> Duration { @storage_period }

// Compartments. The rules for choosing one are in rack.stet.

// A parcel whose door is open has a compartment, and hasn't been confirmed.
spec fn Bank.gives_each_open_door_a_compartment(self) -> Bool {
  every parcel in @open_doors {
    @rack.compartment_of(parcel) is not none and not @deposits.has(parcel)
  }
}

// A compartment that's out of service is never just held for a parcel.
spec fn Bank.holds_nothing_out_of_service(self) -> Bool {
  every parcel: Text {
    if @rack.compartment_of(parcel) is some(number) and not @rack.is_in_service(number) {
      @open_doors.has(parcel) or @deposits.has(parcel)
    }
  }
}

// The line.

// A parcel's size and its place in line don't change while it's in the bank.
internal spec fn Bank.keeps_line_of(self, before: Bank) -> Bool {
  every parcel: Text {
    if before.rack.has(parcel) and @rack.has(parcel) {
      @rack.details_of(parcel) == before.rack.details_of(parcel)
    }
  }
}

// A new parcel joins the back of the line.
internal spec fn Bank.puts_newcomers_last_since(self, before: Bank) -> Bool {
  every parcel: Text {
    every other: Text {
      if @rack.has(parcel) and not before.rack.has(parcel) and @rack.has(other) {
        other == parcel or @rack.came_before(other, parcel)
      }
    }
  }
}

// The only change that may happen to a parcel on account of another is that its wait ends.
spec fn has_kept_its_place(before: Status?, after: Status?) -> Bool {
  after == before or (before is some(:waiting) and after is some(:assigned(_)))
}

// Each parcel that's still in the bank has the code, the size and the age that it had before.
spec fn Bank.has_same_details(self, before: Bank) -> Bool {
  @rack.has_same_compartments(before.rack) and every parcel: Text {
    (@code_of(parcel) is none or identical(@code_of(parcel), before.code_of(parcel)))
      and (not @rack.has(parcel) or @rack.details_of(parcel) == before.rack.details_of(parcel))
  }
}

// Confirmed deposits.

// A confirmed parcel has its compartment while it's stored, and has no place afterward.
spec fn Bank.keeps_deposits_in_place_while_stored(self) -> Bool {
  every parcel, deposit in @deposits {
    deposit.original.parcel == parcel
      and if deposit.fate is :stored {
        @rack.compartment_of(parcel) == deposit.original.compartment
      } else {
        not @rack.has(parcel)
      }
  }
}

// Each parcel that's to be returned has expired, and is listed with its current assignment.
spec fn Bank.returns_only_expired_parcels(self) -> Bool {
  every parcel, current in @to_return {
    @deposits.get(parcel) is some(deposit)
      and deposit.fate is :expired
      and deposit.current() == current
  }
}

// A confirmed deposit is never forgotten, and its original assignment and live code never change.
internal spec fn Bank.remembers_deposits_of(self, before: Bank) -> Bool {
  every parcel, deposit in before.deposits {
    @deposits.get(parcel)?.original == deposit.original
      and (@code_of(parcel) is none or identical(@code_of(parcel), before.code_of(parcel)))
  }
}

// Deadlines.

// What a status becomes once the time is `now`.
spec fn as_of(now: Moment, status: Status?) -> Status? {
  if status is some(:stored(stay)) and now > stay.deadline { :flagged(stay) } else { status }
}

// Since `before`, the parcel has only had what `expire(now)` would do to it. It's flagged if it was
// overdue, and its wait may have ended.
spec fn Bank.has_done_as_expire_would(self, parcel: Text, before: Bank, now: Moment) -> Bool {
  has_kept_its_place(as_of(now, before.status(parcel)), @status(parcel))
}

// Codes. The rules for drawing one are in codes.stet.

// A parcel has a code exactly while it's stored.
spec fn Bank.has_codes_for_just_the_stored(self) -> Bool {
  every parcel: Text {
    (@codes.code_of(parcel) is not none) == (@deposits.get(parcel)?.fate is some(:stored))
  }
}

// A code's rest is measured in parcels that have been collected or have expired.
spec fn Bank.counts_rest_in_ended_stays(self) -> Bool { @codes.retired_count == @ended_stays() }

// How many parcels have been collected or have expired.
internal spec fn Bank.ended_stays(self) -> Int {
  @deposits.values().count(deposit => deposit.fate is not :stored)
}

// `typed` can't be this parcel's code until that many stays have ended.
internal spec fn Bank.barred_until(self, parcel: Text, typed: Str) -> Int {
  @codes.barred_until(parcel, typed)
}

// Since `before`, no stay that had ended has begun again or been extended, and no stay or code's
// rest has been cut short.
internal spec fn Bank.revives_no_code_of(self, before: Bank) -> Bool {
  @codes.keeps_bars_of(before.codes) and every parcel, deposit in before.deposits {
    @deposits.get(parcel) is some(now)
      and now.original == deposit.original
      and now.extension >= deposit.extension
      and (now == deposit or deposit.fate is :stored)
  }
}

// Extensions.

// A parcel's extensions add up to one storage period at most.
spec fn Bank.has_extensions_within_limit(self) -> Bool {
  every _, deposit in @deposits { 0s <= deposit.extension <= @storage_period }
}

spec fn Bank.has_same_extensions(self, before: Bank) -> Bool {
  every parcel: Text { @extension_of(parcel) == before.extension_of(parcel) }
}

// All the extra time that a parcel has been granted. It's in microseconds, so that sums are exact.
internal spec fn Bank.extension_of(self, parcel: Text) -> Int {
  if @deposits.get(parcel) is some(deposit) { deposit.extension.micros() } else { 0 }
}

// The revision.

// While the revision stays the same, so does everything else, and the last save is still right.
internal spec fn Bank.has_counted_changes_since(self, before: Bank) -> Bool {
  @revision > before.revision or identical(self, before)
}

// The revision only rises if the caller could see why.
internal spec fn Bank.has_counted_only_visible_changes_since(self, before: Bank) -> Bool {
  if @revision != before.revision { @looks_different_from(before) }
}

// If the revision has risen since `before`, it's because a parcel was flagged.
spec fn Bank.has_counted_only_flags_since(self, before: Bank) -> Bool {
  if @revision != before.revision {
    any parcel: Text {
      before.status(parcel) is some(:stored(_)) and @status(parcel) is some(:flagged(_))
    }
  }
}

// Some parcel has another status, or some compartment has gone in or out of service. Or a parcel
// has been granted time, which its status doesn't show if its deadline was the last Moment already.
spec fn Bank.looks_different_from(self, before: Bank) -> Bool {
  (any parcel: Text { @status(parcel) != before.status(parcel) })
    or (any number: Size {
      @rack.is_in_service(number) != before.rack.is_in_service(number)
    })
    or any parcel: Text { @extension_of(parcel) > before.extension_of(parcel) }
}

// Stamps. history.stet says how they work.

// The bank has been in the state that the stamp names, so its saves are accepted with that stamp.
internal spec fn Bank.has_reached(self, stamp: Stamp) -> Bool {
  stamp.revision <= @revision and @history.has_reached(stamp, @revision)
}

// It has still reached every stamp that `before` had, so none of them can lock it out.
internal spec fn Bank.keeps_stamps_of(self, before: Bank) -> Bool {
  every stamp: Stamp {
    if before.has_reached(stamp) { @has_reached(stamp) }
  }
}
