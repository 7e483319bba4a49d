// The terms that a bank's claims use. None of this is ever run.

part of lockers

// How many parcels have been collected or have expired.
internal spec fn Bank.ended_stays(self) -> Int {
  @deposits.values().count(deposit => deposit.fate is not :stored)
}

// All the extra time that a parcel has been granted. It's in microseconds, so that sums are exact.
internal spec fn Bank.extension_of(self, parcel: Text) -> Int {
  if @deposits.get(parcel) is some(deposit) { deposit.extension.micros() } else { 0 }
}

internal spec fn Bank.period(self) -> Duration { @storage_period }

// `typed` can't be this parcel's code until that many stays have ended.
internal spec fn Bank.barred_until(self, parcel: Text, typed: Str) -> Int {
  @codes.barred_until(parcel, typed)
}

// Since `before`, no stay that had ended has begun again or been extended, and no stay or code's
// rest has been cut short.
internal spec fn Bank.revives_no_code_of(self, before: Bank) -> Bool {
  @codes.keeps_bars_of(before.codes) and every parcel, deposit in before.deposits {
    @deposits.get(parcel) is some(now)
      and now.original == deposit.original
      and now.extension >= deposit.extension
      and (now == deposit or deposit.fate is :stored)
  }
}

// The bank has been in the state that the stamp names, so its saves are accepted with that stamp.
internal spec fn Bank.has_reached(self, stamp: Stamp) -> Bool {
  stamp.revision <= @revision and @history.has_reached(stamp, @revision)
}

// It has still reached every stamp that `before` had, so none of them can lock it out.
internal spec fn Bank.keeps_stamps_of(self, before: Bank) -> Bool {
  every stamp: Stamp {
    if before.has_reached(stamp) { @has_reached(stamp) }
  }
}

// They have the same compartments and storage period, and each parcel has the same size and age.
internal spec fn Bank.has_same_setup_and_line(self, other: Bank) -> Bool {
  @storage_period == other.storage_period
    and @rack.has_same_sizes(other.rack)
    and (every number: Size {
      @rack.is_in_service(number) == other.rack.is_in_service(number)
    })
    and every parcel: Text { @rack.details_of(parcel) == other.rack.details_of(parcel) }
}

spec fn Bank.has_counted_changes_since(self, before: Bank) -> Bool {
  @revision > before.revision or identical(self, before)
}

// Some parcel has another status, or some compartment has gone in or out of service. Or a parcel
// has been granted time, which its status doesn't show if its deadline was the last Moment already.
spec fn Bank.looks_different_from(self, before: Bank) -> Bool {
  (any parcel: Text { @status(parcel) != before.status(parcel) })
    or (any number: Size {
      @rack.is_in_service(number) != before.rack.is_in_service(number)
    })
    or any parcel: Text { @extension_of(parcel) > before.extension_of(parcel) }
}

// What a status becomes once the time is `now`.
spec fn as_of(now: Moment, status: Status?) -> Status? {
  if status is some(:stored(stay)) and now > stay.deadline { :flagged(stay) } else { status }
}

// The only change that may happen to a parcel on account of another is that its wait ends.
spec fn has_kept_its_place(before: Status?, after: Status?) -> Bool {
  after == before or (before is some(:waiting) and after is some(:assigned(_)))
}

// Each parcel that's still in the bank has the code, the size and the age that it had before.
spec fn Bank.has_same_details(self, before: Bank) -> Bool {
  @rack.has_same_compartments(before.rack) and every parcel: Text {
    (@code_of(parcel) is none or identical(@code_of(parcel), before.code_of(parcel)))
      and (not @rack.has(parcel) or @rack.details_of(parcel) == before.rack.details_of(parcel))
  }
}
