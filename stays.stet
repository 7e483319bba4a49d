// A parcel's stay, which begins when its deposit is confirmed and ends with a pickup or a deadline.

part of lockers

// It doesn't say why, since that would tell a guesser which codes have been real.
pub data WrongCode {}

WrongCode is Shown {
  fn text(self) -> Text { "that code is wrong, used or expired" }
}

// If several apply, the first is given.
pub type ExtendError = not_stored | extra_time_not_positive | over_limit

ExtendError is Shown {
  fn text(self) -> Text {
    match self {
      :not_stored => "that parcel isn't stored"
      :extra_time_not_positive => "the extra time has to be longer than zero"
      :over_limit => "a parcel's extensions may add up to one storage period at most"
    }
  }
}

// What has become of a confirmed deposit.
type Fate = stored | collected | expired

// A deposit has two assignments, which only differ in their deadlines. A courier who retries gets
// the original one, and everyone else is told the current one.
data Deposit {
  // The assignment as it was confirmed. It never changes.
  original: Assignment,
  fate: Fate,
  // All the extra time that has been granted since.
  extension: Duration = 0s,
}

fn Deposit.current_deadline(self) -> Moment { @original.deadline + @extension }

// The assignment with every extension that has been granted.
fn Deposit.current(self) -> Assignment { Assignment { ..@original, deadline: @current_deadline() } }

// Uses up the code that was typed at the keypad, and says which compartment to open.
pub fn Bank.collect(edit self, typed: Str, now: Moment) -> Assignment fails WrongCode {
  // A code works exactly when its parcel is still stored and its deadline hasn't passed.
  claim if succeeds {
    (old @codes).accepts(result.parcel, typed)
      and (old self).status(result.parcel) == :stored(result)
      and now <= result.deadline
      and @status(result.parcel) == :collected(result)
  }

  claim every parcel: Text {
    if (old @codes).accepts(parcel, typed)
        and as_of(now, (old self).status(parcel)) is some(:stored(stay)) {
      succeeds and result == stay
    } else {
      @has_done_as_expire_would(parcel, old self, now)
    }
  }

  // The overdue compartments were free first, so they're handed on before the one that it opens.
  claim @rack.has_chosen_well(old @rack, if succeeds { result.compartment } else { none })

  // Afterward it opens nothing.
  claim every parcel: Text { not @codes.accepts(parcel, typed) }

  // It never opens a door for digits that were barred to that parcel.
  claim if succeeds {
    @codes.retired_count > (old @codes).barred_until(result.parcel, typed)
  }

  @expire(now)
  parcel = @codes.holder_of(typed) else fail WrongCode {}
  @end_stay(parcel, :collected)
  @current_assignment_of(parcel)
}

// Returns a stored parcel's code again, in case it didn't reach the recipient.
pub fn Bank.code_of(self, parcel: Text) -> PickupCode? {
  claim (result is not none) == (@status(parcel) is some(:stored(_)))

  @codes.code_of(parcel)
}

// Adds `extra` to a stored parcel's deadline, and returns the new one with its compartment. A
// parcel's extensions may add up to one storage period. It isn't safe to repeat, since each call
// adds more.
pub fn Bank.extend(edit self, parcel: Text, extra: Duration, now: Moment) -> Assignment
    fails ExtendError {
  spec before = as_of(now, (old self).status(parcel))
  spec total = (old self).extension_of(parcel) + extra.micros()

  claim if before is not some(:stored(_)) {
    fails :not_stored
  } else if extra <= 0s {
    fails :extra_time_not_positive
  } else if total > @storage_period.micros() {
    fails :over_limit
  } else {
    succeeds
  }

  claim if succeeds {
    before is some(:stored(stay))
      and result == Assignment { ..stay, deadline: stay.deadline + extra }
      and @status(parcel) == :stored(result)
      and @extension_of(parcel) == total
  }

  claim every other: Text {
    (succeeds and other == parcel)
      or (@has_done_as_expire_would(other, old self, now)
        and @extension_of(other) == (old self).extension_of(other))
  }

  claim if fails { @has_counted_only_flags_since(old self) }

  @expire(now)
  if @status(parcel) is not some(:stored(_)) { fail :not_stored }
  if extra <= 0s { fail :extra_time_not_positive }

  // This subtracts, because a sum would be clamped to the longest Duration, and might then pass.
  if extra > @storage_period - @deposits[parcel].extension { fail :over_limit }
  @deposits[parcel].extension += extra
  @revision += 1
  @current_assignment_of(parcel)
}

// Flags each parcel whose deadline is before `now`, ends its code and frees its compartment.
// Every call that's given the time does this first. Call it on a timer too, for when nobody comes.
pub fn Bank.expire(edit self, now: Moment) {
  claim every parcel: Text { @has_done_as_expire_would(parcel, old self, now) }
  claim @has_same_details(old self)
  claim @has_counted_only_flags_since(old self)

  // The smallest is freed first, or a waiting parcel could be given a larger one than it needs.
  overdue = @overdue(now)
  for at, parcel in overdue {
    invariant @has_same_details(old self) and @revives_no_code_of(old self)
    invariant @has_same_extensions(old self)
    invariant @revision == old @revision + at and (at > 0 or identical(self, old self))
    invariant every other: Text {
      was = (old self).status(other)
      has_kept_its_place(
        if overdue[..at].has(other) { as_of(now, was) } else { was },
        @status(other),
      )
    }

    invariant @rack.passes_nobody_over_since(old @rack)
    invariant @rack.has_chosen_well(old @rack, none)
    invariant every other: Text {
      if (old @rack).compartment_of(other) is none and @rack.compartment_of(other) is some(own) {
        every later in at..overdue.size {
          @rack.is_chosen_before(own, (old self).current_assignment_of(overdue[later]).compartment)
        }
      }
    }

    spec freed = @current_assignment_of(parcel).compartment
    @end_stay(parcel, :expired)

    // Nobody who has been given a compartment would rather have had the one that was just freed.
    prove every other: Text {
      if (old @rack).compartment_of(other) is none and @rack.compartment_of(other) is some(own) {
        @rack.is_chosen_before(own, freed)
      }
    }
  }
}

// Records that a flagged parcel has been taken away. Returns false for any other parcel.
pub fn Bank.mark_returned(edit self, parcel: Text) -> Bool {
  spec before = (old self).status(parcel)

  claim result == (before is some(:flagged(_)))
  claim @status(parcel) == if before is some(:flagged(stay)) { :returned(stay) } else { before }
  claim every other: Text {
    other == parcel or @status(other) == (old self).status(other)
  }

  if @to_return.swap_remove(parcel) is none { return false }
  @revision += 1
  true
}

// The parcels that are flagged for return, earliest deadline first. They no longer have their
// compartments, so a courier who opens one has to take the flagged parcel out.
pub fn Bank.flagged(self) -> List<Assignment> {
  claim every stay: Assignment { result.has(stay) == (@status(stay.parcel) == :flagged(stay)) }
  claim every i in 1..result.size { result[i - 1].deadline <= result[i].deadline }
  claim every i in 0..result.size { not result[..i].has(result[i]) }

  @to_return.values().sorted_by(each => (each.deadline, each.compartment))
}

// Lists the stored parcels whose deadline has passed, smallest compartment first.
fn Bank.overdue(self, now: Moment) -> List<Text> {
  claim every parcel: Text {
    result.has(parcel) == (@status(parcel) is some(:stored(stay)) and now > stay.deadline)
  }

  claim every i in 0..result.size { not result[..i].has(result[i]) }
  claim every i in 0..result.size {
    every j in i..result.size {
      @rack.is_chosen_before(
        @current_assignment_of(result[i]).compartment,
        @current_assignment_of(result[j]).compartment,
      )
    }
  }

  late = @codes.holders().filter(parcel => @deposits[parcel].current_deadline() < now)
  late.sorted_by(parcel => @rack.rank_of(@current_assignment_of(parcel).compartment))
}

fn Bank.end_stay(edit self, parcel: Text, fate: Fate) {
  proved require @status(parcel) is some(:stored(_)) and fate is not :stored

  spec stay = (old self).current_assignment_of(parcel)

  claim @status(parcel) == if fate is :expired { :flagged(stay) } else { :collected(stay) }
  claim every other: Text {
    other == parcel or has_kept_its_place((old self).status(other), @status(other))
  }

  claim @has_same_details(old self) and @revives_no_code_of(old self)
  claim @has_same_extensions(old self)
  claim @codes.retired_count == old @codes.retired_count + 1 and @revision == old @revision + 1

  // Only the compartment that it frees changes hands.
  claim every other: Text {
    if @rack.compartment_of(other) is some(number) and number != stay.compartment {
      (old @rack).compartment_of(other) == number
    }
  }

  claim every before: Rack {
    every other: Text {
      if (old @rack).passes_nobody_over_since(before)
          and (old @rack).has_smallest_left(other, before, none) {
        @rack.has_smallest_left(other, before, stay.compartment)
      }
    }
  }

  claim @rack.passes_nobody_over_since(old @rack)

  current = @current_assignment_of(parcel)
  @deposits[parcel].fate = fate
  if fate is :expired { @to_return[parcel] = current }
  @codes.retire(parcel)
  @rack.remove(parcel)
  @revision += 1
}

fn Bank.current_assignment_of(self, parcel: Text) -> Assignment {
  require @deposits.has(parcel)

  @deposits[parcel].current()
}
