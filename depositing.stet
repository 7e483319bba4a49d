// A courier's side of a bank: doors, retries and the overflow list.

part of lockers

import uuid { Uuid }

// The assignment is for the courier, and the code is for the recipient.
pub data Receipt { assignment: Assignment, code: PickupCode }

// A door that's open for a courier. It has to be passed to its bank's `confirm` or `cancel`.
pub unique type Reservation {
  pub readonly parcel: Text,
  pub readonly compartment: Size,
  // The run of the bank that gave it out. A restored bank is a new run.
  run: Uuid,
} must finish

// The reservation is from before a restore, or from another bank.
pub data WrongReservation {}

WrongReservation is Shown {
  fn text(self) -> Text {
    "that reservation is from before a restore, or from another bank"
  }
}

// What a courier is told. Only `reserved` means that a door should be opened.
pub unique type Answer =
  | reserved(Reservation)
  | waiting  // It's on the overflow list. Ask again once it's listed by `assigned`.
  | door_already_open(Size)
  | already_deposited(Assignment)  // It has the original deadline, even after an extension.
  | too_large  // It fits no compartment of this bank, even one that's occupied or out of service.
  | size_changed  // It was put on the overflow list with another size. Withdraw it first.

// Starts a deposit, in the smallest free compartment that fits or in the one that's held for this
// parcel. It's safe to repeat.
pub fn Bank.reserve(edit self, parcel: Text, size: Dimensions, now: Moment) -> Answer {
  spec before = as_of(now, (old self).status(parcel))

  // A retry gets the original assignment, and no compartment that the parcel didn't have.
  claim if (old @deposits).get(parcel) is some(deposit) {
    result is :already_deposited(original)
      and original == deposit.original
      and @status(parcel) == before
  }

  claim if before is some(:door_open(number)) {
    result is :door_already_open(same) and same == number and @status(parcel) == before
  }

  // A compartment that's held for a parcel is opened for it.
  claim if before is some(:assigned(_)) and (old @rack).details_of(parcel)?.size == size {
    result is :reserved(_)
  }

  claim if result is :reserved(reservation) {
    reservation.parcel == parcel
      and @is_reserved(reservation.parcel, reservation.compartment, reservation.run)
      and @status(parcel) == :door_open(reservation.compartment)
      and size.fits_in(@rack.size_of(reservation.compartment))
      and @rack.is_in_service(reservation.compartment)
      and (before is none or has_kept_its_place(before, :assigned(reservation.compartment)))
  }

  claim if before is some(:waiting | :assigned(_)) and result is not :reserved(_) {
    has_kept_its_place(before, @status(parcel))
  }

  // A parcel that's in line is only turned away for a change of size, or because it still waits.
  claim if before is some(:waiting | :assigned(_)) {
    if (old @rack).details_of(parcel)?.size == size {
      result is :reserved(_) or (result is :waiting and @status(parcel) == :waiting)
    } else {
      result is :size_changed
    }
  }

  // A new parcel that could fit gets a door or a place on the overflow list.
  claim if before is none {
    if (old @rack).could_hold(size) {
      @rack.details_of(parcel)?.size == size
        and (result is :reserved(_) or (result is :waiting and @status(parcel) == :waiting))
    } else {
      result is :too_large and @status(parcel) is none
    }
  }

  // It leaves no smaller compartment free that it fits, and doesn't wait while any is.
  claim if before is none {
    every number: Size {
      if @rack.is_free(number) and size.fits_in(@rack.size_of(number)) {
        result is :reserved(reservation)
          and @rack.size_of(reservation.compartment).volume() <= @rack.size_of(number).volume()
      }
    }
  }

  claim every other: Text {
    other == parcel or @has_done_as_expire_would(other, old self, now)
  }

  @expire(now)
  if @deposits.get(parcel) is some(deposit) { return :already_deposited(deposit.original) }
  if @status(parcel) is some(:door_open(compartment)) { return :door_already_open(compartment) }

  if @rack.details_of(parcel) is some(known) {
    if known.size != size { return :size_changed }
  } else {
    if not @rack.could_hold(size) { return :too_large }
    @rack.admit(parcel, size)
    @revision += 1
  }

  compartment = @rack.compartment_of(parcel) else return :waiting
  @open_doors.add(parcel)
  @revision += 1
  :reserved(Reservation { parcel, compartment, run: @history.run })
}

// Records that the parcel is in its compartment, and that the door is shut. A reservation that's
// refused is used up too.
pub fn Bank.confirm(edit self, take reservation: Reservation, now: Moment) -> Receipt
    fails WrongReservation uses Random {
  claim succeeds
    == (old reservation.run == @history.run
      and (old self).status(old reservation.parcel) == :door_open(old reservation.compartment))

  claim if succeeds {
    stay = result.assignment
    stay.parcel == old reservation.parcel
      and stay.compartment == old reservation.compartment
      and stay.deadline == now + @storage_period
      and @status(stay.parcel) == :stored(stay)
      and identical(@code_of(stay.parcel), some(result.code))
  }

  claim if succeeds {
    last CodeBook.issue returned drawn and identical(result.code, drawn)
  }

  claim every other: Text {
    (succeeds and other == old reservation.parcel)
      or @has_done_as_expire_would(other, old self, now)
  }

  claim if fails { @has_counted_only_flags_since(old self) }

  @expire(now)
  Reservation { parcel, compartment, run } = take reservation
  if not @is_reserved(parcel, compartment, run) { fail WrongReservation {} }
  assignment = Assignment { parcel, compartment, deadline: now + @storage_period }
  _ = @open_doors.swap_remove(parcel)
  @deposits[parcel] = Deposit { original: assignment, fate: :stored }
  @revision += 1
  Receipt { assignment, code: @codes.issue(parcel) }
}

// Frees the compartment and forgets the parcel, which may be entered again. Returns false, and
// changes nothing, for a reservation from before a restore or from another bank.
pub fn Bank.cancel(edit self, take reservation: Reservation) -> Bool {
  claim result
    == (old reservation.run == @history.run
      and (old self).status(old reservation.parcel) == :door_open(old reservation.compartment))

  claim if result { @status(old reservation.parcel) is none } else { identical(self, old self) }
  claim every other: Text {
    other == old reservation.parcel or has_kept_its_place((old self).status(other), @status(other))
  }

  Reservation { parcel, compartment, run } = take reservation
  if not @is_reserved(parcel, compartment, run) { return false }
  _ = @open_doors.swap_remove(parcel)
  @rack.remove(parcel)
  @revision += 1
  true
}

// Forgets a parcel that's waiting or assigned. Returns false, and changes nothing, for any other.
pub fn Bank.withdraw(edit self, parcel: Text) -> Bool {
  claim result == ((old self).status(parcel) is some(:waiting | :assigned(_)))
  claim @status(parcel) == if result { none } else { (old self).status(parcel) }
  claim every other: Text {
    other == parcel or has_kept_its_place((old self).status(other), @status(other))
  }

  if @status(parcel) is not some(:waiting | :assigned(_)) { return false }
  @rack.remove(parcel)
  @revision += 1
  true
}

// The overflow list, oldest first.
pub fn Bank.waiting(self) -> List<Text> {
  claim every parcel: Text { result.has(parcel) == (@status(parcel) is some(:waiting)) }
  claim @rack.is_in_arrival_order(result)

  @rack.by_arrival().filter(parcel => @status(parcel) is some(:waiting))
}

// The parcels that have left the overflow list, oldest first. Their couriers can now `reserve`.
pub fn Bank.assigned(self) -> List<Text> {
  claim every parcel: Text {
    result.has(parcel) == (@status(parcel) is some(:assigned(_)))
  }

  claim @rack.is_in_arrival_order(result)

  @rack.by_arrival().filter(parcel => @status(parcel) is some(:assigned(_)))
}

// Within a run, only its own reservation ends a door opening, so the run tells one from the next.
fn Bank.is_reserved(self, parcel: Text, compartment: Size, run: Uuid) -> Bool {
  run == @history.run and @open_doors.has(parcel) and @rack.compartment_of(parcel) == compartment
}
