// Runs a bank of parcel lockers. The caller works the doors, and passes in the time.

pub module

part saving

// A crash would lose track of every parcel in the bank.
must only panic explicitly

import uuid { Uuid }
import ./codes { CodeBook, max_live_codes }
import ./dimensions
import ./history { History }
import ./rack { Rack }

pub type Millimeters = dimensions.Millimeters
pub type Dimensions = dimensions.Dimensions
pub type PickupCode = codes.PickupCode
pub type Stamp = history.Stamp

// Where a confirmed parcel was put, and the last moment at which it can be collected. That
// deadline is the current one, with any extensions, everywhere but in `already_deposited`.
pub data Assignment { parcel: Text, compartment: Size, deadline: Moment }

// The assignment is for the courier, and the code is for the recipient.
pub data Receipt { assignment: Assignment, code: PickupCode }

// A door that's open for a courier. It has to be passed to its bank's `confirm` or `cancel`.
pub unique type Reservation {
  pub readonly parcel: Text,
  pub readonly compartment: Size,
  // The run of the bank that gave it out. A restored bank is a new run.
  run: Uuid,
} must finish

// The reservation is from before a restore, or from another bank.
pub data WrongReservation {}

WrongReservation is Shown {
  fn text(self) -> Text {
    "that reservation is from before a restore, or from another bank"
  }
}

// What a courier is told. Only `reserved` means that a door should be opened.
pub unique type Answer =
  | reserved(Reservation)
  | waiting  // It's on the overflow list. Ask again once it's listed by `assigned`.
  | door_already_open(Size)
  | already_deposited(Assignment)  // It has the original deadline, even after an extension.
  | too_large  // It fits no compartment of this bank, even one that's occupied or out of service.
  | size_changed  // It was put on the overflow list with another size. Withdraw it first.

// A Size is the number of a compartment, and an Assignment has the current deadline.
pub type Status =
  | waiting
  | assigned(Size)  // It has left the overflow list, and the compartment is held for it.
  | door_open(Size)
  | stored(Assignment)
  | collected(Assignment)
  | flagged(Assignment)  // Its deadline has passed, and it has to be taken out and sent back.
  | returned(Assignment)

pub type SetupError = storage_period_not_positive | too_many_compartments

SetupError is Shown {
  fn text(self) -> Text {
    match self {
      :storage_period_not_positive => "the storage period has to be longer than zero"
      :too_many_compartments => "six-digit codes allow at most {max_live_codes} compartments"
    }
  }
}

// It doesn't say why, since that would tell a guesser which codes have been real.
pub data WrongCode {}

WrongCode is Shown {
  fn text(self) -> Text { "that code is wrong, used or expired" }
}

// If several apply, the first is given.
pub type ExtendError = not_stored | extra_time_not_positive | over_limit

ExtendError is Shown {
  fn text(self) -> Text {
    match self {
      :not_stored => "that parcel isn't stored"
      :extra_time_not_positive => "the extra time has to be longer than zero"
      :over_limit => "a parcel's extensions may add up to one storage period at most"
    }
  }
}

// What has become of a confirmed deposit.
type Fate = stored | collected | expired

// A deposit has two assignments, which only differ in their deadlines. A courier who retries gets
// the original one, and everyone else is told the current one.
data Deposit {
  // The assignment as it was confirmed. It never changes.
  original: Assignment,
  fate: Fate,
  // All the extra time that has been granted since.
  extension: Duration = 0s,
}

fn Deposit.current_deadline(self) -> Moment { @original.deadline + @extension }

// The assignment with every extension that has been granted.
fn Deposit.current(self) -> Assignment { Assignment { ..@original, deadline: @current_deadline() } }

// It's unique because a copy would give out the same compartments a second time.
pub unique type Bank {
  rack: Rack,
  storage_period: Duration,
  open_doors: Set<Text> = Set(),
  // An entry is never removed, so that a retry is recognized however late it comes.
  deposits: Map<Text, Deposit> = Map(),
  // The expired parcels that haven't been taken away yet, each with a copy of its deposit's current
  // assignment. The copy can't go stale, since an expired parcel can't be extended.
  to_return: Map<Text, Assignment> = Map(),
  codes: CodeBook,
  history: History,
  // It rises with every call that changes anything, so it tells the caller when to save.
  pub readonly revision: Size = 0,
}
  claim @rack.is_sound()
  claim @storage_period > 0s and @rack.count() <= 500_000

  // While the revision stays the same, so does everything else, and the last save is still right.
  claim every pub method { @has_counted_changes_since(old self) }

  // A run keeps its id and its past, so it disowns no reservation and no stamp.
  claim @history.starts_at_or_below(@revision)
  claim every pub method { identical(@history, old @history) }
  claim every pub method { @keeps_stamps_of(old self) }

  // It only rises if the caller could see why.
  claim every pub method {
    if @revision != old @revision { @looks_different_from(old self) }
  }

  // Whichever call frees a compartment, it can only go to the oldest waiting parcel that fits. A
  // new bank has no parcels, so one only waits behind a later one if `take_out_of_service` took its
  // hold.
  claim every pub method except [take_out_of_service] { @rack.passes_nobody_over_since(old @rack) }

  claim every parcel in @open_doors {
    @rack.compartment_of(parcel) is not none and not @deposits.has(parcel)
  }

  // A compartment that's out of service is never just held for a parcel.
  claim every parcel: Text {
    if @rack.compartment_of(parcel) is some(number) and not @rack.is_in_service(number) {
      @open_doors.has(parcel) or @deposits.has(parcel)
    }
  }

  // A confirmed parcel has its compartment and a code while it's stored, and neither afterward.
  claim every parcel, deposit in @deposits {
    deposit.original.parcel == parcel
      and if deposit.fate is :stored {
        @rack.compartment_of(parcel) == deposit.original.compartment
      } else {
        not @rack.has(parcel)
      }
  }

  claim every parcel: Text {
    (@codes.code_of(parcel) is not none) == (@deposits.get(parcel)?.fate is some(:stored))
  }

  // A code's rest is measured in parcels that have been collected or have expired.
  claim @codes.retired_count == @ended_stays()

  // proved.stet shows from this that an old code stays dead, whatever calls are made.
  claim every pub method { @revives_no_code_of(old self) }

  claim every parcel, current in @to_return {
    @deposits.get(parcel) is some(deposit)
      and deposit.fate is :expired
      and deposit.current() == current
  }

  // A parcel's extensions add up to one storage period at most.
  claim every _, deposit in @deposits { 0s <= deposit.extension <= @storage_period }

  // No other call grants any time, or takes any back.
  claim every pub method except [extend] {
    every parcel: Text { @extension_of(parcel) == (old self).extension_of(parcel) }
  }

  // A confirmed deposit is never forgotten, and its original assignment and live code never change.
  claim every pub method {
    every parcel, deposit in old @deposits {
      @deposits.get(parcel)?.original == deposit.original
        and (@code_of(parcel) is none or identical(@code_of(parcel), (old self).code_of(parcel)))
    }
  }

  // A parcel's size and its place in line don't change while it's in the bank.
  claim every pub method {
    every parcel: Text {
      if (old @rack).has(parcel) and @rack.has(parcel) {
        @rack.details_of(parcel) == (old @rack).details_of(parcel)
      }
    }
  }

  // A parcel is given the smallest compartment that's left once older parcels have had theirs,
  // whether it's new or comes from the overflow list. `collect` has a claim of its own.
  claim every pub method except [collect] { @rack.has_chosen_well(old @rack, none) }

  // A new parcel joins the back of the line.
  claim every pub method {
    every parcel: Text {
      every other: Text {
        if @rack.has(parcel) and not (old @rack).has(parcel) and @rack.has(other) {
          other == parcel or @rack.came_before(other, parcel)
        }
      }
    }
  }

  claim every pub method {
    @rack.has_same_sizes(old @rack) and @storage_period == old @storage_period
  }

  claim every pub method except [take_out_of_service, put_back_in_service] {
    @rack.has_same_compartments(old @rack)
  }

// A compartment's number is its position in `compartments`, from 0. A parcel's deadline is
// `storage_period` after its deposit is confirmed, and `extend` can add as much again.
pub fn Bank.new(compartments: [Dimensions], storage_period: Duration) -> Bank fails SetupError
    uses Random {
  claim succeeds == (storage_period > 0s and compartments.size <= 500_000)
  claim if succeeds { result.revision == 0 }
  claim if succeeds {
    last History.new returned begun and identical(result.history, begun)
  }

  claim if succeeds {
    every parcel: Text { result.status(parcel) is none }
  }

  claim if succeeds {
    result.storage_period == storage_period
      and result.rack.count() == compartments.size
      and every number, size in compartments {
        result.rack.size_of(number) == size and result.rack.is_in_service(number)
      }
  }

  if storage_period <= 0s { fail :storage_period_not_positive }
  if compartments.size > max_live_codes { fail :too_many_compartments }
  Bank {
    rack: Rack.new(compartments),
    storage_period,
    codes: CodeBook.new(),
    history: History.new([]),
  }
}

// Starts a deposit, in the smallest free compartment that fits or in the one that's held for this
// parcel. It's safe to repeat.
pub fn Bank.reserve(edit self, parcel: Text, size: Dimensions, now: Moment) -> Answer {
  spec before = as_of(now, (old self).status(parcel))

  // A retry gets the original assignment, and no compartment that the parcel didn't have.
  claim if (old @deposits).get(parcel) is some(deposit) {
    result is :already_deposited(original)
      and original == deposit.original
      and @status(parcel) == before
  }

  claim if before is some(:door_open(number)) {
    result is :door_already_open(same) and same == number and @status(parcel) == before
  }

  // A compartment that's held for a parcel is opened for it.
  claim if before is some(:assigned(_)) and (old @rack).details_of(parcel)?.size == size {
    result is :reserved(_)
  }

  claim if result is :reserved(reservation) {
    reservation.parcel == parcel
      and @is_reserved(reservation.parcel, reservation.compartment, reservation.run)
      and @status(parcel) == :door_open(reservation.compartment)
      and size.fits_in(@rack.size_of(reservation.compartment))
      and @rack.is_in_service(reservation.compartment)
      and (before is none or has_kept_its_place(before, :assigned(reservation.compartment)))
  }

  claim if before is some(:waiting | :assigned(_)) and result is not :reserved(_) {
    has_kept_its_place(before, @status(parcel))
  }

  // A parcel that's in line is only turned away for a change of size, or because it still waits.
  claim if before is some(:waiting | :assigned(_)) {
    if (old @rack).details_of(parcel)?.size == size {
      result is :reserved(_) or (result is :waiting and @status(parcel) == :waiting)
    } else {
      result is :size_changed
    }
  }

  // A new parcel that could fit gets a door or a place on the overflow list.
  claim if before is none {
    if (old @rack).could_hold(size) {
      @rack.details_of(parcel)?.size == size
        and (result is :reserved(_) or (result is :waiting and @status(parcel) == :waiting))
    } else {
      result is :too_large and @status(parcel) is none
    }
  }

  // It leaves no smaller compartment free that it fits, and doesn't wait while any is.
  claim if before is none {
    every number: Size {
      if @rack.is_free(number) and size.fits_in(@rack.size_of(number)) {
        result is :reserved(reservation)
          and @rack.size_of(reservation.compartment).volume() <= @rack.size_of(number).volume()
      }
    }
  }

  claim every other: Text {
    other == parcel or has_kept_its_place(as_of(now, (old self).status(other)), @status(other))
  }

  @expire(now)
  if @deposits.get(parcel) is some(deposit) { return :already_deposited(deposit.original) }
  if @status(parcel) is some(:door_open(compartment)) { return :door_already_open(compartment) }

  if @rack.details_of(parcel) is some(known) {
    if known.size != size { return :size_changed }
  } else {
    if not @rack.could_hold(size) { return :too_large }
    @rack.admit(parcel, size)
    @revision += 1
  }

  compartment = @rack.compartment_of(parcel) else return :waiting
  @open_doors.add(parcel)
  @revision += 1
  :reserved(Reservation { parcel, compartment, run: @history.run })
}

// Records that the parcel is in its compartment, and that the door is shut. A reservation that's
// refused is used up too.
pub fn Bank.confirm(edit self, take reservation: Reservation, now: Moment) -> Receipt
    fails WrongReservation uses Random {
  claim succeeds
    == (old reservation.run == @history.run
      and (old self).status(old reservation.parcel) == :door_open(old reservation.compartment))

  claim if succeeds {
    stay = result.assignment
    stay.parcel == old reservation.parcel
      and stay.compartment == old reservation.compartment
      and stay.deadline == now + @storage_period
      and @status(stay.parcel) == :stored(stay)
      and identical(@code_of(stay.parcel), some(result.code))
  }

  claim if succeeds {
    last CodeBook.issue returned drawn and identical(result.code, drawn)
  }

  // To every other parcel, and to this one if it's refused, it only does what `expire` would.
  claim every other: Text {
    (succeeds and other == old reservation.parcel)
      or has_kept_its_place(as_of(now, (old self).status(other)), @status(other))
  }

  claim if fails and @revision != old @revision {
    any other: Text {
      (old self).status(other) is some(:stored(_)) and @status(other) is some(:flagged(_))
    }
  }

  @expire(now)
  Reservation { parcel, compartment, run } = take reservation
  if not @is_reserved(parcel, compartment, run) { fail WrongReservation {} }
  assignment = Assignment { parcel, compartment, deadline: now + @storage_period }
  _ = @open_doors.swap_remove(parcel)
  @deposits[parcel] = Deposit { original: assignment, fate: :stored }
  @revision += 1
  Receipt { assignment, code: @codes.issue(parcel) }
}

// Frees the compartment and forgets the parcel, which may be entered again. Returns false, and
// changes nothing, for a reservation from before a restore or from another bank.
pub fn Bank.cancel(edit self, take reservation: Reservation) -> Bool {
  claim result
    == (old reservation.run == @history.run
      and (old self).status(old reservation.parcel) == :door_open(old reservation.compartment))

  claim if result { @status(old reservation.parcel) is none } else { identical(self, old self) }
  claim every other: Text {
    other == old reservation.parcel or has_kept_its_place((old self).status(other), @status(other))
  }

  Reservation { parcel, compartment, run } = take reservation
  if not @is_reserved(parcel, compartment, run) { return false }
  _ = @open_doors.swap_remove(parcel)
  @rack.remove(parcel)
  @revision += 1
  true
}

// Forgets a parcel that's waiting or assigned. Returns false, and changes nothing, for any other.
pub fn Bank.withdraw(edit self, parcel: Text) -> Bool {
  claim result == ((old self).status(parcel) is some(:waiting | :assigned(_)))
  claim @status(parcel) == if result { none } else { (old self).status(parcel) }
  claim every other: Text {
    other == parcel or has_kept_its_place((old self).status(other), @status(other))
  }

  if @status(parcel) is not some(:waiting | :assigned(_)) { return false }
  @rack.remove(parcel)
  @revision += 1
  true
}

// Uses up the code that was typed at the keypad, and says which compartment to open.
pub fn Bank.collect(edit self, typed: Str, now: Moment) -> Assignment fails WrongCode {
  // A code works exactly when its parcel is still stored and its deadline hasn't passed.
  claim if succeeds {
    (old @codes).accepts(result.parcel, typed)
      and (old self).status(result.parcel) == :stored(result)
      and now <= result.deadline
      and @status(result.parcel) == :collected(result)
  }

  claim every parcel: Text {
    if (old @codes).accepts(parcel, typed)
        and as_of(now, (old self).status(parcel)) is some(:stored(stay)) {
      succeeds and result == stay
    } else {
      has_kept_its_place(as_of(now, (old self).status(parcel)), @status(parcel))
    }
  }

  // The overdue compartments were free first, so they're handed on before the one that it opens.
  claim @rack.has_chosen_well(old @rack, if succeeds { result.compartment } else { none })

  // Afterward it opens nothing.
  claim every parcel: Text { not @codes.accepts(parcel, typed) }

  // It never opens a door for digits that were barred to that parcel.
  claim if succeeds {
    @codes.retired_count > (old @codes).barred_until(result.parcel, typed)
  }

  @expire(now)
  parcel = @codes.holder_of(typed) else fail WrongCode {}
  @end_stay(parcel, :collected)
  @current_assignment_of(parcel)
}

// Adds `extra` to a stored parcel's deadline, and returns the new one with its compartment. A
// parcel's extensions may add up to one storage period. It isn't safe to repeat, since each call
// adds more.
pub fn Bank.extend(edit self, parcel: Text, extra: Duration, now: Moment) -> Assignment
    fails ExtendError {
  spec before = as_of(now, (old self).status(parcel))
  spec total = (old self).extension_of(parcel) + extra.micros()

  claim if before is not some(:stored(_)) {
    fails :not_stored
  } else if extra <= 0s {
    fails :extra_time_not_positive
  } else if total > @storage_period.micros() {
    fails :over_limit
  } else {
    succeeds
  }

  claim if succeeds {
    before is some(:stored(stay))
      and result == Assignment { ..stay, deadline: stay.deadline + extra }
      and @status(parcel) == :stored(result)
      and @extension_of(parcel) == total
  }

  // To every other parcel, and to this one if it's refused, it only does what `expire` would.
  claim every other: Text {
    (succeeds and other == parcel)
      or (has_kept_its_place(as_of(now, (old self).status(other)), @status(other))
        and @extension_of(other) == (old self).extension_of(other))
  }

  claim if fails and @revision != old @revision {
    any other: Text {
      (old self).status(other) is some(:stored(_)) and @status(other) is some(:flagged(_))
    }
  }

  @expire(now)
  if @status(parcel) is not some(:stored(_)) { fail :not_stored }
  if extra <= 0s { fail :extra_time_not_positive }

  // This subtracts, because a sum would be clamped to the longest Duration, and might then pass.
  if extra > @storage_period - @deposits[parcel].extension { fail :over_limit }
  @deposits[parcel].extension += extra
  @revision += 1
  @current_assignment_of(parcel)
}

// Flags each parcel whose deadline is before `now`, ends its code and frees its compartment.
// Every call that's given the time does this first. Call it on a timer too, for when nobody comes.
pub fn Bank.expire(edit self, now: Moment) {
  claim every parcel: Text {
    has_kept_its_place(as_of(now, (old self).status(parcel)), @status(parcel))
  }

  claim @has_same_details(old self)
  claim if @revision != old @revision {
    any parcel: Text {
      (old self).status(parcel) is some(:stored(_)) and @status(parcel) is some(:flagged(_))
    }
  }

  // The smallest is freed first, or a waiting parcel could be given a larger one than it needs.
  overdue = @overdue(now)
  for at, parcel in overdue {
    invariant @has_same_details(old self) and @revives_no_code_of(old self)
    invariant every other: Text { @extension_of(other) == (old self).extension_of(other) }
    invariant @revision == old @revision + at and (at > 0 or identical(self, old self))
    invariant every other: Text {
      was = (old self).status(other)
      has_kept_its_place(
        if overdue[..at].has(other) { as_of(now, was) } else { was },
        @status(other),
      )
    }

    invariant @rack.passes_nobody_over_since(old @rack)
    invariant @rack.has_chosen_well(old @rack, none)
    invariant every other: Text {
      if (old @rack).compartment_of(other) is none and @rack.compartment_of(other) is some(own) {
        every later in at..overdue.size {
          @rack.is_chosen_before(own, (old self).current_assignment_of(overdue[later]).compartment)
        }
      }
    }

    @end_stay(parcel, :expired)
  }
}

// Records that a flagged parcel has been taken away. Returns false for any other parcel.
pub fn Bank.mark_returned(edit self, parcel: Text) -> Bool {
  spec before = (old self).status(parcel)

  claim result == (before is some(:flagged(_)))
  claim @status(parcel) == if before is some(:flagged(stay)) { :returned(stay) } else { before }
  claim every other: Text {
    other == parcel or @status(other) == (old self).status(other)
  }

  if @to_return.swap_remove(parcel) is none { return false }
  @revision += 1
  true
}

// Stops a compartment from being given to any parcel, as when its door has jammed. A parcel that's
// stored there, or whose door is open, keeps it. One that it's only held for gets the smallest free
// compartment that fits, or waits at its original place. Returns false, and changes nothing, for a
// number that the bank doesn't have.
pub fn Bank.take_out_of_service(edit self, number: Int) -> Bool {
  claim result == (0 <= number < @rack.count())
  claim if result { not @rack.is_in_service(number) }
  claim @rack.has_same_but_service_of(number, old @rack)

  // Only a parcel that it was held for is affected, and that one chooses from what was free.
  claim every parcel: Text {
    if (old self).status(parcel) is some(:assigned(held)) and held == number {
      @status(parcel) is some(:waiting | :assigned(_))
        and @rack.details_of(parcel) is some(details)
        and (old @rack).is_best_choice(details.size, @rack.compartment_of(parcel))
    } else {
      @status(parcel) == (old self).status(parcel)
    }
  }

  // No other parcel is passed over, and that one only by those that had their compartments already.
  claim every parcel: Text {
    every other: Text {
      if @rack.is_passed_over(parcel, other) {
        not @rack.has_moved(other, old @rack)
          and ((old @rack).is_passed_over(parcel, other) or @rack.has_moved(parcel, old @rack))
      }
    }
  }

  if not 0 <= number < @rack.count() { return false }
  if not @rack.is_in_service(number) { return true }
  holder = @rack.parcel_in(number)
  is_only_held = holder is some(parcel) and @status(parcel) is some(:assigned(_))
  @rack.take_out(number)
  if is_only_held and holder is some(parcel) { @rack.evict(parcel) }
  @revision += 1
  true
}

// Lets a compartment be used again. If no parcel has it, it goes to the oldest waiting parcel that
// fits. Returns false, and changes nothing, for a number that the bank doesn't have.
pub fn Bank.put_back_in_service(edit self, number: Int) -> Bool {
  claim result == (0 <= number < @rack.count())
  claim if result { @rack.is_in_service(number) }
  claim @rack.has_same_but_service_of(number, old @rack)
  claim every parcel: Text {
    @status(parcel) == (old self).status(parcel)
      or (result
        and not (old @rack).is_in_service(number)
        and (old @rack).is_next_in_line(parcel, number)
        and @status(parcel) == :assigned(number))
  }

  if not 0 <= number < @rack.count() { return false }
  if @rack.is_in_service(number) { return true }
  @rack.put_back(number)
  @revision += 1
  true
}

// The numbers of the compartments that are out of service, lowest first.
pub fn Bank.out_of_service(self) -> List<Size> {
  claim every number: Size {
    result.has(number) == (number < @rack.count() and not @rack.is_in_service(number))
  }

  claim every i in 1..result.size { result[i - 1] < result[i] }

  var numbers = List<Size>()
  for number in 0..@rack.count() {
    if not @rack.is_in_service(number) { numbers.push(number) }
  }

  numbers
}

// Returns a stored parcel's code again, in case it didn't reach the recipient.
pub fn Bank.code_of(self, parcel: Text) -> PickupCode? {
  claim (result is not none) == (@status(parcel) is some(:stored(_)))

  @codes.code_of(parcel)
}

// Returns none for a parcel that was never entered, or was canceled or withdrawn.
pub fn Bank.status(self, parcel: Text) -> Status? {
  // What's claimed of the rack is what a user is told.
  claim (result is some(:waiting)) == @rack.is_waiting(parcel)
  claim @rack.compartment_of(parcel) == match result {
    some(:assigned(number) | :door_open(number)) => some(number)
    some(:stored(stay)) => some(stay.compartment)
    some(:waiting | :collected(_) | :flagged(_) | :returned(_)) | none => none
  }

  if @deposits.get(parcel) is some(deposit) {
    return match deposit.fate {
      :stored => :stored(deposit.current())
      :collected => :collected(deposit.current())
      :expired if @to_return.has(parcel) => :flagged(deposit.current())
      :expired => :returned(deposit.current())
    }
  }

  if not @rack.has(parcel) { return none }
  compartment = @rack.compartment_of(parcel) else return :waiting
  if @open_doors.has(parcel) { :door_open(compartment) } else { :assigned(compartment) }
}

// The overflow list, oldest first.
pub fn Bank.waiting(self) -> List<Text> {
  claim every parcel: Text { result.has(parcel) == (@status(parcel) is some(:waiting)) }
  claim @rack.is_in_arrival_order(result)

  @rack.by_arrival().filter(parcel => @status(parcel) is some(:waiting))
}

// The parcels that have left the overflow list, oldest first. Their couriers can now `reserve`.
pub fn Bank.assigned(self) -> List<Text> {
  claim every parcel: Text {
    result.has(parcel) == (@status(parcel) is some(:assigned(_)))
  }

  claim @rack.is_in_arrival_order(result)

  @rack.by_arrival().filter(parcel => @status(parcel) is some(:assigned(_)))
}

// The parcels that are flagged for return, earliest deadline first. They no longer have their
// compartments, so a courier who opens one has to take the flagged parcel out.
pub fn Bank.flagged(self) -> List<Assignment> {
  claim every stay: Assignment { result.has(stay) == (@status(stay.parcel) == :flagged(stay)) }
  claim every i in 1..result.size { result[i - 1].deadline <= result[i].deadline }
  claim every i in 0..result.size { not result[..i].has(result[i]) }

  @to_return.values().sorted_by(each => (each.deadline, each.compartment))
}

// Lists the stored parcels whose deadline has passed, smallest compartment first.
fn Bank.overdue(self, now: Moment) -> List<Text> {
  claim every parcel: Text {
    result.has(parcel) == (@status(parcel) is some(:stored(stay)) and now > stay.deadline)
  }

  claim every i in 0..result.size { not result[..i].has(result[i]) }
  claim every i in 0..result.size {
    every j in i..result.size {
      @rack.is_chosen_before(
        @current_assignment_of(result[i]).compartment,
        @current_assignment_of(result[j]).compartment,
      )
    }
  }

  late = @codes.holders().filter(parcel => @deposits[parcel].current_deadline() < now)
  late.sorted_by(parcel => @rack.rank_of(@current_assignment_of(parcel).compartment))
}

fn Bank.end_stay(edit self, parcel: Text, fate: Fate) {
  proved require @status(parcel) is some(:stored(_)) and fate is not :stored

  spec stay = (old self).current_assignment_of(parcel)

  claim @status(parcel) == if fate is :expired { :flagged(stay) } else { :collected(stay) }
  claim every other: Text {
    other == parcel or has_kept_its_place((old self).status(other), @status(other))
  }

  claim @has_same_details(old self) and @revives_no_code_of(old self)
  claim every other: Text { @extension_of(other) == (old self).extension_of(other) }
  claim @codes.retired_count == old @codes.retired_count + 1 and @revision == old @revision + 1

  // Only the compartment that it frees changes hands.
  claim every other: Text {
    if @rack.compartment_of(other) is some(number) and number != stay.compartment {
      (old @rack).compartment_of(other) == number
    }
  }

  claim every before: Rack {
    every other: Text {
      if (old @rack).passes_nobody_over_since(before)
          and (old @rack).has_smallest_left(other, before, none) {
        @rack.has_smallest_left(other, before, stay.compartment)
      }
    }
  }

  claim @rack.passes_nobody_over_since(old @rack)

  current = @current_assignment_of(parcel)
  @deposits[parcel].fate = fate
  if fate is :expired { @to_return[parcel] = current }
  @codes.retire(parcel)
  @rack.remove(parcel)
  @revision += 1
}

fn Bank.current_assignment_of(self, parcel: Text) -> Assignment {
  require @deposits.has(parcel)

  @deposits[parcel].current()
}

// Within a run, only its own reservation ends a door opening, so the run tells one from the next.
fn Bank.is_reserved(self, parcel: Text, compartment: Size, run: Uuid) -> Bool {
  run == @history.run and @open_doors.has(parcel) and @rack.compartment_of(parcel) == compartment
}

// How many parcels have been collected or have expired.
internal spec fn Bank.ended_stays(self) -> Int {
  @deposits.values().count(deposit => deposit.fate is not :stored)
}

// All the extra time that a parcel has been granted. It's in microseconds, so that sums are exact.
internal spec fn Bank.extension_of(self, parcel: Text) -> Int {
  if @deposits.get(parcel) is some(deposit) { deposit.extension.micros() } else { 0 }
}

internal spec fn Bank.period(self) -> Duration { @storage_period }

// `typed` can't be this parcel's code until that many stays have ended.
internal spec fn Bank.barred_until(self, parcel: Text, typed: Str) -> Int {
  @codes.barred_until(parcel, typed)
}

// Since `before`, no stay that had ended has begun again or been extended, and no stay or code's
// rest has been cut short.
internal spec fn Bank.revives_no_code_of(self, before: Bank) -> Bool {
  @codes.keeps_bars_of(before.codes) and every parcel, deposit in before.deposits {
    @deposits.get(parcel) is some(now)
      and now.original == deposit.original
      and now.extension >= deposit.extension
      and (now == deposit or deposit.fate is :stored)
  }
}

// The bank has been in the state that the stamp names, so its saves are accepted with that stamp.
internal spec fn Bank.has_reached(self, stamp: Stamp) -> Bool {
  stamp.revision <= @revision and @history.has_reached(stamp, @revision)
}

// It has still reached every stamp that `before` had, so none of them can lock it out.
internal spec fn Bank.keeps_stamps_of(self, before: Bank) -> Bool {
  every stamp: Stamp {
    if before.has_reached(stamp) { @has_reached(stamp) }
  }
}

// They have the same compartments and storage period, and each parcel has the same size and age.
internal spec fn Bank.has_same_setup_and_line(self, other: Bank) -> Bool {
  @storage_period == other.storage_period
    and @rack.has_same_sizes(other.rack)
    and (every number: Size {
      @rack.is_in_service(number) == other.rack.is_in_service(number)
    })
    and every parcel: Text { @rack.details_of(parcel) == other.rack.details_of(parcel) }
}

spec fn Bank.has_counted_changes_since(self, before: Bank) -> Bool {
  @revision > before.revision or identical(self, before)
}

// Some parcel has another status, or some compartment has gone in or out of service. Or a parcel
// has been granted time, which its status doesn't show if its deadline was the last Moment already.
spec fn Bank.looks_different_from(self, before: Bank) -> Bool {
  (any parcel: Text { @status(parcel) != before.status(parcel) })
    or (any number: Size {
      @rack.is_in_service(number) != before.rack.is_in_service(number)
    })
    or any parcel: Text { @extension_of(parcel) > before.extension_of(parcel) }
}

// What a status becomes once the time is `now`.
spec fn as_of(now: Moment, status: Status?) -> Status? {
  if status is some(:stored(stay)) and now > stay.deadline { :flagged(stay) } else { status }
}

// The only change that may happen to a parcel on account of another is that its wait ends.
spec fn has_kept_its_place(before: Status?, after: Status?) -> Bool {
  after == before or (before is some(:waiting) and after is some(:assigned(_)))
}

// Each parcel that's still in the bank has the code, the size and the age that it had before.
spec fn Bank.has_same_details(self, before: Bank) -> Bool {
  @rack.has_same_compartments(before.rack) and every parcel: Text {
    (@code_of(parcel) is none or identical(@code_of(parcel), before.code_of(parcel)))
      and (not @rack.has(parcel) or @rack.details_of(parcel) == before.rack.details_of(parcel))
  }
}
