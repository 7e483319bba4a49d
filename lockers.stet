// Runs a bank of parcel lockers. The caller works the doors, and passes in the time.

pub module

import ./codes { CodeBook, max_live_codes }
import ./dimensions
import ./rack { Rack }

pub type Millimeters = dimensions.Millimeters
pub type Dimensions = dimensions.Dimensions
pub type PickupCode = codes.PickupCode

// Where a confirmed parcel was put, and the last moment at which it can be collected.
pub data Assignment { parcel: Text, compartment: Size, deadline: Moment }

// The assignment is for the courier, and the code is for the recipient.
pub data Receipt { assignment: Assignment, code: PickupCode }

// A door that's open for a courier. It has to be passed to its bank's `confirm` or `cancel`.
pub unique type Reservation {
  pub readonly parcel: Text,
  pub readonly compartment: Size,
} must finish

// What a courier is told. Only `reserved` means that a door should be opened.
pub unique type Answer =
  | reserved(Reservation)
  | waiting  // It's on the overflow list. Ask again once it's listed by `assigned`.
  | door_already_open(Size)
  | already_deposited(Assignment)
  | too_large     // It fits no compartment of this bank, even an occupied one.
  | size_changed  // It was put on the overflow list with another size. Withdraw it first.

// A Size is the number of a compartment.
pub type Status =
  | waiting
  | assigned(Size)  // It has left the overflow list, and the compartment is held for it.
  | door_open(Size)
  | stored(Assignment)
  | collected(Assignment)
  | flagged(Assignment)  // Its deadline has passed, and it has to be taken out and sent back.
  | returned(Assignment)

pub type SetupError = storage_period_not_positive | too_many_compartments

SetupError is Shown {
  fn text(self) -> Text {
    match self {
      :storage_period_not_positive => "the storage period has to be longer than zero"
      :too_many_compartments => "six-digit codes allow at most {max_live_codes} compartments"
    }
  }
}

// It doesn't say why, since that would tell a guesser which codes have been real.
pub data WrongCode {}

WrongCode is Shown {
  fn text(self) -> Text { "that code is wrong, used or expired" }
}

// What has become of a confirmed deposit.
type Fate = stored | collected | expired
type Deposit { assignment: Assignment, fate: Fate }

// It's unique because a copy would give out the same compartments a second time.
pub unique type Bank {
  rack: Rack,
  storage_period: Duration,
  open_doors: Set<Text> = Set(),
  // An entry is never removed, so that a retry is recognized however late it comes.
  deposits: Map<Text, Deposit> = Map(),
  // The expired parcels that haven't been taken away yet.
  to_return: Map<Text, Assignment> = Map(),
  codes: CodeBook,
}

// A compartment's number is its position in `compartments`, from 0. A parcel's deadline is
// `storage_period` after its deposit is confirmed.
pub fn Bank.new(compartments: [Dimensions], storage_period: Duration) -> Bank fails SetupError {
  if storage_period <= 0s { fail :storage_period_not_positive }
  if compartments.size > max_live_codes { fail :too_many_compartments }
  Bank { rack: Rack.new(compartments), storage_period, codes: CodeBook.new() }
}

// Starts a deposit, in the smallest free compartment that fits or in the one that's held for this
// parcel. It's safe to repeat.
pub fn Bank.reserve(edit self, parcel: Text, size: Dimensions, now: Moment) -> Answer {
  @expire(now)
  if @deposits.get(parcel) is some(deposit) { return :already_deposited(deposit.assignment) }
  if @status(parcel) is some(:door_open(compartment)) { return :door_already_open(compartment) }

  if @rack.details_of(parcel) is some(known) {
    if known.size != size { return :size_changed }
  } else {
    if not @rack.could_hold(size) { return :too_large }
    @rack.admit(parcel, size)
  }

  compartment = @rack.compartment_of(parcel) else return :waiting
  @open_doors.add(parcel)
  :reserved(Reservation { parcel, compartment })
}

// Records that the parcel is in its compartment, and that the door is shut.
pub fn Bank.confirm(edit self, take reservation: Reservation, now: Moment) -> Receipt uses Random {
  require @is_reserved(reservation.parcel, reservation.compartment)

  Reservation { parcel, compartment } = take reservation
  assignment = Assignment { parcel, compartment, deadline: now + @storage_period }
  _ = @open_doors.swap_remove(parcel)
  @deposits[parcel] = Deposit { assignment, fate: :stored }
  Receipt { assignment, code: @codes.issue(parcel) }
}

// Frees the compartment and forgets the parcel, which may be entered again.
pub fn Bank.cancel(edit self, take reservation: Reservation) {
  require @is_reserved(reservation.parcel, reservation.compartment)

  Reservation { parcel, .. } = take reservation
  _ = @open_doors.swap_remove(parcel)
  @rack.remove(parcel)
}

// Forgets a parcel that's waiting or assigned. Returns false, and changes nothing, for any other.
pub fn Bank.withdraw(edit self, parcel: Text) -> Bool {
  if @status(parcel) is not some(:waiting | :assigned(_)) { return false }
  @rack.remove(parcel)
  true
}

// Uses up the code that was typed at the keypad, and says which compartment to open.
pub fn Bank.collect(edit self, typed: Str, now: Moment) -> Assignment fails WrongCode {
  @expire(now)
  parcel = @codes.holder_of(typed) else fail WrongCode {}
  @end_stay(parcel, :collected)
  @assignment_of(parcel)
}

// Flags each parcel whose deadline is before `now`, ends its code and frees its compartment.
// `reserve` and `collect` do this first. Call it on a timer too, for when nobody comes.
pub fn Bank.expire(edit self, now: Moment) {
  overdue =
    @codes.holders().map(parcel => @assignment_of(parcel)).filter(each => each.deadline < now)

  // The smallest is freed first, or a waiting parcel could be given a larger one than it needs.
  for assignment in overdue.sorted_by(each => @rack.rank_of(each.compartment)) {
    @end_stay(assignment.parcel, :expired)
    @to_return[assignment.parcel] = assignment
  }
}

// Records that a flagged parcel has been taken away. Returns false for any other parcel.
pub fn Bank.mark_returned(edit self, parcel: Text) -> Bool {
  @to_return.swap_remove(parcel) is not none
}

// Returns a stored parcel's code again, in case it didn't reach the recipient.
pub fn Bank.code_of(self, parcel: Text) -> PickupCode? { @codes.code_of(parcel) }

// Returns none for a parcel that was never entered, or was canceled or withdrawn.
pub fn Bank.status(self, parcel: Text) -> Status? {
  if @deposits.get(parcel) is some(deposit) {
    return match deposit.fate {
      :stored => :stored(deposit.assignment)
      :collected => :collected(deposit.assignment)
      :expired if @to_return.has(parcel) => :flagged(deposit.assignment)
      :expired => :returned(deposit.assignment)
    }
  }

  if not @rack.has(parcel) { return none }
  compartment = @rack.compartment_of(parcel) else return :waiting
  if @open_doors.has(parcel) { :door_open(compartment) } else { :assigned(compartment) }
}

// The overflow list, oldest first.
pub fn Bank.waiting(self) -> List<Text> {
  @rack.by_arrival().filter(parcel => @status(parcel) is some(:waiting))
}

// The parcels that have left the overflow list, oldest first. Their couriers can now `reserve`.
pub fn Bank.assigned(self) -> List<Text> {
  @rack.by_arrival().filter(parcel => @status(parcel) is some(:assigned(_)))
}

// The parcels that are flagged for return, earliest deadline first. Their compartments count as
// free, so a courier who opens one has to take the flagged parcel out.
pub fn Bank.flagged(self) -> List<Assignment> {
  @to_return.values().sorted_by(each => (each.deadline, each.compartment))
}

fn Bank.end_stay(edit self, parcel: Text, fate: Fate) {
  @deposits[parcel] = Deposit { assignment: @assignment_of(parcel), fate }
  @codes.retire(parcel)
  @rack.remove(parcel)
}

fn Bank.assignment_of(self, parcel: Text) -> Assignment {
  require @deposits.has(parcel)

  @deposits[parcel].assignment
}

// This is false only for a reservation that came from another bank.
fn Bank.is_reserved(self, parcel: Text, compartment: Size) -> Bool {
  @open_doors.has(parcel) and @rack.compartment_of(parcel) == compartment
}
