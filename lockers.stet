// Runs a bank of parcel lockers. The caller works the doors, and passes in the time.

pub module

import ./dimensions
import ./rack { Rack }

pub type Millimeters = dimensions.Millimeters
pub type Dimensions = dimensions.Dimensions

// Where a confirmed parcel was put, and the last moment at which it can be collected.
pub data Assignment { parcel: Text, compartment: Size, deadline: Moment }

// A door that's open for a courier. It has to be passed to its bank's `confirm` or `cancel`.
pub unique type Reservation {
  pub readonly parcel: Text,
  pub readonly compartment: Size,
} must finish

// What a courier is told. Only `reserved` means that a door should be opened.
pub unique type Answer =
  | reserved(Reservation)
  | full
  | door_already_open(Size)
  | already_deposited(Assignment)
  | too_large  // It fits no compartment of this bank, even an occupied one.

pub type Status = door_open(Size) | stored(Assignment)

pub type SetupError = storage_period_not_positive

SetupError is Shown {
  fn text(self) -> Text { "the storage period has to be longer than zero" }
}

// It's unique because a copy would give out the same compartments a second time.
pub unique type Bank {
  rack: Rack,
  storage_period: Duration,
  open_doors: Set<Text> = Set(),
  // An entry is never removed, so that a retry is recognized however late it comes.
  deposits: Map<Text, Assignment> = Map(),
}

// A compartment's number is its position in `compartments`, from 0. A parcel's deadline is
// `storage_period` after its deposit is confirmed.
pub fn Bank.new(compartments: [Dimensions], storage_period: Duration) -> Bank fails SetupError {
  if storage_period <= 0s { fail :storage_period_not_positive }
  Bank { rack: Rack.new(compartments), storage_period }
}

// Starts a deposit, in the smallest free compartment that fits. It's safe to repeat.
pub fn Bank.reserve(edit self, parcel: Text, size: Dimensions) -> Answer {
  if @deposits.get(parcel) is some(assignment) { return :already_deposited(assignment) }
  if @rack.compartment_of(parcel) is some(compartment) { return :door_already_open(compartment) }
  if not @rack.could_hold(size) { return :too_large }

  compartment = @rack.admit(parcel, size) else return :full
  @open_doors.add(parcel)
  :reserved(Reservation { parcel, compartment })
}

// Records that the parcel is in its compartment, and that the door is shut.
pub fn Bank.confirm(edit self, take reservation: Reservation, now: Moment) -> Assignment {
  require @is_reserved(reservation.parcel, reservation.compartment)

  Reservation { parcel, compartment } = take reservation
  assignment = Assignment { parcel, compartment, deadline: now + @storage_period }
  _ = @open_doors.swap_remove(parcel)
  @deposits[parcel] = assignment
  assignment
}

// Frees the compartment and forgets the parcel, which may be entered again.
pub fn Bank.cancel(edit self, take reservation: Reservation) {
  require @is_reserved(reservation.parcel, reservation.compartment)

  Reservation { parcel, .. } = take reservation
  _ = @open_doors.swap_remove(parcel)
  @rack.remove(parcel)
}

// Returns none for a parcel that was never entered, or was canceled.
pub fn Bank.status(self, parcel: Text) -> Status? {
  if @deposits.get(parcel) is some(assignment) { return :stored(assignment) }
  :door_open(try @rack.compartment_of(parcel))
}

// This is false only for a reservation that came from another bank.
fn Bank.is_reserved(self, parcel: Text, compartment: Size) -> Bool {
  @open_doors.has(parcel) and @rack.compartment_of(parcel) == compartment
}
