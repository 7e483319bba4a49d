// Compares the package with a slow model that's written from SPEC.md and NOTES.md, and calls none
// of its code. Several couriers have doors open at once, and the clock sometimes runs backward.
// The bank is sometimes restarted, which the model knows nothing of. Couriers then go on holding
// their old reservations, and others bring them from another bank.

import lockers {
  Assignment, Bank, Dimensions, Reservation, Stamp, Status, WrongCode, WrongReservation,
}
import random
import ../helpers { key }

const storage_period = 10h

// Some of these have equal volumes, and some have less volume than one that they don't fit in.
const shapes: List<Dimensions> = [
  Dimensions { width: 1, height: 1, depth: 1 },
  Dimensions { width: 4, height: 1, depth: 1 },
  Dimensions { width: 1, height: 2, depth: 2 },
  Dimensions { width: 2, height: 2, depth: 2 },
  Dimensions { width: 1, height: 1, depth: 5 },
  Dimensions { width: 4, height: 2, depth: 5 },
]

type Row { parcel: Text, size: Dimensions, status: Status }

// The rows are in order of arrival.
type Model {
  compartments: List<Dimensions>,
  rows: List<Row> = [],
  out: Set<Int> = Set(),
  // What each parcel's courier was told when it was confirmed.
  originals: Map<Text, Assignment> = Map(),
}

fn fits(size: Dimensions, space: Dimensions) -> Bool {
  size.width <= space.width and size.height <= space.height and size.depth <= space.depth
}

fn Row.occupies(self, number: Size) -> Bool {
  match @status {
    :assigned(taken) | :door_open(taken) => taken == number
    :stored(assignment) => assignment.compartment == number
    :waiting | :collected(_) | :flagged(_) | :returned(_) => false
  }
}

fn Model.row(self, parcel: Text) -> edit Row? { @rows.first_where(row => row.parcel == parcel) }

fn Model.status(self, parcel: Text) -> Status? { @row(parcel)?.status }

fn Model.set(edit self, parcel: Text, status: Status) {
  edit row = @row(parcel) else panic("{parcel} has no row")
  row.status = status
}

// The package gives a freed compartment to a parcel. The model works the other way, and lets each
// waiting parcel choose in turn.
fn Model.serve_waiting(edit self) {
  for at in 0..@rows.size {
    if @rows[at].status is not :waiting { continue }
    var choices = List<(Int, Size)>()
    for number, space in @compartments {
      if @out.has(number) { continue }
      if fits(@rows[at].size, space) and not @rows.any(row => row.occupies(number)) {
        choices.push((space.width * space.height * space.depth, number))
      }
    }

    if choices.min() is some((_, number)) { @rows[at].status = :assigned(number) }
  }
}

fn Model.forget(edit self, parcel: Text) {
  @rows.retain(row => row.parcel != parcel)
  @serve_waiting()
}

fn Model.expire(edit self, now: Moment) {
  for edit row in @rows {
    if row.status is :stored(stay) and now > stay.deadline { row.status = :flagged(stay) }
  }

  @serve_waiting()
}

fn Model.take_out(edit self, number: Int) -> Bool {
  if number < 0 or number >= @compartments.size { return false }
  @out.add(number)
  for edit row in @rows {
    if row.status is :assigned(held) and held == number { row.status = :waiting }
  }

  @serve_waiting()
  true
}

fn Model.put_back(edit self, number: Int) -> Bool {
  if number < 0 or number >= @compartments.size { return false }
  _ = @out.swap_remove(number)
  @serve_waiting()
  true
}

fn Model.reserve(edit self, parcel: Text, size: Dimensions, now: Moment) -> Text {
  @expire(now)
  if @row(parcel) is none {
    if not @compartments.any(space => fits(size, space)) { return "too large" }
    @rows.push(Row { parcel, size, status: :waiting })
    @serve_waiting()
  }

  edit row = @row(parcel) else panic("it was just added")
  match row.status {
    :stored(_) | :collected(_) | :flagged(_) | :returned(_) => "deposited {@originals[parcel]}"
    :door_open(number) => "already open {number}"
    :waiting | :assigned(_) if row.size != size => "size changed"
    :waiting => "waiting"
    :assigned(number) => {
      row.status = :door_open(number)
      "reserved {number}"
    }
  }
}

// The package adds up a parcel's extensions. The model looks at how far its deadline has moved.
fn Model.extend(edit self, parcel: Text, extra: Duration, now: Moment) -> Text {
  @expire(now)
  some(:stored(stay)) = @status(parcel) else return "not_stored"
  if extra <= 0s { return "extra_time_not_positive" }
  extended = Assignment { ..stay, deadline: stay.deadline + extra }
  if extended.deadline > @originals[parcel].deadline + storage_period { return "over_limit" }
  @set(parcel, :stored(extended))
  "extended {extended}"
}

// The bank and its model, with every code that has been issued, by parcel.
unique type Trial {
  bank: Bank,
  model: Model,
  now: Moment,
  codes: Map<Text, Text> = Map(),
  // The model and the bank's revision, as they were when the two were last compared.
  last_model: Model,
  last_revision: Size = 0,
  // It's only replaced when the revision has changed, as a caller would do.
  save: List<u8>,
  stamp: Stamp,
}

fn Trial.reserve(edit self, parcel: Text, size: Dimensions, edit doors: List<Reservation>) {
  answer = match @bank.reserve(parcel, size, @now) {
    :reserved(reservation) => {
      number = reservation.compartment
      doors.push(reservation)
      "reserved {number}"
    }
    :waiting => "waiting"
    :door_already_open(number) => "already open {number}"
    :already_deposited(stay) => "deposited {stay}"
    :too_large => "too large"
    :size_changed => "size changed"
  }

  expect answer == @model.reserve(parcel, size, @now)
}

fn Trial.confirm(edit self, take reservation: Reservation) {
  stay = Assignment {
    parcel: reservation.parcel,
    compartment: reservation.compartment,
    deadline: @now + storage_period,
  }

  receipt = @bank.confirm(reservation, @now) catch e { panic("{e}") }
  expect receipt.assignment == stay and not @codes.values().has(receipt.code.expose())
  @codes[stay.parcel] = receipt.code.expose()
  @model.expire(@now)
  @model.set(stay.parcel, :stored(stay))
  @model.originals[stay.parcel] = stay
}

fn Trial.cancel(edit self, take reservation: Reservation) {
  @model.forget(reservation.parcel)
  expect @bank.cancel(reservation)
}

// The reservation wasn't given for any door that this bank has open.
fn Trial.refuse(edit self, take reservation: Reservation, is_confirmed: Bool) {
  if is_confirmed {
    expect @bank.confirm(reservation, @now) fails WrongReservation {}
    @model.expire(@now)
  } else {
    expect not @bank.cancel(reservation)
  }
}

fn Trial.withdraw(edit self, parcel: Text) {
  is_allowed = @model.status(parcel) is some(:waiting | :assigned(_))
  expect @bank.withdraw(parcel) == is_allowed
  if is_allowed { @model.forget(parcel) }
}

fn Trial.collect(edit self, parcel: Text) {
  typed = @codes.get(parcel) else "no code"
  @model.expire(@now)
  opened = some(@bank.collect(typed, @now)) catch WrongCode {} { none }
  if @model.status(parcel) is some(:stored(stay)) {
    expect opened == stay
    @model.set(parcel, :collected(stay))
    @model.serve_waiting()
  } else {
    expect opened is none
  }
}

fn Trial.extend(edit self, parcel: Text, extra: Duration) {
  answer = ("extended {@bank.extend(parcel, extra, @now)}") catch e { e.name }
  expect answer == @model.extend(parcel, extra, @now)
}

fn Trial.mark_returned(edit self, parcel: Text) {
  expect @bank.mark_returned(parcel) == (@model.status(parcel) is some(:flagged(_)))
  if @model.status(parcel) is some(:flagged(stay)) { @model.set(parcel, :returned(stay)) }
}

fn Trial.take_out(edit self, number: Int) {
  expect @bank.take_out_of_service(number) == @model.take_out(number)
}

fn Trial.put_back(edit self, number: Int) {
  expect @bank.put_back_in_service(number) == @model.put_back(number)
}

fn Trial.restart(edit self, edit doors: List<Reservation>, edit strays: List<Reservation>) {
  if @bank.revision != @stamp.revision {
    @save = @bank.save(key)
    @stamp = @bank.stamp()
  }

  while doors.pop() is some(door) { strays.push(door) }
  (bank, restored) = Bank.restore(@save, key, @stamp)
  @bank = bank
  var handed_back = List<(Size, Text)>()
  for door in take restored {
    handed_back.push((door.compartment, door.parcel))
    doors.push(door)
  }

  open = @model.rows.filter_map(row => {
    if row.status is :door_open(number) { (number, row.parcel) } else { none }
  })

  expect handed_back == open.sorted()
}

fn Trial.compare(edit self, parcels: [Text]) {
  for parcel in parcels {
    status = @model.status(parcel)
    expect @bank.status(parcel) == status
    code = @bank.code_of(parcel).map(code => code.expose())
    expect code == if status is some(:stored(_)) { @codes.get(parcel) } else { none }
  }

  rows = @model.rows
  expect @bank.waiting() == rows.filter(row => row.status is :waiting).map(row => row.parcel)
  expect @bank.assigned() == rows.filter(row => row.status is :assigned(_)).map(row => row.parcel)
  flagged = rows.filter_map(row => if row.status is :flagged(stay) { stay } else { none })
  expect Set.of(@bank.flagged()) == Set.of(flagged) and @bank.flagged().size == flagged.size
  expect @bank.flagged().map(stay => stay.deadline).is_sorted()
  expect @bank.out_of_service().map(number => Int(number)) == @model.out.keys().sorted()

  expect if @model == @last_model {
    @bank.revision == @last_revision
  } else {
    @bank.revision > @last_revision
  }

  @last_model = @model
  @last_revision = @bank.revision
}

test "a bank agrees with the model" (seed: u64) {
  set_time_limit(120s)
  has_jams = each(false, true)
  has_restarts = each(false, true)
  has_extensions = each(false, true)
  var rng = random.new(seed)
  compartments = List.filled_by(1 + rng.below(6), _ => shapes[rng.below(shapes.size)])
  bank = Bank.new(compartments, storage_period)
  model = Model { compartments }
  save = bank.save(key)
  stamp = bank.stamp()
  var trial = Trial { bank, model, now: Moment.epoch(), last_model: model, save, stamp }
  var doors = List<Reservation>(), strays = List<Reservation>()
  parcels = List.filled_by(30, n => "parcel {n}")

  for step in 0..240 {
    // The ids come from a moving window, so there are always some new ones and some repeats.
    at = step / 10 + rng.below(7)
    parcel = parcels[at]
    size = shapes[if rng.below(8) == 0 { rng.below(shapes.size) } else { at % shapes.size }]
    match rng.below(16) {
      0..=5 => trial.reserve(parcel, size, edit doors)
      6..=8 => if not doors.is_empty() { trial.confirm(doors.remove(rng.below(doors.size))) }
      9 => if not doors.is_empty() { trial.cancel(doors.remove(rng.below(doors.size))) }
      10 => trial.withdraw(parcel)
      11 | 12 => trial.collect(parcel)
      13 => trial.mark_returned(parcel)
      14 => trial.now += (rng.below(4) - 1) * 5h
      else => {
        trial.bank.expire(trial.now)
        trial.model.expire(trial.now)
      }
    }

    trial.compare(parcels)

    // More are put back than taken out, so that the bank stays busy. Two of the numbers aren't its.
    if has_jams and rng.below(2) == 0 {
      number = rng.below(compartments.size + 2) - 1
      if rng.below(3) == 0 { trial.take_out(number) } else { trial.put_back(number) }
      trial.compare(parcels)
    }

    // The extra time is from -5h to 15h, in the clock's own steps, so it often lands on a limit.
    if has_extensions and rng.below(3) == 0 {
      trial.extend(parcels[step / 10 + rng.below(7)], (rng.below(5) - 1) * 5h)
      trial.compare(parcels)
    }

    if has_restarts and rng.below(4) == 0 {
      trial.restart(edit doors, edit strays) catch e { panic("{e}") }
      trial.compare(parcels)
    }

    // The other bank has the same compartments, so it often gives this parcel the same door.
    if has_restarts and rng.below(8) == 0 {
      var other = Bank.new(compartments, storage_period) catch e { panic("{e}") }
      if other.reserve(parcel, size, trial.now) is :reserved(door) { strays.push(door) }
    }

    if not strays.is_empty() and rng.below(3) == 0 {
      trial.refuse(strays.remove(rng.below(strays.size)), rng.below(2) == 0)
      trial.compare(parcels)
    }
  }

  for reservation in take strays { trial.refuse(reservation, false) }
  for reservation in take doors { trial.cancel(reservation) }
  trial.compare(parcels)
}
