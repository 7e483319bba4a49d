// Couriers who share a bank through a port, as they would in a server.

import lockers { Answer, Assignment, Bank, Reservation, Stamp, Status }
import sim
import tasks
import ../helpers { key, new_bank, restore_and_cancel, small, start }

// A port can't return a PickupCode, so a server would call `expose` inside its `confirm`.
shared port Lockers = Desk {
  reserve,
  confirm,
  report_jam,
  withdraw,
  extend,
  expire,
  status,
  save,
  recover,
}

type Desk { bank: Bank }

fn Desk.new(count: Size) -> Desk { Desk { bank: new_bank(List.filled(count, small)) } }

fn Desk.reserve(edit self, parcel: Text) -> Answer { @bank.reserve(parcel, small, start) }

fn Desk.confirm(edit self, take door: Reservation) -> Assignment {
  @bank.confirm(door, start).assignment catch e { panic("{e}") }
}

fn Desk.report_jam(edit self, take door: Reservation) {
  _ = @bank.take_out_of_service(door.compartment)
  expect @bank.cancel(door)
}

fn Desk.withdraw(edit self, parcel: Text) -> Bool { @bank.withdraw(parcel) }

// Returns the new deadline, if the time was granted.
fn Desk.extend(edit self, parcel: Text, extra: Duration) -> Moment? {
  some(@bank.extend(parcel, extra, start).deadline) catch _ { none }
}

fn Desk.expire(edit self, now: Moment) { @bank.expire(now) }

fn Desk.status(self, parcel: Text) -> Status? { @bank.status(parcel) }

data Snapshot { save: List<u8>, stamp: Stamp }

fn Desk.save(self) -> Snapshot {
  Snapshot { save: @bank.save(key) catch e { panic("{e}") }, stamp: @bank.stamp() }
}

// Restarts from a save, cancels each deposit whose door was open, and returns those parcels.
fn Desk.recover(edit self, from: Snapshot) -> List<Text> {
  (bank, parcels) = restore_and_cancel(from.save, from.stamp) catch e { panic("{e}") }
  @bank = bank
  parcels
}

// Holds the door open for a while, and returns the compartment if the parcel was stored.
fn deliver(parcel: Text) -> Size? {
  :reserved(door) = Lockers.reserve(parcel) else return none
  _ = tasks.sleep(30s)
  Lockers.confirm(door).compartment
}

test "couriers who come at once take one compartment for each parcel" with Lockers = Desk.new(3) {
  taken = tasks.map(["a", "b", "a", "b", "a"], parcel => deliver(parcel))
  expect taken.filter_map(each => each).sorted() == [0, 1]
  expect deliver("c") == 2
}

test "of couriers who come at once, only one is sent to a jammed door" with Lockers = Desk.new(3) {
  jams = tasks.map(["a", "b", "c"], parcel => {
    :reserved(door) = Lockers.reserve(parcel) else panic("there's a door for each")
    _ = tasks.sleep(30s)
    if door.compartment != 0 {
      _ = Lockers.confirm(door)
      return false
    }

    Lockers.report_jam(door)
    expect deliver(parcel) is none and Lockers.status(parcel) == :waiting
    true
  })

  expect jams.count(has_jammed => has_jammed) == 1 and deliver("d") is none
}

test "a save that's made among couriers has each of their doors" with Lockers = Desk.new(3) {
  saves = tasks.map(["a", "b", "c"], parcel => {
    :reserved(door) = Lockers.reserve(parcel) else panic("there's a door for each")
    _ = tasks.sleep(10s)
    save = Lockers.save()
    _ = tasks.sleep(20s)
    _ = Lockers.confirm(door)
    save
  })

  for save in saves { expect Lockers.recover(save).sorted() == ["a", "b", "c"] }
}

test "requests for more time that come at once share one limit" with Lockers = Desk.new(2) {
  expect deliver("a") == 0 and deliver("b") == 1
  simulate(only: [], () => {
    deadlines = tasks.map(["a", "a", "a"], parcel => Lockers.extend(parcel, 30h))
    expect deadlines.filter_map(each => each).sorted() == [start + 102h, start + 132h]
  })

  expect Lockers.status("a") is some(:stored(stay)) and stay.deadline == start + 132h
  expect Lockers.status("b") is some(:stored(stay)) and stay.deadline == start + 72h
}

// There's no time limit, and only a restart releases it, since the parcel may be inside.
test "a door whose reservation was lost in a panic stays reserved" with Lockers = Desk.new(1) {
  sim.allow_panics(1)
  expect tasks.isolated(() => {
    :reserved(door) = Lockers.reserve("a") else return
    if door.compartment == 0 { panic("the door's driver crashed") }
    _ = Lockers.confirm(door)
  }) fails tasks.StopReport { .. }

  Lockers.expire(start + 24h * 365)
  expect not Lockers.withdraw("a") and deliver("a") is none and deliver("b") is none
  expect Lockers.status("a") == :door_open(0) and Lockers.status("b") == :waiting

  expect Lockers.recover(Lockers.save()) == ["a"] and Lockers.status("b") == :assigned(0)
}
