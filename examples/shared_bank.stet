import io
import lockers { Answer, Assignment, Bank, Dimensions, Reservation }

// Provide it around your tasks: `with Lockers = Desk { bank, key }`.
pub shared port Lockers = Desk { reserve, confirm, cancel, collect, snapshot }

pub unique type Desk { pub bank: Bank, pub key: List<u8> }

fn Desk.reserve(edit self, parcel: Text, size: Dimensions) -> Answer {
  @bank.reserve(parcel, size, Clock.now())
}

// A port can't return a PickupCode, so this returns its digits.
fn Desk.confirm(edit self, take door: Reservation) -> Text {
  @bank.confirm(door, Clock.now()).code.expose()
}

fn Desk.cancel(edit self, take door: Reservation) { @bank.cancel(door) }

fn Desk.collect(edit self, typed: Text) -> Assignment? {
  some(@bank.collect(typed, Clock.now())) catch _ { none }
}

fn Desk.snapshot(self) -> (List<u8>, Size) {
  save = @bank.save(@key) catch e { panic("{e}") }
  (save, @bank.revision)
}

// If this fails, no door may open.
pub fn store() {
  (save, revision) = Lockers.snapshot()
  io.save("bank.save", save)
  io.save("bank.revision", "{revision}")
}

// Returns the code to send, or none if the parcel got no door.
pub fn deliver(parcel: Text, size: Dimensions, open_door: fn(Size)) -> Text? {
  :reserved(door) = Lockers.reserve(parcel, size) else {
    store()
    return none
  }

  store() catch e {
    Lockers.cancel(door)
    fail e
  }

  open_door(door.compartment)
  digits = Lockers.confirm(door)
  store()
  digits
}

// Returns the door to open, or none if the code is refused.
pub fn pick_up(typed: Text) -> Assignment? {
  pickup = Lockers.collect(typed)
  store()
  pickup
}
