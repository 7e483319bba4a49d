import io
import lockers { Answer, Assignment, Bank, Dimensions, Reservation, Stamp }
import semaphore { Semaphore }

// Run your tasks inside `with Lockers = Desk { bank, key }, Turn = Semaphore.new(1) { … }`.
pub shared port Lockers = Desk { reserve, confirm, cancel, collect, recover, unstored, mark_stored }
pub shared port Turn = Semaphore

pub unique type Desk { pub bank: Bank, pub key: List<u8>, pub stored: Stamp? = none }

fn Desk.reserve(edit self, parcel: Text, size: Dimensions) -> Answer {
  @bank.reserve(parcel, size, Clock.now())
}

// A port can't return a PickupCode, so this returns its digits, or none if it's refused.
fn Desk.confirm(edit self, take door: Reservation) -> Text? {
  some(@bank.confirm(door, Clock.now()).code.expose()) catch _ { none }
}

fn Desk.cancel(edit self, take door: Reservation) -> Bool { @bank.cancel(door) }

fn Desk.collect(edit self, typed: Text) -> Assignment? {
  some(@bank.collect(typed, Clock.now())) catch _ { none }
}

// Gets a new reservation for every open door. It's one call, so that no change comes in between.
fn Desk.recover(edit self) -> List<Reservation> {
  save = @bank.save(@key) catch e { panic("{e}") }
  (bank, doors) = Bank.restore(save, @key, @bank.stamp()) catch e { panic("{e}") }
  @bank = bank
  doors
}

// Returns the save and its stamp, or none if those have been stored.
fn Desk.unstored(self) -> (List<u8>, Stamp)? {
  if @stored == @bank.stamp() { return none }
  save = @bank.save(@key) catch e { panic("{e}") }
  (save, @bank.stamp())
}

fn Desk.mark_stored(edit self, stamp: Stamp) { @stored = stamp }

// If this fails, no door may open.
// The stamp goes in bank.revision, since that's where banks from before stamps have their revision.
pub fn store() {
  semaphore.with_permit(Turn, () => {
    // The save is taken during the turn, or it could be older than the one that it replaces.
    (save, stamp) = Lockers.unstored() else return
    io.save("bank.save", save)
    io.save("bank.revision", "{stamp}")
    Lockers.mark_stored(stamp)
  })
}

// Returns the code to send, or none if this visit stored no parcel.
pub fn deliver(parcel: Text, size: Dimensions, open_door: fn(Size)) -> Text? {
  :reserved(door) = Lockers.reserve(parcel, size) else {
    store()  // The answer may rest on another task's change.
    return none
  }

  store() catch e {
    _ = Lockers.cancel(door)
    fail e
  }

  open_door(door.compartment)
  digits = Lockers.confirm(door)
  store()
  digits
}

// Returns the door to open, or none if the code is refused.
pub fn pick_up(typed: Text) -> Assignment? {
  pickup = Lockers.collect(typed)
  store()
  pickup
}
