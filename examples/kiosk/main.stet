import error
import io
import lockers { Bank, Dimensions, Stamp }
import settings

// If this can't be done, no door may open. `io.save` returns once the file is safely on disk.
// The stamp goes in bank.revision, since that's where banks from before stamps have their revision.
fn store(bank: Bank, key: [u8]) {
  save = bank.save(key) catch e { panic("{e}") }
  io.save("bank.save", save) catch e { panic("{e}") }
  io.save("bank.revision", "{bank.stamp()}") catch e { panic("{e}") }
}

// This stands in for staff, who look behind a door for that very parcel.
fn is_inside(_parcel: Text, _compartment: Size) -> Bool { true }

// Only here does the stamp come first, so that a restart can tell that the bank was never used.
fn set_up(key: [u8]) -> Bank {
  bank = Bank.new([Dimensions { width: 400, height: 80, depth: 500 }], 72h)
  save = bank.save(key)
  io.save("bank.revision", "{bank.stamp()}")
  io.save("bank.save", save)
  bank
}

fn install(key: [u8]) {
  if io.exists("bank.save") or io.exists("bank.revision") {
    fail error.other("a bank is stored here already")
  }

  var bank = set_up(key)
  book = Dimensions { width: 150, height: 40, depth: 220 }
  :reserved(reservation) = bank.reserve("parcel-1", book, Clock.now()) else return
  store(bank, key)
  Console.print("door {reservation.compartment} opens")
  _ = bank.cancel(reservation)  // This is never stored. It stands for a power cut.
}

fn restart(key: [u8]) {
  // If this fails, call staff. A new bank would count full compartments as free.
  stamp = Stamp.parse(io.read_text("bank.revision")) else fail error.other("damaged stamp")
  if stamp.revision == 0 and not io.exists("bank.save") {
    _ = set_up(key)  // The power failed in an install, so this finishes it.
    return
  }

  var (bank, doors) = Bank.restore(io.read("bank.save"), key, stamp)
  store(bank, key)  // The power may have failed between the save and its stamp.

  for door in take doors {
    if is_inside(door.parcel, door.compartment) {
      // A real program looks in `bank.flagged()` here, as at any deposit.
      receipt = bank.confirm(door, Clock.now()) catch e { panic("{e}") }
      store(bank, key)
      Console.print("send {receipt.code.expose()} to the recipient of {receipt.assignment.parcel}")
    } else {
      _ = bank.cancel(door)
      store(bank, key)
    }
  }
}

fn main() {
  secret = settings.secret("LOCKER_KEY") else panic("set LOCKER_KEY to 32 random hex digits")
  key = "{secret.expose()}"
  match Env.args() {
    [] => restart(key)
    ["install"] => install(key)
    else => fail error.other("give the argument `install`, or none to restart")
  }
}
