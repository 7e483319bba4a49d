import io
import lockers { Bank, Dimensions, Stamp }
import settings

// If this can't be done, no door may open. `io.save` returns once the file is safely on disk.
fn store(bank: Bank, key: [u8]) {
  save = bank.save(key) catch e { panic("{e}") }
  io.save("bank.save", save) catch e { panic("{e}") }
  io.save("bank.revision", "{bank.stamp()}") catch e { panic("{e}") }
}

// This stands in for staff, who look behind a door for that very parcel.
fn is_inside(_parcel: Text, _compartment: Size) -> Bool { true }

fn install(key: [u8]) {
  var bank = Bank.new([Dimensions { width: 400, height: 80, depth: 500 }], 72h)
  book = Dimensions { width: 150, height: 40, depth: 220 }
  :reserved(reservation) = bank.reserve("parcel-1", book, Clock.now()) else return
  store(bank, key)
  Console.print("door {reservation.compartment} opens")
  bank.cancel(reservation)  // This is never stored. It stands for a power cut.
}

fn restart(key: [u8]) {
  // If this fails, call staff. A new bank would count full compartments as free.
  stamp = Stamp.parse(io.read_text("bank.revision")) else panic("the stamp is damaged")
  var (bank, doors) = Bank.restore(io.read("bank.save"), key, stamp)
  store(bank, key)  // The power may have failed between the save and its stamp.

  for door in take doors {
    if is_inside(door.parcel, door.compartment) {
      receipt = bank.confirm(door, Clock.now())
      store(bank, key)
      Console.print("send {receipt.code.expose()} to the recipient of {receipt.assignment.parcel}")
    } else {
      bank.cancel(door)
      store(bank, key)
    }
  }
}

fn main() {
  secret = settings.secret("LOCKER_KEY") else panic("set LOCKER_KEY to 32 random hex digits")
  key = "{secret.expose()}"
  if Env.args().is_empty() { restart(key) } else { install(key) }
}
