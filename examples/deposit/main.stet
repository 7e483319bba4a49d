import lockers { Bank, Dimensions }

// This stands in for your hardware. It returns false if the door jams, as door 1 does here.
fn open_door(number: Size) -> Bool { number != 1 }

fn main() {
  small = Dimensions { width: 400, height: 80, depth: 500 }  // In millimeters.
  large = Dimensions { width: 400, height: 300, depth: 500 }
  var bank = Bank.new([large, small, small], 72h)  // These are compartments 0, 1 and 2.

  book = Dimensions { width: 150, height: 40, depth: 220 }
  while bank.reserve("parcel-1", book, Clock.now()) is :reserved(reservation) {
    if not open_door(reservation.compartment) {
      _ = bank.take_out_of_service(reservation.compartment)
      _ = bank.cancel(reservation)
      continue  // Enter the parcel again.
    }

    for overdue in bank.flagged().filter(each => each.compartment == reservation.compartment) {
      // It's still inside. Have the courier take it out, or the next recipient will get it too.
      _ = bank.mark_returned(overdue.parcel)
    }

    receipt = bank.confirm(reservation, Clock.now())
    digits = receipt.code.expose()  // Send these to the recipient, and not to the courier.

    pickup = bank.collect(digits, Clock.now())
    if open_door(pickup.compartment) {
      Console.print("door {pickup.compartment} is open")  // door 2 is open
    } else {
      _ = bank.take_out_of_service(pickup.compartment)
      Console.print("ask staff for {pickup.parcel}")
    }

    break
  }
}
