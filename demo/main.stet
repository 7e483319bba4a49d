// A few days at a bank of three lockers. A real program would read the clock, and work real doors.

import lockers { Bank, Dimensions }

const shoebox = Dimensions { width: 200, height: 120, depth: 330 }
const book = Dimensions { width: 150, height: 40, depth: 220 }

type Door = works | jams

// A courier's visit. It returns the digits that were sent to the recipient, if any were.
fn deliver(edit bank: Bank, parcel: Text, size: Dimensions, door: Door, now: Moment) -> Text? {
  match bank.reserve(parcel, size, now) {
    :reserved(reservation) => {
      Console.print("{parcel}: door {reservation.compartment} opens")
      if door is :jams {
        // It's taken out first, or canceling would hand it to a waiting parcel.
        _ = bank.take_out_of_service(reservation.compartment)
        bank.cancel(reservation)
        Console.print(
          "{parcel}: the door jammed, so it's out of service and the deposit is canceled"
        )
        return none  // The courier enters the parcel again.
      }

      take_out_flagged(edit bank, reservation.compartment)
      receipt = bank.confirm(reservation, now)
      Console.print("{parcel}: stored until {receipt.assignment.deadline}")
      return receipt.code.expose()
    }
    :waiting => Console.print("{parcel}: on the overflow list")
    :door_already_open(number) => Console.print("{parcel}: door {number} is open already")
    :already_deposited(original) =>
      Console.print("{parcel}: was deposited in {original.compartment} already")
    :too_large => Console.print("{parcel}: too large for this bank")
    :size_changed => Console.print("{parcel}: was entered with another size")
  }

  none
}

// An overdue parcel's compartment is freed while the parcel is still inside.
fn take_out_flagged(edit bank: Bank, compartment: Size) {
  for overdue in bank.flagged().filter(each => each.compartment == compartment) {
    _ = bank.mark_returned(overdue.parcel)
    Console.print("{overdue.parcel}: taken out, to be sent back")
  }
}

fn type_at_keypad(edit bank: Bank, digits: Str, door: Door, now: Moment) {
  pickup = bank.collect(digits, now) catch e {
    Console.print("keypad: {e}")
    return
  }

  if door is :jams {
    // The code is used and the compartment has been freed, but the parcel is still inside.
    _ = bank.take_out_of_service(pickup.compartment)
    Console.print("keypad: door {pickup.compartment} jammed, so staff hand over {pickup.parcel}")
    return
  }

  Console.print("keypad: door {pickup.compartment} opens for {pickup.parcel}")
}

// A technician's visit, once staff have emptied any compartment that jammed at a pickup.
fn mend_doors(edit bank: Bank) {
  for number in bank.out_of_service() {
    _ = bank.put_back_in_service(number)
    Console.print("door {number}: mended, and back in service")
  }
}

fn call_couriers(bank: Bank) {
  for parcel in bank.assigned() { Console.print("{parcel}: a compartment is ready") }
}

fn main() {
  large = Dimensions { width: 400, height: 300, depth: 500 }
  small = Dimensions { width: 400, height: 80, depth: 500 }
  var bank = Bank.new([large, small, small], 72h)

  monday = Moment.from_seconds(1_803_891_600)
  _ = deliver(edit bank, "novel", book, :jams, monday)
  novel_code = deliver(edit bank, "novel", book, :works, monday) else panic("a door is free")
  _ = deliver(edit bank, "novel", book, :works, monday)
  boots_code = deliver(edit bank, "boots", shoebox, :works, monday) else panic("a door is free")
  _ = deliver(edit bank, "sandals", shoebox, :works, monday)

  tuesday = monday + 24h
  type_at_keypad(edit bank, novel_code, :works, tuesday)
  type_at_keypad(edit bank, novel_code, :works, tuesday)

  friday = monday + 96h
  bank.expire(friday)
  call_couriers(bank)
  sandals_code = deliver(edit bank, "sandals", shoebox, :works, friday) else panic("a door is held")
  type_at_keypad(edit bank, boots_code, :works, friday)
  _ = deliver(edit bank, "skates", shoebox, :works, friday)

  saturday = monday + 120h
  type_at_keypad(edit bank, sandals_code, :jams, saturday)
  type_at_keypad(edit bank, sandals_code, :works, saturday)
  _ = deliver(edit bank, "skates", shoebox, :works, saturday)
  mend_doors(edit bank)
  call_couriers(bank)
}
