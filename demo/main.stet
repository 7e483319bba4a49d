// A few days at a bank of three lockers, which keeps README.md's steps to install, store and
// restart. A real program would read the clock, work real doors, and store its saves in files.

import error
import lockers { Bank, Dimensions, Receipt, Reservation, Stamp }

const shoebox = Dimensions { width: 200, height: 120, depth: 330 }
const book = Dimensions { width: 150, height: 40, depth: 220 }

// A real key is random, and is kept apart from the saves.
const key = "a key that's only for this demo"

type Door = works | jams

// This stands for what's on disk, which is all that survives a power cut.
type Files { save: List<u8>? = none, stamp: Text? = none }

unique type Kiosk { bank: Bank, files: Files }

// Only here does the stamp come first, so that a restart can tell that the bank was never used.
fn set_up(edit files: Files) -> Bank {
  large = Dimensions { width: 400, height: 300, depth: 500 }
  small = Dimensions { width: 400, height: 80, depth: 500 }
  bank = Bank.new([large, small, small], 72h)
  files.stamp = "{bank.stamp()}"
  files.save = bank.save(key)
  bank
}

fn Kiosk.install(take files: Files) -> Kiosk {
  if files.save is not none or files.stamp is not none {
    fail error.other("a bank is stored here already")
  }

  bank = set_up(edit files)
  Kiosk { bank, files }
}

// This comes before any door opens or any code is sent. The save is stored before its stamp, or a
// power cut between the two would leave only a save that's too old.
fn Kiosk.store(edit self) {
  stamp = "{@bank.stamp()}"
  if @files.stamp == stamp { return }
  @files.save = @bank.save(key) catch e { panic("{e}") }
  @files.stamp = stamp
}

// A courier's visit. It returns the digits that were sent to the recipient, if any were.
fn Kiosk.deliver(edit self, parcel: Text, size: Dimensions, door: Door, now: Moment) -> Text? {
  answer = @bank.reserve(parcel, size, now)
  @store()
  match take answer {
    :reserved(reservation) => {
      Console.print("{parcel}: door {reservation.compartment} opens")
      if door is :jams {
        // It's taken out first, or canceling would hand it to a waiting parcel.
        _ = @bank.take_out_of_service(reservation.compartment)
        _ = @bank.cancel(reservation)
        @store()
        Console.print(
          "{parcel}: the door jammed, so it's out of service and the deposit is canceled"
        )
        return none  // The courier enters the parcel again.
      }

      return @confirm(reservation, now)
    }
    :waiting => Console.print("{parcel}: on the overflow list")
    :door_already_open(number) => Console.print("{parcel}: door {number} is open already")
    :already_deposited(original) =>
      Console.print("{parcel}: was deposited in {original.compartment} already")
    :too_large => Console.print("{parcel}: too large for this bank")
    :size_changed => Console.print("{parcel}: was entered with another size")
  }

  none
}

// Returns the digits to send to the recipient.
fn Kiosk.confirm(edit self, take reservation: Reservation, now: Moment) -> Text {
  @take_out_flagged(reservation.compartment)
  Receipt { assignment, code } = @bank.confirm(reservation, now) catch e { panic("{e}") }
  @store()
  Console.print("{assignment.parcel}: stored until {assignment.deadline}")
  code.expose()
}

// A courier puts a parcel in, and the power fails before the deposit is confirmed.
fn Kiosk.deliver_in_a_power_cut(edit self, parcel: Text, size: Dimensions, now: Moment) {
  :reserved(reservation) = @bank.reserve(parcel, size, now) else panic("a door is held")
  @store()
  Console.print("{parcel}: door {reservation.compartment} opens, and the power fails")
  _ = @bank.cancel(reservation)  // This is never stored. It stands for losing what's in memory.
}

// Staff look behind each door that was open. Returns the digits for each parcel that they found.
fn Kiosk.restart(edit self, found: [Text], now: Moment) -> List<Text> {
  // The restored bank is stored before any door is confirmed or canceled.
  claim before Kiosk.confirm(_, _, _) { Kiosk.store called }
  claim before Bank.cancel(_, _) { Kiosk.store called }

  stamp = Stamp.parse(@files.stamp else "") else panic("the stamp is damaged")
  if stamp.revision == 0 and @files.save is none {
    @bank = set_up(edit @files)  // The power failed in an install, so this finishes it.
    return []
  }

  save = @files.save else panic("the save is missing")
  (bank, doors) = Bank.restore(save, key, stamp) catch e { panic("{e}") }
  @bank = bank
  @store()  // The power may have failed between the save and its stamp.

  var codes = List<Text>()
  for door in take doors {
    Console.print("restart: door {door.compartment} was open for {door.parcel}")
    if found.has(door.parcel) {
      codes.push(@confirm(door, now))
    } else {
      _ = @bank.cancel(door)
      @store()
    }
  }

  codes
}

// An overdue parcel's compartment is freed while the parcel is still inside.
fn Kiosk.take_out_flagged(edit self, compartment: Size) {
  for overdue in @bank.flagged().filter(each => each.compartment == compartment) {
    _ = @bank.mark_returned(overdue.parcel)
    Console.print("{overdue.parcel}: taken out, to be sent back")
  }
}

fn Kiosk.type_at_keypad(edit self, digits: Str, door: Door, now: Moment) {
  pickup = @bank.collect(digits, now) catch e {
    @store()  // Even a wrong code may have flagged a parcel.
    Console.print("keypad: {e}")
    return
  }

  @store()  // A real kiosk writes the pickup down before this, as README.md explains.
  if door is :jams {
    // The code is used and the compartment has been freed, but the parcel is still inside.
    _ = @bank.take_out_of_service(pickup.compartment)
    @store()
    Console.print("keypad: door {pickup.compartment} jammed, so staff hand over {pickup.parcel}")
    return
  }

  Console.print("keypad: door {pickup.compartment} opens for {pickup.parcel}")
}

// A recipient asks for more time. The new deadline is stored before they're told of it.
fn Kiosk.ask_for_time(edit self, parcel: Text, extra: Duration, now: Moment) {
  stay = @bank.extend(parcel, extra, now) catch e {
    @store()  // Even a refusal may have flagged a parcel.
    Console.print("{parcel}: no more time, since {e}")
    return
  }

  @store()
  Console.print("{parcel}: stays in {stay.compartment} until {stay.deadline}")
}

// A technician's visit, once staff have emptied any compartment that jammed at a pickup.
fn Kiosk.mend_doors(edit self) {
  for number in @bank.out_of_service() {
    _ = @bank.put_back_in_service(number)
    @store()
    Console.print("door {number}: mended, and back in service")
  }
}

fn Kiosk.call_couriers(self) {
  for parcel in @bank.assigned() { Console.print("{parcel}: a compartment is ready") }
}

fn main() {
  var kiosk = Kiosk.install(Files {})

  monday = Moment.from_seconds(1_803_891_600)
  _ = kiosk.deliver("novel", book, :jams, monday)
  novel_code = kiosk.deliver("novel", book, :works, monday) else panic("a door is free")
  _ = kiosk.deliver("novel", book, :works, monday)
  boots_code = kiosk.deliver("boots", shoebox, :works, monday) else panic("a door is free")
  _ = kiosk.deliver("sandals", shoebox, :works, monday)

  tuesday = monday + 24h
  kiosk.type_at_keypad(novel_code, :works, tuesday)
  kiosk.type_at_keypad(novel_code, :works, tuesday)

  friday = monday + 96h
  kiosk.bank.expire(friday)
  kiosk.store()
  kiosk.call_couriers()
  sandals_code = kiosk.deliver("sandals", shoebox, :works, friday) else panic("a door is held")
  kiosk.type_at_keypad(boots_code, :works, friday)
  _ = kiosk.deliver("skates", shoebox, :works, friday)

  saturday = monday + 120h
  kiosk.type_at_keypad(sandals_code, :jams, saturday)
  kiosk.type_at_keypad(sandals_code, :works, saturday)
  _ = kiosk.deliver("skates", shoebox, :works, saturday)
  kiosk.mend_doors()
  kiosk.call_couriers()

  sunday = monday + 144h
  kiosk.deliver_in_a_power_cut("skates", shoebox, sunday)
  [skates_code] = kiosk.restart(["skates"], sunday + 1h) else panic("one door was open")
  kiosk.type_at_keypad(sandals_code, :works, sunday + 2h)
  kiosk.type_at_keypad(skates_code, :works, sunday + 2h)

  next_monday = monday + 168h
  atlas_code = kiosk.deliver("atlas", book, :works, next_monday) else panic("a door is free")
  kiosk.ask_for_time("atlas", 48h, next_monday + 24h)
  kiosk.ask_for_time("atlas", 48h, next_monday + 96h)
  kiosk.type_at_keypad(atlas_code, :works, next_monday + 110h)
}
