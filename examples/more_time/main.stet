import lockers { Bank, Dimensions }

fn ask_for_time(edit bank: Bank, parcel: Text, extra: Duration) {
  stay = bank.extend(parcel, extra, Clock.now()) catch e {
    Console.print(match e {
      :not_stored => "that parcel isn't waiting for you here"
      :extra_time_not_positive => "say how much longer you need"
      :over_limit => "we can't keep it that long"
    })

    return
  }

  Console.print("it's in {stay.compartment} until {stay.deadline}")
}

fn main() {
  var bank = Bank.new([Dimensions { width: 400, height: 80, depth: 500 }], 72h)
  book = Dimensions { width: 150, height: 40, depth: 220 }
  :reserved(reservation) = bank.reserve("parcel-1", book, Clock.now()) else return
  _ = bank.confirm(reservation, Clock.now())

  ask_for_time(edit bank, "parcel-1", 48h)  // It's granted, so the parcel has five days in all.
  ask_for_time(edit bank, "parcel-1", 48h)  // we can't keep it that long
}
