# lockers
A Stet package that runs a bank of parcel lockers. It gives each parcel the smallest free compartment that fits, issues six-digit pickup codes, recognizes a courier's retries, keeps an overflow list, flags overdue parcels for return, and sends no parcel to a compartment that you take out of service. Your program works the doors, tells recipients their codes and passes in the time.

Add it to a project with `stet add PATH_TO_THIS_FOLDER parcels/lockers`. It draws its codes from the system's random numbers, so put an indented line `may use Random` below its entry in your package.stet.

```stet
import parcels/lockers { Bank, Dimensions }

// This stands in for your hardware. It returns false if the door jams, as door 1 does here.
fn open_door(number: Size) -> Bool { number != 1 }

fn main() {
  small = Dimensions { width: 400, height: 80, depth: 500 }  // In millimeters.
  large = Dimensions { width: 400, height: 300, depth: 500 }
  var bank = Bank.new([large, small, small], 72h)  // These are compartments 0, 1 and 2.

  book = Dimensions { width: 150, height: 40, depth: 220 }
  while bank.reserve("parcel-1", book, Clock.now()) is :reserved(reservation) {
    if not open_door(reservation.compartment) {
      _ = bank.take_out_of_service(reservation.compartment)
      bank.cancel(reservation)
      continue  // Enter the parcel again.
    }

    for overdue in bank.flagged().filter(each => each.compartment == reservation.compartment) {
      // It's still inside. Have the courier take it out, or the next recipient will get it too.
      _ = bank.mark_returned(overdue.parcel)
    }

    receipt = bank.confirm(reservation, Clock.now())
    digits = receipt.code.expose()  // Send these to the recipient, and not to the courier.

    pickup = bank.collect(digits, Clock.now())
    if open_door(pickup.compartment) {
      Console.print("door {pickup.compartment} is open")  // door 2 is open
    } else {
      _ = bank.take_out_of_service(pickup.compartment)
      Console.print("ask staff for {pickup.parcel}")
    }

    break
  }
}
```

demo/main.stet is a longer program, with a jam at a deposit and at a pickup, a retry, the overflow list and a return. Build it with `stet build demo/main.stet -o tmp/demo`, and run `tmp/demo`.

| Call | What it does |
|-|-|
| `reserve(parcel, size, now)` | Starts a deposit, and is safe to repeat. It answers `reserved`, `waiting`, `door_already_open`, `already_deposited`, `too_large` or `size_changed`. |
| `confirm(reservation, now)` | Stores the parcel, and returns its assignment and its code. |
| `cancel(reservation)` | Frees the compartment, and forgets the parcel. |
| `collect(typed, now)` | Uses up a code, and says which compartment to open. Otherwise it fails with `WrongCode`. |
| `expire(now)` | Flags overdue parcels, and hands their compartments on. `reserve`, `confirm` and `collect` do this first, but call it on a timer too. |
| `waiting()`, `assigned()` | List the parcels on the overflow list, and those that now have a compartment held for them. A courier deposits one of those by calling `reserve` again. |
| `withdraw(parcel)` | Forgets a waiting or assigned parcel. |
| `flagged()`, `mark_returned(parcel)` | List the parcels to send back, and record that one has been taken away. |
| `take_out_of_service(number)`, `put_back_in_service(number)` | Stop a compartment from being given to any parcel, and let it be used again. They're safe to repeat, and flag nothing. They return false, and change nothing, if the bank has no such number. |
| `out_of_service()` | Lists the compartments that are out of service, lowest first. |
| `status(parcel)`, `code_of(parcel)` | Say where a parcel is, and get a stored parcel's code again. |

- A parcel isn't turned, so enter it the way it will go in. The smallest compartment is the one with the least volume.
- A compartment is held for a parcel until its courier comes or you withdraw it, unless the compartment goes out of service.
- A reservation that's lost in a panic keeps its compartment and its parcel id for as long as the bank lives. There's no time limit and no release, since the parcel may be inside.
- An overdue parcel's compartment is freed at once, while the parcel is still inside. When a door opens for a courier, look for its number in `flagged()`, as the example does.
- Under `must only panic explicitly`, test that `bank.status(reservation.parcel)` is `:door_open(reservation.compartment)` before `confirm` or `cancel`. Your proofs won't get that from `reserve`.
- A port can't return a `PickupCode`. To share a bank between tasks, wrap it as tests/tasks.tests does.
- The package doesn't limit wrong guesses, so have your keypad do that.
- An old code may be issued again, once 500,000 other parcels have been collected or have expired.
- A bank lives in memory, and isn't saved. After a restart no code works, and full compartments count as free.
- A bank remembers every confirmed deposit, in about 150 bytes each. A call's time grows with the compartments and the waiting parcels, and is about 10 microseconds in a full bank of 200, and over a millisecond in one of 20,000. So filling the largest bank would take hours.

## When a door jams
- **At a deposit,** take the compartment out of service, cancel, and enter the parcel again. It gets another compartment or waits. As after any cancellation, it's a new parcel, at the back of the line.
- **At a pickup,** take the compartment out of service, and have staff hand the parcel over. The code stays used, and pickups aren't confirmed, so the bank already counts the parcel as collected. Do it at once: `collect` has freed the compartment, and until it's out of service a courier can be sent there.
- **Once the door is mended,** and staff have taken out any parcel that was stuck at a pickup, put the compartment back. If no parcel has it, it goes to the oldest waiting parcel that fits.

After you take a compartment out or put it back, look at `waiting()` and `assigned()` again, since a parcel may have lost a hold or gained one. No courier will open a compartment that's out of service, so staff have to fetch a parcel that's flagged there.

## What's proved
A compartment that's out of service doesn't count as free.
- A parcel gets the free compartment of least volume that it fits, and the lowest number among equals. That goes for a new parcel, for one that leaves the overflow list and for one that loses its hold. When several compartments expire together, older parcels choose first.
- A new parcel waits only if no compartment that fits it is free, and is refused only if it fits none at all, in service or out. Every compartment that's in service is either free or some parcel's.
- No parcel waits while a compartment that fits it is free, and no call gives a compartment to a parcel while an older one that fits it is left waiting. So whichever call frees a compartment or puts it back, it goes to the oldest waiting parcel that fits.
- A parcel only comes to wait while a later one has a compartment that fits it if its own hold is lost to `take_out_of_service`. It takes nothing from another parcel.
- While a compartment is out of service, it's never held for a parcel, and no new deposit starts in it.
- Taking a compartment out or putting it back costs no parcel its place in line or its open door, and no stored parcel its compartment, code or deadline. It flags nothing, and is refused exactly when the bank has no such number.
- A new bank's compartments are all in service, and only those two calls change that, for just the number that they're given. `out_of_service()` lists exactly those that are out, lowest first.
- No two parcels have the same compartment, and no two stored parcels have the same code. `code_of` has a code for each stored parcel, and for no other.
- A code is six digits. What's typed is accepted exactly when it's a stored parcel's six digits and that parcel's deadline hasn't passed. It opens that parcel's compartment.
- Once any call has been given a time that's past a stored parcel's deadline, that parcel can't be collected, even if the clock is set back.
- A used or expired code opens no door, whatever calls follow and even if the clock is set back, until 500,000 other parcels have been collected or have expired.
- A code is one whole random draw from all of the million. It's drawn again only if it's in use, or is one of those old codes.
- Repeating a deposit takes no second compartment. Once it's confirmed, a repeat gets the original assignment, even after the parcel has left.
- A stored parcel keeps its compartment and its code until it's collected or its deadline passes, and then an overdue one is flagged.
- `waiting()` and `assigned()` list exactly the parcels that have that status, oldest first. `flagged()` has every flagged parcel once and no other, earliest deadline first.
- No index or lookup in a bank's calls can panic.

Where the proofs stop:
- After those 500,000 parcels, an old code may be issued again, and it then opens the new parcel's door.
- `collect` hands on any overdue compartments before it frees the one that it opens. So a waiting parcel may get one of those, although the one that's opened is smaller.
- They take it that the system's random numbers can't be predicted, that idmap and the rest of std work as documented, and that the time you pass in is right. If the clock is set back before any call has seen a deadline pass, the code still works.
- They're about calls that return. `confirm` draws until it finds a code that it may use, and it isn't proved that it finds one.

## What the compiler enforces
test/misuse.sh checks that each of these mistakes is refused.
- A program doesn't compile if it drops a reservation without confirming or canceling it. A panic can still lose one, and its compartment then stays reserved.
- A reservation can't be forged, changed or used twice, and a bank can't be copied.
- A code can't be printed, compared or encoded, except through `expose`.

## What's only tested, or checked at run time
- The codes are evenly spread, and don't follow from the parcel, the time or the code before (tests/guessing.tests).
- A bank agrees with a plain model of the spec over long random runs, with several doors open at once, and compartments going in and out of service (tests/model.tests).
- Couriers in several tasks, who repeat each other's deposits, take one compartment for each parcel, and only one of them is sent to a jammed door (tests/tasks.tests).
- The largest bank can be set up and takes 20 parcels, and a million deposits in a row at a small one each find a code. All of the largest bank's compartments can be taken out and put back (test/load.sh).
- Enough codes are always out of their rest for every compartment of the largest bank to have one (codes.tests).
- The example above works in a project that adds the package (test/importer.sh).

`confirm` and `cancel` check on every call that this bank has that door open for that parcel, and panic if it doesn't, as when a reservation came from another bank. The package also checks at run time that its two counters don't overflow, and that a parcel that it adds isn't in the bank already.
