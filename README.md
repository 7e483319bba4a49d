# lockers
A Stet package that runs a bank of parcel lockers. It gives each parcel the smallest free compartment that fits, issues six-digit pickup codes, recognizes a courier's retries, keeps an overflow list, and flags overdue parcels for return. Your program works the doors, tells recipients their codes and passes in the time.

Add it to a project with `stet add PATH_TO_THIS_FOLDER parcels/lockers`. It draws its codes from the system's random numbers, so put an indented line `may use Random` below its entry in your package.stet.

```stet
import parcels/lockers { Bank, Dimensions }

fn main() {
  small = Dimensions { width: 400, height: 80, depth: 500 }  // In millimeters.
  large = Dimensions { width: 400, height: 300, depth: 500 }
  var bank = Bank.new([large, small], 72h)  // These are compartments 0 and 1.

  book = Dimensions { width: 150, height: 40, depth: 220 }
  if bank.reserve("parcel-1", book, Clock.now()) is :reserved(reservation) {
    // Open the door of reservation.compartment. If it jams, call bank.cancel(reservation).
    receipt = bank.confirm(reservation, Clock.now())
    digits = receipt.code.expose()  // Send these to the recipient, and not to the courier.

    pickup = bank.collect(digits, Clock.now())
    Console.print("open door {pickup.compartment}")  // open door 1
  }
}
```

demo/main.stet is a longer program, with a jam, a retry, the overflow list and a return. Build it with `stet build demo/main.stet -o tmp/demo`, and run `tmp/demo`.

| Call | What it does |
|-|-|
| `reserve(parcel, size, now)` | Starts a deposit, and is safe to repeat. It answers `reserved`, `waiting`, `door_already_open`, `already_deposited`, `too_large` or `size_changed`. |
| `confirm(reservation, now)` | Stores the parcel, and returns its assignment and its code. |
| `cancel(reservation)` | Frees the compartment, and forgets the parcel. |
| `collect(typed, now)` | Uses up a code, and says which compartment to open. Otherwise it fails with `WrongCode`. |
| `expire(now)` | Flags overdue parcels, and hands their compartments on. `reserve` and `collect` do this first, but call it on a timer too. |
| `waiting()`, `assigned()` | List the parcels on the overflow list, and those that now have a compartment held for them. A courier deposits one of those by calling `reserve` again. |
| `withdraw(parcel)` | Forgets a waiting or assigned parcel. |
| `flagged()`, `mark_returned(parcel)` | List the parcels to send back, and record that one has been taken away. |
| `status(parcel)`, `code_of(parcel)` | Say where a parcel is, and get a stored parcel's code again. |

- An overdue parcel's compartment is freed while the parcel is still inside. When a door opens for a courier, look for its number in `flagged()`, as the demo does.
- The package doesn't limit wrong guesses, so have your keypad do that.
- A bank lives in memory, and isn't saved. It remembers every confirmed deposit, in about 150 bytes each. A call's time grows with the compartments and the waiting parcels, and is some microseconds for a bank of 200.

## What's proved
- A new parcel gets the free compartment of least volume that it fits. It waits only if none is free, and is refused only if it fits none at all.
- No two parcels have the same compartment, and no two stored parcels have the same code.
- A code is accepted exactly when its parcel is stored and its deadline hasn't passed. It opens that parcel's compartment, and is then no longer live.
- Repeating a deposit takes no second compartment. Once it's confirmed, a repeat gets the original assignment, even after the parcel has left.
- No parcel waits while a compartment that fits it is free, and each freed compartment goes to the oldest waiting parcel that fits.
- A stored parcel keeps its compartment and its code until it's collected or its deadline passes, and then an overdue one is flagged.
- No index or lookup in the package can panic. That assumes that idmap and the rest of std work as documented.

## What the compiler enforces
- A program doesn't compile if it drops a reservation without confirming or canceling it. A panic can still lose one, and its compartment then stays reserved.
- A code can't be printed, compared or encoded, except through `expose`.

## What's only tested, or checked at run time
Tests cover these, along with long random runs against a plain model of the spec:
- A code is written as six digits, and only those digits read back as that code.
- A used or expired code isn't issued again until 500,000 later ones have ended.
- When several compartments expire at once, each waiting parcel gets the smallest of them that's left. Equal volumes go by number.
- The contents and the order of `waiting()`, `assigned()` and `flagged()`.

`confirm` and `cancel` check on every call that this bank has that door open for that parcel, and panic if it doesn't, as when a reservation came from another bank.
