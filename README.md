# lockers
This Stet package runs a bank of parcel lockers. It gives each parcel the smallest free compartment that fits, or a place on an overflow list. It issues a six-digit code that opens that compartment once, and flags the parcel for return if nobody comes in time. Your program works the doors, tells recipients their codes, stores the bank and passes in the time.

## A deposit and a pickup
Add the package to a project with `stet add PATH_TO_THIS_FOLDER parcels/lockers`. It draws random numbers, so put an indented line `may use Random` below its entry in your package.stet. Then put this in src/main.stet, and `stet run` prints `door 2 is open`. It keeps its bank in memory only.

```stet
import parcels/lockers { Bank, Dimensions }

// This stands in for your hardware. It returns false if the door jams, as door 1 does here.
fn open_door(number: Size) -> Bool { number != 1 }

fn main() {
  small = Dimensions { width: 400, height: 80, depth: 500 }  // In millimeters.
  large = Dimensions { width: 400, height: 300, depth: 500 }
  var bank = Bank.new([large, small, small], 72h)  // These are compartments 0, 1 and 2.

  book = Dimensions { width: 150, height: 40, depth: 220 }
  while bank.reserve("parcel-1", book, Clock.now()) is :reserved(reservation) {
    if not open_door(reservation.compartment) {
      _ = bank.take_out_of_service(reservation.compartment)
      _ = bank.cancel(reservation)
      continue  // Enter the parcel again.
    }

    for overdue in bank.flagged().filter(each => each.compartment == reservation.compartment) {
      // It's still inside. Have the courier take it out, or the next recipient will get it too.
      _ = bank.mark_returned(overdue.parcel)
    }

    receipt = bank.confirm(reservation, Clock.now())
    digits = receipt.code.expose()  // Send these to the recipient, and not to the courier.

    pickup = bank.collect(digits, Clock.now())
    if open_door(pickup.compartment) {
      Console.print("door {pickup.compartment} is open")  // door 2 is open
    } else {
      _ = bank.take_out_of_service(pickup.compartment)
      Console.print("ask staff for {pickup.parcel}")
    }

    break
  }
}
```

[demo/main.stet](demo/main.stet) tells a longer story. Build it with `stet build demo/main.stet -o tmp/demo`, and run `tmp/demo`.

### The calls
- `Bank.new(compartments, storage_period)` makes an empty bank, and numbers its compartments from 0. A parcel's deadline is one storage period after its deposit is confirmed.
- `reserve(parcel, size, now)` starts a deposit, and is safe to repeat. It answers `reserved`, `waiting`, `door_already_open`, `already_deposited`, `too_large` or `size_changed`. Open a door only for `reserved`.
- `confirm(reservation, now)` stores the parcel, and returns its assignment and its code. `cancel(reservation)` frees the compartment and forgets the parcel, which loses its place in line. Every reservation has to go to one of the two.
- `collect(typed, now)` uses up a code and says which compartment to open, or fails with `WrongCode`.
- `extend(parcel, extra, now)` adds time to a stored parcel's deadline and returns its new assignment, as in [examples/more_time](examples/more_time/main.stet). A parcel's extensions may add up to one storage period. The call fails with the first that applies of `not_stored`, `extra_time_not_positive` and `over_limit`. It isn't safe to repeat, so if you lose its answer, look at `status` before you ask again.
- `expire(now)` flags overdue parcels, and hands their compartments on. Every call that's given the time does this first, but call it on a timer too.
- `flagged()` lists the parcels to send back, and `mark_returned(parcel)` records that one has been taken away.
- `waiting()` is the overflow list, and `assigned()` lists the parcels that have left it and have a compartment held for them. A courier deposits one of those by calling `reserve` again. A hold has no time limit, and `withdraw(parcel)` forgets a parcel on either list.
- `status(parcel)` says where a parcel is, and `code_of(parcel)` returns a stored parcel's code again.

### What your program has to do
- **Tidy the parcels' ids.** They're compared exactly, a blank one is accepted, and an old one on a new parcel looks like a retry. So trim and normalize them, refuse blank ones, and keep different carriers' ids apart. A parcel that's sent out a second time needs a new id.
- **Pass the right time.** One call with a time that's far ahead flags every stored parcel, and setting the clock right doesn't undo that.
- **Look in `flagged()` whenever a door opens for a courier,** as the example does. An overdue parcel's compartment is freed at once, while the parcel is still inside.
- **Enter a parcel the way it will go in,** since the package doesn't turn it.
- **Limit wrong guesses at the keypad,** since the package doesn't.

### When a door jams
`take_out_of_service(number)` stops a compartment from being given to any parcel, `put_back_in_service(number)` undoes that, and `out_of_service()` lists those that are out. The first two are safe to repeat, and return false and change nothing if the bank has no such number. After either, look at `waiting()` and `assigned()` again, since a parcel may have lost a hold or gained one.
- **At a deposit,** take the compartment out of service, cancel, and enter the parcel again.
- **At a pickup,** take the compartment out of service at once, since `collect` has freed it for the next courier. The code stays used and the parcel counts as collected, so have staff hand it over.
- **Once the door is mended,** and staff have taken out any parcel that was stuck at a pickup, put the compartment back.

A parcel that's already stored in such a compartment, or whose door is open, carries on as usual. But no courier will be sent there, so staff have to fetch it if it's flagged.

### Limits
- A bank has at most 500,000 compartments. Its storage period is longer than zero, and a side is from 1 to 2^32 - 1 millimeters.
- A call's time grows with the compartments and the waiting parcels. It's about 10 microseconds in a full bank of 200, and over a millisecond in one of 20,000, so filling the largest bank would take hours.
- A bank remembers every confirmed deposit, in about 160 bytes each.
- Once 500,000 other parcels have been collected or have expired, an old code may be issued again, and it then opens the new parcel's door.

## Keeping a bank across restarts
You store two things. The *save*, from `save(key)`, is the whole bank as encrypted bytes, and making one changes nothing, even with doors open. The *stamp*, from `stamp()`, names the bank as it is now. Store its text exactly, with no newline after it, and read that back with `Stamp.parse`. The bank's `revision` rises whenever anything changes, even in a refused call that flags a parcel, and changes that you haven't stored are lost in a restart.

1. **To install,** check that neither is stored yet. Then store the new bank before any other call, and this once, store its stamp first.
2. **Whenever the revision has changed, store the save, then its stamp, and only then open a door, send a code or promise a new deadline.**
3. **To restart,** call `Bank.restore(save, key, stamp)`, and store the bank before you do anything else. If you find a stamp of revision 0 and no save, the power failed in an install, so store a new bank as in step 1.
4. **Confirm or cancel each open door** that `restore` hands back. Before confirming one, look in `flagged()`, as at any deposit.

Run this program with the argument `install`, and it stops with a door open. Run it again with none, and it carries on. It refuses any other argument, and a second `install`. If your package.stet limits your own program, it needs `may edit bank.save, bank.revision` there.

```stet
import error
import io
import parcels/lockers { Bank, Dimensions, Stamp }
import settings

// If this can't be done, no door may open. `io.save` returns once the file is safely on disk.
// The stamp goes in bank.revision, since that's where banks from before stamps have their revision.
fn store(bank: Bank, key: [u8]) {
  save = bank.save(key) catch e { panic("{e}") }
  io.save("bank.save", save) catch e { panic("{e}") }
  io.save("bank.revision", "{bank.stamp()}") catch e { panic("{e}") }
}

// This stands in for staff, who look behind a door for that very parcel.
fn is_inside(_parcel: Text, _compartment: Size) -> Bool { true }

// Only here does the stamp come first, so that a restart can tell that the bank was never used.
fn set_up(key: [u8]) -> Bank {
  bank = Bank.new([Dimensions { width: 400, height: 80, depth: 500 }], 72h)
  save = bank.save(key)
  io.save("bank.revision", "{bank.stamp()}")
  io.save("bank.save", save)
  bank
}

fn install(key: [u8]) {
  if io.exists("bank.save") or io.exists("bank.revision") {
    fail error.other("a bank is stored here already")
  }

  var bank = set_up(key)
  book = Dimensions { width: 150, height: 40, depth: 220 }
  :reserved(reservation) = bank.reserve("parcel-1", book, Clock.now()) else return
  store(bank, key)
  Console.print("door {reservation.compartment} opens")
  _ = bank.cancel(reservation)  // This is never stored. It stands for a power cut.
}

fn restart(key: [u8]) {
  // If this fails, call staff. A new bank would count full compartments as free.
  stamp = Stamp.parse(io.read_text("bank.revision")) else fail error.other("damaged stamp")
  if stamp.revision == 0 and not io.exists("bank.save") {
    _ = set_up(key)  // The power failed in an install, so this finishes it.
    return
  }

  var (bank, doors) = Bank.restore(io.read("bank.save"), key, stamp)
  store(bank, key)  // The power may have failed between the save and its stamp.

  for door in take doors {
    if is_inside(door.parcel, door.compartment) {
      // A real program looks in `bank.flagged()` here, as at any deposit.
      receipt = bank.confirm(door, Clock.now()) catch e { panic("{e}") }
      store(bank, key)
      Console.print("send {receipt.code.expose()} to the recipient of {receipt.assignment.parcel}")
    } else {
      _ = bank.cancel(door)
      store(bank, key)
    }
  }
}

fn main() {
  secret = settings.secret("LOCKER_KEY") else panic("set LOCKER_KEY to 32 random hex digits")
  key = "{secret.expose()}"
  match Env.args() {
    [] => restart(key)
    ["install"] => install(key)
    else => fail error.other("give the argument `install`, or none to restart")
  }
}
```

`restore` fails with the first of these that applies:
- `unreadable` means that the key is wrong or the save is damaged.
- `invalid` means that its contents break the bank's rules.
- `too_old` means that its revision is below the stamp's.
- `other_history` means that it's another bank's, even with the same key, or one that a restart left behind.

Time that's spent switched off counts. `restore` flags nothing, but the next call that's given the time does.

### The key and the stamp
- **The key** has to be at least 16 random bytes, and not a password, since anyone who has a save can try keys against it. The package only checks its length, and `save` fails with `KeyTooShort`. Keep it apart from the saves, and don't lose it. Whoever has it can read the codes and the ids, and can make a save that's accepted.
- **The stamp** is under 70 bytes, and isn't secret. `restore` only accepts the save that it was taken with, or a later one that has all the same changes. That rules out a save in which a used code would work again, so keep the stamp where someone who could swap the save can't change it.
- **An earlier version** stored a bare revision where the stamp now goes, and the same steps restart its bank. But a bare revision accepts any save with that revision or above, even another bank's or one in which a used code works again. Storing the bank at the restart ends that, so never go on storing a bare revision. An earlier version can't read a stamp, and refuses a newer save as `invalid`.

### When something is cut short
- **If the power fails before a recipient's door opens,** the save has the code as used and the compartment as free, while the parcel is still inside. So write down what `collect` returned before you store the save, and cross it out once the door has opened. If a restart finds it still written down and the parcel is `collected`, treat it as a jam at a pickup before any courier is served. If it's still `stored`, nothing was lost.
- **If the power fails before a code is sent,** get it again with `code_of`.
- **If a reservation is lost in a panic,** its door stays reserved for its parcel with no time limit, since the parcel may be inside. Save the bank and restore it with its own `stamp()`, with no call in between, to get a new reservation for *every* open door.
- **If a reservation is from before a restore, or from another bank,** `confirm` fails with `WrongReservation` and `cancel` returns false. It's used up, and its courier may have put the parcel in. So unless `status` says `stored` or `door_open` in that compartment, have them take it out and enter it again.

### Sharing a bank between tasks
Put the bank behind a shared port, as [examples/shared_bank.stet](examples/shared_bank.stet) does. A port can't return a `PickupCode`, so return its digits. Tasks have to **take turns to store**, or an older save can land on top of a newer one. After each call, a task does this:
1. It waits for the turn, which only one task has at a time.
2. Only then does it get the save and its stamp, in one call of the port.
3. It stores the save and then its stamp, unless those have been stored already.
4. It gives up the turn, and only then opens a door or tells anyone anything.

Do that even after a call that changed nothing, since its answer may rest on another task's change that isn't stored yet. If you write pickups down, call `collect` and write its answer down during your turn, or another task could store the pickup first.

### Limits of saving
- Only one bank may run from a save, so stop using the old bank after restoring. Two would give out the same compartments and accept the same codes, and the package can't tell.
- Someone who can swap the save can still stop the bank from restarting, or undo a change whose stamp was never stored. Nobody has been told of such a change.
- Without the key, someone can still see whether two saves are the same, and a save's size, which hints at the number of parcels and the length of their ids.
- A save takes about 14 bytes for each compartment, and 21 for each restart that was followed by a change. Each deposit that the bank has ever had takes about 38 bytes and twice the length of its id. A bank of 200 that has had 100,000 deposits with 12-byte ids takes 6.0 MB, and under 100 ms to save or to restore.

## What's proved
Here, a parcel *has* a compartment that's held for it, open for its courier or storing it. A compartment is *free* if it's in service and no parcel has it. A *restart* saves the bank and restores that same save. A *run* lasts from `new` or `restore` until the next restart, and draws its own id at random.

**Compartments and the overflow list**
- A parcel gets the free compartment of least volume that it fits, and the lowest number among equals, whether it's new, leaves the overflow list or loses its hold. When several compartments come free at once, older parcels choose first. `collect` hands on any overdue compartments before the one that it opens, even if that one is smaller.
- No two parcels have the same compartment, and every compartment that's in service is either free or some parcel's.
- No parcel waits while a compartment that fits it is free. A new one is too large only if it fits no compartment at all, in service or out.
- A compartment that comes free goes to the oldest waiting parcel that fits. A parcel is only left waiting while a later one has a compartment that fits it if it lost its own hold to `take_out_of_service`.
- While a compartment is out of service, it's never held for a parcel, and no new deposit starts in it. A new bank has none out, and only the two calls for it change that, for just the number that they're given.
- Taking a compartment out or putting it back flags nothing. It costs no parcel its place in line or its open door, and no stored parcel its compartment, code or deadline.
- `waiting()` and `assigned()` list exactly the parcels that have that status, oldest first. `flagged()` has each flagged parcel once, earliest deadline first, and `out_of_service()` has the compartments that are out, lowest first.

**Deposits**
- Repeating a deposit takes no second compartment. Once it's confirmed, a repeat gets the original assignment, with the original deadline, even after the parcel has been extended or has left.
- `confirm` and `cancel` accept a reservation exactly when it has this run's id and its door is open for its parcel, and they end no other door. A refused cancellation changes nothing, and a refused confirmation only changes what `expire` would.

**Codes and deadlines**
- A stored parcel keeps its compartment and its code until it's collected, or until a call is given a time past its deadline. That call flags it, and it can't be collected afterward.
- Each stored parcel has a code, no other parcel has one, and no two have the same. A code is drawn at random from all of the million, and is only drawn again if it's in use, or is one of the last 500,000 that were used or expired.
- What's typed is accepted exactly when it's a stored parcel's six digits and that parcel's deadline hasn't passed. It opens that parcel's compartment.
- A used or expired code opens no door, whatever calls and restarts follow, until 500,000 other parcels have been collected or have expired.
- An extension is granted exactly when the parcel is stored and not overdue, and the extra time is above zero and within the limit, which holds across restarts. A refusal only changes what `expire` would.
- An extension adds its time to that parcel's deadline, up to the last moment that a clock can give, and nothing else moves a deadline. Whatever calls and restarts follow, the same code opens the same compartment until it's used or a call is given a time past the new deadline.

**Saves and revisions**
- A bank's revision starts at 0, and no call lowers it. While it stays the same, nothing in that bank has changed. It only rises when a parcel's status changes, an extension is granted, or a compartment goes in or out of service.
- Saving is refused exactly when the key has under 16 bytes.
- A restart keeps the compartments, in service and out, the storage period and the revision. Each parcel keeps its status, compartment, code, deadline, extensions, size and place in line.
- Restoring hands back one reservation for each door that was open and for no other, lowest compartment first.
- Restoring accepts no revision below the stamp's, and only calls a save too old if it's below that. Unless the stamp is a bare revision, the save also has to list the stamp's run as having reached that revision.
- A stamp never locks its bank out. Whatever calls and restarts follow it, the bank's save isn't refused as `too_old` or `other_history`.
- `restore` checks each save's contents, so any bank that it returns keeps all of these rules from then on.

**What the compiler enforces**
- A program can't drop a reservation, except by a panic or by giving it to another bank. Nor can it forge one, change one or use one twice.
- A bank can't be copied, except by restoring a save, and its revision can't be set.
- A code can't be printed, compared or encoded, except through `expose`, or encrypted in a save.

test/misuse.sh tries each of those mistakes.

**Where the proofs stop**
- They're about the bank's records, and not about what's behind the doors.
- They're about calls that return. It's proved that no index is out of range, but not that no call panics. The package checks at run time that its counters don't overflow, that a parcel that it adds isn't in the bank already, and that one that loses its hold is.
- They assume that the system's random numbers can't be predicted, that no two runs draw the same 122-bit id, and that idmap and the rest of std work as documented. They take the time on trust, so a code still works if the clock is set back before any call has seen its deadline pass.

## What's only tested
- **The encryption isn't proved** to keep a save secret, to stop one from being forged, or even to refuse a wrong key. It's the standard SIV construction, written here on std's HMAC-SHA-256, and no cryptographer has reviewed either. The tests show that a wrong key, a changed bit or a missing end is refused, and that neither a save's bytes nor its size shows a code (encryption.tests, codes.tests, tests/restarts.tests).
- **Going back to an earlier save** would revive codes and forget extensions. Whichever of its own or a neighbor's saves is swapped in, a restart is refused or has all that anyone was told (tests/swaps.tests). A stamp is read back from its text (history.tests).
- **The steps for storing** give a restart that has all that anyone was told, however tasks overlap, and whenever the power, the disk or a task fails (examples/shared_bank.tests, examples/kiosk/main.tests).
- **`restore` accepts every save that a bank makes,** and those of all three formats so far. Flagged parcels with the same deadline and compartment keep their order (tests/restarts.tests). No changed bit in a save's contents causes a panic (saving.tests).
- **Codes are evenly spread,** and don't follow from the parcel, the time or the code before (tests/guessing.tests). `confirm` can always find one, even in the largest bank (codes.tests).
- **A bank agrees with a plain model** of the spec over long random runs, with open doors, extensions, jams, restarts and stray reservations (tests/model.tests).
- **Couriers in several tasks** take one compartment for each parcel, and only one is sent to a jammed door. Requests for more time that come at once share one limit (tests/tasks.tests).
- **Large banks and long lives work.** test/load.sh runs 500,000 compartments, a million deposits and a million extensions, with restarts along the way.
- **The examples work** in a project that adds the package. slow/importer.sh checks that, and `stet test --scripts` leaves it out because it takes over a minute.
