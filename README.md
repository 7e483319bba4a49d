# lockers
A Stet package that runs a bank of parcel lockers. It gives each parcel the smallest free compartment that fits, issues six-digit pickup codes, recognizes a courier's retries, keeps an overflow list, extends deadlines, flags overdue parcels for return, sends no parcel to a compartment that you take out of service, and restores a bank from an encrypted save. Your program works the doors, tells recipients their codes, stores the saves and passes in the time.

Add it to a project with `stet add PATH_TO_THIS_FOLDER parcels/lockers`. It draws its codes and ids from the system's random numbers, so put an indented line `may use Random` below its entry in your package.stet. Saving and restoring need no other permission.

This first example keeps its bank in memory only. To survive a restart, add the steps under [Saving and restarting](#saving-and-restarting).

```stet
import parcels/lockers { Bank, Dimensions }

// This stands in for your hardware. It returns false if the door jams, as door 1 does here.
fn open_door(number: Size) -> Bool { number != 1 }

fn main() {
  small = Dimensions { width: 400, height: 80, depth: 500 }  // In millimeters.
  large = Dimensions { width: 400, height: 300, depth: 500 }
  var bank = Bank.new([large, small, small], 72h)  // These are compartments 0, 1 and 2.

  book = Dimensions { width: 150, height: 40, depth: 220 }
  while bank.reserve("parcel-1", book, Clock.now()) is :reserved(reservation) {
    if not open_door(reservation.compartment) {
      _ = bank.take_out_of_service(reservation.compartment)
      _ = bank.cancel(reservation)
      continue  // Enter the parcel again.
    }

    for overdue in bank.flagged().filter(each => each.compartment == reservation.compartment) {
      // It's still inside. Have the courier take it out, or the next recipient will get it too.
      _ = bank.mark_returned(overdue.parcel)
    }

    receipt = bank.confirm(reservation, Clock.now())
    digits = receipt.code.expose()  // Send these to the recipient, and not to the courier.

    pickup = bank.collect(digits, Clock.now())
    if open_door(pickup.compartment) {
      Console.print("door {pickup.compartment} is open")  // door 2 is open
    } else {
      _ = bank.take_out_of_service(pickup.compartment)
      Console.print("ask staff for {pickup.parcel}")
    }

    break
  }
}
```

demo/main.stet is a longer program, with a jam at a deposit and at a pickup, a retry, the overflow list, a return, a restart with a door open and an extension. Build it with `stet build demo/main.stet -o tmp/demo`, and run `tmp/demo`.

| Call | What it does |
|-|-|
| `reserve(parcel, size, now)` | Starts a deposit, and is safe to repeat. It answers `reserved`, `waiting`, `door_already_open`, `already_deposited`, `too_large` or `size_changed`. |
| `confirm(reservation, now)` | Stores the parcel, and returns its assignment and its code. It fails with `WrongReservation` for a reservation from before a restore or from another bank, and then only flags what's overdue. |
| `cancel(reservation)` | Frees the compartment, and forgets the parcel. It returns false, and changes nothing, for such a reservation. |
| `collect(typed, now)` | Uses up a code, and says which compartment to open. Otherwise it fails with `WrongCode`. |
| `extend(parcel, extra, now)` | Adds `extra` to a stored parcel's deadline, and returns the new one with its compartment. It fails with the first that applies of `not_stored`, `extra_time_not_positive` and `over_limit`. |
| `expire(now)` | Flags overdue parcels, and hands their compartments on. `reserve`, `confirm`, `collect` and `extend` do this first, but call it on a timer too. |
| `waiting()`, `assigned()` | List the parcels on the overflow list, and those that now have a compartment held for them. A courier deposits one of those by calling `reserve` again. |
| `withdraw(parcel)` | Forgets a waiting or assigned parcel. |
| `flagged()`, `mark_returned(parcel)` | List the parcels to send back, and record that one has been taken away. |
| `take_out_of_service(number)`, `put_back_in_service(number)` | Stop a compartment from being given to any parcel, and let it be used again. They're safe to repeat, and flag nothing. They return false, and change nothing, if the bank has no such number. |
| `out_of_service()` | Lists the compartments that are out of service, lowest first. |
| `status(parcel)`, `code_of(parcel)` | Say where a parcel is, and get a stored parcel's code again. |
| `save(key)` | Returns the whole bank as encrypted bytes, even with doors open, and changes nothing. It fails with `KeyTooShort` for a key of under 16 bytes. |
| `stamp()` | Returns a `Stamp`, which names this bank as it is now. Store its text, and read that back with `Stamp.parse`. |
| `Bank.restore(save, key, stamp)` | Returns the bank, and a reservation for each door that was open, lowest compartment first. It flags nothing. It fails with the first that applies of `unreadable` for a wrong key or a damaged save, `invalid` for contents that break the bank's rules, `too_old` for a revision below the stamp's, and `other_history` for another bank's save or one that a restart left behind. |
| `revision` | A field that's 0 in a new bank, and rises when a call changes anything, even a call that's refused but flags a parcel. |

- A parcel isn't turned, so enter it the way it will go in. The smallest compartment is the one with the least volume.
- A compartment is held for a parcel until its courier comes or you withdraw it, unless the compartment goes out of service.
- A reservation that's lost in a panic keeps its compartment and its parcel id with no time limit, since the parcel may be inside. To get it back, save the bank and restore it with its own `stamp()`, with no call in between. That hands back a new reservation for *every* open door, and the old ones are refused from then on.
- A reservation that's refused is used up, and ends no door. Its courier may have put the parcel in, so look at `status`: unless it's `stored` or `door_open` in that compartment, have them take it out and enter it again.
- An overdue parcel's compartment is freed at once, while the parcel is still inside. When a door opens for a courier, look for its number in `flagged()`, as the example does.
- A port can't return a `PickupCode`. To share a bank between tasks, wrap it as [shown below](#sharing-a-bank-between-tasks).
- The package doesn't limit wrong guesses, so have your keypad do that.
- An old code may be issued again, once 500,000 other parcels have been collected or have expired.
- A bank remembers every confirmed deposit, in about 160 bytes each. A call's time grows with the compartments and the waiting parcels, and is about 10 microseconds in a full bank of 200, and over a millisecond in one of 20,000. So filling the largest bank would take hours.

## Saving and restarting
You store two things: the save, and its stamp.
- **To store,** whenever the revision has changed: **store the save, then its stamp, and only then open a door, send a code or promise a new deadline.** If tasks share the bank, they have to [take turns](#sharing-a-bank-between-tasks).
- **To restart,** restore the stored save with the stored stamp, and store the bank before you do anything else.
- **To install,** check that neither is stored yet. Then store the new bank before any other call, and this once, store its stamp first. If a restart finds a stamp of revision 0 and no save, the power failed between the two, so store a new bank in that way again.

Run this program with the argument `install`, and it stops with a door open. Run it again with none, and it carries on. It refuses any other argument, and a second `install`. If your package.stet limits your own program, it needs `may edit bank.save, bank.revision` there.

```stet
import error
import io
import parcels/lockers { Bank, Dimensions, Stamp }
import settings

// If this can't be done, no door may open. `io.save` returns once the file is safely on disk.
// The stamp goes in bank.revision, since that's where banks from before stamps have their revision.
fn store(bank: Bank, key: [u8]) {
  save = bank.save(key) catch e { panic("{e}") }
  io.save("bank.save", save) catch e { panic("{e}") }
  io.save("bank.revision", "{bank.stamp()}") catch e { panic("{e}") }
}

// This stands in for staff, who look behind a door for that very parcel.
fn is_inside(_parcel: Text, _compartment: Size) -> Bool { true }

// Only here does the stamp come first, so that a restart can tell that the bank was never used.
fn set_up(key: [u8]) -> Bank {
  bank = Bank.new([Dimensions { width: 400, height: 80, depth: 500 }], 72h)
  save = bank.save(key)
  io.save("bank.revision", "{bank.stamp()}")
  io.save("bank.save", save)
  bank
}

fn install(key: [u8]) {
  if io.exists("bank.save") or io.exists("bank.revision") {
    fail error.other("a bank is stored here already")
  }

  var bank = set_up(key)
  book = Dimensions { width: 150, height: 40, depth: 220 }
  :reserved(reservation) = bank.reserve("parcel-1", book, Clock.now()) else return
  store(bank, key)
  Console.print("door {reservation.compartment} opens")
  _ = bank.cancel(reservation)  // This is never stored. It stands for a power cut.
}

fn restart(key: [u8]) {
  // If this fails, call staff. A new bank would count full compartments as free.
  stamp = Stamp.parse(io.read_text("bank.revision")) else fail error.other("damaged stamp")
  if stamp.revision == 0 and not io.exists("bank.save") {
    _ = set_up(key)  // The power failed in an install, so this finishes it.
    return
  }

  var (bank, doors) = Bank.restore(io.read("bank.save"), key, stamp)
  store(bank, key)  // The power may have failed between the save and its stamp.

  for door in take doors {
    if is_inside(door.parcel, door.compartment) {
      receipt = bank.confirm(door, Clock.now()) catch e { panic("{e}") }
      store(bank, key)
      Console.print("send {receipt.code.expose()} to the recipient of {receipt.assignment.parcel}")
    } else {
      _ = bank.cancel(door)
      store(bank, key)
    }
  }
}

fn main() {
  secret = settings.secret("LOCKER_KEY") else panic("set LOCKER_KEY to 32 random hex digits")
  key = "{secret.expose()}"
  match Env.args() {
    [] => restart(key)
    ["install"] => install(key)
    else => fail error.other("give the argument `install`, or none to restart")
  }
}
```

- **The key** has to be at least 16 random bytes, and not a password, since anyone who has a save can try keys against it. Keep it apart from the saves. Without it, a save can't be restored.
- **The stamp** is a line of under 70 bytes, and isn't secret. `restore` only accepts the save that it was taken with, or a later one that has all the same changes. That rules out a save in which a used code would work again, and another bank's, even with the same key. So keep the stamp where someone who could swap the save can't change it.
- **If an earlier version stored your bank,** it stored a bare revision where the stamp now goes. `Stamp.parse` reads that too, so the same steps restart it. **Until the bank is next stored, it's less well guarded:** a bare revision accepts any save with that revision or above, even another bank's with the same key, or one in which a used code works again. Storing it at the restart ends that. Never go on storing a bare revision.
- **Time that's spent switched off counts.** The next call that's given the time flags what's overdue.
- **A save's size** is about 14 bytes for each compartment, 21 for each restart that was followed by a change, and for each deposit that the bank has ever had, about 38 bytes and twice the length of its id. A bank of 200 that has had 100,000 deposits with 12-byte ids takes 6.0 MB, and under 100 ms to save or to restore.
- **If the power fails before a recipient's door opens,** the save already has the code as used and the compartment as free, while the parcel is still inside. So write down what `collect` returned before you store the save, and cross it out once the door has opened. If a restart finds it still written down and the parcel is `collected`, treat it as a jam at a pickup: take the compartment out of service before any courier is served, and have staff hand the parcel over. If it's still `stored`, nothing was lost.
- **If the power fails before a code is sent,** get it again with `code_of`.

Its limits:
- Changes since the last save are lost.
- Every earlier version's saves still restore, but an earlier version can't read a stamp, and refuses a newer save as `invalid`.
- Someone who can swap the save can still stop the bank from restarting, or undo a change whose stamp was never stored. Nobody has been told of such a change.
- Only one bank may run from a save. Two would give out the same compartments and accept the same codes, and the package can't tell. After restoring, stop using the old bank.
- Whoever has the key can read the codes and the parcel ids, and can make a save that's accepted.
- Without the key, someone can still see a save's size, which hints at the number of parcels and the length of their ids, and whether two saves are the same.
- The encryption is the standard SIV construction, written here on std's HMAC-SHA-256 (encryption.stet). No cryptographer has reviewed either.

## Sharing a bank between tasks
Tasks have to **take turns to store**, or an older save can land on top of a newer one. After each call:
1. Wait for the turn, which only one task has at a time.
2. Only then get the save and its stamp, in one call of the port. If those have been stored already, skip step 3.
3. Store the save, and then its stamp.
4. Give up the turn, and only then open a door or tell anyone anything.

Do that even after a call that changed nothing, since its answer may rest on another task's change that isn't stored yet. If you write pickups down, as advised above, call `collect` and write its answer down during your turn, or another task could store the pickup first.

```stet
import io
import parcels/lockers { Answer, Assignment, Bank, Dimensions, Reservation, Stamp }
import semaphore { Semaphore }

// Run your tasks inside `with Lockers = Desk { bank, key }, Turn = Semaphore.new(1) { … }`.
pub shared port Lockers = Desk { reserve, confirm, cancel, collect, recover, unstored, mark_stored }
pub shared port Turn = Semaphore

pub unique type Desk { pub bank: Bank, pub key: List<u8>, pub stored: Stamp? = none }

fn Desk.reserve(edit self, parcel: Text, size: Dimensions) -> Answer {
  @bank.reserve(parcel, size, Clock.now())
}

// A port can't return a PickupCode, so this returns its digits, or none if it's refused.
fn Desk.confirm(edit self, take door: Reservation) -> Text? {
  some(@bank.confirm(door, Clock.now()).code.expose()) catch _ { none }
}

fn Desk.cancel(edit self, take door: Reservation) -> Bool { @bank.cancel(door) }

fn Desk.collect(edit self, typed: Text) -> Assignment? {
  some(@bank.collect(typed, Clock.now())) catch _ { none }
}

// Gets a new reservation for every open door. It's one call, so that no change comes in between.
fn Desk.recover(edit self) -> List<Reservation> {
  save = @bank.save(@key) catch e { panic("{e}") }
  (bank, doors) = Bank.restore(save, @key, @bank.stamp()) catch e { panic("{e}") }
  @bank = bank
  doors
}

// Returns the save and its stamp, or none if those have been stored.
fn Desk.unstored(self) -> (List<u8>, Stamp)? {
  if @stored == @bank.stamp() { return none }
  save = @bank.save(@key) catch e { panic("{e}") }
  (save, @bank.stamp())
}

fn Desk.mark_stored(edit self, stamp: Stamp) { @stored = stamp }

// If this fails, no door may open.
// The stamp goes in bank.revision, since that's where banks from before stamps have their revision.
pub fn store() {
  semaphore.with_permit(Turn, () => {
    // The save is taken during the turn, or it could be older than the one that it replaces.
    (save, stamp) = Lockers.unstored() else return
    io.save("bank.save", save)
    io.save("bank.revision", "{stamp}")
    Lockers.mark_stored(stamp)
  })
}

// Returns the code to send, or none if this visit stored no parcel.
pub fn deliver(parcel: Text, size: Dimensions, open_door: fn(Size)) -> Text? {
  :reserved(door) = Lockers.reserve(parcel, size) else {
    store()  // The answer may rest on another task's change.
    return none
  }

  store() catch e {
    _ = Lockers.cancel(door)
    fail e
  }

  open_door(door.compartment)
  digits = Lockers.confirm(door)
  store()
  digits
}

// Returns the door to open, or none if the code is refused.
pub fn pick_up(typed: Text) -> Assignment? {
  pickup = Lockers.collect(typed)
  store()
  pickup
}
```

## When a door jams
- **At a deposit,** take the compartment out of service, cancel, and enter the parcel again. It gets another compartment or waits. As after any cancellation, it's a new parcel, at the back of the line.
- **At a pickup,** take the compartment out of service, and have staff hand the parcel over. The code stays used, and pickups aren't confirmed, so the bank already counts the parcel as collected. Do it at once: `collect` has freed the compartment, and until it's out of service a courier can be sent there.
- **Once the door is mended,** and staff have taken out any parcel that was stuck at a pickup, put the compartment back. If no parcel has it, it goes to the oldest waiting parcel that fits.

After you take a compartment out or put it back, look at `waiting()` and `assigned()` again, since a parcel may have lost a hold or gained one. No courier will open a compartment that's out of service, so staff have to fetch a parcel that's flagged there.

## Giving a recipient more time
A stored parcel can be extended several times, up to the very moment of its deadline, as long as its extensions add up to one storage period at most. A request that would go over is refused whole. The parcel keeps its compartment and its code, even if that compartment is out of service.

```stet
import parcels/lockers { Bank, Dimensions }

fn ask_for_time(edit bank: Bank, parcel: Text, extra: Duration) {
  stay = bank.extend(parcel, extra, Clock.now()) catch e {
    Console.print(match e {
      :not_stored => "that parcel isn't waiting for you here"
      :extra_time_not_positive => "say how much longer you need"
      :over_limit => "we can't keep it that long"
    })

    return
  }

  Console.print("it's in {stay.compartment} until {stay.deadline}")
}

fn main() {
  var bank = Bank.new([Dimensions { width: 400, height: 80, depth: 500 }], 72h)
  book = Dimensions { width: 150, height: 40, depth: 220 }
  :reserved(reservation) = bank.reserve("parcel-1", book, Clock.now()) else return
  _ = bank.confirm(reservation, Clock.now())

  ask_for_time(edit bank, "parcel-1", 48h)  // It's granted, so the parcel has five days in all.
  ask_for_time(edit bank, "parcel-1", 48h)  // we can't keep it that long
}
```

- `status`, `collect` and `flagged()` give the new deadline. A courier who repeats the deposit still gets the original assignment, with the original deadline.
- Unlike `reserve`, `extend` isn't safe to repeat, since each call adds more time. If you lose its answer, look at `status` before you ask again.

## What's proved
Here, a compartment is *free* if it's in service and no parcel has it. A parcel *has* a compartment that's held for it, open for its courier or storing it. A *restart* saves the bank and restores that same save. A *run* lasts from `new` or `restore` until the next restart.

**Compartments and the overflow list**
- A parcel gets the free compartment of least volume that it fits, and the lowest number among equals. That goes for a new parcel, for one that leaves the overflow list and for one that loses its hold. When several parcels are flagged at once, older waiting parcels choose first.
- No two parcels have the same compartment. Every compartment that's in service is either free or some parcel's.
- No parcel waits while a compartment that fits it is free. A new one is too large only if it fits no compartment at all, in service or out.
- A compartment that comes free goes to the oldest waiting parcel that fits. A parcel is only left waiting while a later one has a compartment that fits it if it lost its own hold to `take_out_of_service`.
- Repeating a deposit takes no second compartment. Once it's confirmed, a repeat gets the original assignment, even after the parcel has been extended or has left.
- `waiting()` and `assigned()` list exactly the parcels that have that status, oldest first. `flagged()` has every flagged parcel once and no other, earliest deadline first.

**Reservations**
- A reservation has the id of the run that gave it out or handed it back. Each run draws its own id at random, and keeps it.
- `confirm` and `cancel` accept a reservation exactly when it has this run's id and its door is open for its parcel. They end no other door.
- A refused cancellation changes nothing, and a refused confirmation only changes what `expire` would.

**Codes and deadlines**
- A stored parcel keeps its compartment and its code until it's collected, or until a call is given a time past its deadline. That call flags it, and it can't be collected afterward, even if the clock is set back.
- No two stored parcels have the same code. `code_of` has a code for each stored parcel, and for no other.
- What's typed is accepted exactly when it's a stored parcel's six digits and that parcel's deadline hasn't passed. It opens that parcel's compartment.
- A used or expired code opens no door, whatever calls and restarts follow, until 500,000 other parcels have been collected or have expired.
- A code is drawn at random from all of the million. It's drawn again only if it's in use, or is one of those old codes.

**Extensions**
- An extension is granted exactly when the parcel is stored and not overdue, and the extra time is above zero and within the limit. A refusal gives the first reason that applies, and only changes what `expire` would.
- The new deadline is the current one plus the extra time, or the last moment that a clock can give if that's sooner. No other parcel's deadline changes, and no other call changes one.
- After an extension, whatever calls and restarts follow, the same code opens the same compartment until it's used or a call is given a time past the new deadline.
- A parcel's extensions never add up to more than one storage period, even across restarts.

**Compartments that are out of service**
- While a compartment is out of service, it's never held for a parcel, and no new deposit starts in it.
- Taking a compartment out or putting it back costs no parcel its place in line or its open door, and no stored parcel its compartment, code or deadline. It flags nothing, and is refused exactly when the bank has no such number.
- A new bank's compartments are all in service. Only those two calls change that, for just the number that they're given. `out_of_service()` lists exactly those that are out, lowest first.

**Saves and revisions**
- A bank's revision starts at 0, and no call lowers it. While it stays the same, nothing in that bank has changed. It only rises when a parcel's status changes, an extension is granted, or a compartment goes in or out of service.
- A restart keeps the compartments, in service and out, the storage period and the revision. Each parcel keeps its status, compartment, code, deadline, extensions, size and place in line.
- Restoring hands back one reservation for each door that was open and for no other, lowest compartment first.
- Restoring accepts no revision below the stamp's, and only calls a save too old if it's below that.
- Unless the stamp is a bare revision, restoring only accepts a save that lists the stamp's run as having reached that revision.
- A stamp never locks its bank out: whatever calls and restarts follow it, the bank's save isn't refused as `too_old` or `other_history`.
- Any bank that `restore` returns keeps all of these rules from then on, since `restore` checks each save's contents first.
- Saving is refused exactly when the key has under 16 bytes.

**Where the proofs stop**
- They're about the bank's records, and not about what's behind the doors. A flagged or collected parcel no longer has its compartment, so another can be sent there while it's still inside.
- They don't cover going back to an earlier save, which would bring back the codes that were used since and forget the extensions. It's only tested that the stamp refuses every such save, and another bank's, and that it's read back from its text.
- They don't cover your steps for storing, or the examples above, which are only tested.
- It isn't proved that a save is secret or can't be forged, or even that a wrong key is refused. The encryption is only tested, and rests on HMAC-SHA-256.
- It's only tested that `restore` accepts every save that a bank makes, and that flagged parcels with the same deadline and compartment keep their order.
- After those 500,000 parcels, an old code may be issued again, and it then opens the new parcel's door.
- `collect` hands on any overdue compartments before it frees the one that it opens. So a waiting parcel may get one of those, although the one that's opened is smaller.
- They're about calls that return. It's proved that no index is out of range, but not that no call panics, or that `confirm` always finds a code that it may use. The checks that can panic are at the end of this page.
- They assume that the system's random numbers can't be predicted, that no two runs draw the same 122-bit id, that idmap and the rest of std work as documented, and that the time you pass in is right. If the clock is set back before any call has seen a deadline pass, the code still works.

## What the compiler enforces
test/misuse.sh checks that each of these mistakes is refused.
- A program doesn't compile if it drops a reservation without confirming or canceling it, even one that `restore` handed back. A panic can still lose one, as can giving it to another bank, and its compartment then stays reserved until a restart.
- A reservation can't be forged, changed or used twice, and a bank can't be copied, except by restoring a save. Its revision can't be set.
- A code can't be printed, compared or encoded, except through `expose`, or encrypted in a save.

## What's only tested, or checked at run time
- The codes are evenly spread, and don't follow from the parcel, the time or the code before (tests/guessing.tests).
- A bank agrees with a plain model of the spec over long random runs, with several doors open at once, extensions, compartments going in and out of service, restarts from a save that's only replaced when the revision changes, and reservations from before a restart or from another bank (tests/model.tests).
- A save with a wrong key, a changed bit or a missing end is refused, and no id or code shows in it (encryption.tests, tests/restarts.tests). Every code takes the same number of bytes, so a save's size doesn't hint at its digits (codes.tests).
- Whichever of its own or a neighbor's saves is swapped in, and whenever the power fails, a restart is refused or has all that anyone was told (tests/swaps.tests).
- A save with the right key is refused if it breaks a rule, and no changed bit in its contents causes a panic (saving.tests, rack.tests, codes.tests).
- Saves of all three formats still restore (tests/*.save), the first two with a bare revision, and a parcel from the first can be extended. saved/ records the saved types, and `stet check` compares each later version with them.
- Couriers in several tasks, who repeat each other's deposits, take one compartment for each parcel, and only one of them is sent to a jammed door. Requests for more time that come at once share one limit (tests/tasks.tests).
- When tasks store as shown above, a restart succeeds and has all that anyone was told, however they overlap, and whenever the power, the disk or a task fails (examples/shared_bank.tests).
- The restart example only installs where nothing is stored, changes nothing when it refuses a command, and starts again whenever the power fails (examples/kiosk/main.tests).
- The largest bank can be set up and takes 20 parcels and 10 extensions, and a million deposits in a row at a small one each find a code. A parcel can be extended a million times. All of the largest bank's compartments can be taken out and put back. Both banks are restarted along the way, and one of 200 with 100,000 deposits saves and restores in under a second each (test/load.sh).
- Enough codes are always out of their rest for every compartment of the largest bank to have one (codes.tests).
- The examples above work in a project that adds the package (slow/importer.sh, which takes over a minute, so `stet test --scripts` leaves it out).

The package checks at run time that its counters don't overflow, that a parcel that it adds isn't in the bank already, and that one that loses its hold is.
