# Notes

## Open questions
- **How should a door be released if its reservation is lost?** If the program panics between `reserve` and `confirm` and carries on, that compartment and that parcel id stay reserved for as long as the bank lives. The alternative is a time limit, or a call for an operator, but the parcel may be inside by then.
- **Should an overdue parcel have to be taken out before its compartment is used again?** The spec frees the compartment at once, so the bank does. If the courier leaves the old parcel inside, the next recipient's code opens the door on both. The alternative is to hold the compartment until `mark_returned`, which keeps waiting parcels out for longer.
- **What if a door jams at a pickup?** A code works only once, so the parcel counts as collected and its compartment is handed on, although it's still inside and no list shows it. The alternative is a pickup that's confirmed or canceled, as a deposit is.
- **May a parcel be turned to fit?** The spec compares "every dimension", so it isn't: width is compared with width, and so on. The courier enters the parcel the way it will go in.
- **What is "smallest"?** It's taken to be the least volume.
- **What should a jammed door do to its compartment?** The spec has no way to take one out of service, so a canceled compartment is free again, and the next try may get the same door.
- **Should wrong guesses lock the keypad?** The spec gives no limit, so the bank has none. Six digits can be guessed in time, so the program that owns the keypad should slow a guesser down.
- **May an old code ever be issued again?** The spec says that a code opens only once, but six digits run out. So one is kept dead until 500,000 other parcels have been collected or have expired, and may then go to a new parcel.
- **How long is a compartment held for a parcel from the overflow list?** The spec gives no deadline, so it's held until the courier comes or the parcel is withdrawn.
- **Should a bank survive a restart?** The spec doesn't mention saving, so it's kept only in memory. After a restart no code works, and full compartments count as free.

## Rules that must always hold
1. My parcel goes in the smallest free compartment that it fits, and never in one that's too small.
2. My code opens my compartment and no other, once, and never after my deadline.
3. Nobody else's parcel has my compartment or my code while mine is in the bank.
4. However often the courier repeats my deposit, it takes one compartment, and a confirmed one gets its original assignment.
5. My parcel never waits while a compartment that fits it is free, and a freed compartment goes to the oldest waiting parcel that fits.
6. My parcel stays in its compartment until I collect it or my deadline passes, and then it's flagged for return.
7. A door that was opened for a courier ends in a confirmed or a canceled deposit, unless the program panics first.
8. Nobody can work out my code from my parcel or from other codes, and a program only sees it by calling `expose`.

## Other rules
- A code still works at the very moment of its deadline, which is the bank's storage period after the confirmation.
- A wrong, a used and an expired code get the same refusal.
- Any freed compartment goes to the overflow list first, whether it was freed by a deadline, a pickup, a cancellation or a withdrawal.
- A parcel keeps the compartment that's held for it, even if a smaller one comes free before its courier is back.
- A call that finds overdue parcels hands their compartments on first, before it places or stores a new parcel or frees the compartment that a code opens.
- A canceled or withdrawn parcel loses its place in line, and is new if it's entered again.
- A repeat with other dimensions is refused while the parcel is waiting or assigned. Once its door is open or it's confirmed, the dimensions are ignored.
- A confirmed parcel's id can never be used again, so a parcel that's sent out a second time needs a new id. Ids are compared exactly.
- A flagged parcel stays flagged, and its code stays dead, if the clock is set back.
- A bank has at most 500,000 compartments, since half of the six-digit codes may be resting. Its storage period is longer than zero, and a side is from 1 to 2^32 - 1 millimeters.
