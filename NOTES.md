# Notes

## Open questions
None.

## Rules that must always hold
1. My parcel goes in the smallest free compartment that it fits, and never in one that's too small.
2. My code opens my compartment and no other, once, and never after my deadline.
3. Nobody else's parcel has my compartment or my code while mine is in the bank.
4. However often the courier repeats my deposit, it takes one compartment, and a confirmed one gets its original assignment.
5. My parcel never waits while a compartment that fits it is free and in service, and a freed compartment goes to the oldest waiting parcel that fits.
6. My parcel stays in its compartment until I collect it or my deadline passes, and then it's flagged for return.
7. A door that was opened for a courier ends in a confirmed or a canceled deposit, unless the program stops or panics first, or gives its reservation to another bank. Restoring a save hands back each door that was open in it, to be ended in the same way.
8. Nobody can work out my code from my parcel or from other codes, and a program only sees it by calling `expose`, or by decrypting a save with its key.
9. While a compartment is out of service, it's never held for a parcel, and no new deposit starts in it.
10. Taking a compartment out of service or putting it back never costs my parcel its place in line, nor a stored parcel its compartment, code or deadline.
11. A restart from the latest save changes no answer: my parcel keeps its compartment, code, deadline and place in line, and a used or expired code stays dead.
12. Without the key, nobody can learn my code from a save, or alter a save and have it accepted.
13. If the revision hasn't changed since a save, restoring that save loses nothing.
14. Every later version restores the saves that this one makes.
15. Once I've been given more time, my parcel stays and my code works until I collect it or the new deadline passes.
16. My parcel's extensions never add up to more than one storage period, even across restarts.
17. Giving me more time changes nobody else's deadline.
18. If the caller keeps README.md's steps and nobody touches what's stored, the bank always restarts with all that anyone was told, however tasks overlap and whenever the power fails.
19. If the caller keeps README.md's steps, a restart never revives a code that has opened its door, whatever save someone without the key swaps in, and never accepts another bank's save. A bank that an earlier version stored is only guarded by its revision until it's next stored.
20. A reservation only ever ends the door opening that it was given for.

## Other rules
- A code still works at the very moment of its deadline, which is the bank's storage period after the confirmation, plus any extensions. It can still be extended at that moment too.
- A courier who repeats a deposit gets the deadline that it was confirmed with, even after an extension (rule 4). The parcel's status, its pickup and the flagged list give the new one.
- No deadline is later than the last moment that a clock can give, in about 18,000 years. An extension that reaches past it is granted, and counts in full toward the limit.
- A wrong, a used and an expired code get the same refusal.
- Any freed compartment goes to the overflow list first, whether it was freed by a deadline, a pickup, a cancellation or a withdrawal, or was put back in service with no parcel in it.
- A parcel keeps the compartment that's held for it, even if a smaller one comes free before its courier is back.
- A compartment that's out of service doesn't count as free, however it becomes empty. A parcel that's stored there is collected or flagged as usual, and a door that's already open there can be confirmed or canceled.
- If a compartment goes out of service while it's only held for a parcel, that parcel gets the smallest free one that fits, or waits again at its original place. It takes nothing from another parcel, so this is the one case in which a parcel waits while a later one has a compartment that fits it.
- A parcel that fits only compartments that are out of service waits, and isn't too large.
- Taking out or putting back a number that the bank doesn't have, even a negative one, is refused and changes nothing. Taking out one that's already out, or putting back one that's in service, is accepted and changes nothing. Neither call flags anything.
- A call that finds overdue parcels hands their compartments on first, before it places or stores a new parcel or frees the compartment that a code opens.
- A canceled or withdrawn parcel loses its place in line, and is new if it's entered again, even after a jam.
- A repeat with other dimensions is refused while the parcel is waiting or assigned. Once its door is open or it's confirmed, the dimensions are ignored.
- A confirmed parcel's id can never be used again, so a parcel that's sent out a second time needs a new id. Ids are compared exactly.
- A flagged parcel stays flagged, and its code stays dead, if the clock is set back.
- A bank has at most 500,000 compartments, since half of the six-digit codes may be resting. Its storage period is longer than zero, and a side is from 1 to 2^32 - 1 millimeters.
- The revision is 0 in a new bank. A call that changes anything raises it, sometimes by more than one, and no other call does. A refused call changes something if it flags a parcel.
- Saving changes nothing. Restoring keeps the revision, and the stamp too unless the save is from before stamps. It flags nothing, so the next call that's given the time flags what became overdue meanwhile.
- README.md's restart example only installs when it's given just `install` and neither file is there. If the power cuts an install short, the next restart finishes it.
- A key has at least 16 bytes. A shorter one is refused for restoring as well as for saving.
- A save that's readable and valid is refused as too old whenever its revision is below the stamp's, even if it's another bank's.
