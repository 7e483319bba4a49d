# Notes

## Open questions
None.

## Rules that must always hold
1. My parcel goes in the smallest free compartment that it fits, and never in one that's too small.
2. My parcel never waits while a compartment that fits it is free and in service, and a freed compartment goes to the oldest waiting parcel that fits.
3. Nobody else's parcel has my compartment or my code while mine is in the bank.
4. However often the courier repeats my deposit, it takes one compartment, and a confirmed one gets its original assignment.
5. A door that was opened for a courier ends in a confirmed or a canceled deposit, unless the program stops or panics first, or gives its reservation to another bank. A reservation only ever ends the door opening that it was given for, and restoring a save hands back a new one for each door that was open in it.
6. My code opens my compartment and no other, once, and never after my deadline.
7. My parcel stays in its compartment, and my code works, until I collect it or my deadline passes, with any extra time that I've been given. If the deadline passes, it's flagged for return.
8. My parcel's extensions never add up to more than one storage period, even across restarts, and they change nobody else's deadline.
9. While a compartment is out of service, it's never held for a parcel, and no new deposit starts in it. Taking it out or putting it back never costs my parcel its place in line, nor a stored parcel its compartment, code or deadline.
10. Nobody can work out my code from my parcel, from other codes, or from a save without its key. A program only sees it by calling `expose`, or by decrypting a save.
11. If the revision hasn't changed since a save, restarting from that save changes no answer: my parcel keeps its compartment, code, deadline and place in line, and a used or expired code stays dead. So if the caller keeps README.md's steps and nobody touches what's stored, the bank always restarts with all that anyone was told, however tasks overlap and whenever the power fails.
12. Nobody without the key can alter a save and have it accepted. If the caller keeps README.md's steps, then whatever save they swap in, a restart never revives a code that has opened its door, and never accepts another bank's save. A bank that an earlier version stored is only guarded by its revision until it's next stored.
13. Every later version restores the saves that this one makes.

## Other rules
- A code still works at the very moment of its deadline, and its parcel can still be extended then.
- No deadline is later than the last moment that a clock can give, in about 18,000 years. An extension that reaches past it still counts in full toward the limit.
- A wrong, a used and an expired code get the same refusal.
- A parcel keeps the compartment that's held for it, even if a smaller one comes free before its courier is back.
- If a compartment goes out of service while it's only held for a parcel, that parcel gets the smallest free one that fits, or waits again at its original place. It takes nothing from another parcel.
- A withdrawn parcel is new if it's entered again, and joins the back of the line.
- A repeat with other dimensions is refused while the parcel is waiting or assigned. Once its door is open or it's confirmed, the dimensions are ignored.
- One call may raise the revision by more than one.
- Restoring keeps the stamp, unless the save is from before stamps.
- A key of under 16 bytes is refused for restoring as well as for saving.
