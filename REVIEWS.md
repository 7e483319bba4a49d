# Reviews

## 2027-01-07, at 69e6185
One bug. It needs someone who can swap the save, and a power cut at the right moment. I found none in placing parcels, codes, deadlines or extensions.

### Bug: a used code works again, although the latest revision is required
**Input.** A program keeps README.md's safe order: it stores the save and then its revision, and restores with the stored revision as the lowest to accept. Someone without the key can copy and replace bank.save, but can't touch bank.revision. The bank has one compartment, and stores parcels for 72 hours.
1. Reserve and confirm A, and store. The revision is 3. They copy this save, as X.
2. Extend A by an hour. The save is stored, and the power fails before its revision is. They copy this save, as Y, and put X back.
3. Restart, accepting 3 and up. A's code opens compartment 0. Store: the revision is 4.
4. They put Y back. Restart, accepting 4 and up, and type A's code again.

**Right answer.** Y is refused, or the code is. Y was made before the pickup, and README.md says that the revision "stops an old save from being restored, in which a used code would work again", as long as whoever could swap the save can't lower it. SPEC.md says that a code opens its compartment only once.

**What it did.** Y was restored, and the code opened compartment 0 a second time. With X in place of Y in step 4, the save is refused as too old, as it should be.

### For the owner to decide
I saw each of these. README.md or NOTES.md names all but the first two, or the rule behind them.
1. **Another bank's save is accepted if the two share a key,** and its revision is high enough. The bank's own parcels are then unknown, and the other bank's codes are accepted for the same door numbers. README.md doesn't say that each bank needs its own key. Should it, or should a save name its bank?
2. **One wrong time ends every stay for good.** After one call with a clock that's a year ahead, a stored parcel's code is refused and it can't be extended, even once the clock is right. A parcel that's confirmed while the clock says 1970 is flagged at the next right time. README.md says that the time has to be right, but not what it costs. Should staff be able to undo a flag?
3. **The next recipient can get an overdue parcel too.** A is flagged in 0, B is stored in 0, and B's code opens it while A is still not returned. Only the caller's look at `flagged()` prevents that, and README.md's restart example confirms without one. Should the compartment be held until `mark_returned`?
4. **Wrong guesses aren't limited.** In a full bank of 200, counting up from 000000 opened a door at try 1,952, and all 200 in 2.4 s.
5. **A power cut at a pickup leaves the parcel on no list.** After the restart it's `collected`, and its compartment goes to the next courier, unless the caller kept the record that README.md describes.
6. **A repeated `extend` counts twice.** Two requests for 24 hours give 48, so a retry after a lost answer uses up the limit. A courier's retry still gets the original deadline.
7. **A hold never ends.** A year after its courier failed to come, a parcel still had the only compartment, and a new one waited. A reservation that's lost in a panic also keeps its compartment, until a restart.
8. **A parcel can wait longer than it need.** One whose door jams goes behind those that came later. And when `collect` flagged a large compartment as it opened a small one, an older small parcel got the large one, so a large parcel went on waiting beside the empty small one.
9. **A returned parcel can't be delivered again under its id.** Its courier gets no door.
10. **Two banks that are restored from one save both accept the same code.**
11. **An old code comes around.** The code of deposit 64 opened the door of deposit 500,440.

### What else I tried
- **A separate model in Python,** over 3,000 banks and about 740,000 calls, with 82,000 restarts among them. It had up to 30 compartments with many ties, sides of 2^32 - 1, storage periods from a microsecond to the longest, the first and last moments, a clock that goes back, times and extensions a microsecond either side of each limit, and ids that are empty or hold a NUL, a line break or an emoji. No answer differed.
- **Codes** with a space, a sign, a newline or a seventh digit are refused. A panic's message doesn't show a code's digits. Ten more ways to compare a code, or to lose or copy a reservation, don't compile.
- **Saves** that are cut at any byte, changed in any byte or doubled are refused. One with a 20 MB id restores, and so does one with 500,000 compartments. The size was the same for 3,000 random codes.
- **Speed.** With 200 compartments and 100,000 parcels waiting, no call took over 0.2 s. A bank of 20,000 took 19 s to fill, as README.md warns, and 0.9 s to flag every parcel at once.
- **README.md's three examples** work in a new project (slow/importer.sh).
- **Three slips in a scratch copy** left all 209 claims proved, though the tests failed: encryption that ignores the key, a lookup that panics when a parcel loses its hold, and a `restore` that doesn't count the old codes. So README.md shouldn't suggest that any of those is proved.
