# Reviews
Both bugs below have since been fixed, as have items 1 and 12, and the old reservations of item 13.

## 2027-01-07, second review, at e31859b
One new bug, where README.md's advice on tasks meets its advice on saving. The code hasn't changed since the first review, so that review's bug, further down, is still open too.

### Bug: two tasks that each keep the safe order can lose a pickup or a deposit
**Input.** A program shares a bank as README.md says, through a port like the one in tests/tasks.tests. After each change, the task that made it keeps README.md's safe order: it gets the save and its revision in one call of the port, stores the save and then the revision with `io.save`, and only then opens the door or sends the code. The bank has two compartments. Nobody touches the files, and the power doesn't fail.
1. Store A and B.
2. In two tasks (`tasks.map`), collect A and B at once. Each task stores, and then opens its door.
3. When both have ended, restore bank.save, accepting bank.revision and up, and type both codes again.

**Right answer.** The bank is restored, and both codes are refused. Both pickups were stored before their doors opened, which is all that README.md asks, and SPEC.md says that a code opens its compartment only once.

**What it did.** In 1,000 runs on a real disk, a used code opened its door again in 332. In another 169, the only save was refused as `too_old`, so the bank couldn't start. With two couriers depositing at once in place of the pickups, a code that had been sent was refused after the restart in 136 runs of 1,000, and the save was refused in 69.

**How likely it is.** The two calls have to come very close together. With one task it never happened. With the tasks 1 ms apart, it happened in 2 runs of 300 on a busy disk, and in none of 1,000 on an idle one. I didn't see it at 5 ms apart, or with a save of 20,000 deposits. Storing only when the revision has changed, as the demo does, doesn't prevent it. I saw no wrong answer from the bank before the restart, and no test has tasks that store their saves.

### For the owner to decide
I saw each of these. They're numbered on from the first review's.

12. **README.md's restart example wipes a bank that's in use if it's given any argument,** even `--help` or a second `install`. A stored parcel and its code were replaced by a new bank, with no warning, and the stored revision fell from 3 to 2. Callers copy that example. Should it refuse to install over a save?
13. **Getting one lost reservation back puts the other open doors at risk.** README.md says to save and restore, and to stop using the old reservations, but a courier's task that still holds one has to pass it to some bank. After the restored door was canceled, as `recover` in tests/tasks.tests does, confirming the old reservation panicked. If the parcel had been entered again, the old reservation was accepted and canceled the new door, and another parcel was stored in that compartment. Should there be a way to release one door without a restart?
14. **The same parcel takes a second compartment if its id is spelled differently.** `1Z9a`, `1Z9A`, and `1Z9A` with a scanner's newline got three. An empty id is accepted too, so after one blank scan, every later one is told that it's already deposited. README.md doesn't tell callers to tidy their ids.
15. **Another parcel with an old id looks like a retry.** A parcel of another size, 1,000 days later, got `already_deposited` with the first one's compartment and deadline. If two carriers use the same number, the second parcel gets no door and no error.
16. **A small parcel keeps a large hold.** It was given the large compartment, and then a small one came free before its courier was back. A large parcel went on waiting beside the empty small one.
17. **A key is only checked for its length.** `passwordpassword` and 16 spaces are both accepted.

### What else I tried
- **Upgrading.** 2,000 random banks that were saved by the version before `extend` (37eeb8f) restored with the same statuses, codes, lists, open doors and revision. That version refused each of today's saves that had a deposit, as `invalid`.
- **Being killed.** A program with one task that keeps the safe order was killed 1,000 times at random moments, over 1,270 parcels. It always restarted, no code changed, and no pickup's door opened twice.
- **A long life.** One bank took 3,000,000 deposits, with restarts on either side of the 500,000th pickup and a last save of 141 MB. No code came back before its 500,000 parcels had passed.
- **JavaScript and Wasm builds** gave the same deadlines and save bytes as the native one, with huge compartments, times 16,000 years either side of 1970, and odd ids.
- **Over 30 ways to lose a reservation or get at a code** don't compile. They used tasks, queues, collections, generics, pattern guards, failures and a shared port.
- **README.md's restart example** passes `stet release` in a new project. It stops with a message for a wrong or missing key, and for a revision file that's missing, empty or ends in a newline.

## 2027-01-07, at 69e6185
One bug. It needs someone who can swap the save, and a power cut at the right moment. I found none in placing parcels, codes, deadlines or extensions.

### Bug: a used code works again, although the latest revision is required
**Input.** A program keeps README.md's safe order: it stores the save and then its revision, and restores with the stored revision as the lowest to accept. Someone without the key can copy and replace bank.save, but can't touch bank.revision. The bank has one compartment, and stores parcels for 72 hours.
1. Reserve and confirm A, and store. The revision is 3. They copy this save, as X.
2. Extend A by an hour. The save is stored, and the power fails before its revision is. They copy this save, as Y, and put X back.
3. Restart, accepting 3 and up. A's code opens compartment 0. Store: the revision is 4.
4. They put Y back. Restart, accepting 4 and up, and type A's code again.

**Right answer.** Y is refused, or the code is. Y was made before the pickup, and README.md says that the revision "stops an old save from being restored, in which a used code would work again", as long as whoever could swap the save can't lower it. SPEC.md says that a code opens its compartment only once.

**What it did.** Y was restored, and the code opened compartment 0 a second time. With X in place of Y in step 4, the save is refused as too old, as it should be.

### For the owner to decide
I saw each of these. README.md or NOTES.md names all but the first two, or the rule behind them.
1. **Another bank's save is accepted if the two share a key,** and its revision is high enough. The bank's own parcels are then unknown, and the other bank's codes are accepted for the same door numbers. README.md doesn't say that each bank needs its own key. Should it, or should a save name its bank?
2. **One wrong time ends every stay for good.** After one call with a clock that's a year ahead, a stored parcel's code is refused and it can't be extended, even once the clock is right. A parcel that's confirmed while the clock says 1970 is flagged at the next right time. README.md says that the time has to be right, but not what it costs. Should staff be able to undo a flag?
3. **The next recipient can get an overdue parcel too.** A is flagged in 0, B is stored in 0, and B's code opens it while A is still not returned. Only the caller's look at `flagged()` prevents that, and README.md's restart example confirms without one. Should the compartment be held until `mark_returned`?
4. **Wrong guesses aren't limited.** In a full bank of 200, counting up from 000000 opened a door at try 1,952, and all 200 in 2.4 s.
5. **A power cut at a pickup leaves the parcel on no list.** After the restart it's `collected`, and its compartment goes to the next courier, unless the caller kept the record that README.md describes.
6. **A repeated `extend` counts twice.** Two requests for 24 hours give 48, so a retry after a lost answer uses up the limit. A courier's retry still gets the original deadline.
7. **A hold never ends.** A year after its courier failed to come, a parcel still had the only compartment, and a new one waited. A reservation that's lost in a panic also keeps its compartment, until a restart.
8. **A parcel can wait longer than it need.** One whose door jams goes behind those that came later. And when `collect` flagged a large compartment as it opened a small one, an older small parcel got the large one, so a large parcel went on waiting beside the empty small one.
9. **A returned parcel can't be delivered again under its id.** Its courier gets no door.
10. **Two banks that are restored from one save both accept the same code.**
11. **An old code comes around.** The code of deposit 64 opened the door of deposit 500,440.

### What else I tried
- **A separate model in Python,** over 3,000 banks and about 740,000 calls, with 82,000 restarts among them. It had up to 30 compartments with many ties, sides of 2^32 - 1, storage periods from a microsecond to the longest, the first and last moments, a clock that goes back, times and extensions a microsecond either side of each limit, and ids that are empty or hold a NUL, a line break or an emoji. No answer differed.
- **Codes** with a space, a sign, a newline or a seventh digit are refused. A panic's message doesn't show a code's digits. Ten more ways to compare a code, or to lose or copy a reservation, don't compile.
- **Saves** that are cut at any byte, changed in any byte or doubled are refused. One with a 20 MB id restores, and so does one with 500,000 compartments. The size was the same for 3,000 random codes.
- **Speed.** With 200 compartments and 100,000 parcels waiting, no call took over 0.2 s. A bank of 20,000 took 19 s to fill, as README.md warns, and 0.9 s to flag every parcel at once.
- **README.md's three examples** work in a new project (slow/importer.sh).
- **Three slips in a scratch copy** left all 209 claims proved, though the tests failed: encryption that ignores the key, a lookup that panics when a parcel loses its hold, and a `restore` that doesn't count the old codes. So README.md shouldn't suggest that any of those is proved.
