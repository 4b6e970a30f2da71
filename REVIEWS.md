# Reviews

## 2027-01-07, at a063814

**No bug found.**

### What was tried, on the built server
- 44,000 random readings and corrections on 400 random ships, with trims, lists, ullages and odd
  names, against a separate model in exact fractions. Every status code and list of requests matched.
  So did the weights of 5,676 calculations, and both sheets added up each time.
- Tables' ends, tolerances' edges, extreme numbers, repeated keys, some 30 odd or faulty ships, and
  odd values of `tonnes`, `from` and `limit`.
- A stranger, a disabled account, reused idempotency keys, and 300 races of two confirmations with a
  correction and its retries.
- Five kills while eight callers wrote, after which no reading was lost or doubled. The old release's
  data opens. A data file that's cut short, and a second server on the same data, are refused.
- Five shapes of ship near 8 MiB, 40 more large ships, a page of 200 jobs of 60 tanks, and a job of
  10,000 entries. No timed request took a second, and a restart took 1.2 s.

### For the owner to decide
README.md or NOTES.md allows each of these, but each could hurt a user. The worst are first. They use
README.md's barge and readings, whose cargo is 2717.142 t.

1. **A wrong table gives a wrong cargo, with no warning,** so long as the net weights stay above zero.
   Both parties could confirm each of these. Should a table be checked against its own TPC, and
   against the ship's length and breadth?
   - 4830 typed for the displacement 4330 gives 3052.501 t. That's 10.95 t a centimetre, in a table
     whose TPC is 9.5 to 9.9. With 43300, the barge of 80 by 12 m carries 28855.081 t.
   - The Forepeak in barrels, 1132 for 180, gives 3324.042 t.
   - A table of deadweight, 400 t less in each row, adds 7.219 t if the water after loading is 1.000.
   - An `lcf` that's positive forward takes off 5.588 t, at drafts before of 0.7, 1.2 and 1.7 m.
2. **A tank can be listed twice under names that look the same.** `Fore peak` with a space and with a
   no-break space are two tanks, and the cargo is 2831.892 t. A zero-width space or a byte order mark
   at an end of a name gets past the check too. Should those count as one name?
3. **With the cargo aboard, a new reading for `before` overrules the real one.** Sending a repeat of
   3.9 for `draft:midships_port` with the wrong stage gives 1736.898 t. Nothing is requested, and it
   can be agreed, though the sheet lists the doubts and the waived repeats. Should a point that's
   already read take only corrections by then?
4. **The surveyor alone can take a dispute off the sheet.** After the officer disputes, a correction
   to the same value leaves the same cargo, and the sheet says that she "has not answered". Only the
   history shows the dispute. Should the sheet mention it?
5. **A retry with no idempotency key counts as a repeat.** One sample of the water that's sent twice
   settles the point, and one that arrives after both have confirmed clears their answers.
6. **A correction can call for a sample that can't be taken.** Sound the Forepeak of README.md's
   sounding book as 0, agree the job, and correct `before` `draft:aft_port` to 1.24. There's no sheet
   until the surveyor enters a density for 0.063 m³ in a tank that was dry.
7. **A tank without columns is never corrected for tilt.** At a list of 4.8° its volume is still the
   upright one. The sheet says only that the ship lists "by more than half a degree".
8. **Layered water isn't averaged.** Samples of 1.000, 1.020 and 1.020 give 1.020.
9. **A confirmation names only a revision.** It's taken from a party who never fetched the
   calculation, and like jobs share a number (19 for the barge), so one sent to the wrong job is
   taken. Should it name the cargo's weight too?
10. **Anyone may take an account's name that looks like a party's,** such as `ѕam` with a Cyrillic
    first letter. A clerk who pastes that name gives the job to a stranger.
11. **Some jobs can't be agreed:** a discharge, and one whose surveyor has made 10,000 entries. The
    surveyor's confirmation gets 409 in both.

### Small things that no rule covers
- `/join` replies with `"disabled"`, but `/accounts/disable` and `/password` call that field `"shut"`.
- A ship of 7.2 MB is shown as 8.6 MB, with its decimals written out. So a clerk who fetches it to
  mend a row gets 413 on loading it again.
- The sheet prints the list, but not the breadth that it's worked out from.
