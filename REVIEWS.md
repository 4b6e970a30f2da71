# Reviews

## 2027-01-08, at 633181b

**One small bug found.** This review looked where the one below didn't. The examples use README.md's
barge and readings, whose cargo is 2717.142 t.

### The bug: a tank can be listed twice under Turkish names that differ only in case
- **Input:** load the barge with its Forepeak's table twice, as `Baş pik` and as `BAŞ PİK`. That's
  the Turkish for forepeak, and the same words in capitals. Give both tanks the Forepeak's readings.
  `Kıç pik` with `KIÇ PİK` does the same.
- **The right answer:** 400 from `POST /ships`, as `Forepeak` with `FOREPEAK` gets. NOTES.md says
  that two tanks' names "have to differ by more than their case or how an accent was typed".
- **What it did:** 201. The tank was taken off twice, and the job was `agreed` at 2831.892 t, which
  is 114.750 t too much. Both names are on the sheet, so a careful reader could notice.

### What was tried, on the built server
- The formulas against a known answer: 200 surveys of a 225 m hull whose true displacement was
  integrated from its shape, with random trims, marks and water. No cargo was out by more than 1.6 t.
- 3,000 sounding books with one to three faults each. Every refusal named the first tank and row at
  fault. Also unknown fields, quoted numbers, other encodings, HEAD, and 17 kinds of request header.
- Some 30 odd account names, control characters in reasons, tanks' names in other scripts, and
  `CLERK_NAME` set to a party's name or after a new password.
- Writes whose body arrived after the caller was disabled, logged out or changed their password. All
  got 401. The log held no password, token or tank's name.
- Data from f22143f, opened by 783a2af and then by this release. Every reply about its jobs stayed
  the same, a retry key still worked, and a disabled account stayed out.
- Paging through 306 jobs and 320 entries, and with cursors from someone else's lists.
- 200 jobs of 200 tanks with the longest names, which took 165,600 readings. Their list took 0.3 s,
  40 callers got it at once, and a restart took 1.4 s.
- A data file that can't grow, a data folder that's replaced while in use or reached by a link, and
  full memory. Writes that couldn't be saved were refused, and none that got 201 was found missing.

### For the owner to decide
The documents allow each of these, but each could hurt a user. The worst are first, and the numbers
go on from the review below.

12. **One misread midships draft raises no doubt, even though both ends show the ship upright.** After
    loading, 4.0 for 3.9 at `draft:midships_port` gives an agreed 2753.292 t, with no repeat. On the
    225 by 32 m hull, 13.2 for 13.0 adds 433 t. That's a slip of one painted mark. Should midships be
    read again when it leans and the ends don't?
13. **A tank's level and density each rest on one reading, with no check that it's likely.** 0.25 for
    2.5 in the Forepeak gives 2613.867 t, and a density of 1.2 for 1.02 gives 2737.392 t. Neither
    raises a doubt. Should a tank take two readings, as the water does?
14. **A reading that's sent as `after` by mistake can't be withdrawn.** Finish the survey before
    loading, send one more sample of the water as `after`, and correct `before` `draft:midships_port`
    to 1.5. The ship is still empty, but seven repeats are waived for good, and the sheet says that
    "the cargo was aboard". Should the surveyor be able to strike out a reading?
15. **A correction can be taken and change nothing.** Sound the Forepeak twice as 2.5 before loading,
    finish the job, and correct reading 1 to 1.5. That gets 201 and requests nothing, but the cargo is
    still 2717.142 t. Only a waived repeat on the calculation shows it. Should the reply warn of that?
16. **A tank's name in Arabic swaps Before and After under WEIGHTS,** where text is laid out by
    Unicode's rules for direction, as in a browser. The bytes are right, but FriBidi lays out the line
    for `خزان` as `- 0.000  114.750  NAME`, so the columns don't seem to add up. Will ships have such
    names?
17. **A clerk can load more ships than the server can start with,** and a ship can't be removed. With
    `STET_MEMORY=512M`, it took 102 ships of 1.2 MB before it refused one. It went on serving, but
    wouldn't restart without 672 MiB. That happened in two of four runs that filled the memory, and
    the one that was then given more memory started. Should the ships' total size have a limit?

### Small things that no rule covers
- A hydrostatic table that's out of order, or a tank's name that's used twice, is refused without
  naming the row or the tank. A table that's listed deepest first is told to cover "a metre or more".
- An unknown field in a tank's row is placed at a "line" and "column" of that row, and not of the file.
- A dispute's reason may be just a zero-width space.
- The sheet has no job id, and no date for either survey.

## 2027-01-07, at a063814

**No bug found.**

### What was tried, on the built server
- 44,000 random readings and corrections on 400 random ships, with trims, lists, ullages and odd
  names, against a separate model in exact fractions. Every status code and list of requests matched.
  So did the weights of 5,676 calculations, and both sheets added up each time.
- Tables' ends, tolerances' edges, extreme numbers, repeated keys, some 30 odd or faulty ships, and
  odd values of `tonnes`, `from` and `limit`.
- A stranger, a disabled account, reused idempotency keys, and 300 races of two confirmations with a
  correction and its retries.
- Five kills while eight callers wrote, after which no reading was lost or doubled. The old release's
  data opens. A data file that's cut short, and a second server on the same data, are refused.
- Five shapes of ship near 8 MiB, 40 more large ships, a page of 200 jobs of 60 tanks, and a job of
  10,000 entries. No timed request took a second, and a restart took 1.2 s.

### For the owner to decide
README.md or NOTES.md allows each of these, but each could hurt a user. The worst are first. They use
README.md's barge and readings, whose cargo is 2717.142 t.

1. **A wrong table gives a wrong cargo, with no warning,** so long as the net weights stay above zero.
   Both parties could confirm each of these. Should a table be checked against its own TPC, and
   against the ship's length and breadth?
   - 4830 typed for the displacement 4330 gives 3052.501 t. That's 10.95 t a centimetre, in a table
     whose TPC is 9.5 to 9.9. With 43300, the barge of 80 by 12 m carries 28855.081 t.
   - The Forepeak in barrels, 1132 for 180, gives 3324.042 t.
   - A table of deadweight, 400 t less in each row, adds 7.219 t if the water after loading is 1.000.
   - An `lcf` that's positive forward takes off 5.588 t, at drafts before of 0.7, 1.2 and 1.7 m.
2. **A tank can be listed twice under names that look the same.** `Fore peak` with a space and with a
   no-break space are two tanks, and the cargo is 2831.892 t. A zero-width space or a byte order mark
   at an end of a name gets past the check too. Should those count as one name?
3. **With the cargo aboard, a new reading for `before` overrules the real one.** Sending a repeat of
   3.9 for `draft:midships_port` with the wrong stage gives 1736.898 t. Nothing is requested, and it
   can be agreed, though the sheet lists the doubts and the waived repeats. Should a point that's
   already read take only corrections by then?
4. **The surveyor alone can take a dispute off the sheet.** After the officer disputes, a correction
   to the same value leaves the same cargo, and the sheet says that she "has not answered". Only the
   history shows the dispute. Should the sheet mention it?
5. **A retry with no idempotency key counts as a repeat.** One sample of the water that's sent twice
   settles the point, and one that arrives after both have confirmed clears their answers.
6. **A correction can call for a sample that can't be taken.** Sound the Forepeak of README.md's
   sounding book as 0, agree the job, and correct `before` `draft:aft_port` to 1.24. There's no sheet
   until the surveyor enters a density for 0.063 m³ in a tank that was dry.
7. **A tank without columns is never corrected for tilt.** At a list of 4.8° its volume is still the
   upright one. The sheet says only that the ship lists "by more than half a degree".
8. **Layered water isn't averaged.** Samples of 1.000, 1.020 and 1.020 give 1.020.
9. **A confirmation names only a revision.** It's taken from a party who never fetched the
   calculation, and like jobs share a number (19 for the barge), so one sent to the wrong job is
   taken. Should it name the cargo's weight too?
10. **Anyone may take an account's name that looks like a party's,** such as `ѕam` with a Cyrillic
    first letter. A clerk who pastes that name gives the job to a stranger.
11. **Some jobs can't be agreed:** a discharge, and one whose surveyor has made 10,000 entries. The
    surveyor's confirmation gets 409 in both.

### Small things that no rule covers
- `/join` replies with `"disabled"`, but `/accounts/disable` and `/password` call that field `"shut"`.
- A ship of 7.2 MB is shown as 8.6 MB, with its decimals written out. So a clerk who fetches it to
  mend a row gets 413 on loading it again.
- The sheet prints the list, but not the breadth that it's worked out from.
