# Notes

## Open questions about the spec
There are none.

## Rules that must always hold
1. A reading outside the ship's tables is refused, as is a draft that puts the trim or the list
   beyond a tank's columns. No figure is guessed beyond a table's rows or columns.
2. Every tank is accounted for in both surveys. Its volume comes from its own table, at the level,
   trim and list of that same survey, and is never below zero or above the tank's largest.
3. The printed figures add up exactly to the stated cargo weight, in whole tonnes too.
4. No weight is stated while a reading or a repeat is still owed.
5. Correcting a reading clears both parties' confirmations. Nobody is shown as confirming figures
   that they haven't seen.
6. Only the job's surveyor enters readings, each party answers only for themselves, and nobody but
   those two and the office sees the job.
7. The record isn't rewritten: a ship's tables never change, and every reading, correction and
   answer stays in the job's history, in an entry that says what changed, who changed it and when.
8. Figures that a party has answered change only when a reading does. That revision keeps its
   figures and its status, whatever a later release does to a formula or a tolerance, and the other
   party answers the same ones. This includes jobs that were answered under an earlier release.
9. A disabled account can see and change nothing, and no restart brings it back.
10. No request asks for a repeat before loading once the survey after has begun, and each repeat
    that's waived is shown.
11. The cargo in whole tonnes is that revision's cargo, rounded to the nearest tonne.
12. Printing a sheet changes nothing: not the job's figures, its answers or its history.
13. With the cargo aboard, a point that was read before loading changes only by a correction.
14. A ship that's already loaded still opens and can be surveyed, even if it would be refused today.
15. A dispute stays on the sheet until the party who made it answers again.

## Other rules that a user would notice
- The survey after loading can't begin until the one before is complete. Either can be corrected
  afterward, and a correction may call for a tank's density, or for repeats that rule 10 doesn't
  waive.
- A repeat clears both answers just as a correction does, and so does a correction to the same value.
  A dispute is cleared too, from the status and the JSON. All of them stay in the history.
- While a reading is owed there's no sheet (rule 4), so meanwhile a cleared dispute is shown only in
  the history.
- Discharge is out of scope. A cargo weight of zero or less is shown, and can be disputed, but can't
  be confirmed.
- A bad value of `tonnes` gets its 400 before the job is looked at, so ahead of a 404 or a 409.
- A party may change their answer at any time, and the surveyor may reopen an agreed job.
- Repeats that agree settle a doubt, so a ship that really lists can be surveyed. The doubt is still
  printed on the calculation.
- Every single draft has to be within the table, even if the mean draft is. So the table has to reach
  the bow's draft when the ship is in ballast.
- A job's surveyor and officer are different accounts, and a clerk may be either. Its ship and its
  parties can't be changed. To mend a table or replace a party, open a new job.
- The hydrostatic table's drafts are to the bottom of the keel, as the marks are. It covers a metre
  or more, and its drafts and displacements rise from row to row.
- A table of soundings starts at level 0, and no column of its volumes falls. One of ullages may
  start above 0, and none rises. A tank is empty only if its volume is zero once corrected, so a dry
  tank whose table has some volume at level 0 still needs a density.
- A survey has a list once both midships drafts are in, and a trim once the four at the ends are.
  From then on, a draft that puts either beyond a tank's columns is refused, even before the sixth.
- A column's trim is within 100 m, its angle within 3,000°, and a correction within 100,000 m³. No
  drafts can give a greater trim or list, and no tank holds more.
- Within half a metre of an end of the hydrostatic table, the second trim correction uses the MTCs
  of the table's last metre. The sheet prints which drafts those were.
- The water alongside has a density of 0.99 to 1.05 t/m³, and what's in a tank 0.4 to 1.5. Anything
  else is refused, as is a density for a tank whose table gives one.
- Lengths and densities have up to four decimal places, angles two, and other figures three. A figure
  that's sent with more is refused. One that's worked out is rounded to the nearest.
- A ship has at most 200 tanks and 8 MiB of tables. src/ship.stet and src/units.stet have the range
  of each figure. Each party may add 10,000 entries to a job's history, and after that can't even
  confirm or dispute.
- A ship's, a tank's or a cargo's name has up to 80 characters, and a reason up to 500. Each is one
  line, with no spaces of any kind around it. A reading names its tank exactly as the tables do.
- Anyone may take any free account name that has no @ in it, so the office asks each party for theirs.
- Changing a password takes the old one, and ends the account's earlier tokens. A forgotten password
  can't be reset, and an account can't be deleted.
- A clerk may disable or enable any account but their own, even another clerk's. A disabled account
  keeps its name, its readings and its answers, and a new job can't name it. Enabling it doesn't
  bring back its old tokens.
