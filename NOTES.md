# Notes

## Rules that must always hold
Comments in src/ refer to these by number.

1. A reading outside the ship's tables is refused, as is a draft that puts the trim or the list
   beyond a tank's columns. No figure is guessed beyond a table's rows or columns.
2. Every tank is accounted for in both surveys. Its volume comes from its own table, at the level,
   trim and list of that same survey, and is never below zero or above the tank's largest.
3. The printed figures add up exactly to the stated cargo weight. So do those in whole tonnes, where
   the cargo is that revision's cargo, rounded to the nearest tonne.
4. No weight is stated while a reading or a repeat is still owed.
5. Correcting a reading clears both parties' confirmations. Nobody is shown as confirming figures
   that they haven't seen.
6. Only the job's surveyor enters readings, each party answers only for themselves, and nobody but
   those two and the office sees the job.
7. The record isn't rewritten: a ship's tables never change, and every reading, correction and
   answer stays in the job's history, in an entry that says what changed, who changed it and when.
   Printing a sheet changes nothing: not the job's figures, its answers or its history.
8. Figures that a party has answered change only when a reading does. That revision keeps its
   figures and its status, whatever a later release does to a formula or a tolerance, and the other
   party answers the same ones. This includes jobs that were answered under an earlier release.
9. A disabled account can see and change nothing, and no restart brings it back.
10. The cargo is aboard once the survey after loading has a reading. From then on, no request asks
    for a repeat before loading, each repeat that's waived is shown, and a point that was read
    before loading changes only by a correction.
11. A ship that's already loaded still opens and can be surveyed, even if it would be refused today.
12. A dispute stays on the sheet until the party who made it answers again.

## Other rules that a user would notice
- A correction clears both answers even if its value is the same as before.
- A cleared dispute is gone from the job's status and its JSON. So while a reading is owed, and
  there's no sheet, only the history shows it.
- Discharge is out of scope. A cargo of zero or less is shown, and can be disputed.
- A caller who's signed in gets the 400 for a bad value of `tonnes` ahead of a 404 or a 409.
- A doubt that the repeats bear out is still printed on the calculation.
- Every single draft has to be within the table, even if the mean draft is. So the table has to reach
  the bow's draft when the ship is in ballast.
- A job's surveyor and officer are different accounts, and a clerk may be either.
- The hydrostatic table's drafts are to the bottom of the keel, as the marks are. It covers a metre
  or more, and its drafts and displacements rise from row to row.
- A table of soundings starts at level 0, and no column of its volumes falls. A dry tank whose table
  has some volume at level 0 isn't empty, so it still needs a density.
- A survey has a list once both midships drafts are in, and a trim once the four at the ends are.
  From then on, a draft that puts either beyond a tank's columns is refused, even before the sixth.
- A column's trim is within 100 m, its angle within 3,000°, and a correction within 100,000 m³. No
  drafts can give a greater trim or list, and no tank holds more.
- Within half a metre of an end of the hydrostatic table, the second trim correction uses the MTCs
  of the table's last metre. The sheet prints which drafts those were.
- The water alongside has a density of 0.99 to 1.05 t/m³, and what's in a tank 0.4 to 1.5. Anything
  else is refused.
- Lengths and densities have up to four decimal places, angles two, and other figures three. A figure
  that's sent with more is refused.
- A ship has at most 200 tanks and 8 MiB of tables. src/ship.stet and src/units.stet have the range
  of each figure.
- A ship's, a tank's or a cargo's name has up to 80 characters, and a reason up to 500. Each is one
  line, with no spaces of any kind around it. A reading names its tank exactly as the tables do.
- Anyone may take any free account name that has no @ in it, so the office asks each party for theirs.
- A forgotten password can't be reset, and an account can't be deleted. A disabled account keeps its
  name, its readings and its answers.
