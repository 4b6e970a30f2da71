# Notes

## Open questions about the spec
- **Should an impossible weight be confirmable?** Today it is. If a tank's table is in the wrong
  unit, the tanks can outweigh the ship, and the cargo then exceeds the loaded ship's displacement.
  We could refuse to confirm a net weight below zero, but a barge whose table gives deadweight can
  rightly have one.
- **How does the office know whose account it names?** Anyone may take any free name, even one that
  looks like another's, and a clerk could make the officer's account too. So the office has to ask
  each party for their account's name. The alternative is accounts by invitation.
- **How is access taken away?** It can't be. No password can be changed, and no account disabled, so
  a clerk who leaves still sees every job. Who should be allowed to do those?
- **Should an agreed calculation be frozen?** It's worked out afresh from the readings. After a
  release that changes a formula, a job is still `agreed`, with the old weight in its answers and a
  new one in its calculation. Settle this before any formula or tolerance changes.
- **What if a correction calls for repeats before loading, once the cargo is on board?** They're
  still asked for, though they can't be taken, and there's no weight until something is entered. The
  history shows when that was. The alternative is to print the doubt and ask for nothing.
- **Should water that's layered be averaged?** The second sample is from another depth, yet the last
  two have to agree. So samples of 1.000, 1.020 and 1.020 give 1.020.
- **Must a reading have an idempotency key?** It needn't, and a retry without one passes for a repeat
  that agrees. Requiring a key would stop that, but refuse the simplest clients.
- **When do readings "disagree", and how much tilt is "doubtful"?** The spec gives no figures. The
  ones in README.md are our choice, and a practising surveyor should look them over.
- **May a doubt be settled by repeats alone?** We assume so. A ship that really lists can still be
  surveyed once the repeats agree, and the doubt is printed on the calculation for both parties.
- **Is one draft outside the table refused even if the mean draft is inside it?** We read the spec
  literally, and refuse it. So the table has to reach the bow's draft when the ship is in ballast.
- **Should tank tables have trim and list columns?** The spec has only level against volume, so a
  level isn't corrected for tilt. Tilt only makes the service ask for the level again.
- **Is an agreed weight ever final?** The spec lets a correction clear confirmations and sets no
  end to that, so the surveyor can reopen an agreed job at any time.
- **Is discharge in scope?** The spec speaks only of loading. A cargo weight of zero or less is
  shown, and can be disputed, but can't be confirmed.

## Rules that must always hold
1. A reading outside the ship's tables is refused. No figure is guessed beyond a table's ends.
2. Every tank is accounted for in both surveys.
3. The printed figures add up exactly to the stated cargo weight.
4. No weight is stated while a reading or a repeat is still owed.
5. Correcting a reading clears both parties' confirmations. Nobody is shown as confirming figures
   that they haven't seen.
6. Only the job's surveyor enters readings, each party answers only for themselves, and nobody but
   those two and the office sees the job.
7. The record isn't rewritten: a ship's tables never change, and every reading, correction and
   answer stays in the job's history, in an entry that says what changed, who changed it and when.

## Other rules that a user would notice
- The survey after loading can't begin until the one before is complete. Either can be corrected or
  repeated afterward, and a correction may call for new repeats.
- A repeat clears both answers just as a correction does, and so does a correction to the same value.
  A dispute is cleared too. All of them stay in the history.
- A party may change their answer at any time.
- A job's surveyor and officer are different accounts, and a clerk may be either. Its ship and its
  parties can't be changed. To mend a table or replace a party, open a new job.
- The hydrostatic table's drafts are to the bottom of the keel, as the marks are. It covers a metre
  or more, and its drafts and displacements rise from row to row.
- A tank's table starts at level 0, and its volumes never fall, so a table of ullages has to be
  turned into levels first. A tank is empty only if its table gives no volume at its level, so a dry
  tank whose table has some volume at level 0 still needs a density.
- Within half a metre of an end of the hydrostatic table, the second trim correction uses the MTCs
  of the table's last metre. The sheet prints which drafts those were.
- The water alongside has a density of 0.99 to 1.05 t/m³, and what's in a tank 0.4 to 1.5. Anything
  else is refused, as is a density for a tank whose table gives one.
- Lengths and densities have up to four decimal places, and other figures three. A figure that's
  sent with more is refused. One that's worked out is rounded to the nearest.
- A ship has at most 200 tanks and 8 MiB of tables. src/ship.stet and src/units.stet have the range
  of each figure. Each party may add 10,000 entries to a job's history, and after that can't even
  confirm or dispute.
- A ship's, a tank's or a cargo's name has up to 80 characters, and a reason up to 500. Each is one
  line, with no spaces of any kind around it. Two tanks' names have to differ by more than their
  case or how an accent was typed. A reading names its tank exactly as the tables do.
- An account's name can't have an @ in it. An account can't be deleted, and there's no route yet to
  change or reset its password.
