# Notes

## Open questions about the spec
- **When do readings "disagree", and how much tilt is "doubtful"?** The spec gives no figures. The
  ones in README.md are our choice, and a practising surveyor should look them over.
- **May a doubt be settled by repeats alone?** We assume so. A ship that really lists can still be
  surveyed once the repeats agree, and the doubt is printed on the calculation for both parties.
- **Is one draft outside the table refused even if the mean draft is inside it?** We read the spec
  literally, and refuse it. So the table has to reach the bow's draft when the ship is in ballast.
- **Should tank tables have trim and list columns?** The spec has only level against volume, so a
  level isn't corrected for tilt. Tilt only makes the service ask for the level again.
- **Is an agreed weight ever final?** The spec lets a correction clear confirmations and sets no
  end to that, so the surveyor can reopen an agreed job at any time.
- **Is discharge in scope?** The spec speaks only of loading. A cargo weight of zero or less is
  shown, and can be disputed, but can't be confirmed.

## Rules that must always hold
1. A reading outside the ship's tables is refused. No figure is guessed beyond a table's ends.
2. Every tank is accounted for in both surveys.
3. The printed figures add up exactly to the stated cargo weight.
4. No weight is stated while a reading or a repeat is still owed.
5. Correcting a reading clears both parties' confirmations. Nobody is shown as confirming figures
   that they haven't seen.
6. Only the job's surveyor enters readings, each party answers only for themselves, and nobody but
   those two and the office sees the job.
7. The record isn't rewritten: a ship's tables never change, and every reading, correction and
   answer stays in the job's history.
