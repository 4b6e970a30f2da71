# Weighing cargo by waterline

Bulk cargo, such as grain or gravel, is weighed by seeing how much deeper the ship sits once it's
loaded. That's called a *draft survey*. A ship's *draft* is how deep it sits in the water, and a
surveyor reads it at six marks on the hull. The ship's tables turn the draft into its *displacement*,
which is its whole weight. The surveyor also measures the water's density and the level in each tank,
so that ballast and fuel aren't counted. All of this is done before and after loading, and the
difference between the two weights is the cargo.

This HTTP service guides that work. An office clerk loads a ship's tables and opens a job. The service
asks the surveyor for each reading, and for repeats where they're needed. It then gives the surveyor
and the ship's officer a worked calculation to confirm or dispute.

## Running it

Build the server, and start it with a name and a password for the first clerk:

    stet build
    CLERK_NAME=clerk CLERK_PASSWORD='a long password' tmp/main

It listens on `HOST` and `PORT` (127.0.0.1:8080), and keeps its data in the folder `DATA` (data/).
To add another clerk, start it with a password and a name that no account has. Surveyors and officers
make their own accounts, and see nothing until a clerk names them on a job. If you have data from an
earlier release, read [Upgrading](#upgrading) first.

## Weighing a cargo

This example weighs a barge's cargo of gravel, with Sam as the surveyor and Olga as the officer. Run
it once, in bash, while that server is running. It needs jq, and curl 7.82 or later.

```sh
url=http://127.0.0.1:8080
send() { curl -sS "$url$2" -H "Authorization: Bearer $1" ${3:+--json "$3"}; }
enter() { curl -sS "$url/$1" -d "name=$2&password=a+long+password" | jq -r .token; }
clerk=$(enter login clerk) sam=$(enter join sam) olga=$(enter join olga)

ship=$(send $clerk /ships '{
  "name": "Barge 7", "length": 80, "breadth": 12, "table_density": 1.025,
  "marks": {"forward": 1.5, "midships": 0, "aft": -2},
  "hydrostatics": [
    {"draft": 0.5, "displacement": 450, "tpc": 9.5, "lcf": -0.4, "mtc": 58},
    {"draft": 4.5, "displacement": 4330, "tpc": 9.9, "lcf": 0.6, "mtc": 65}],
  "tanks": [{"name": "Forepeak", "rows": [{"level": 0, "volume": 0}, {"level": 4, "volume": 180}]}]
}' | jq -r .id)
job=/jobs/$(send $clerk /jobs '{"ship_id": "'$ship'", "cargo": "Gravel",
  "surveyor": "sam", "officer": "olga"}' | jq -r .id)

# Each reply says what to read next.
record() {
  send $sam $job/readings '{"stage": "'$1'", "point": "'$2'", "value": '$3'}' |
    jq -r '.requests[0].prompt // .status // .message'
}
survey() {
  for mark in forward midships aft; do
    for side in port starboard; do record $1 draft:${mark}_$side $2; done
  done
  record $1 water_density 1.018
  record $1 water_density 1.019
  record $1 tank_level:Forepeak $3
}
survey before 1.2 2.5
record before tank_density:Forepeak 1.02
survey after 3.9 0

revision=$(send $olga $job/calculation | jq .revision)
for party in $sam $olga; do send $party $job/confirm '{"revision": '$revision'}' | jq -r .status; done
send $olga $job/sheet
```

It prints each request to the surveyor, then the status `agreed`, and then the calculation as a sheet
of text. The cargo weighs **2717.142 t**, as the sheet shows just above the two confirmations:

    CARGO (t)
    + Net weight after loading   3724.232
    - Net weight before loading  1007.090
    = Cargo                      2717.142

## What's proved and what's only tested

The compiler proves these, for any ship and any readings:
- A reading outside the ship's tables is refused.
- There's no cargo to confirm while a reading or a repeat is owed. Every tank is accounted for in both
  surveys, and the calculation's weights add up exactly to the cargo.
- A reading or a correction clears both parties' answers. Nothing else changes the figures that a
  party has answered.
- Only the surveyor changes a job's readings, each party answers only for themselves, and the job's
  history is never rewritten.

The rest is mostly only tested. That includes what the routes read and send back, that the printed
sheets add up, that the formulas match worked examples, accounts and passwords, retries, crashes and
upgrades. The proofs trust sign-in and the store, and **a wrong table or a wrong reading can still give
a wrong cargo**. [How the rules are checked](#how-the-rules-are-checked) has the details.

## Routes

| Route | Who | Body or reply |
|-|-|-|
| `POST /join`, `/login` | anyone | `name` and `password`. The reply has a `token`, which `POST /logout` ends |
| `POST /password` | signed in | `old_password` and `new_password`. The reply has a `token`, and the account's earlier ones end |
| `POST /accounts/disable`, `/accounts/enable` | clerk | The `name` of any account but their own. Disabling ends its tokens for good, and until it's enabled it can't log in or be named on a new job |
| `POST /ships` | clerk | A ship, as above |
| `GET /ships`, `/ships/:id` | clerk | The list, or one ship's tables |
| `POST /jobs` | clerk | `ship_id`, `cargo`, and the account names `surveyor` and `officer` |
| `GET /jobs` | signed in | The caller's jobs, newest first. A clerk sees them all |
| `GET /jobs/:id` | parties, clerk | `status`, `revision`, `requests`, `readings` and both answers |
| `POST /jobs/:id/readings` | surveyor | `stage` (`before` or `after`), `point` and `value`, for a first reading or a repeat |
| `POST /jobs/:id/corrections` | surveyor | The same, with the `number` of that point's reading to replace (from 1), and an optional `reason` |
| `GET /jobs/:id/calculation`, `/sheet` | parties, clerk | The worked calculation, as JSON or as text. `/sheet?tonnes=whole` is the sheet in whole tonnes |
| `POST /jobs/:id/confirm` | parties | The `revision` of the calculation that they saw |
| `POST /jobs/:id/dispute` | parties | `revision` and `reason` |
| `GET /jobs/:id/history`, `/ship` | parties, clerk | Every reading, correction and answer, or the ship's tables |

A job's status is `surveying_before`, `surveying_after`, `awaiting_answers`, `disputed` or `agreed`.
Lists take `limit`, and `from` with the `next` of the page before. A refusal has an `error` code and
a `message`. Send an `idempotency-key` header with a reading, or a retry would count as a repeat.
A key lasts a day. A write to a job replies with the job as it is now, and so does its retry.

Lengths are in metres, weights in tonnes, volumes in m³ and densities in t/m³. `length` is between
perpendiculars. Each of `marks` is measured from its own perpendicular or from midships, and `lcf`
from midships. All four are **positive aft**. `tpc` is tonnes per centimetre of draft, and `mtc` is
the moment in tonne-metres that changes the trim by a centimetre. A tank may have a fixed `density`.

The hydrostatic table must give **full displacement, and not deadweight**. If either survey's net
weight is zero or less, confirming gets 409 `impossible_weight`, and the sheet says why. The
calculation can still be read and disputed, and answers that were already given stand.

Between two neighboring hydrostatic rows that are C centimetres apart, the displacement must rise by
at least 0.95 × C × the smaller `tpc` − 10 t, and at most 1.05 × C × the larger + 10 t. Otherwise the
ship gets 400, and the later row is at fault. The message names the first row, counting from 1, that
breaks this rule or is out of order. **Smaller slips aren't caught, and nor is a tank's table in the
wrong unit.**

## Tanks and their sounding books

A tank's `rows` give its `volume` at each `level`, and it may have any of these three:

| The tank has | Then |
|-|-|
| `trims`: 2 to 20 rising trims in metres, positive by the stern | Each row has `volumes`, one for each trim, in place of `volume` |
| `lists`: 2 to 20 rising angles in degrees, positive to starboard | Each row has `corrections`, one for each angle, in m³ of either sign. One angle is 0, and so are its corrections |
| `"ullage": true` | A `level` is the distance down to the liquid. The levels may start above 0, and the volumes never rise. The point is still `tank_level:TANK` |

```json
{"name": "Forepeak", "trims": [-1, 0, 2], "lists": [-2, 0, 2], "rows": [
  {"level": 0, "volumes": [0, 0, 6], "corrections": [1, 0, -1]},
  {"level": 2, "volumes": [84, 90, 102], "corrections": [3, 0, -4]},
  {"level": 4, "volumes": [174, 180, 180], "corrections": [2, 0, 0]}]}
```

A table that breaks a rule gets 400, whose message names the tank and any first row at fault,
counting from 1. A level beyond the rows is refused, so **a pressed-up tank needs a last row at the
top of its pipe**, with its full volume. By ullage, that's the first row.

Each tank needs its own name. Names are compared without their case, with i, ı, I and İ as one letter,
and without invisible characters (Unicode's default ignorable ones). Any run of spaces of any kind
counts as one, or as none at either end. Other accents count, however they were typed. The 400 names
the first tank that repeats an earlier one. **Look-alike letters from other alphabets aren't caught.**

The level is looked up in the two columns around the survey's trim, and the volume is on the straight
line between those two figures. Each of the three is rounded to the litre. The correction is looked
up in the same way, at a list of (starboard − port midships draft) ÷ breadth × 57.2958, to the nearest
0.01°. It's cut short where the volume would go below zero, or above the largest in the tank's table.
A draft that would put the trim or the list beyond any tank's columns gets 422 `outside_tables`.
That goes for corrections too, which are made one at a time. So **two drafts that are both far out
may have to be corrected by turns**, in steps that the columns allow.

In the calculation, `volume` is the corrected one. A tank with `lists` also has `upright_volume` and
`list_correction`, and each survey then has `list`. The sheet prints those, and says which tanks were
corrected for trim.

## What the surveyor is asked for

The six drafts, two samples of the water's density, and every tank's level. A tank that isn't empty
once corrected needs its density too, unless the tables give it. For a tank with columns, that waits
for all six drafts, and a later change to one may call for it. Every sample of the water is taken at
half the midships draft, so layered water isn't averaged. Then come the repeats:

| If | Read again |
|-|-|
| A point's last two readings differ by more than 0.02 m or 0.002 t/m³ | That point |
| The ship lists by more than 0.5° | Both midships drafts, and the level of each tank without `lists` |
| The trim is more than 1% of the length | The four drafts at the ends, and the level of each tank without `trims` |
| Midships is out of line with the ends by more than 0.1% of the length | All six drafts |
| One end leans against midships, or further than it, by more than 0.05 m | That end's drafts and midships |
| The midships drafts differ by more than 0.05 m, neither end leans that way by more than 0.02 m, and the list is within 0.5° (`midships_lean`) | Both midships drafts |

The survey after loading can't begin until the one before is complete. Its first reading tells the
service that the cargo is aboard. **A reading that's sent as `after` by mistake can't be withdrawn.**
Its value can be corrected, but the cargo still counts as aboard.

With the cargo aboard, the survey before loading owes no repeats, though a tank's missing density is
still owed. A point whose last two readings disagree then counts as its last reading. Each survey in
the calculation has `unrepeated`, with the `point` and `reason` of each repeat that would have been
requested, and the sheet lists those too.

From then on, a point before loading that already has a reading **takes only corrections**. Another
reading of it gets 409 `cargo_aboard`, whatever its value.

Two readings in a row that agree settle a point, and the calculation uses their mean. It corrects the
drafts to the perpendiculars, and looks up their quarter mean. It then makes the two trim
corrections, the list correction and the density correction, and takes off the tanks. The cargo is
the difference between the two surveys. Each figure comes from the rounded figures above it.

A revision's first answer saves its calculation. It then keeps those figures and its status, whatever
a later release does to a formula or a tolerance, until there's a new reading or a correction.

A party may change their answer, and the surveyor may reopen a job that's agreed. A reading or a
correction clears both answers, but **a dispute stays on both sheets** until that party answers
again. Their line under ANSWERS reads
`has not answered, and disputed CARGO t at revision N: REASON`, with that dispute's figures.

## The sheet in whole tonnes

`GET /jobs/:id/sheet?tonnes=whole` is for the shipping papers, and any other value of `tonnes` gets
400. Each weight under WEIGHTS and CARGO is the ordinary sheet's, rounded to the nearest tonne, with
a half going away from zero. The other sections keep their figures in full, ANSWERS included.

Rounded weights don't always add up. Just where a total would be out, a line above it has the
difference. This is the barge with 2.4 m in its Forepeak, and a cargo of 2712.552 t:

    CARGO (t)
    + Net weight after loading   3724
    - Net weight before loading  1012
    + Rounding to whole tonnes      1
    = Cargo                      2713

## Upgrading

Back up the data first, since an earlier release may not be able to open what this one saves. That's
so for any release without saved figures, sounding books or the doubt `midships_lean`.

If the data is from a release that didn't save answered figures, the first start saves them for each
job that's already answered. If a job's readings no longer come to the cargo that was answered, the
server says so and doesn't start.

## How the rules are checked

To check them all, run `stet prove --thorough` and then `stet test --thorough --scripts`.

The proofs trust sign-in and the store, and take the ship's tables as the clerk loaded them, so a
wrong table still gives a wrong cargo. They also stop at the routes. What a route reads from a
request, which ship and job it passes on, and what it sends back or prints are only tested.

**Proved of the calculation,** as it's worked out for a revision that has no answer yet
- A reading or a correction is refused if it's outside the ship's tables, or would put the mean
  draft, the trim or the list outside them. Any other is taken, except for a density that's out of
  range or that the tables give, and a correction to a reading that isn't there. No other point's
  readings change. What the trim and the list are before the sixth draft, and which tank a refusal
  names, are only tested.
- A lookup gives nothing beyond a table's rows or columns. Each figure that it finds is on the
  straight line between the two rows around it, and then between the two columns.
- The surveyor is asked for exactly the points under "What the surveyor is asked for", with those
  tolerances and limits. Once the survey after loading has begun, no repeat is requested for the one
  before, and `unrepeated` has exactly the points that were waived. There's a calculation exactly
  when neither survey owes a reading. A request's wording, which reason a repeat is given and the
  order of both lists are only tested.
- If one pair of marks differs by more than 0.05 m and the other two pairs don't differ at all, a
  single reading at either mark of that pair calls for a repeat, which is requested or shown as waived.
- Each survey's drafts and water density come from its own readings. Its trim, list, mean draft,
  doubts, four corrections and displacement follow from those and the ship's table, by the formulas
  in src/waterline.stet and src/displacement.stet. No proof can say that those are the right formulas.
- Each tank has a line in both surveys, with that survey's level and its own table's volume at that
  level and that survey's trim and list. The volume is never below zero or above the table's largest,
  and a correction for list is only cut short at those. The upright volume and that correction add up
  to the volume. The tank's density is the table's, or else the one measured in that survey, and only
  an empty tank goes without. Its weight is the volume times the density.
- The calculation's weights add up exactly to its cargo. Every figure that's rounded is rounded to
  the nearest, and the proofs leave open which way a tie goes.
- For surveys that are within the ship's tables, working out the requests and the calculation can't
  panic or overflow.

**Proved of whole tonnes:** a weight is rounded to the nearest tonne, and a half away from zero. The
figure for `+ Rounding to whole tonnes` is at most 1 t for the cargo, 3 t for a displacement, and 1 t
plus half a tonne a tank for a net weight. That this figure makes its total add up is only tested.

**Proved of a job,** though a party who has made 10,000 entries in it is refused any more
- Readings and corrections are taken as above, even once the job is confirmed or disputed. But the
  survey after loading takes its first reading only once the one before is complete. From then on,
  another reading of a point that was read before loading is always refused.
- Any change to its readings clears both answers and makes a new revision.
- A party can only answer the current revision, once it has a calculation. The answer records that
  calculation's cargo, and leaves the other party's answer alone. It's always taken, unless it
  confirms a cargo or a net weight of zero or less, which is always refused. Nothing checks that the
  party has looked at the calculation.
- A confirmation is only taken for a cargo that weighs less than the displacement after loading.
- Until it's answered, its requests are for the first survey that still owes a reading, and say which
  survey that is. Its calculation never mixes up the two surveys.
- The first answer keeps the calculation as it stood. Until the next revision, the job shows that
  calculation and owes no readings, and both answers are to its cargo.
- It's `agreed` exactly when nothing is owed and both parties confirmed its current revision, and
  `disputed` exactly when nothing is owed and either disputes it.
- Its surveyor, its officer and any clerk may see it. Anyone else who asks for it is refused just as
  if it didn't exist.

**Proved of accounts:** only a clerk is allowed to disable or enable an account, and never their own.

**Proved for every route that saves**
- Every stored reading, mean draft, trim and list is within the tables of the job's own ship. This
  doesn't cover data that was put in the store some other way.
- Only a clerk loads a ship or opens a job.
- A ship's tables and a job's history are never rewritten. A job starts blank, is never removed, and
  keeps its ship and its parties.
- Only the surveyor changes readings, which clears both answers, and each party answers only for
  themselves.
- Once the survey after loading has a reading, a point that was read before loading changes only by
  a correction.
- Figures that a party has answered don't change until the job's next revision.
- Each reading, correction and answer adds one entry to the job's history. The entry says exactly
  what changed, who changed it and when, and there's none for something that didn't happen. That it
  keeps the reason given for a correction is only tested. Opening a job adds no entry, and nor does
  saving an old job's figures in an upgrade.

All but the first of those are also checked as each change is saved.

**Only checked as the server runs:** a party adds at most 10,000 entries to a job. A ship's tables
are checked as they're loaded, and names and reasons as they're sent.

**Only tested**
- The printed sheet adds up to its cargo, and has the same figures as the JSON, for generated ships
  and surveys.
- For those too, the sheet in whole tonnes is the ordinary one with each weight rounded. It adds up
  to the rounded cargo, and has a line for rounding only where it needs one.
- Printing a sheet changes nothing. The compiler also checks that its route saves nothing.
- The formulas match four examples that were worked out separately, with trim both ways, and in
  water that's lighter and heavier than the table's.
- A hydrostatic table is taken right up to the limits that its TPC sets, and refused a kilogram
  beyond them, by its first faulty row.
- Two tanks' names are refused if they're the same once compared as above, and are otherwise taken.
- A refused table's message names its tank and its first faulty row, and a ship is shown as it was
  loaded. The prompts and the sheet say "ullage", and the sheet names the tanks corrected for trim.
- The routes save what was sent, and show each answer under the right party. Generated sequences of
  soundings, corrections, answers and power cuts are compared with a plain model.
- A dispute stays on the sheet until its party answers again. Those sequences check that too.
- Jobs that were answered before figures were kept get the ones that were answered. test/upgrade.py
  starts on data from the last release that kept none, and src/old_jobs.tests compares 500
  calculations with that release's, to catch an edit to a formula or a tolerance.
- Stored ships that would be refused today can still be surveyed, and an answered revision doesn't
  gain the doubt `midships_lean` (test/upgrade_lenient.py).
- A retry with the same key changes nothing, and shows the job as it is now.
- A new password ends the old one and the account's tokens. A disabled account can see and change
  nothing, even after a restart, and two clerks can't disable each other at once.
- The sheet lists waived repeats, and says why an impossible weight can't be confirmed.
- No reply to an outsider, including their list of jobs, depends on someone else's job.
- Races between the parties, crashes and disk faults, and the largest ships (test/largest.py, and
  slow/full_quota.sh for the longest job).
