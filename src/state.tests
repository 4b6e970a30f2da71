// These tests break each rule in `State.rules` on purpose. The routes never do, so nothing else
// would notice if a rule were weakened or removed.
import ./history { Confirmed, Corrected, Disputed, Read }
import ./job { Stage }
import ./units { Tonnes }
import ./samples { before_loading, heron, point_named, say, surveyed_job, terms }

// The sample job's.
const cargo: Tonnes = 35_746.114

fn add_entry(edit state: State, take entry: Entry) {
  state.history.insert(("wheat", state.history.size()), Private("wheat", entry))
}

fn earlier_entry(by: Party) -> Entry {
  Entry { at: Moment.epoch(), by, revision: 0, event: :confirmed(Confirmed { cargo: 1 }) }
}

fn sample_state() -> State {
  var state = State {}
  state.ships.insert("heron", Frozen.of(heron()))
  state.jobs.insert("wheat", Private("wheat", surveyed_job()))
  add_entry(edit state, earlier_entry(:surveyor))
  state
}

// Returns the rule that `user_id` would break by making this edit to the sample state, or "".
fn broken_rule(user_id: Str, make_edit: fn(edit State)) -> Text {
  broken_rule_from(sample_state(), user_id, make_edit)
}

fn broken_rule_from(before: State, user_id: Str, make_edit: fn(edit State)) -> Text {
  role = if user_id == "clerk" { clerk_role } else { 0 }
  var after = copy before, tx = saved_state.fake_tx(user_id, Moment.epoch(), role: role)
  make_edit(edit after)
  saved_state.run_rules(before, after, edit tx)
  if tx.broken_rule is some(rule) { "{rule.text()}" } else { "" }
}

test "only a clerk loads a ship" {
  ship = Frozen.of(heron())
  expect broken_rule("clerk", state => state.ships.insert("other", ship)) == ""
  expect broken_rule("sam", state => state.ships.insert("other", ship)).contains("only a clerk")
}

test "a ship's tables never change" {
  wider = Frozen.of(Ship { ..heron(), breadth: 31 })
  expect broken_rule("clerk", state => state.ships.put("heron", wider)).contains("never change")
  expect broken_rule("clerk", state => state.ships.remove("heron")).contains("never change")
}

test "only a clerk opens a job" {
  job = Private("other", Job(terms()))
  expect broken_rule("clerk", state => state.jobs.insert("other", job)) == ""
  expect broken_rule("sam", state => state.jobs.insert("other", job)).contains("only a clerk")
}

test "a job is never removed, and keeps its ship and its parties" {
  moved = Private("wheat", Job(job.Terms { ..terms(), ship_id: "egret" }))
  expect broken_rule("clerk", state => state.jobs.put("wheat", moved)).contains("keeps its ship")
  expect broken_rule("clerk", state => state.jobs.remove("wheat")).contains("never removed")
}

fn job_in(state: State) -> Job {
  stored = state.jobs.get("wheat") else panic("the sample has it")
  stored.read(private_rows.read_as("wheat")) else panic("that's its owner")
}

// Edits the sample state's job, and adds an entry which says that `event` happened.
fn edit_job(edit state: State, by: Party, event: Event, make_edit: fn(edit Job)) {
  var job = job_in(state)
  make_edit(edit job)
  state.jobs.put("wheat", Private("wheat", job))
  add_entry(edit state, Entry { at: Moment.epoch(), by, revision: job.revision, event })
}

fn Job.sample_water(edit self) {
  @record(heron(), :after, :water_density, 1.02) catch _ { panic("it's a possible density") }
}

fn Job.correct_water(edit self) {
  _ = @correct(heron(), :before, :water_density, 2, 1.02) catch _ { panic("it has two samples") }
}

const water_sample = Read { stage: :after, point: :water_density, value: 1.02 }

const early_sample = Read { ..water_sample, stage: :before }

// The sample job, as it would be with a third sample of the water before loading.
fn with_early_sample() -> Job {
  surveyed_job(before_loading + [("water_density", 1.02)]) catch _ { panic("the samples agree") }
}

fn add_reading(edit state: State) {
  edit_job(edit state, :surveyor, :read(water_sample), job => job.sample_water())
}

test "only its surveyor changes a job's readings" {
  expect broken_rule("sam", add_reading) == ""
  expect broken_rule(each("olga", "clerk"), add_reading).contains("only its surveyor")
}

fn confirm_as(edit state: State, party: Party) {
  edit_job(
    edit state,
    party,
    :confirmed(Confirmed { cargo }),
    job => say(edit job, party, :confirmed),
  )
}

test "each party answers only for themselves" {
  expect broken_rule("olga", state => confirm_as(edit state, :officer)) == ""
  expect broken_rule(each("sam", "clerk"), state => confirm_as(edit state, :officer))
    .contains("only for themselves")
  expect broken_rule("olga", state => confirm_as(edit state, :surveyor))
    .contains("only for themselves")
}

test "changing a reading clears both answers" {
  broken = broken_rule("sam", state => {
    add_reading(edit state)
    confirm_as(edit state, :surveyor)
  })

  expect broken.contains("clears both answers")
}

test "answered figures last until the next revision" {
  var before = sample_state()
  confirm_as(edit before, :officer)
  expect broken_rule_from(before, "sam", state => confirm_as(edit state, :surveyor)) == ""
  expect broken_rule_from(before, "sam", add_reading) == ""

  var reworked = surveyed_job()
  _ = reworked.answer(
    Ship { ..heron(), table_density: 1.02 },
    :officer,
    21,
    :confirmed,
    Moment.epoch(),
  )
  broken =
    broken_rule_from(before, "olga", state => state.jobs.put("wheat", Private("wheat", reworked)))
  expect broken.contains("answered figures last")
}

test "history is never rewritten" {
  expect broken_rule("clerk", state => state.history.remove(("wheat", 0)))
    .contains("never rewritten")
}

test "each edit of a job adds to its history" {
  broken = broken_rule("sam", state => {
    add_reading(edit state)
    state.history.remove(("wheat", 1))
  })

  expect broken.contains("adds to its history")
}

test "so does a first answer, though it also gives the job its figures" {
  broken = broken_rule("olga", state => {
    confirm_as(edit state, :officer)
    state.history.remove(("wheat", 1))
  })

  expect broken.contains("adds to its history")
}

test "a job starts with no readings or answers" {
  expect broken_rule("clerk", state => state.jobs.insert("other", Private("other", surveyed_job())))
    .contains("starts with no readings")
}

// The rule that the surveyor would break by making this edit, and recording it as `event`.
fn recorded_as(event: Event, make_edit: fn(edit Job)) -> Text {
  broken_rule("sam", state => edit_job(edit state, :surveyor, event, make_edit))
}

const untrue = "says what changed"

test "a reading's entry has its survey, its point and its value" {
  wrong = each(
    early_sample,
    Read { ..water_sample, point: :tank_density("Ballast") },
    Read { ..water_sample, value: 1.021 },
  )

  expect recorded_as(:read(wrong), job => job.sample_water()).contains(untrue)
  expect recorded_as(:read(early_sample), job => job.correct_water()).contains(untrue)
}

test "a correction's entry says which reading it replaced, and with what" {
  right = Corrected {
    stage: :before,
    point: :water_density,
    number: 2,
    was: 1.019,
    value: 1.02,
    reason: none,
  }

  expect recorded_as(:corrected(right), job => job.correct_water()) == ""
  expect recorded_as(:corrected(right), job => job = with_early_sample()).contains(untrue)

  wrong = each(
    Corrected { ..right, stage: :after },
    Corrected { ..right, point: :tank_level("Fuel") },
    Corrected { ..right, number: 1, was: 1.018 },
    Corrected { ..right, number: 3 },
    Corrected { ..right, was: 1.018 },
    Corrected { ..right, value: 1.021 },
  )

  expect recorded_as(:corrected(wrong), job => job.correct_water()).contains(untrue)
}

test "an answer's entry has its verdict, its weight and its reason" {
  right = Disputed { cargo, reason: "Too light." }
  expect recorded_as(:disputed(right), job => say(edit job, :surveyor, :disputed("Too light.")))
    == ""

  wrong = each(
    Event.confirmed(Confirmed { cargo }),
    Event.disputed(Disputed { ..right, cargo: 1 }),
    Event.disputed(Disputed { ..right, reason: "Too heavy." }),
  )

  expect recorded_as(wrong, job => say(edit job, :surveyor, :disputed("Too light.")))
    .contains(untrue)
}

test "a second edit can't hide behind a true entry" {
  (stage, point) = each((Stage.after, "tank_level:Fuel"), (Stage.before, "water_density"))
  broken = recorded_as(:read(water_sample), job => {
    job.sample_water()
    _ = job.correct(heron(), stage, point_named(point), 1, 1) catch _ { panic("it's in range") }
  })

  expect broken.contains(untrue)
}

test "there's no entry for something that didn't happen" {
  event = each(Event.read(water_sample), Event.confirmed(Confirmed { cargo }))
  expect recorded_as(event, _ => {}).contains(untrue)
}

// The rule that the surveyor would break by taking a sample, and storing this as its entry.
fn stored_as(position: Int, owner: Str, entry: Entry) -> Text {
  broken_rule("sam", state => {
    add_reading(edit state)
    state.history.remove(("wheat", 1))
    state.history.insert(("wheat", position), Private(owner, entry))
  })
}

test "an entry has its author, its time and its revision, and comes next in its own job's history" {
  right = Entry { at: Moment.epoch(), by: :surveyor, revision: 22, event: :read(water_sample) }
  expect stored_as(1, "wheat", right) == ""
  expect stored_as(2, "wheat", right).contains(untrue)
  expect stored_as(1, "barley", right).contains(untrue)
  expect stored_as(1, "wheat", Entry { ..right, by: :officer }).contains(untrue)
  expect stored_as(1, "wheat", Entry { ..right, at: right.at + 1s }).contains(untrue)
  expect stored_as(1, "wheat", Entry { ..right, revision: 21 }).contains(untrue)
}

test "with the cargo aboard, a repeat before loading isn't saved, even with a true entry" {
  expect recorded_as(:read(early_sample), job => job = with_early_sample())
    .contains("only corrected")
}

test "a party adds at most 10,000 entries to a job, whatever the other has added" {
  var before = sample_state()
  for _ in 0..9_999 { add_entry(edit before, earlier_entry(:officer)) }
  expect broken_rule_from(before, "olga", state => confirm_as(edit state, :officer)) == ""

  add_entry(edit before, earlier_entry(:officer))
  expect broken_rule_from(before, "olga", state => confirm_as(edit state, :officer))
    .contains("too much")
  expect broken_rule_from(before, "sam", add_reading) == ""
}
