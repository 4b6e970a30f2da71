// These tests break each rule in `State.rules` on purpose. The routes never do, so nothing else
// would notice if a rule were weakened or removed.
import ./history { Confirmed }
import ./samples { heron, surveyed_job, terms }

fn add_entry(edit state: State, by: Party) {
  entry = Entry { at: Moment.epoch(), by, revision: 0, event: :confirmed(Confirmed { cargo: 1 }) }
  state.history.insert(("wheat", state.history.size()), Private("wheat", entry))
}

fn sample_state() -> State {
  var state = State {}
  state.ships.insert("heron", Frozen.of(heron()))
  state.jobs.insert("wheat", Private("wheat", surveyed_job()))
  add_entry(edit state, :surveyor)
  state
}

// Returns the rule that `user_id` would break by making this edit to the sample state, or "".
fn broken_rule(user_id: Str, make_edit: fn(edit State)) -> Text {
  before = sample_state()
  role = if user_id == "clerk" { clerk_role } else { 0 }
  var after = copy before, tx = saved_state.fake_tx(user_id, Moment.epoch(), role: role)
  make_edit(edit after)
  saved_state.run_rules(before, after, edit tx)
  if tx.broken_rule is some(rule) { "{rule.text()}" } else { "" }
}

test "only a clerk loads a ship" {
  ship = Frozen.of(heron())
  expect broken_rule("clerk", state => state.ships.insert("other", ship)) == ""
  expect broken_rule("sam", state => state.ships.insert("other", ship)).contains("only a clerk")
}

test "a ship's tables never change" {
  wider = Frozen.of(Ship { ..heron(), breadth: 31 })
  expect broken_rule("clerk", state => state.ships.put("heron", wider)).contains("never change")
  expect broken_rule("clerk", state => state.ships.remove("heron")).contains("never change")
}

test "only a clerk opens a job" {
  job = Private("other", Job(terms()))
  expect broken_rule("clerk", state => state.jobs.insert("other", job)) == ""
  expect broken_rule("sam", state => state.jobs.insert("other", job)).contains("only a clerk")
}

test "a job is never removed, and keeps its ship and its parties" {
  moved = Private("wheat", Job(job.Terms { ..terms(), ship_id: "egret" }))
  expect broken_rule("clerk", state => state.jobs.put("wheat", moved)).contains("keeps its ship")
  expect broken_rule("clerk", state => state.jobs.remove("wheat")).contains("never removed")
}

// Edits the sample state's job.
fn edit_job(edit state: State, make_edit: fn(edit Job)) {
  stored = state.jobs.get("wheat") else panic("the sample has it")
  var job = copy (stored.read(private_rows.read_as("wheat")) else panic("that's its owner"))
  make_edit(edit job)
  state.jobs.put("wheat", Private("wheat", job))
  add_entry(edit state, :surveyor)
}

fn add_reading(edit state: State) {
  edit_job(edit state, job => job.record(heron(), :before, :water_density, 1.02) catch _ {
    panic("it's a possible density")
  })
}

test "only its surveyor changes a job's readings" {
  expect broken_rule("sam", add_reading) == ""
  expect broken_rule(each("olga", "clerk"), add_reading).contains("only its surveyor")
}

fn confirm_as(edit state: State, party: Party) {
  edit_job(edit state, job => {
    _ = job.answer(heron(), party, job.revision, :confirmed, Moment.epoch()) catch _ {
      panic("the sample is complete")
    }
  })
}

test "each party answers only for themselves" {
  expect broken_rule("olga", state => confirm_as(edit state, :officer)) == ""
  expect broken_rule(each("sam", "clerk"), state => confirm_as(edit state, :officer))
    .contains("only for themselves")
  expect broken_rule("olga", state => confirm_as(edit state, :surveyor))
    .contains("only for themselves")
}

test "changing a reading clears both answers" {
  broken = broken_rule("sam", state => {
    add_reading(edit state)
    confirm_as(edit state, :surveyor)
  })

  expect broken.contains("clears both answers")
}

test "history is never rewritten" {
  expect broken_rule("clerk", state => state.history.remove(("wheat", 0)))
    .contains("never rewritten")
}

test "each edit of a job adds to its history" {
  broken = broken_rule("sam", state => {
    add_reading(edit state)
    state.history.remove(("wheat", 1))
  })

  expect broken.contains("adds to its history")
}

test "a party adds at most 10,000 entries to a job, whatever the other has added" {
  expect broken_rule("olga", state => for _ in 0..10_000 { add_entry(edit state, :officer) }) == ""
  expect broken_rule("olga", state => for _ in 0..10_001 { add_entry(edit state, :officer) })
    .contains("too much")
}
