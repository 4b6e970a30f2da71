// The stored data, and the rules that every change to it has to pass.
import server/private_rows { Private }
import server/saved_state { Tx }
import server/store
import ./history { Entry, Event }
import ./job { Job, Party }
import ./ship { Ship }

// The account role of an office clerk. Everyone else has 0.
pub const clerk_role = 1

pub type State {
  // A ship's tables can take megabytes, so they're shared and not copied.
  pub ships: store.Table<Text, Frozen<Ship>> = store.Table(),

  // Each job's owner is its own id, and access.stet decides who may read as that.
  pub jobs: store.Table<Text, Private<Job>, store.InMemory, JobIndexes> = store.Table(),

  // By job and position. An entry has the same owner as its job.
  pub history: store.Table<(Text, Int), Private<Entry>, store.InMemory, HistoryIndexes> =
    store.Table(),
}

pub State is store.Tables

pub data JobIndexes { party: store.Index<Text> }

pub JobIndexes is store.Indexes<Text, Private<Job>> {
  fn add_keys(edit self, _id: Text, stored: Private<Job>) {
    terms = copy stored.read_for_index(@party).terms
    @party.add(terms.surveyor.id)
    @party.add(terms.officer.id)
  }
}

pub data HistoryIndexes { author: store.Index<(Text, Text)> }  // by job and party

pub HistoryIndexes is store.Indexes<(Text, Int), Private<Entry>> {
  fn add_keys(edit self, key: (Text, Int), stored: Private<Entry>) {
    by = stored.read_for_index(@author).by
    @author.add((key.0, by.name))
  }
}

// Saves an edited job, along with what happened to it.
pub fn State.save_job(edit self, tx: Tx, id: Str, job: Job, by: Party, take event: Event) {
  entry = Entry { at: tx.now, by, revision: job.revision, event }
  @history.insert((id, @history.count_under(id)), Private(id, entry))
  @jobs.put(id, Private(id, job))
}

// This also limits a job's readings. Each party has their own, so that neither can use up the
// other's.
const max_entries_per_party = 10_000

pub fn State.ship_of(self, job: Job) -> Frozen<Ship> {
  @ships.get(job.terms.ship_id) else panic("a job's ship is never removed")
}

pub const database = saved_state.Database<State>.new()

pub State is saved_state.Stored {
  keeps_members = true

  fn rules(before: State, after: State, edit tx: Tx) {
    State { ships, jobs, history } = after  // A new table won't compile until it's listed here.

    tx.guard_rule("a ship's tables never change", ships.all_old_rows(before.ships, _ => false))

    by_clerk = ships.all_changes(before.ships, (_, _, _) => tx.role >= clerk_role)
    tx.guard_rule("only a clerk loads a ship", by_clerk)

    opened_by_clerk =
      jobs.all_changes(before.jobs, (_, was, _) => was is not none or tx.role >= clerk_role)
    tx.guard_rule("only a clerk opens a job", opened_by_clerk)

    tx.guard_rule(
      "a job is never removed",
      jobs.all_changes(before.jobs, (_, _, now) => now is not none),
    )

    var edits = List<(Job, Job)>()
    _ = jobs.all_changes(before.jobs, (id, was, now) => {
      reader = private_rows.read_as(id)
      if was?.read(reader) is some(old_job) and now?.read(reader) is some(new_job) {
        edits.push((old_job, new_job))
      }

      true
    })

    for (was, now) in edits { guard_job_edit(was, now, edit tx) }

    tx.guard_rule("history is never rewritten", history.all_old_rows(before.history, _ => false))

    is_recorded = jobs.all_changes(before.jobs, (id, was, _) => {
      was is none or history.count_under(id) > before.history.count_under(id)
    })

    tx.guard_rule("each edit of a job adds to its history", is_recorded)

    within_limit = history.all_changes(before.history, ((id, _), _, _) => {
      Party.all.all(
        party => history.count_by(it => it.author, (id, party.name)) <= max_entries_per_party
      )
    })

    tx.guard_rule(
      "a party adds at most 10,000 entries to a job",
      within_limit,
      message: "You have added too much to this job.",
    )
  }
}

fn guard_job_edit(was: Job, now: Job, edit tx: Tx) {
  tx.guard_rule("a job keeps its ship and its parties", now.terms == was.terms)

  same_readings = now.before == was.before and now.after == was.after
  tx.guard_rule(
    "only its surveyor changes a job's readings",
    same_readings or tx.user_id == was.terms.surveyor.id,
  )

  is_cleared =
    now.revision > was.revision and now.surveyor_answer is none and now.officer_answer is none
  tx.guard_rule("changing a reading clears both answers", same_readings or is_cleared)

  own_answers = Party.all.all(party => {
    is_cleared
      or now.answer_of(party) == was.answer_of(party)
      or was.terms.party_of(tx.user_id) == party
  })

  tx.guard_rule("each party answers only for themselves", own_answers)
}
