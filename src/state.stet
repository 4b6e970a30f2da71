// The stored data, and the rules that every change to it has to pass.
import server/private_rows { Private }
import server/saved_state { Tx }
import server/store
import ./history { Entry, Event, Read }
import ./job { Job, Party, Terms }
import ./ship { Ship }

// The account role of an office clerk. Everyone else has 0.
pub const clerk_role = 1

pub type State {
  // A ship's tables can take megabytes, so they're shared and not copied.
  pub ships: store.Table<Text, Frozen<Ship>> = store.Table(),

  // Each job's owner is its own id, and access.stet decides who may read as that.
  pub jobs: store.Table<Text, Private<Job>, store.InMemory, JobIndexes> = store.Table(),

  // By job and position. An entry has the same owner as its job.
  pub history: store.Table<(Text, Int), Private<Entry>, store.InMemory, HistoryIndexes> =
    store.Table(),
}

pub State is store.Tables

pub data JobIndexes { party: store.Index<Text> }

pub JobIndexes is store.Indexes<Text, Private<Job>> {
  fn add_keys(edit self, _id: Text, stored: Private<Job>) {
    terms = copy stored.read_for_index(@party).terms
    @party.add(terms.surveyor.id)
    @party.add(terms.officer.id)
  }
}

pub data HistoryIndexes { author: store.Index<(Text, Text)> }  // by job and party

pub HistoryIndexes is store.Indexes<(Text, Int), Private<Entry>> {
  fn add_keys(edit self, key: (Text, Int), stored: Private<Entry>) {
    by = stored.read_for_index(@author).by
    @author.add((key.0, by.name))
  }
}

// Saves an edited job, along with what happened to it.
pub fn State.save_job(edit self, tx: Tx, id: Str, job: Job, by: Party, take event: Event) {
  claim @holds(id, job) and @jobs.differs_only_at(old @jobs, id)
  spec key = (id, (old @history).count_under(id))
  claim @history.differs_only_at(old @history, key)
  claim @history.row(key)?.read(private_rows.read_as(id)) is some(added)
    and identical(added, Entry { at: tx.now, by, revision: job.revision, event: old event })

  entry = Entry { at: tx.now, by, revision: job.revision, event }
  @history.insert((id, @history.count_under(id)), Private(id, entry))
  @jobs.put(id, Private(id, job))
}

// This also limits a job's readings. Each party has their own, so that neither can use up the
// other's.
const max_entries_per_party = 10_000

pub spec fn State.holds(self, id: Str, job: Job) -> Bool {
  @jobs.row(id) is some(stored)
    and stored.read(private_rows.read_as(id)) is some(found)
    and identical(found, job)
}

pub fn State.ship_of(self, job: Job) -> Frozen<Ship> {
  claim identical(@ships.row(job.terms.ship_id), some(result))

  @ships.get(job.terms.ship_id) else panic("a job's ship is never removed")
}

// Rule 1, for all that's stored: each job has its own id as its owner, its ship is there, and its
// readings, mean drafts and tilts are within that ship's tables.
spec fn State.is_valid(self) -> Bool {
  every id: Text {
    if @jobs.row(id) is some(stored) {
      stored.read(private_rows.read_as(id)) is some(job)
        and @ships.row(job.terms.ship_id) is some(ship)
        and job.fits(ship)
    }
  }
}

pub proof fn new_state_is_valid() { claim State {}.is_valid() }

pub const database = saved_state.Database<State>.new()

pub State is saved_state.Stored {
  keeps_members = true

  // A change is tested as it's saved, and is refused for the first rule that it breaks. The numbers
  // are those of NOTES.md.
  //
  // A rule with `keeps_rule` and `proved require` is also proved for every route, and one with
  // `guard_rule` is only guarded. Keep that pair of lines for each rule: in a shared helper, a
  // proof that failed wouldn't say which rule was broken.
  fn rules(before: State, after: State, edit tx: Tx) {
    State { ships: _, jobs: _, history: _ } = after  // A new table won't compile until it's here.
    change = Change { before, after, user_id: tx.user_id, role: tx.role, now: tx.now }

    // Rule 7, for ships.
    ships_fixed = tx.keeps_rule("a ship's tables never change", change.keeps_ships())
    proved require ships_fixed

    // The office's work, as README.md's table of routes gives it.
    clerk_loads = tx.keeps_rule("only a clerk loads a ship", change.loads_ships_as_clerk())
    proved require clerk_loads

    clerk_opens = tx.keeps_rule("only a clerk opens a job", change.opens_jobs_as_clerk())
    proved require clerk_opens

    // Rule 7, for jobs.
    jobs_kept = tx.keeps_rule("a job is never removed", change.keeps_jobs())
    proved require jobs_kept

    terms_fixed = tx.keeps_rule("a job keeps its ship and its parties", change.keeps_terms())
    proved require terms_fixed

    // Rule 6, for readings.
    by_surveyor =
      tx.keeps_rule("only its surveyor changes a job's readings", change.reads_as_surveyor())
    proved require by_surveyor

    // Rule 5.
    answers_cleared =
      tx.keeps_rule("changing a reading clears both answers", change.clears_answers())
    proved require answers_cleared

    // Rule 6, for answers.
    own_answers = tx.keeps_rule("each party answers only for themselves", change.answers_for_self())
    proved require own_answers

    // Rule 8.
    figures_fixed =
      tx.keeps_rule("answered figures last until the next revision", change.keeps_figures())
    proved require figures_fixed

    // Rule 7, for the history. A job that didn't start blank would have readings with no entries.
    history_fixed = tx.keeps_rule("history is never rewritten", change.keeps_history())
    proved require history_fixed

    edits_recorded = tx.keeps_rule("each edit of a job adds to its history", change.records_edits())
    proved require edits_recorded

    starts_blank =
      tx.keeps_rule("a job starts with no readings or answers", change.opens_blank_jobs())
    proved require starts_blank

    entries_match = tx.keeps_rule(
      "an entry says what changed, who changed it and when",
      change.is_described_by_entries(),
    )
    proved require entries_match

    // Rule 10.
    only_corrected = tx.keeps_rule(
      "with the cargo aboard, what was read before is only corrected",
      change.rereads_nothing_unloaded(),
    )
    proved require only_corrected

    // This limit is only guarded, since an honest request can reach it and no route tests it first.
    // README.md gives it.
    tx.guard_rule(
      "a party adds at most 10,000 entries to a job",
      change.is_within_entry_limit(),
      message: "You have added too much to this job.",
    )

    // Rule 1 is only proved, since testing it would read every stored job.
    if not tx.skips_proof {
      proved require if before.is_valid() { after.is_valid() }
    }
  }
}

// What a change did, who made it and when. Its methods are the rules' conditions, in order.
type Change { before: read State, after: read State, user_id: Text, role: Int, now: Moment }

fn Change.keeps_ships(self) -> Bool { @after.ships.all_old_rows(@before.ships, _ => false) }

fn Change.loads_ships_as_clerk(self) -> Bool {
  @after.ships.all_changes(@before.ships, (_, _, _) => @role >= clerk_role)
}

fn Change.opens_jobs_as_clerk(self) -> Bool {
  @after.jobs.all_changes(@before.jobs, (_, was, _) => was is not none or @role >= clerk_role)
}

fn Change.keeps_jobs(self) -> Bool {
  @after.jobs.all_changes(@before.jobs, (_, _, now) => now is not none)
}

fn Change.keeps_terms(self) -> Bool { @all_job_edits((was, now) => now.terms == was.terms) }

fn Change.reads_as_surveyor(self) -> Bool {
  @all_job_edits((was, now) => has_same_readings(was, now) or @user_id == was.terms.surveyor.id)
}

fn Change.clears_answers(self) -> Bool {
  @all_job_edits((was, now) => has_same_readings(was, now) or is_cleared(was, now))
}

fn Change.answers_for_self(self) -> Bool {
  @all_job_edits((was, now) => {
    is_cleared(was, now)
      or ((now.surveyor_answer == was.surveyor_answer or @user_id == was.terms.surveyor.id)
        and (now.officer_answer == was.officer_answer or @user_id == was.terms.officer.id))
  })
}

fn Change.keeps_figures(self) -> Bool {
  @all_job_edits((was, now) => was.kept is none or is_cleared(was, now) or now.kept == was.kept)
}

fn Change.keeps_history(self) -> Bool { @after.history.all_old_rows(@before.history, _ => false) }

fn Change.records_edits(self) -> Bool {
  @after.jobs.all_changes(@before.jobs, (id, was, now) => {
    reader = private_rows.read_as(id)
    was is none
      or @after.history.count_under(id) > @before.history.count_under(id)
      or (was?.read(reader) is some(old_job)
        and now?.read(reader) is some(new_job)
        and only_gains_figures(old_job, new_job))
  })
}

fn Change.opens_blank_jobs(self) -> Bool {
  @after.jobs.all_changes(@before.jobs, (id, was, now) => {
    was is not none or (now?.read(private_rows.read_as(id)) is some(job) and is_blank(job))
  })
}

// Only one entry can have the next position, so a change does just one thing to a job.
fn Change.is_described_by_entries(self) -> Bool {
  @after.history.all_changes(@before.history, ((id, position), _, stored) => {
    reader = private_rows.read_as(id)
    position == @before.history.count_under(id)
      and stored?.read(reader) is some(entry)
      and @before.jobs.get(id)?.read(reader) is some(was)
      and @after.jobs.get(id)?.read(reader) is some(now)
      and entry.at == @now
      and @user_id == id_of(was.terms, entry.by)
      and entry.describes(was, now)
  })
}

fn Change.rereads_nothing_unloaded(self) -> Bool {
  @after.history.all_changes(@before.history, ((id, _), _, stored) => {
    reader = private_rows.read_as(id)
    stored?.read(reader) is some(entry)
      and @before.jobs.get(id)?.read(reader) is some(was)
      and not rereads_unloaded_ship(was, entry.event)
  })
}

fn Change.is_within_entry_limit(self) -> Bool {
  @after.history.all_changes(@before.history, ((id, _), _, _) => {
    Party.all.all(
      party => @after.history.count_by(it => it.author, (id, party.name)) <= max_entries_per_party
    )
  })
}

// Whether `rule` is true of each job that was edited, as it was and as it is now.
inline fn Change.all_job_edits(self, rule: fn(Job, Job) -> Bool) -> Bool {
  @after.jobs.all_changes(@before.jobs, (id, was, now) => {
    old_job = was?.read(private_rows.read_as(id)) else return true
    now?.read(private_rows.read_as(id)) is some(new_job) and rule(old_job, new_job)
  })
}

fn has_same_readings(was: Job, now: Job) -> Bool {
  now.before == was.before and now.after == was.after
}

// What old_jobs.stet does to a job. Nothing was read or answered, so there's no entry for it.
fn only_gains_figures(was: Job, now: Job) -> Bool {
  was.kept is none
    and now.kept is not none
    and has_same_readings(was, now)
    and now.revision == was.revision
    and now.surveyor_answer == was.surveyor_answer
    and now.officer_answer == was.officer_answer
}

fn rereads_unloaded_ship(job: Job, event: Event) -> Bool {
  event is :read(Read { stage: :before, point, .. })
    and not job.after.readings.is_empty()
    and not job.before.readings_at(point).is_empty()
}

fn id_of(terms: Terms, party: Party) -> Str {
  match party {
    :surveyor => terms.surveyor.id
    :officer => terms.officer.id
  }
}

fn is_blank(job: Job) -> Bool {
  job.revision == 0
    and job.before.readings.is_empty()
    and job.after.readings.is_empty()
    and job.surveyor_answer is none
    and job.officer_answer is none
}

fn is_cleared(was: Job, now: Job) -> Bool {
  now.revision > was.revision and now.surveyor_answer is none and now.officer_answer is none
}
