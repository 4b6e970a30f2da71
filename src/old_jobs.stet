// An old job is one that was answered under a release that kept no figures. The server gives it
// figures as it starts, which have to be those that its parties saw (rule 8). test/old_release/ has
// data from the last such release. Every later one keeps its own figures, including the one in
// test/lenient_release/, and needs nothing from here.
//
// The formulas and tolerances haven't changed since then, so only the doubts are set back. Read
// old_jobs.tests before you change a formula or a tolerance.
import server/private_rows { Private }
import server/rules
import ./job { Job }
import ./ship { Ship }
import ./state { State, database }
import ./survey { Survey }
import ./waterline { Doubt }
import ./weighing { Calculation }

// The doubts that those releases had. Don't add a new one here.
const original_doubts: [Doubt] = [:list, :trim, :bend, :forward_twist, :aft_twist]

data FiguresDiffer { job_id: Text }

FiguresDiffer is Shown {
  fn text(self) -> LogLine {
    "this release can't work out the figures that were answered in job {@job_id}, so first start one that keeps figures and has the original formulas"
  }
}

// Call this before serving. If any job's cargo would differ, it fails and saves nothing. If it's
// interrupted, the next start does the rest.
pub fn keep_figures() {
  for id in ids_in(database.state()) {
    database.change(rules.no_caller(), (state, tx) => {
      tx.allow_when_full()
      if with_figures(state, id) is some(job) { state.jobs.put(id, Private(id, job)) }
    })
  }
}

fn ids_in(state: State) -> List<Text> {
  state.jobs.all().keys().filter(id => with_figures(state, id) is not none)
}

// Returns none unless the job has an answer and no figures.
fn with_figures(state: State, id: Str) -> Job? {
  stored = state.jobs.get(id) else panic("a job is never removed")
  job = stored.read(private_rows.read_as(id)) else panic("a job's owner is its own id")
  if not job.is_answered() or job.kept is not none { return none }
  with_original_figures(job, state.ship_of(job)) else fail FiguresDiffer { job_id: id }
}

// Returns none unless the job's readings still come to the cargo that was answered.
fn with_original_figures(job: Job, ship: Ship) -> Job? {
  job.with_answered_figures(try original_calculation(ship, job.before, job.after))
}

fn original_calculation(ship: Ship, before: Survey, after: Survey) -> Calculation? {
  weighing.calculate(ship, before, after, known: original_doubts)
}
