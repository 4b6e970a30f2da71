// Jobs that were answered before a job kept its figures.
//
// Their figures can only be worked out again by the formulas, tolerances and doubts of that time.
// `weighing.calculate_as_old_release` has those. Read old_jobs.tests before you change any.
import server/private_rows { Private }
import server/rules
import ./job { Job }
import ./state { State, database }

data FiguresDiffer { job_id: Text }

FiguresDiffer is Shown {
  fn text(self) -> LogLine {
    "this release can't work out the figures that were answered in job {@job_id}, so first start one that keeps figures and has the original formulas"
  }
}

// Call this before serving. If any job's cargo would differ, it fails and saves nothing. If it's
// interrupted, the next start does the rest.
pub fn keep_figures() {
  for id in ids_in(database.state()) {
    database.change(rules.no_caller(), (state, tx) => {
      tx.allow_when_full()
      if with_figures(state, id) is some(job) { state.jobs.put(id, Private(id, job)) }
    })
  }
}

fn ids_in(state: State) -> List<Text> {
  state.jobs.all().keys().filter(id => with_figures(state, id) is not none)
}

// Returns none unless the job has an answer and no figures.
fn with_figures(state: State, id: Str) -> Job? {
  stored = state.jobs.get(id) else panic("a job is never removed")
  job = stored.read(private_rows.read_as(id)) else panic("a job's owner is its own id")
  if not job.is_answered() or job.kept is not none { return none }
  job.with_answered_figures(state.ship_of(job)) else fail FiguresDiffer { job_id: id }
}
