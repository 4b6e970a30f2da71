// Who may do what with a job or an account. Handlers get one only through these functions.
import error
import server/http { SignedIn }
import server/members { Member, Permission }
import server/private_rows { Private, Reader }
import server/saved_state { Tx }
import server/store
import ./history { Entry }
import ./job { Job, Party }
import ./paging { Wanted }
import ./state { State, clerk_role }

// A job that the caller may see.
pub check Viewer { pub readonly job: Job, reader: Reader }

spec fn is_party(job: Job, user_id: Str) -> Bool {
  user_id == job.terms.surveyor.id or user_id == job.terms.officer.id
}

// Someone else's job gets 404, as if it didn't exist.
fn admit(state: State, user_id: Str, role: Int, job_id: Str) -> Viewer {
  claim if succeeds { state.holds(job_id, result.job) }
  claim if succeeds { role >= clerk_role or is_party(result.job, user_id) }

  // Whatever `clerk_role` is, it isn't the role that anyone gets by signing up.
  claim if succeeds and role == 0 { is_party(result.job, user_id) }
  claim every job: Job {
    if state.holds(job_id, job) and (role >= clerk_role or is_party(job, user_id)) { succeeds }
  }

  reader = private_rows.read_as(job_id)
  stored = error.found(state.jobs.get(job_id))
  job = stored.read(reader) else panic("a job's owner is its own id")
  if role < clerk_role and job.terms.party_of(user_id) is none { fail error.not_found() }
  Viewer { job, reader }
}

type Outcome = admitted(Job) | refused(error.Error)

fn outcome_of(state: State, user_id: Str, role: Int, job_id: Str) -> Outcome {
  viewer = admit(state, user_id, role, job_id) catch refusal { return :refused(refusal) }
  :admitted(viewer.job)
}

// Nothing calls this. It proves that whichever job an outsider asks for, the answer or the refusal
// is the same as if the job that's hidden from them didn't exist.
pub fn hidden_job_changes_no_outcome(
  edit state: State,
  user_id: Str,
  role: Int,
  asked_id: Str,
  hidden_id: Str,
  hidden: Job,
) -> ProofOnly<Bool> fails nothing {
  proved require state.holds(hidden_id, hidden)
  proved require role < clerk_role and not is_party(hidden, user_id)
  claim result

  with_it = outcome_of(state, user_id, role, asked_id)
  state.jobs.remove(hidden_id)
  without_it = outcome_of(state, user_id, role, asked_id)
  proof_only(identical(with_it, without_it))
}

pub fn viewer_for(state: State, caller: SignedIn<Text>, job_id: Str) -> Viewer {
  claim if succeeds { state.holds(job_id, result.job) }
  claim if succeeds { caller.role >= clerk_role or is_party(result.job, caller.id) }
  claim every job: Job {
    if state.holds(job_id, job) and (caller.role >= clerk_role or is_party(job, caller.id)) {
      succeeds
    }
  }

  admit(state, caller.id, caller.role, job_id)
}

// Returns none if the entry is another job's.
pub fn Viewer.read_entry(self, stored: Private<Entry>) -> Entry? { stored.read(@reader) }

pub fn job_to_survey(state: State, tx: Tx, job_id: Str) -> Job {
  claim if succeeds { state.holds(job_id, result) }
  claim if succeeds { result.terms.surveyor.id == tx.user_id }
  claim every job: Job {
    if state.holds(job_id, job) and job.terms.surveyor.id == tx.user_id { succeeds }
  }

  job = admit(state, tx.user_id, tx.role, job_id).job
  if job.terms.party_of(tx.user_id) != :surveyor {
    fail error.forbidden("only the job's surveyor enters readings", code: "not_surveyor")
  }

  job
}

// Returns the job, and which of its parties the change is made for.
pub fn job_to_answer(state: State, tx: Tx, job_id: Str) -> (Job, Party) {
  claim if succeeds { state.holds(job_id, result.0) }
  claim if succeeds {
    tx.user_id
      == if result.1 is :surveyor { result.0.terms.surveyor.id } else { result.0.terms.officer.id }
  }

  claim every job: Job {
    if state.holds(job_id, job) and is_party(job, tx.user_id) { succeeds }
  }

  job = admit(state, tx.user_id, tx.role, job_id).job
  party = job.terms.party_of(tx.user_id)
    else fail error.forbidden("only the job's surveyor and officer answer", code: "not_a_party")
  (job, party)
}

// A page of the ids of the jobs that the caller may see, newest first.
pub fn job_ids(state: State, caller: SignedIn<Text>, wanted: Wanted) -> store.Page<Text> {
  if caller.role >= clerk_role {
    state.jobs.all().reversed().page<Text>(wanted.from, wanted.limit, (id, _) => id)
  } else {
    own = state.jobs.all_with_key(it => it.party, caller.id)
    own.reversed().page<Text>(wanted.from, wanted.limit, (id, _) => id)
  }
}

// A clerk may disable or enable any account but their own. `members.as_staff` would leave out the
// other clerks.
pub fn account_to_manage(tx: Tx, name: Str) -> (Member, Permission) {
  claim if succeeds { tx.role >= clerk_role and result.0.id != tx.user_id }

  if tx.role < clerk_role { fail error.forbidden() }
  member = error.found(tx.members.by_name(name))
  if member.id == tx.user_id {
    fail error.conflict("a clerk can't disable or enable their own account", code: "own_account")
  }

  (member, members.allowed_by_app())
}
