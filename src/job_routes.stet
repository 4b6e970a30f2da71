// Opening a job, and looking at it.
import error
import json { Json }
import server/http { Request, Response, SignedIn, Staff }
import server/private_rows { Private }
import server/saved_state { Tx }
import server/verbs { Verbs }
import ./access
import ./history { Entry }
import ./job { Job, Person, Terms }
import ./job_view { Detail, Summary }
import ./paging { Page, Wanted }
import ./receipt
import ./ship { Ship }
import ./state { database }
import ./units { NewName }

pub fn add_routes(edit router: http.Router<Text>) {
  router.write("POST /jobs", open)
  router.read("GET /jobs", list)
  router.read("GET /jobs/:id", show)
  router.read("GET /jobs/:id/ship", show_ship)
  router.read("GET /jobs/:id/history", show_history)
}

// The surveyor and the officer are named by their accounts.
data NewJob is Json { ship_id: Text, cargo: NewName, surveyor: Text, officer: Text }

fn open(clerk: Staff<Text>, request: Request, new: NewJob) -> Response {
  saved = database.write(request, clerk, (state, tx) => {
    _ = error.check_field("ship_id", state.ships.get(new.ship_id), "isn't a ship's id")
    surveyor = person_named(tx, "surveyor", new.surveyor)
    officer = person_named(tx, "officer", new.officer)
    error.check(
      surveyor.id != officer.id,
      "the surveyor and the officer must be different people",
      code: "same_person",
    )

    id = tx.new_id()
    job = Job(Terms { ship_id: new.ship_id, cargo: new.cargo, surveyor, officer })
    state.jobs.insert(id, Private(id, job))
    receipt.for_job(id)
  })

  receipt.job_as_it_is(http.caller_of_staff(clerk), request, saved)
}

fn person_named(tx: Tx, field: Str, name: Str) -> Person {
  member = error.check_field(field, tx.members.by_name(name), "has no account")
  if member.disabled {
    fail error.with_field(error.bad_request("that account is disabled", code: "disabled"), field)
  }

  Person { id: member.id, name: member.name }
}

fn list(caller: SignedIn<Text>, request: Request, wanted: Wanted) -> Page<Summary> {
  database.read(request, state => {
    ids = access.job_ids(state, caller, wanted)
    items = ids.items.map(id => {
      job = access.viewer_for(state, caller, id).job
      job_view.summary(id, job, state.ship_of(job))
    })

    Page { items, next: ids.next }
  })
}

fn show(caller: SignedIn<Text>, request: Request, id: Str) -> Detail {
  database.read(request, state => {
    job = access.viewer_for(state, caller, id).job
    job_view.detail(id, job, state.ship_of(job))
  })
}

// Both parties can check the office's tables against the ship's own.
fn show_ship(caller: SignedIn<Text>, request: Request, id: Str) -> Ship {
  database.read(request, state => state.ship_of(access.viewer_for(state, caller, id).job).value)
}

fn show_history(caller: SignedIn<Text>, request: Request, id: Str, wanted: Wanted) -> Page<Entry> {
  database.read(request, state => {
    viewer = access.viewer_for(state, caller, id)
    entries = state.history.all().under(id)
    paging.reply(entries.page(wanted.from, wanted.limit, (_, stored) => viewer.read_entry(stored)))
  })
}
