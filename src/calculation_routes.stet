// The worked calculation, and each party's answer to it.
import format
import json { Json }
import server/http { Request, Response, SignedIn }
import server/verbs { Verbs }
import ./access { Viewer }
import ./history
import ./job { Answer, Party, Verdict }
import ./receipt
import ./refusals
import ./sheet { LastAnswers, Precision }
import ./state { State, database }
import ./units { NewRemark }
import ./weighing { Calculation }

pub fn add_routes(edit router: http.Router<Text>) {
  router.read("GET /jobs/:id/calculation", show)
  router.read("GET /jobs/:id/sheet", print)
  router.write("POST /jobs/:id/confirm", confirm)
  router.write("POST /jobs/:id/dispute", dispute)
}

data CalculationView is Json { ship: Text, revision: Int, calculation: format.Flat<Calculation> }

fn show(caller: SignedIn<Text>, request: Request, id: Str) -> CalculationView {
  database.read(request, state => {
    job = access.viewer_for(state, caller, id).job
    ship = state.ship_of(job)
    calculation = job.calculation(ship) else fail refusals.incomplete()
    CalculationView {
      ship: ship.name,
      revision: job.revision,
      calculation: format.Flat(calculation),
    }
  })
}

type TonnesWanted = whole

// An empty `tonnes` is refused, and isn't taken as left out.
data SheetWanted { tonnes: TonnesWanted? }
SheetWanted is http.Query { null_is_none = false }

fn print(caller: SignedIn<Text>, request: Request, id: Str, wanted: SheetWanted) -> Response {
  precision: Precision = if wanted.tonnes == :whole { :whole_tonnes } else { :in_full }
  page = database.read(request, state => {
    viewer = access.viewer_for(state, caller, id)
    ship = state.ship_of(viewer.job)
    calculation = viewer.job.calculation(ship) else fail refusals.incomplete()
    last_answers = LastAnswers {
      surveyor: last_answer(state, viewer, id, :surveyor),
      officer: last_answer(state, viewer, id, :officer),
    }

    sheet.text(viewer.job, ship, calculation, last_answers, precision)
  })

  http.text(200, page)
}

// The job forgets an answer at its next revision, but the history doesn't.
fn last_answer(state: State, viewer: Viewer, id: Str, party: Party) -> Answer? {
  if viewer.job.answer_of(party) is some(current) { return current }
  for row in state.history.all_with_key(it => it.author, (id, party.name)).reversed() {
    entry = viewer.read_entry(row.value()) else panic("an entry has the same owner as its job")
    if entry.answer() is some(earlier) { return earlier }
  }

  none
}

data Confirmation is Json { revision: Int }

fn confirm(caller: SignedIn<Text>, request: Request, id: Str, sent: Confirmation) -> Response {
  answer(caller, request, id, sent.revision, :confirmed)
}

data Dispute is Json { revision: Int, reason: NewRemark }

fn dispute(caller: SignedIn<Text>, request: Request, id: Str, sent: Dispute) -> Response {
  answer(caller, request, id, sent.revision, :disputed(sent.reason))
}

fn answer(
  caller: SignedIn<Text>,
  request: Request,
  id: Str,
  revision: Int,
  verdict: Verdict,
) -> Response {
  saved = database.write(request, caller, (state, tx) => {
    var (job, party) = access.job_to_answer(state, tx, id)
    ship = state.ship_of(job)
    given = job.answer(ship, party, revision, verdict, tx.now) catch e {
      fail refusals.of_answer(e)
    }

    state.save_job(tx, id, job, party, history.of_answer(given))
    receipt.for_job(id)
  })

  receipt.job_as_it_is(caller, request, saved)
}
