// The worked calculation, for both parties.
import format
import json { Json }
import server/http { Request, Response, SignedIn }
import server/verbs { Verbs }
import ./access
import ./refusals
import ./sheet
import ./state { database }
import ./weighing { Calculation }

pub fn add_routes(edit router: http.Router<Text>) {
  router.read("GET /jobs/:id/calculation", show)
  router.read("GET /jobs/:id/sheet", print)
}

data CalculationView is Json { ship: Text, revision: Int, calculation: format.Flat<Calculation> }

fn show(caller: SignedIn<Text>, request: Request, id: Str) -> CalculationView {
  database.read(request, state => {
    job = access.viewer_for(state, caller, id).job
    ship = state.ship_of(job)
    calculation = job.calculation(ship) else fail refusals.incomplete()
    CalculationView {
      ship: ship.name,
      revision: job.revision,
      calculation: format.Flat(calculation),
    }
  })
}

fn print(caller: SignedIn<Text>, request: Request, id: Str) -> Response {
  page = database.read(request, state => {
    job = access.viewer_for(state, caller, id).job
    ship = state.ship_of(job)
    sheet.text(job, ship, job.calculation(ship) else fail refusals.incomplete())
  })

  http.text(200, page)
}
