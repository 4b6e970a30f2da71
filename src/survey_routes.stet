// The surveyor's routes, for entering and correcting readings.
import json { Json }
import server/http { Created, Reply, Request, Response, SignedIn }
import server/private_rows { Private }
import server/verbs { Verbs }
import ./access
import ./job { OutOfTurn, Stage }
import ./job_view
import ./point { Measure, Point }
import ./refusals
import ./state { database }
import ./survey { Refusal }

pub fn add_routes(edit router: http.Router<Text>) {
  router.write("POST /jobs/:id/readings", record)
  router.write("POST /jobs/:id/corrections", correct)
}

data NewReading is Json { stage: Stage, point: Point, value: Measure }

fn record(caller: SignedIn<Text>, request: Request, id: Str, new: NewReading) -> Response {
  database.write(request, caller, (state, tx) => {
    var job = access.job_to_survey(state, tx, id)
    ship = state.ship_of(job)
    job.record(ship, new.stage, new.point, new.value) catch e {
      fail match e {
        Refusal(refusal) => refusals.of_reading(refusal)
        OutOfTurn(_) => refusals.out_of_turn()
      }
    }

    state.jobs.put(id, Private(id, job))
    Created(job_view.detail(id, job, ship)).respond()
  })
}

// `number` counts the point's readings in that survey from 1.
data Correction is Json { stage: Stage, point: Point, number: Int, value: Measure }

fn correct(caller: SignedIn<Text>, request: Request, id: Str, new: Correction) -> Response {
  database.write(request, caller, (state, tx) => {
    var job = access.job_to_survey(state, tx, id)
    ship = state.ship_of(job)
    job.correct(ship, new.stage, new.point, new.number, new.value) catch e {
      fail refusals.of_reading(e)
    }

    state.jobs.put(id, Private(id, job))
    Created(job_view.detail(id, job, ship)).respond()
  })
}
