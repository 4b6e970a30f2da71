// The surveyor's routes, for entering and correcting readings.
import json { Json }
import server/http { Request, Response, SignedIn }
import server/verbs { Verbs }
import ./access
import ./history { Corrected, Read }
import ./job { CargoAboard, OutOfTurn, Stage }
import ./point { Measure, Point }
import ./receipt
import ./refusals
import ./state { database }
import ./survey { Refusal }
import ./units { NewRemark }

pub fn add_routes(edit router: http.Router<Text>) {
  router.write("POST /jobs/:id/readings", record)
  router.write("POST /jobs/:id/corrections", correct)
}

data NewReading is Json { stage: Stage, point: Point, value: Measure }

fn record(caller: SignedIn<Text>, request: Request, id: Str, new: NewReading) -> Response {
  NewReading { stage, point, value } = new
  saved = database.write(request, caller, (state, tx) => {
    var job = access.job_to_survey(state, tx, id)
    ship = state.ship_of(job)
    job.record(ship, stage, point, value) catch e {
      fail match e {
        Refusal(refusal) => refusals.of_reading(refusal)
        OutOfTurn(_) => refusals.out_of_turn()
        CargoAboard(_) => refusals.cargo_aboard()
      }
    }

    state.save_job(tx, id, job, :surveyor, :read(Read { stage, point, value }))
    receipt.for_job(id)
  })

  receipt.job_as_it_is(caller, request, saved)
}

// `number` counts the point's readings in that survey from 1.
data Correction is Json {
  stage: Stage,
  point: Point,
  number: Int,
  value: Measure,
  reason: NewRemark?,
}

fn correct(caller: SignedIn<Text>, request: Request, id: Str, new: Correction) -> Response {
  Correction { stage, point, number, value, reason } = new
  saved = database.write(request, caller, (state, tx) => {
    var job = access.job_to_survey(state, tx, id)
    ship = state.ship_of(job)
    was = job.correct(ship, stage, point, number, value) catch e { fail refusals.of_reading(e) }
    corrected = Corrected { stage, point, number, was, value, reason }
    state.save_job(tx, id, job, :surveyor, :corrected(corrected))
    receipt.for_job(id)
  })

  receipt.job_as_it_is(caller, request, saved)
}
