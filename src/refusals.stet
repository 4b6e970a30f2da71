// What a caller is told when the rules refuse them.
import error { Error }
import json { Json }
import server/http { Request, Response }
import ./job { AnswerRefusal }
import ./ship_faults
import ./survey { BeyondColumns }

// An error's own message is logged, so it can't have a tank's name. This one is only for the
// caller.
fn with_message(take e: Error, message: Str) -> Error {
  error.with_sentence(e, `{message}`, [("message", message)])
}

// The response to any failure. It's the library's, but for a message from `with_message`.
pub fn respond(request: Request, failure: Error) -> Response {
  usual = http.coded_errors(request, failure)
  some((_, [("message", message)])) = failure.sentence() else return usual
  text = usual.bytes()?.utf8() else panic("an error's body is text")
  body = json.try_decode<Body>(text) else panic("an error's body has a code")
  http.json(failure.status, json.encode(Body { ..body, message }))
}

data Body is Json { error: Text, message: Text, field: Text? }

// `e` is why the ship in `sent` couldn't be read.
pub fn of_tables(take e: Error, sent: [u8]) -> Error {
  message = ship_faults.explain(e, sent) else return e
  with_message(e, message)
}

pub fn of_reading(refusal: survey.Refusal) -> Error {
  match refusal {
    :outside_table(extent) => error.new(
      422,
      "the ship's table only covers {extent.least} to {extent.most} m",
      code: "outside_tables",
    )
    :mean_draft_outside_table(draft) => error.new(
      422,
      "the mean draft would be {draft} m, which is outside the ship's table, so check the other drafts too",
      code: "outside_tables",
    )
    :trim_outside_table(beyond) => beyond_columns("trim", "m", beyond)
    :list_outside_table(beyond) => beyond_columns("list", "degrees", beyond)
    :impossible_density => error.new(
      422,
      "a density is 0.99 to 1.05 t/m3 for the water alongside, and 0.4 to 1.5 in a tank",
      code: "impossible_density",
    )
    :unknown_tank => error.new(422, "the ship has no tank of that name", code: "unknown_tank")
    :density_in_tables =>
      error.new(422, "the ship's tables give that tank's density", code: "density_in_tables")
    :unknown_reading =>
      error.new(422, "that point has no reading with that number", code: "unknown_reading")
  }
}

fn beyond_columns<D: Decimal>(what: Literal, unit: Str, beyond: BeyondColumns<D>) -> Error {
  BeyondColumns { tank, value, least, most } = beyond
  with_message(
    error.new(422, "the {what} would be outside a tank's table", code: "outside_tables"),
    "the {what} would be {value} {unit}, but the table of the tank {tank} only covers {least} to {most} {unit}, so check the other drafts too",
  )
}

pub fn out_of_turn() -> Error {
  error.conflict("finish the survey before loading first", code: "out_of_turn")
}

pub fn cargo_aboard() -> Error {
  error.conflict(
    "that point was read before loading and the cargo is now aboard, so check the stage or send a correction",
    code: "cargo_aboard",
  )
}

pub fn incomplete() -> Error {
  error.conflict("there's no calculation until every request has been met", code: "incomplete")
}

pub fn of_answer(refusal: AnswerRefusal) -> Error {
  match refusal {
    :stale_revision => error.conflict(
      "that isn't the current revision, so look at the calculation again",
      code: "stale_revision",
    )
    :incomplete => incomplete()
    :impossible_weight => error.conflict(
      "a survey's net weight is zero or less, so check the readings and the ship's tables",
      code: "impossible_weight",
    )
    :no_cargo => error.conflict("the ship is no heavier after loading", code: "no_cargo")
  }
}
