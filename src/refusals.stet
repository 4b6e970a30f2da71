// What a caller is told when the rules refuse them.
import error { Error }
import ./job { AnswerRefusal }
import ./survey

pub fn of_reading(refusal: survey.Refusal) -> Error {
  match refusal {
    :outside_table(extent) => error.new(
      422,
      "the ship's table only covers {extent.least} to {extent.most} m",
      code: "outside_tables",
    )
    :mean_draft_outside_table(draft) => error.new(
      422,
      "the mean draft would be {draft} m, which is outside the ship's table, so check the other drafts too",
      code: "outside_tables",
    )
    :impossible_density => error.new(
      422,
      "a density is 0.99 to 1.05 t/m3 for the water alongside, and 0.4 to 1.5 in a tank",
      code: "impossible_density",
    )
    :unknown_tank => error.new(422, "the ship has no tank of that name", code: "unknown_tank")
    :density_in_tables =>
      error.new(422, "the ship's tables give that tank's density", code: "density_in_tables")
    :unknown_reading =>
      error.new(422, "that point has no reading with that number", code: "unknown_reading")
  }
}

pub fn out_of_turn() -> Error {
  error.conflict("finish the survey before loading first", code: "out_of_turn")
}

pub fn incomplete() -> Error {
  error.conflict("there's no calculation until every request has been met", code: "incomplete")
}

pub fn of_answer(refusal: AnswerRefusal) -> Error {
  match refusal {
    :stale_revision => error.conflict(
      "that isn't the current revision, so look at the calculation again",
      code: "stale_revision",
    )
    :incomplete => incomplete()
    :impossible_weight => error.conflict(
      "a survey's net weight is zero or less, so check the readings and the ship's tables",
      code: "impossible_weight",
    )
    :no_cargo => error.conflict("the ship is no heavier after loading", code: "no_cargo")
  }
}
