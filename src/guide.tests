import json
import ./point { Measure }
import ./samples {
  after_loading, barge_with, before_loading, fuel_json, heron, plain_forepeak_json, point_named,
  survey_of,
}

fn owed(survey: Survey) -> List<Text> {
  requests(heron(), survey).map(request => "{request.point} {request.reason.code()}")
}

fn Survey.and_then(self, name: Str, value: Measure) -> Survey {
  @with_reading(heron(), point_named(name), value)
}

// The survey before loading, with other values for some of its points.
fn varied(changes: [(Str, Measure)]) -> Survey {
  var survey = survey_of(before_loading)
  for (name, value) in changes {
    survey = survey.with_correction(heron(), point_named(name), 1, value)
  }

  survey
}

test "a new survey asks for the six marks, the water and every tank" {
  expect owed(Survey()) == [
    "draft:forward_port unread",
    "draft:forward_starboard unread",
    "draft:midships_port unread",
    "draft:midships_starboard unread",
    "draft:aft_port unread",
    "draft:aft_starboard unread",
    "water_density unread",
    "tank_level:Ballast unread",
    "tank_level:Fuel unread",
  ]
}

test "the water is sampled twice" {
  expect owed(survey_of(before_loading[..7]))[0] == "water_density second_sample"
}

test "whatever its reason, a request for the water names the same depth" (reason: Reason) {
  expect Request { point: :water_density, reason }.prompt(heron())
    .contains("half the midships draft")
}

test "a tank's density is asked for unless it's empty or the tables give it" {
  expect owed(survey_of(before_loading[..9]))
    == ["tank_density:Ballast unread", "tank_level:Fuel unread"]
  expect owed(survey_of(before_loading)) == []
  expect owed(survey_of(after_loading)) == []
}

test "a repeat that disagrees is asked for until two in a row agree" {
  second = survey_of(before_loading).and_then("tank_level:Fuel", 4.2)
  expect owed(second) == ["tank_level:Fuel disagreement"]
  expect requests(heron(), second)[0].prompt(heron())
    == "Sound the tank Fuel again. The last two readings differ by more than 0.02 m."

  third = second.and_then("tank_level:Fuel", 4.1)
  expect owed(third) == ["tank_level:Fuel disagreement"]
  expect owed(third.and_then("tank_level:Fuel", 4.11)) == []
}

test "a list calls for the midships drafts and the levels again" {
  expect owed(varied([("draft:midships_port", 4.85), ("draft:midships_starboard", 5.17)])) == [
    "draft:midships_port list",
    "draft:midships_starboard list",
    "tank_level:Ballast list",
    "tank_level:Fuel list",
  ]
}

test "trim calls for the drafts at the ends and the levels again" {
  expect owed(varied([("draft:aft_port", 5.98), ("draft:aft_starboard", 6.02)])) == [
    "draft:forward_port trim",
    "draft:forward_starboard trim",
    "draft:aft_port trim",
    "draft:aft_starboard trim",
    "tank_level:Ballast trim",
    "tank_level:Fuel trim",
  ]
}

test "a midships draft that's out of line calls for all six again" {
  survey = varied([("draft:midships_port", 5.28), ("draft:midships_starboard", 5.34)])
  expect owed(survey) == Mark.all.map(mark => "draft:{mark.name} bend")
}

test "an end that disagrees with midships calls for both pairs again" {
  expect owed(varied([("draft:forward_port", 4.31)])) == [
    "draft:forward_port forward_twist",
    "draft:forward_starboard forward_twist",
    "draft:midships_port forward_twist",
    "draft:midships_starboard forward_twist",
  ]

  expect owed(varied([("draft:aft_port", 5.85)])) == [
    "draft:midships_port aft_twist",
    "draft:midships_starboard aft_twist",
    "draft:aft_port aft_twist",
    "draft:aft_starboard aft_twist",
  ]
}

type Centimetres = Int where 350 <= it <= 1050

test "a steady surveyor finishes in three rounds, however the ship sits" (
  drafts: [Centimetres; 6],
) {
  var survey = Survey()
  for _ in 0..3 {
    for request in requests(heron(), survey) {
      value: Measure = if request.point is :draft(mark) {
        Measure.units(drafts[Int(mark)] * 100)
      } else {
        1
      }

      survey = survey.with_reading(heron(), request.point, value)
    }
  }

  expect owed(survey) == []
}

test "whatever its reason, a request for an ullage says so, and one for a sounding doesn't" (
  reason: Reason,
) {
  ship = json.decode<Ship>(barge_with([plain_forepeak_json, fuel_json]))
  expect Request { point: :tank_level("Fuel"), reason }.prompt(ship)
    .starts_with("Measure the ullage of the tank Fuel")
  expect Request { point: :tank_level("Forepeak"), reason }.prompt(ship)
    .starts_with("Sound the tank Forepeak")
}
