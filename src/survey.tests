import json
import ./samples { barge_with, forepeak_json, fuel_json, heron }
import ./ship { MarkOffsets }

const bow = Point.draft(:forward_port)

fn after_reading(point: Point, values: [Measure]) -> Survey {
  var survey = Survey {}
  for value in values { survey = survey.with_reading(heron(), point, value) }
  survey
}

test "a table's own ends are accepted, and anything beyond them is refused" {
  expect after_reading(bow, [3, 11]).readings_at(bow) == [3, 11]
  expect after_reading(bow, [each(2.9999, 11.0001, -4)]) fails :outside_table(Extent {
    least: 3,
    most: 11,
  })

  expect after_reading(:tank_level("Fuel"), [0, 6]).value(:tank_level("Fuel")) == 6
  expect after_reading(:tank_level("Fuel"), [each(-0.0001, 6.0001)]) fails :outside_table(_)
}

test "a density has to be possible, and one that the tables give isn't read" {
  expect after_reading(:water_density, [0.99, 1.05]).value(:water_density) == 1.05
  expect after_reading(:water_density, [each(0.9899, 1.0501, 1025)]) fails :impossible_density
  expect after_reading(:tank_density("Ballast"), [each(0.3999, 1.5001)]) fails :impossible_density
  expect after_reading(:tank_density("Fuel"), [0.9]) fails :density_in_tables
}

test "a tank that the ship doesn't have is refused" {
  expect after_reading(each(Point.tank_level("Hold"), Point.tank_density("Hold")), [
    1,
  ]) fails :unknown_tank
}

test "the sixth draft is refused if it puts the mean outside the table" {
  ship = Ship { ..heron(), marks: MarkOffsets { forward: 0, midships: -45, aft: 0 } }
  var survey = Survey {}
  for mark in Mark.all[..5] {
    survey = survey.with_reading(
      ship,
      :draft(mark),
      if mark is :forward_port | :forward_starboard { 9 } else { 11 },
    )
  }

  expect survey.with_reading(ship, :draft(:aft_starboard), 11) fails :mean_draft_outside_table(
    11.125
  )
}

test "the last two readings are averaged if they agree" {
  expect after_reading(bow, []).value(bow) is none
  expect after_reading(bow, [4, 4.02]).value(bow) == 4.01
  expect after_reading(bow, [9, 4.02, 4]).value(bow) == 4.01
  expect not after_reading(bow, [9, 4.02, 4]).disagrees(bow)
  expect after_reading(bow, [4, each(3.9799, 4.0201)]).disagrees(bow)
  expect after_reading(:water_density, [1.02, 1.0221]).disagrees(:water_density)
}

test "a correction replaces one reading, and has to be in the table too" {
  survey = after_reading(bow, [9, 4])
  expect survey.with_correction(heron(), bow, 1, 4.01).readings_at(bow) == [4.01, 4]
  expect survey.with_correction(heron(), bow, 1, 12) fails :outside_table(_)
  expect survey.with_correction(heron(), bow, each(0, 3), 4) fails :unknown_reading
}

// The barge, with a tank that has no columns, the Forepeak, and a tank with narrower columns.
fn booked_barge() -> Ship {
  aftpeak = forepeak_json
    .replace("Forepeak", "Aftpeak")
    .replace("[-1, 0, 2]", "[-1, 0, 1]")
    .replace("[-2, 0, 2]", "[-1, 0, 1]")
  json.decode<Ship>(barge_with([fuel_json, forepeak_json, aftpeak]))
}

fn after_drafts(drafts: [(Mark, Measure)]) -> Survey {
  var survey = Survey {}
  for (mark, value) in drafts {
    survey = survey.with_reading(booked_barge(), :draft(mark), value)
  }

  survey
}

test "a list is refused as soon as the midships drafts show it, for the first tank that it's beyond" {
  expect after_drafts([(:midships_port, 1), (:midships_starboard, 1.3)]) fails :list_outside_table(
    BeyondColumns { tank: "Aftpeak", value: 1.43, least: -1, most: 1 }
  )
  expect after_drafts([(:midships_starboard, 1), (:midships_port, 1.5)]) fails :list_outside_table(
    BeyondColumns { tank: "Forepeak", value: -2.39, least: -2, most: 2 }
  )
}

test "a trim is refused as soon as the drafts at the ends show it" {
  expect after_drafts([
    (:aft_port, 1),
    (:aft_starboard, 1),
    (:forward_port, 2),
    (:forward_starboard, 2),
  ]) fails :trim_outside_table(BeyondColumns {
    tank: "Forepeak",
    value: -1.0457,
    least: -1,
    most: 2,
  })
}

test "a repeat is refused if the figure that it leaves is beyond the columns" {
  survey = after_drafts([(:midships_port, 1), (:midships_starboard, 1.2)])
  starboard = Point.draft(:midships_starboard)
  expect survey.with_reading(booked_barge(), starboard, 1.22).tilt(booked_barge()).list == 1
  expect survey.with_reading(booked_barge(), starboard, 1.221) fails :list_outside_table(_)
}
