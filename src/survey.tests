import ./samples { heron }
import ./ship { MarkOffsets }

const bow = Point.draft(:forward_port)

fn after_reading(point: Point, values: [Measure]) -> Survey {
  var survey = Survey {}
  for value in values { survey = survey.with_reading(heron(), point, value) }
  survey
}

test "a table's own ends are accepted, and anything beyond them is refused" {
  expect after_reading(bow, [3, 11]).readings_at(bow) == [3, 11]
  expect after_reading(bow, [each(2.9999, 11.0001, -4)]) fails :outside_table(Extent {
    least: 3,
    most: 11,
  })

  expect after_reading(:tank_level("Fuel"), [0, 6]).value(:tank_level("Fuel")) == 6
  expect after_reading(:tank_level("Fuel"), [each(-0.0001, 6.0001)]) fails :outside_table(_)
}

test "a density has to be possible, and one that the tables give isn't read" {
  expect after_reading(:water_density, [0.99, 1.05]).value(:water_density) == 1.05
  expect after_reading(:water_density, [each(0.9899, 1.0501, 1025)]) fails :impossible_density
  expect after_reading(:tank_density("Ballast"), [each(0.3999, 1.5001)]) fails :impossible_density
  expect after_reading(:tank_density("Fuel"), [0.9]) fails :density_in_tables
}

test "a tank that the ship doesn't have is refused" {
  expect after_reading(each(Point.tank_level("Hold"), Point.tank_density("Hold")), [
    1,
  ]) fails :unknown_tank
}

test "the sixth draft is refused if it puts the mean outside the table" {
  ship = Ship { ..heron(), marks: MarkOffsets { forward: 0, midships: -45, aft: 0 } }
  var survey = Survey {}
  for mark in Mark.all[..5] {
    survey = survey.with_reading(
      ship,
      :draft(mark),
      if mark is :forward_port | :forward_starboard { 9 } else { 11 },
    )
  }

  expect survey.with_reading(ship, :draft(:aft_starboard), 11) fails :mean_draft_outside_table(
    11.125
  )
}

test "the last two readings are averaged if they agree" {
  expect after_reading(bow, []).value(bow) is none
  expect after_reading(bow, [4, 4.02]).value(bow) == 4.01
  expect after_reading(bow, [9, 4.02, 4]).value(bow) == 4.01
  expect not after_reading(bow, [9, 4.02, 4]).disagrees(bow)
  expect after_reading(bow, [4, each(3.9799, 4.0201)]).disagrees(bow)
  expect after_reading(:water_density, [1.02, 1.0221]).disagrees(:water_density)
}

test "a correction replaces one reading, and has to be in the table too" {
  survey = after_reading(bow, [9, 4])
  expect survey.with_correction(heron(), bow, 1, 4.01).readings_at(bow) == [4.01, 4]
  expect survey.with_correction(heron(), bow, 1, 12) fails :outside_table(_)
  expect survey.with_correction(heron(), bow, each(0, 3), 4) fails :unknown_reading
}
