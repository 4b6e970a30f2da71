import json
import ./samples { forepeak_json, heron, trimmed_forepeak_json }

// A tank with no columns doesn't need the tilt.
const unknown = Tilt { trim: none, list: none }

test "each row of a table gives its own figures" {
  ship = heron()
  for row in ship.hydrostatics { expect hydrostatics_at(ship, row.draft) == row }
  for tank in ship.tanks {
    for row in tank.rows { expect volume_at(tank, row.level, unknown) == row.volume }
  }
}

test "a depth between two rows is interpolated" {
  expect hydrostatics_at(heron(), 6)
    == HydrostaticRow { draft: 6, displacement: 26_250, tpc: 47, lcf: -3.3333, mtc: 510 }
  expect volume_at(heron().tanks[0], 0.5, unknown) == 750
  expect volume_at(heron().tanks[0], 9.9999, unknown) == 10_999.9
}

test "there's no value just beyond either end" {
  expect hydrostatics_at(heron(), each(2.9999, 11.0001)) is none
  expect volume_at(heron().tanks[1], each(-0.0001, 6.0001), unknown) is none
}

test "a deeper ship is never lighter" (a: Depth, b: Depth) {
  (shallow, deep) = (3 + min(a, b).div(7, :down), 3 + max(a, b).div(7, :down))
  light = hydrostatics_at(heron(), shallow) else panic("it's in the table")
  heavy = hydrostatics_at(heron(), deep) else panic("it's in the table")
  expect light.displacement <= heavy.displacement
}

fn trimmed_forepeak() -> Tank { json.decode<Tank>(trimmed_forepeak_json) }

test "each column gives its own figures, and there are none beyond the two at the ends" {
  expect volume_at(trimmed_forepeak(), 2, Tilt { trim: -1, list: none }) == 84
  expect volume_at(trimmed_forepeak(), 2, Tilt { trim: 0, list: none }) == 90
  expect volume_at(trimmed_forepeak(), 2, Tilt { trim: 2, list: none }) == 102
  expect volume_at(trimmed_forepeak(), 2, Tilt { trim: each(-1.0001, 2.0001), list: none }) is none
  expect volume_at(trimmed_forepeak(), 2, unknown) is none
}

// The columns give 12.6 and 13.5 litres. Without rounding those first, the volume would be 13.
test "each column's figure is rounded before the line between them is drawn" {
  expect volume_at(trimmed_forepeak(), 0.0003, Tilt { trim: -0.25, list: none }) == 0.014
}

fn forepeak() -> Tank { json.decode<Tank>(forepeak_json) }

test "there's no correction beyond the angles at the ends" {
  expect volume_at(forepeak(), 2, Tilt { trim: 0, list: -2 }) == 93
  expect volume_at(forepeak(), 2, Tilt { trim: 0, list: 2 }) == 86
  expect volume_at(forepeak(), 2, Tilt { trim: 0, list: each(-2.01, 2.01) }) is none
  expect volume_at(forepeak(), 2, Tilt { trim: 0, list: none }) is none
}

test "a correction is cut at the largest volume of any column, and not at its own column's" {
  expect volume_at(forepeak(), 4, Tilt { trim: -1, list: -2 }) == 176
  expect volume_at(forepeak(), 4, Tilt { trim: -0.1, list: -2 }) == 180
}

test "by ullage, the largest volume is in the first row" {
  sent = `
    {"name": "Fuel", "ullage": true, "lists": [0, 1], "rows": [
      {"level": 1, "volume": 60, "corrections": [0, 5]},
      {"level": 3, "volume": 0, "corrections": [0, 5]}]}
    `
  tank = json.decode<Tank>(sent)
  expect volume_at(tank, 2, Tilt { trim: none, list: 1 }) == 35
  expect volume_at(tank, 1.1, Tilt { trim: none, list: 1 }) == 60
}
