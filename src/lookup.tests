import json
import ./samples { heron, trimmed_forepeak_json }

// A tank with no columns doesn't need the tilt.
const unknown = Tilt { trim: none }

test "each row of a table gives its own figures" {
  ship = heron()
  for row in ship.hydrostatics { expect hydrostatics_at(ship, row.draft) == row }
  for tank in ship.tanks {
    for row in tank.rows { expect volume_at(tank, row.level, unknown) == row.volume }
  }
}

test "a depth between two rows is interpolated" {
  expect hydrostatics_at(heron(), 6)
    == HydrostaticRow { draft: 6, displacement: 26_250, tpc: 47, lcf: -3.3333, mtc: 510 }
  expect volume_at(heron().tanks[0], 0.5, unknown) == 750
  expect volume_at(heron().tanks[0], 9.9999, unknown) == 10_999.9
}

test "there's no value just beyond either end" {
  expect hydrostatics_at(heron(), each(2.9999, 11.0001)) is none
  expect volume_at(heron().tanks[1], each(-0.0001, 6.0001), unknown) is none
}

test "a deeper ship is never lighter" (a: Depth, b: Depth) {
  (shallow, deep) = (3 + min(a, b).div(7, :down), 3 + max(a, b).div(7, :down))
  light = hydrostatics_at(heron(), shallow) else panic("it's in the table")
  heavy = hydrostatics_at(heron(), deep) else panic("it's in the table")
  expect light.displacement <= heavy.displacement
}

fn forepeak() -> Tank { json.decode<Tank>(trimmed_forepeak_json) }

test "each column gives its own figures, and there are none beyond the two at the ends" {
  expect volume_at(forepeak(), 2, Tilt { trim: -1 }) == 84
  expect volume_at(forepeak(), 2, Tilt { trim: 0 }) == 90
  expect volume_at(forepeak(), 2, Tilt { trim: 2 }) == 102
  expect volume_at(forepeak(), 2, Tilt { trim: each(-1.0001, 2.0001) }) is none
  expect volume_at(forepeak(), 2, unknown) is none
}

// The columns give 12.6 and 13.5 litres. Without rounding those first, the volume would be 13.
test "each column's figure is rounded before the line between them is drawn" {
  expect volume_at(forepeak(), 0.0003, Tilt { trim: -0.25 }) == 0.014
}
