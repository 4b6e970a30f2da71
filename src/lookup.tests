import ./samples { heron }

test "each row of a table gives its own figures" {
  ship = heron()
  for row in ship.hydrostatics { expect hydrostatics_at(ship, row.draft) == row }
  for tank in ship.tanks {
    for row in tank.rows { expect volume_at(tank, row.level) == row.volume }
  }
}

test "a depth between two rows is interpolated" {
  expect hydrostatics_at(heron(), 6)
    == HydrostaticRow { draft: 6, displacement: 26_250, tpc: 47, lcf: -3.3333, mtc: 510 }
  expect volume_at(heron().tanks[0], 0.5) == 750
  expect volume_at(heron().tanks[0], 9.9999) == 10_999.9
}

test "there's no value just beyond either end" {
  expect hydrostatics_at(heron(), each(2.9999, 11.0001)) is none
  expect volume_at(heron().tanks[1], each(-0.0001, 6.0001)) is none
}

test "a deeper ship is never lighter" (a: Depth, b: Depth) {
  (shallow, deep) = (3 + min(a, b).div(7, :down), 3 + max(a, b).div(7, :down))
  light = hydrostatics_at(heron(), shallow) else panic("it's in the table")
  heavy = hydrostatics_at(heron(), deep) else panic("it's in the table")
  expect light.displacement <= heavy.displacement
}
