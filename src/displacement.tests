import ./samples { before_loading, heron, survey_of }
import ./ship { Length, MarkOffsets }
import ./waterline { Drafts, Sides }

fn upright(forward: Depth, midships: Depth, aft: Depth) -> Displacement {
  drafts = Drafts {
    forward: Sides { port: forward, starboard: forward },
    midships: Sides { port: midships, starboard: midships },
    aft: Sides { port: aft, starboard: aft },
  }

  ship = Ship { ..heron(), marks: MarkOffsets { forward: 0, midships: 0, aft: 0 } }
  of(ship, waterline.of(ship, drafts), 1.025)
}

// These figures were worked out separately, to 50 digits.
test "a worked example" {
  drafts = survey_of(before_loading).drafts() else panic("the sample has all six")
  found = of(heron(), waterline.of(heron(), drafts), 1.0185)
  expect found.table.draft == 5.0096 and found.table.displacement == 21_545.6
  expect found.first_trim_correction == -188.298
  expect found.second_trim_correction == 18.775
  expect found.list_correction == 0.022
  expect found.density_correction == -135.556
  expect found.total == 21_240.543
}

// Heron's displacement in the table, its four corrections and their total. The drafts go from
// forward to aft, and port comes first.
fn workings(marks: [Depth; 6], water: WaterDensity) -> List<Tonnes> {
  drafts = Drafts {
    forward: Sides { port: marks[0], starboard: marks[1] },
    midships: Sides { port: marks[2], starboard: marks[3] },
    aft: Sides { port: marks[4], starboard: marks[5] },
  }

  found = of(heron(), waterline.of(heron(), drafts), water)
  [
    found.table.displacement,
    found.first_trim_correction,
    found.second_trim_correction,
    found.list_correction,
    found.density_correction,
    found.total,
  ]
}

// The figures in the next three were worked out separately, in exact fractions.
test "down by the head, listing to port, in water that's heavier than the table's" {
  expect workings([6.93, 6.71, 5.96, 5.52, 4.64, 4.48], 1.031)
    == [24_931.875, 227.163, 47.72, 1.162, 147.559, 25_355.479]
}

test "down by the head with the centre of flotation aft, listing to starboard, in fresh water" {
  expect workings([10.88, 10.97, 9.52, 9.95, 8.41, 8.6], 0.9965)
    == [44_459.735, -73.091, 63.835, 1.109, -1_235.971, 43_215.617]
}

test "down by the stern with the centre of flotation aft, in very salt water" {
  expect workings([8.05, 8.02, 9.33, 9.21, 10.7, 10.66], 1.0475)
    == [42_303.385, 40.225, 76.255, 0.086, 931.17, 43_351.121]
}

test "a level ship in the table's water needs no corrections" {
  expect upright(8, 8, 8).total == 35_750
}

// At 5 m Heron's centre of flotation is 4.5 m forward of midships. Tipping the ship about that
// point moves no weight, so the first correction has to cancel what the deeper midships draft adds.
test "tipping the ship about its centre of flotation doesn't change its weight" {
  tipped = each(upright(4.145, 5.045, 5.945), upright(5.855, 4.955, 4.055))
  expect (tipped.table.displacement - 21_500).abs() > 200
  expect (tipped.table.displacement + tipped.first_trim_correction - 21_500).abs() < 10
}

test "near an end of the table, the MTC comes from its last metre" {
  expect upright(3.1, 3.2, 3.3).mtc_span
    == MtcSpan { low_draft: 3, low_mtc: 440, high_draft: 4, high_mtc: 460 }
  expect upright(11, 11, 11).mtc_span
    == MtcSpan { low_draft: 10, low_mtc: 640, high_draft: 11, high_mtc: 675 }
}

test "the largest figures that a ship may have don't overflow" {
  length = each(Length(10), Length(500))
  lcf = length.div(2, :down)
  ship = Ship {
    ..heron(),
    length,
    marks: MarkOffsets { forward: length.div(4, :down), midships: 0, aft: -length.div(4, :down) },
    table_density: 0.99,
    hydrostatics: [
      HydrostaticRow { draft: 0, displacement: 0, tpc: 0, lcf, mtc: 0 },
      HydrostaticRow { draft: 24.5, displacement: 999_998, tpc: 500, lcf, mtc: 0 },
      HydrostaticRow { draft: 25.5, displacement: 999_999, tpc: 500, lcf, mtc: 20_000 },
      HydrostaticRow { draft: 50, displacement: 1_000_000, tpc: 500, lcf, mtc: 20_000 },
    ],
  }

  drafts = Drafts {
    forward: Sides { port: 0, starboard: 0 },
    midships: Sides { port: 0, starboard: 50 },
    aft: Sides { port: 50, starboard: 50 },
  }

  expect of(ship, waterline.of(ship, drafts), 1.05).total > 1_000_000
}
