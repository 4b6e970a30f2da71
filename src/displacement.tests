import ./samples { before_loading, heron, survey_of }
import ./ship { Length, MarkOffsets }
import ./waterline { Drafts, Sides }

fn upright(forward: Depth, midships: Depth, aft: Depth) -> Displacement {
  drafts = Drafts {
    forward: Sides { port: forward, starboard: forward },
    midships: Sides { port: midships, starboard: midships },
    aft: Sides { port: aft, starboard: aft },
  }

  ship = Ship { ..heron(), marks: MarkOffsets { forward: 0, midships: 0, aft: 0 } }
  of(ship, waterline.of(ship, drafts), 1.025)
}

// These figures were worked out separately, to 50 digits.
test "a worked example" {
  drafts = survey_of(before_loading).drafts() else panic("the sample has all six")
  found = of(heron(), waterline.of(heron(), drafts), 1.0185)
  expect found.table.draft == 5.0096 and found.table.displacement == 21_545.6
  expect found.first_trim_correction == -188.298
  expect found.second_trim_correction == 18.775
  expect found.list_correction == 0.022
  expect found.density_correction == -135.556
  expect found.total == 21_240.543
}

test "a level ship in the table's water needs no corrections" {
  expect upright(8, 8, 8).total == 35_750
}

// At 5 m Heron's centre of flotation is 4.5 m forward of midships. Tipping the ship about that
// point moves no weight, so the first correction has to cancel what the deeper midships draft adds.
test "tipping the ship about its centre of flotation doesn't change its weight" {
  tipped = each(upright(4.145, 5.045, 5.945), upright(5.855, 4.955, 4.055))
  expect (tipped.table.displacement - 21_500).abs() > 200
  expect (tipped.table.displacement + tipped.first_trim_correction - 21_500).abs() < 10
}

test "near an end of the table, the MTC comes from its last metre" {
  expect upright(3.1, 3.2, 3.3).mtc_span
    == MtcSpan { low_draft: 3, low_mtc: 440, high_draft: 4, high_mtc: 460 }
  expect upright(11, 11, 11).mtc_span
    == MtcSpan { low_draft: 10, low_mtc: 640, high_draft: 11, high_mtc: 675 }
}

test "the largest figures that a ship may have don't overflow" {
  length = each(Length(10), Length(500))
  lcf = length.div(2, :down)
  ship = Ship {
    ..heron(),
    length,
    marks: MarkOffsets { forward: length.div(4, :down), midships: 0, aft: -length.div(4, :down) },
    table_density: 0.99,
    hydrostatics: [
      HydrostaticRow { draft: 0, displacement: 0, tpc: 0, lcf, mtc: 0 },
      HydrostaticRow { draft: 24.5, displacement: 999_998, tpc: 500, lcf, mtc: 0 },
      HydrostaticRow { draft: 25.5, displacement: 999_999, tpc: 500, lcf, mtc: 20_000 },
      HydrostaticRow { draft: 50, displacement: 1_000_000, tpc: 500, lcf, mtc: 20_000 },
    ],
  }

  drafts = Drafts {
    forward: Sides { port: 0, starboard: 0 },
    midships: Sides { port: 0, starboard: 50 },
    aft: Sides { port: 50, starboard: 50 },
  }

  expect of(ship, waterline.of(ship, drafts), 1.05).total > 1_000_000
}
