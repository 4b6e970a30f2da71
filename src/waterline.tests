import ./samples { heron }

fn upright(forward: Depth, midships: Depth, aft: Depth) -> Drafts {
  Drafts {
    forward: Sides { port: forward, starboard: forward },
    midships: Sides { port: midships, starboard: midships },
    aft: Sides { port: aft, starboard: aft },
  }
}

fn doubts_of(drafts: Drafts) -> List<Doubt> { of(heron(), drafts).doubts(heron()) }

// Heron's marks are 2, 90.5 and 172 m from its forward perpendicular. This waterline is 5 m deep
// there, and deepens by 1 cm a metre.
test "drafts are carried from the marks to the perpendiculars" {
  line = of(heron(), upright(5.02, 5.905, 6.72))
  expect (line.forward.corrected, line.midships.corrected, line.aft.corrected) == (5, 5.9, 6.8)
  expect line.trim == 1.8 and line.mean_draft == 5.9
}

test "a ship that's down by the head has a negative trim" {
  line = of(heron(), upright(6.78, 5.895, 5.08))
  expect line.trim == -1.8 and line.mean_draft == 5.9
}

test "midships counts for three quarters of the mean draft" {
  expect of(heron(), upright(6, 6.08, 6)).mean_draft == 6.06
}

test "trim is doubtful beyond 1% of the length, either way" {
  expect doubts_of(upright(5.02, 5.905, 6.72)) == []
  expect doubts_of(upright(5.02, 5.905, 6.721)) == [:trim]
  expect doubts_of(upright(6.781, 5.895, 5.08)) == [:trim]
}

test "hog or sag is doubtful beyond 0.1% of the length" {
  expect doubts_of(upright(6, each(5.82, 6.18), 6)) == []
  expect doubts_of(upright(6, each(5.819, 6.181), 6)) == [:bend]
}

// Half a degree is 26.18 cm across Heron's 30 m.
test "a list is doubtful beyond half a degree, either way" {
  level = upright(6, 6, 6)
  expect doubts_of(Drafts { ..level, midships: Sides { port: 5.87, starboard: 6.131 } })
    == [:midships_lean]
  expect doubts_of(Drafts { ..level, midships: Sides { port: 5.87, starboard: 6.132 } }) == [:list]
  expect doubts_of(Drafts { ..level, midships: Sides { port: 6.132, starboard: 5.87 } }) == [:list]
}

test "an end that leans against midships, or further than it, is doubtful" {
  sides = Sides { port: 5.95, starboard: 6.05 }
  leaning = Drafts { forward: sides, midships: sides, aft: sides }
  expect doubts_of(Drafts { ..leaning, forward: Sides { port: 6, starboard: each(5.95, 6.15) } })
    == []
  expect doubts_of(Drafts { ..leaning, forward: Sides { port: 6, starboard: 5.94 } })
    == [:forward_twist]
  expect doubts_of(Drafts { ..leaning, aft: Sides { port: 6, starboard: 6.16 } }) == [:aft_twist]
}

test "a lean at midships that neither end shares is the last of the doubts" {
  leaning = Drafts { ..upright(6, 6, 6), midships: Sides { port: 5.95, starboard: 6.05 } }
  expect doubts_of(Drafts { ..leaning, forward: Sides { port: 6, starboard: 5.94 } })
    == [:forward_twist, :midships_lean]
}

test "swapping port and starboard changes nothing" (drafts: Drafts) {
  mirrored = Drafts {
    forward: drafts.forward.swapped(),
    midships: drafts.midships.swapped(),
    aft: drafts.aft.swapped(),
  }

  expect of(heron(), mirrored).mean_draft == of(heron(), drafts).mean_draft
  expect doubts_of(mirrored) == doubts_of(drafts)
}

fn Sides.swapped(self) -> Sides { Sides { port: @starboard, starboard: @port } }
