import ./samples { heron, surveyed_job }

test "a weight goes to the nearest tonne, and a half goes away from zero" {
  cases: List<(Tonnes, Int)> = [
    (0, 0),
    (0.282, 0),
    (0.499, 0),
    (0.5, 1),
    (112.499, 112),
    (112.5, 113),
    (113.5, 114),
  ]
  for (weight, tonnes) in cases { expect of(weight) == tonnes and of(-weight) == -tonnes }
}

test "a total's rounding is what its rounded parts leave over" {
  calculation = surveyed_job().calculation(heron()) else panic("the job is complete")

  // 21546 - 188 + 19 + 0 - 136 is 21241, as 21240.543 is.
  expect displacement_rounding(calculation.before.displacement) == 0

  // 47337 - 0 - 568 is 46769, but 46769.627 is 46770.
  expect net_rounding(calculation.after) == 1

  // 46770 - 11024 is 35746, as 35746.114 is.
  expect cargo_rounding(calculation) == 0
}
