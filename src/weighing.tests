import ./samples { Notebook, after_loading, before_loading, heron, point_named, survey_of }

fn sample() -> Calculation {
  calculate(heron(), survey_of(before_loading), survey_of(after_loading))
    else panic("it's complete")
}

// These figures were worked out separately, to 50 digits.
test "a worked example" {
  found = sample()
  expect found.before.tanks == [
    TankWeight { name: "Ballast", level: 8.43, volume: 9_430, density: 1.021, weight: 9_628.03 },
    TankWeight { name: "Fuel", level: 4.1, volume: 620, density: 0.95, weight: 589 },
  ]

  expect found.after.tanks == [
    TankWeight { name: "Ballast", level: 0, volume: 0, density: none, weight: 0 },
    TankWeight { name: "Fuel", level: 3.95, volume: 597.5, density: 0.95, weight: 567.625 },
  ]

  expect found.before.net == 11_023.513 and found.after.net == 46_769.627
  expect found.cargo == 35_746.114
}

fn survey_without(notebook: Notebook, index: Int) -> Survey {
  var rest = copy notebook
  _ = rest.remove(index)
  survey_of(rest)
}

test "there's no weight if any reading before loading is left out" {
  before = survey_without(before_loading, each(0..before_loading.size))
  expect calculate(heron(), before, survey_of(after_loading)) is none
}

test "there's no weight if any reading after loading is left out, even an empty tank's" {
  after = survey_without(after_loading, each(0..after_loading.size))
  expect calculate(heron(), survey_of(before_loading), after) is none
}

test "there's no weight while a tank's densities disagree after loading" {
  after = survey_of(before_loading).with_reading(heron(), :tank_density("Ballast"), 1.01)
  expect calculate(heron(), survey_of(before_loading), after) is none
}

test "if they disagree before loading, the last one counts" {
  before = survey_of(before_loading).with_reading(heron(), :tank_density("Ballast"), 1.01)
  found = calculate(heron(), before, survey_of(after_loading)) else panic("it's complete")
  expect found.before.tanks[0].density == 1.01
  expect found.before.unrepeated
    == [Unrepeated { point: :tank_density("Ballast"), reason: "disagreement" }]
}

test "there's no weight until every repeat that a list calls for is in" {
  repeats: Notebook = [
    ("draft:midships_port", 10.2),
    ("draft:midships_starboard", 10.5),
    ("tank_level:Ballast", 0),
    ("tank_level:Fuel", 3.95),
  ]

  var after = survey_of(after_loading)
    .with_correction(heron(), :draft(:midships_port), 1, 10.2)
    .with_correction(heron(), :draft(:midships_starboard), 1, 10.5)

  last = each(0..repeats.size)
  for i in 1..=repeats.size {
    expect calculate(heron(), survey_of(before_loading), after) is none
    (name, value) = repeats[(last + i) % repeats.size]
    after = after.with_reading(heron(), point_named(name), value)
  }

  expect calculate(heron(), survey_of(before_loading), after)?.after.doubts == [:list]
}

test "a tank that turns out not to be empty needs its own density, and not the other survey's" {
  after = survey_of(after_loading).with_correction(heron(), :tank_level("Ballast"), 1, 0.0001)
  expect calculate(heron(), survey_of(before_loading), after) is none
}

test "ballast that's left on board isn't counted as cargo" {
  after = survey_of(after_loading)
    .with_correction(heron(), :tank_level("Ballast"), 1, 0.1)
    .with_reading(heron(), :tank_density("Ballast"), 1.02)

  expect calculate(heron(), survey_of(before_loading), after)?.cargo == sample().cargo - 153
}

test "a ship that hasn't changed has no cargo" {
  survey = survey_of(before_loading)
  expect calculate(heron(), survey, survey)?.cargo == 0
}
