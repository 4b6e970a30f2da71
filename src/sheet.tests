import json
import ./fleet { Plan }
import ./point { Measure }
import ./samples { before_loading, heron, heron_json, job_as_requested, surveyed_job }

fn printed(job: Job, precision: Precision = :in_full) -> Text {
  text(
    job,
    heron(),
    job.calculation(heron()) else panic("the job is complete"),
    LastAnswers {},
    precision,
  )
}

// The figure that's `from_end` words from the end of a line, without its decimal point. So a weight
// in full is in kilograms.
fn figure_in(line: Str, from_end: Int) -> Int {
  words = line.words().list()
  words[words.size - from_end].replace(".", "").to_int() else panic("that's a figure")
}

// The lines under a heading.
fn lines_under(page: Str, heading: Str) -> List<Str> {
  rest = page.cut_text("\n{heading}").1 else panic("the page has that section")
  copy rest.cut_text("\n\n").0.lines()[1..]
}

// Adds up one column of a section as a reader would, and expects each "=" to be the total so far.
fn add_up(page: Str, heading: Str, from_end: Int) -> Int {
  var total = 0
  for line in lines_under(page, heading) {
    figure = figure_in(line, from_end)
    match line[0] {
      '+' => total += figure
      '-' => total -= figure
      else => expect line.starts_with("=") and figure == total
    }
  }

  total
}

type Draft = Measure where 3.5 <= it <= 10.5
type Level = Measure where 0 <= it <= 6
type Water = Measure where 0.99 <= it <= 1.05
data Condition { drafts: [Draft; 6], water: Water, ballast: Level, fuel: Level }

// A job on Heron, which is found in these conditions.
fn survey_in(before: Condition, after: Condition) -> Job {
  job_as_requested(heron(), (stage, point) => {
    condition = if stage is :before { before } else { after }
    match point {
      :draft(mark) => condition.drafts[Int(mark)]
      :tank_level(tank) => if tank == "Fuel" { condition.fuel } else { condition.ballast }
      :water_density | :tank_density(_) => condition.water
    }
  })
}

test "the printed figures add up exactly to the cargo" (before: Condition, after: Condition) {
  job = survey_in(before, after)
  page = printed(job)
  cargo_kilograms = add_up(page, "CARGO", 1)
  expect cargo_kilograms == add_up(page, "WEIGHTS", 1) - add_up(page, "WEIGHTS", 2)
  expect cargo_kilograms == job.calculation(heron())?.cargo.units
}

test "they add up for any ship" (plan: Plan) {
  (ship, job) = (plan.ship(), plan.surveyed_job() else return)
  calculation = job.calculation(ship) else panic("the job is complete")
  page = text(job, ship, calculation, LastAnswers {}, :in_full)
  cargo_kilograms = add_up(page, "CARGO", 1)
  expect cargo_kilograms == add_up(page, "WEIGHTS", 1) - add_up(page, "WEIGHTS", 2)
  expect cargo_kilograms == calculation.cargo.units
}

// Each line that has a figure for both surveys, in order, and where the JSON has that figure.
fn expected_lines(ship: Ship) -> List<(Text, Text)> {
  var lines = List<(Text, Text)>()
  for station in ["Forward", "Midships", "Aft"] {
    path = "waterline.{station.lower_ascii()}"
    lines += [
      ("{station}, port", "{path}.port"),
      ("{station}, starboard", "{path}.starboard"),
      ("{station}, mean", "{path}.mean"),
      ("{station}, to the perpendicular", "{path}.correction"),
      ("{station}, corrected", "{path}.corrected"),
    ]
  }

  lines.push(("Trim by the stern", "waterline.trim"))
  if ship.tanks.any(tank => tank.lists is not none) { lines.push(("List to starboard", "list")) }
  lines += [
    ("Mean draft", "waterline.mean_draft"),
    ("TPC (t/cm)", "displacement.table.tpc"),
    ("LCF", "displacement.table.lcf"),
    ("Lower draft for MTC", "displacement.mtc_span.low_draft"),
    ("MTC there", "displacement.mtc_span.low_mtc"),
    ("MTC a metre deeper", "displacement.mtc_span.high_mtc"),
    ("TPC at midships, port", "displacement.port_tpc"),
    ("TPC at midships, starboard", "displacement.starboard_tpc"),
    ("Water density", "displacement.water_density"),
  ]

  for i, tank in ship.tanks {
    level = if tank.ullage == true { "ullage" } else { "level" }
    lines.push(("{tank.name}, {level}", "tanks.{i}.level"))
    if tank.lists is not none {
      lines.push(("{tank.name}, upright volume", "tanks.{i}.upright_volume"))
      lines.push(("{tank.name}, list correction", "tanks.{i}.list_correction"))
    }

    for figure in ["volume", "density"] {
      lines.push(("{tank.name}, {figure}", "tanks.{i}.{figure}"))
    }
  }

  lines += [
    ("+ Displacement at the mean draft", "displacement.table.displacement"),
    ("+ First trim correction", "displacement.first_trim_correction"),
    ("+ Second trim correction", "displacement.second_trim_correction"),
    ("+ List correction", "displacement.list_correction"),
    ("+ Density correction", "displacement.density_correction"),
    ("= Displacement", "displacement.total"),
  ]

  for i, tank in ship.tanks { lines.push(("- {tank.name}", "tanks.{i}.weight")) }
  lines + [("= Net weight", "net")]
}

// The figure at a path such as "before.tanks.0.level", as the sheet should print it.
fn figure_at(calculation: json.Doc, path: Str) -> Text {
  var node = calculation.root()
  for step in path.split('.') {
    node = if step.to_int() is some(index) { node.item(index) } else { node.at(step) }
  }

  if node.json() == "null" { "empty" } else { node.json() }
}

test "for any ship, each line has its own figures, and they're the same as in the JSON" (
  plan: Plan,
) {
  (ship, job) = (plan.ship(), plan.surveyed_job() else return)
  calculation = job.calculation(ship) else panic("the job is complete")
  sent = json.parse(json.encode(calculation))
  lines = workings(ship, calculation, :in_full)
    .lines()
    .filter(line => not line.is_empty() and not line.ends_with("After"))
  expected = expected_lines(ship)
  expect lines.size == expected.size
  for i, (label, path) in expected {
    expect lines[i].trim_start().starts_with(label)
    expect lines[i].words().list().last_items(2)
      == [figure_at(sent, "before.{path}"), figure_at(sent, "after.{path}")]
  }

  expect figure_at(sent, "cargo") == "{calculation.cargo}"
}

test "for any ship, just the tanks with trims are said to be corrected for trim" (plan: Plan) {
  ship = plan.ship()
  names = corrected_for_trim(ship).lines().filter_map(line => line.strip_prefix("  "))
  expect names.join("\n")
    == ship.tanks.filter(tank => tank.trims is not none).map(tank => tank.name).join("\n")
}

test "a doubt that the repeats bore out is printed" {
  level = Condition { drafts: [5; 6], water: 1.02, ballast: 0, fuel: 1 }
  listing = Condition { ..level, drafts: [9, 9, 8.8, 9.2, 9, 9] }
  expect printed(survey_in(level, listing))
    .contains("REPEATS\n  After loading: The ship lists by more than half a degree.\n")
}

test "repeats that were waived are printed, and no doubt is said to have outlasted them" {
  var job = surveyed_job(before_loading + [("tank_level:Fuel", 4.1)])
  _ = job.correct(heron(), :before, :draft(:midships_starboard), 1, 5.3)
  _ = job.correct(heron(), :before, :tank_level("Fuel"), 2, 4.2)
  expect printed(job).contains("""

    DOUBTS
      Before loading: The ship lists by more than half a degree.

    REPEATS NOT TAKEN, AS THE CARGO WAS ABOARD
      Before loading: draft:midships_port (list)
      Before loading: draft:midships_starboard (list)
      Before loading: tank_level:Ballast (list)
      Before loading: tank_level:Fuel (disagreement)

    ANSWERS
    """)
}

test "a whole page" {
  expect printed(surveyed_job()) == """
    DRAFT SURVEY
    Ship      Heron
    Cargo     Wheat
    Revision  21
    Length    180.0000 m between perpendiculars
    Marks     2.0000, 0.5000 and -8.0000 m aft of their perpendiculars
    Tables    for water of 1.0250 t/m3

    DRAFTS (m)                              Before      After
      Forward, port                         4.2100    10.1100
      Forward, starboard                    4.2300    10.1100
      Forward, mean                         4.2200    10.1100
      Forward, to the perpendicular        -0.0182    -0.0043
      Forward, corrected                    4.2018    10.1057
      Midships, port                        4.9800    10.3600
      Midships, starboard                   5.0400    10.3400
      Midships, mean                        5.0100    10.3500
      Midships, to the perpendicular       -0.0046    -0.0011
      Midships, corrected                   5.0054    10.3489
      Aft, port                             5.7500    10.4800
      Aft, starboard                        5.7900    10.4700
      Aft, mean                             5.7700    10.4750
      Aft, to the perpendicular             0.0729     0.0172
      Aft, corrected                        5.8429    10.4922
      Trim by the stern                     1.6411     0.3865
      Mean draft, (F + 6M + A) / 8          5.0096    10.3364

    HYDROSTATICS                            Before      After
      TPC (t/cm)                            46.010     51.336
      LCF (m aft of midships)              -4.4888     1.7258
      Lower draft for MTC (m)               4.5096     9.8364
      MTC there (t m/cm)                   470.192    634.274
      MTC a metre deeper (t m/cm)          495.288    669.274
      TPC at midships, port (t/cm)          45.980     51.360
      TPC at midships, starboard (t/cm)     46.040     51.340
      Water density (t/m3)                  1.0185     1.0200

    TANKS                                   Before      After
      Ballast, level (m)                    8.4300     0.0000
      Ballast, volume (m3)                9430.000      0.000
      Ballast, density (t/m3)               1.0210      empty
      Fuel, level (m)                       4.1000     3.9500
      Fuel, volume (m3)                    620.000    597.500
      Fuel, density (t/m3)                  0.9500     0.9500

    WEIGHTS (t)                             Before      After
    + Displacement at the mean draft     21545.600  47548.820
    + First trim correction               -188.298     19.023
    + Second trim correction                18.775      1.452
    + List correction                        0.022      0.002
    + Density correction                  -135.556   -232.045
    = Displacement                       21240.543  47337.252
    - Ballast                             9628.030      0.000
    - Fuel                                 589.000    567.625
    = Net weight                         11023.513  46769.627

    CARGO (t)
    + Net weight after loading   46769.627
    - Net weight before loading  11023.513
    = Cargo                      35746.114

    ANSWERS
    Surveyor  Sam   has not answered
    Officer   Olga  has not answered

    """
}

// A slow way to round a weight as the ordinary sheet prints it, by its digits.
fn rounded_by_hand(weight: Str) -> Text {
  (before_point, after_point) = weight.trim_prefix("-").cut('.')
  var tonnes = before_point.to_int() else panic("that's a figure")
  if (after_point else panic("a weight has a point"))[0] >= '5' { tonnes += 1 }
  if weight.starts_with("-") and tonnes != 0 { "-{tonnes}" } else { "{tonnes}" }
}

test "for any ship, the whole tonnes add up to the cargo, rounded to the nearest" (plan: Plan) {
  (ship, job) = (plan.ship(), plan.surveyed_job() else return)
  calculation = job.calculation(ship) else panic("the job is complete")
  page = text(job, ship, calculation, LastAnswers {}, :whole_tonnes)
  cargo_tonnes = add_up(page, "CARGO", 1)
  expect cargo_tonnes == rounded_by_hand("{calculation.cargo}").to_int()

  nets = lines_under(page, "CARGO")[..2].map(line => figure_in(line, 1))
  expect nets == [add_up(page, "WEIGHTS", 1), add_up(page, "WEIGHTS", 2)]
}

// The words of each line of an ordinary sheet, as the office would retype them in whole tonnes.
fn retyped(page: Str) -> List<Text> {
  var lines: List<Text> = ["DRAFT SURVEY, IN WHOLE TONNES"], weights_per_line = 0
  for line in page.lines()[1..] {
    if line.is_empty() { weights_per_line = 0 }
    var words = line.words().map(word => "{word}")
    for i in words.size - weights_per_line..words.size { words[i] = rounded_by_hand(words[i]) }
    lines.push(words.join(" "))
    if line.starts_with("WEIGHTS") { weights_per_line = 2 }
    if line.starts_with("CARGO") { weights_per_line = 1 }
  }

  lines
}

fn expect_retyped(job: Job, ship: Ship, calculation: Calculation) {
  page = text(job, ship, calculation, LastAnswers {}, :whole_tonnes)
  others = page.lines().filter(line => not line.starts_with(rounding_label))
  expect others.map(line => line.words().list().join(" "))
    == retyped(text(job, ship, calculation, LastAnswers {}, :in_full))
  for figures in page.lines().filter_map(line => line.strip_prefix(rounding_label)) {
    expect figures.words().any(figure => figure != "0")
  }
}

test "for any ship, it's the ordinary sheet retyped, with only the roundings that it needs" (
  plan: Plan,
) {
  (ship, job) = (plan.ship(), plan.surveyed_job() else return)
  expect_retyped(job, ship, job.calculation(ship) else panic("the job is complete"))
}

test "a tank that's named like the line for rounding can be told from it" {
  job = surveyed_job()
  calculation = job.calculation(heron()) else panic("the job is complete")
  expect_retyped(job, json.decode<Ship>(heron_json.replace("Fuel", rounding_label)), calculation)
}

test "a page's weights in whole tonnes, where one net weight needs a rounding" {
  expect printed(surveyed_job(), :whole_tonnes).contains("""

    WEIGHTS (t)                            Before    After
    + Displacement at the mean draft        21546    47549
    + First trim correction                  -188       19
    + Second trim correction                   19        1
    + List correction                           0        0
    + Density correction                     -136     -232
    = Displacement                          21241    47337
    - Ballast                                9628        0
    - Fuel                                    589      568
    + Rounding to whole tonnes                  0        1
    = Net weight                            11024    46770

    CARGO (t)
    + Net weight after loading   46770
    - Net weight before loading  11024
    = Cargo                      35746

    """)
}
