// The ship and the readings that the tests share.
import json
import ./job { Job, Party, Person, Stage, Terms, Verdict }
import ./point { Measure, Point }
import ./ship { Ship }
import ./survey { Survey }

pub const heron_json = `
  {
    "name": "Heron", "length": 180, "breadth": 30, "table_density": 1.025,
    "marks": {"forward": 2, "midships": 0.5, "aft": -8},
    "hydrostatics": [
      {"draft": 3, "displacement": 12500, "tpc": 44, "lcf": -6, "mtc": 440},
      {"draft": 5, "displacement": 21500, "tpc": 46, "lcf": -4.5, "mtc": 480},
      {"draft": 8, "displacement": 35750, "tpc": 49, "lcf": -1, "mtc": 570},
      {"draft": 11, "displacement": 50900, "tpc": 52, "lcf": 2.5, "mtc": 675}],
    "tanks": [
      {"name": "Ballast", "rows": [
        {"level": 0, "volume": 0}, {"level": 2, "volume": 3000}, {"level": 10, "volume": 11000}]},
      {"name": "Fuel", "density": 0.95, "rows": [
        {"level": 0, "volume": 5}, {"level": 6, "volume": 905}]}]
  }
  `

pub fn heron() -> Ship {
  json.try_decode<Ship>(heron_json) else panic("the sample is valid")
}

// Each is a point's name and a value.
pub type Notebook = [(Str, Measure)]

// Heron in ballast, upright and trimmed by the stern.
pub const before_loading: Notebook = [
  ("draft:forward_port", 4.21),
  ("draft:forward_starboard", 4.23),
  ("draft:midships_port", 4.98),
  ("draft:midships_starboard", 5.04),
  ("draft:aft_port", 5.75),
  ("draft:aft_starboard", 5.79),
  ("water_density", 1.018),
  ("water_density", 1.019),
  ("tank_level:Ballast", 8.43),
  ("tank_density:Ballast", 1.021),
  ("tank_level:Fuel", 4.1),
]

pub const after_loading: Notebook = [
  ("draft:forward_port", 10.11),
  ("draft:forward_starboard", 10.11),
  ("draft:midships_port", 10.36),
  ("draft:midships_starboard", 10.34),
  ("draft:aft_port", 10.48),
  ("draft:aft_starboard", 10.47),
  ("water_density", 1.02),
  ("water_density", 1.02),
  ("tank_level:Ballast", 0),
  ("tank_level:Fuel", 3.95),
]

// The barge and the readings of README.md's example, which gives 2717.142 t.
pub const barge_json = `
  {
    "name": "Barge 7", "length": 80, "breadth": 12, "table_density": 1.025,
    "marks": {"forward": 1.5, "midships": 0, "aft": -2},
    "hydrostatics": [
      {"draft": 0.5, "displacement": 450, "tpc": 9.5, "lcf": -0.4, "mtc": 58},
      {"draft": 4.5, "displacement": 4330, "tpc": 9.9, "lcf": 0.6, "mtc": 65}],
    "tanks": [{"name": "Forepeak", "rows": [{"level": 0, "volume": 0}, {"level": 4, "volume": 180}]}]
  }
  `

pub const fuel_json = `
  {"name": "Fuel", "ullage": true, "density": 0.9, "rows": [
    {"level": 0.5, "volume": 60}, {"level": 2.5, "volume": 20}, {"level": 3.5, "volume": 0}]}
  `

pub const plain_forepeak_json = `
  {"name": "Forepeak", "rows": [{"level": 0, "volume": 0}, {"level": 4, "volume": 180}]}
  `

pub const trimmed_forepeak_json = `
  {"name": "Forepeak", "trims": [-1, 0, 2], "rows": [
    {"level": 0, "volumes": [0, 0, 6]},
    {"level": 2, "volumes": [84, 90, 102]},
    {"level": 4, "volumes": [174, 180, 180]}]}
  `

pub const forepeak_json = `
  {"name": "Forepeak", "trims": [-1, 0, 2], "lists": [-2, 0, 2], "rows": [
    {"level": 0, "volumes": [0, 0, 6], "corrections": [1, 0, -1]},
    {"level": 2, "volumes": [84, 90, 102], "corrections": [3, 0, -4]},
    {"level": 4, "volumes": [174, 180, 180], "corrections": [2, 0, 0]}]}
  `

// The barge, with these tanks in place of its own.
pub fn barge_with(tanks: [Str]) -> Text {
  barge_json.replace(plain_forepeak_json.trim(), tanks.join(", "))
}

// The barge, with its Forepeak's table under each of these names.
pub fn barge_with_names(names: [Text]) -> Text {
  tanks = names.map(name => plain_forepeak_json.replace(`"Forepeak"`, json.quote(name)))
  barge_with([tanks.join(", ")])
}

pub const barge_before: Notebook = [
  ("draft:forward_port", 1.2),
  ("draft:forward_starboard", 1.2),
  ("draft:midships_port", 1.2),
  ("draft:midships_starboard", 1.2),
  ("draft:aft_port", 1.2),
  ("draft:aft_starboard", 1.2),
  ("water_density", 1.018),
  ("water_density", 1.019),
  ("tank_level:Forepeak", 2.5),
  ("tank_density:Forepeak", 1.02),
]

pub const barge_after: Notebook = [
  ("draft:forward_port", 3.9),
  ("draft:forward_starboard", 3.9),
  ("draft:midships_port", 3.9),
  ("draft:midships_starboard", 3.9),
  ("draft:aft_port", 3.9),
  ("draft:aft_starboard", 3.9),
  ("water_density", 1.018),
  ("water_density", 1.019),
  ("tank_level:Forepeak", 0),
]

// A ship's tables, and the readings of its two surveys.
pub data Loading { tables: Str, before: Notebook, after: Notebook }

pub const of_heron = Loading { tables: heron_json, before: before_loading, after: after_loading }
pub const of_barge = Loading { tables: barge_json, before: barge_before, after: barge_after }

// Readings of the marks, in the order forward, midships and aft, each port and then starboard.
pub fn drafts(values: [Measure]) -> List<(Str, Measure)> {
  List.filled_by(values.size, i => (barge_before[i].0, values[i]))
}

pub fn point_named(name: Str) -> Point { Point.read(name) else panic("that's a point's name") }

// A survey of Heron with these readings.
pub fn survey_of(notebook: Notebook) -> Survey {
  ship = heron()
  var survey = Survey()
  for (name, value) in notebook { survey = survey.with_reading(ship, point_named(name), value) }
  survey
}

pub fn terms() -> Terms {
  Terms {
    ship_id: "heron",
    cargo: "Wheat",
    surveyor: Person { id: "sam", name: "Sam" },
    officer: Person { id: "olga", name: "Olga" },
  }
}

// A job on Heron with both surveys complete.
pub fn surveyed_job(before: Notebook = before_loading) -> Job {
  ship = heron()
  var job = Job(terms())
  for (name, value) in before { job.record(ship, :before, point_named(name), value) }
  for (name, value) in after_loading { job.record(ship, :after, point_named(name), value) }
  job
}

// A job on this ship, with each request met by `reading` until there are none.
pub fn job_as_requested(ship: Ship, reading: fn(Stage, Point) -> Measure) -> Job {
  var job = Job(terms())
  while job.work_left(ship) is some((stage, requests)) {
    point = requests[0].point
    job.record(ship, stage, point, reading(stage, point))
  }

  job
}

// Gives the party's answer to the current revision of a job on Heron.
pub fn say(edit job: Job, party: Party, verdict: Verdict) {
  _ = job.answer(heron(), party, job.revision, verdict, Moment.epoch())
}
