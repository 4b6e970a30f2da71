import ./samples { after_loading, before_loading, heron, point_named, say, surveyed_job, terms }

fn agreed_job() -> Job {
  var job = surveyed_job()
  for party in Party.all { say(edit job, party, :confirmed) }
  job
}

// An old job, as old_jobs.stet finds it: confirmed, with no figures. Only this module can build
// one.
pub fn old_job(before: Survey, after: Survey, cargo: Tonnes) -> Job {
  answer = Answer { verdict: :confirmed, revision: 0, cargo, at: Moment.epoch() }
  Job { terms: terms(), before, after, officer_answer: answer }
}

test "it takes both confirmations to agree, and one dispute to disagree" {
  (first, second) = each((Party.surveyor, Party.officer), (Party.officer, Party.surveyor))
  var job = surveyed_job()
  say(edit job, first, :confirmed)
  expect job.status(heron()) == :awaiting_answers
  say(edit job, second, :disputed("The aft mark was under the swell."))
  expect job.status(heron()) == :disputed
  say(edit job, second, :confirmed)
  expect job.status(heron()) == :agreed
}

test "a correction to either survey clears both confirmations, even if the value is the same" {
  var job = agreed_job()
  _ = job.correct(heron(), each(Stage.all), :tank_level("Fuel"), 1, each(4.1, 3.95))
  expect job.surveyor_answer is none and job.officer_answer is none
  expect job.status(heron()) == :awaiting_answers
}

test "so does a repeat" {
  var job = agreed_job()
  job.record(heron(), :after, :water_density, 1.021)
  expect job.status(heron()) == :awaiting_answers
}

test "a refused correction leaves the confirmations" {
  var job = agreed_job()
  expect job.correct(heron(), :after, :tank_level("Fuel"), 1, 7) fails :outside_table(_)
  expect job.status(heron()) == :agreed
}

test "a correction can reopen the first survey, and the second still takes readings" {
  var job = Job(terms())
  for (name, value) in after_loading { job.record(heron(), :before, point_named(name), value) }
  job.record(heron(), :after, :water_density, 1.02)
  _ = job.correct(heron(), :before, :tank_level("Ballast"), 1, 2)
  job.record(heron(), :after, :water_density, 1.02)
  expect job.status(heron()) == :surveying_before
  expect say(edit job, :officer, :confirmed) fails :incomplete
}

type Line = Int where 0 <= it < 11
type Steps = Int where -25 <= it <= 25

// Corrects a line of `before_loading`, or a repeat of it. A step is 0.02 m or 0.001 t/m3.
data Afterthought { line: Line, steps: Steps, is_repeat: Bool }

fn Job.think_again(edit self, thought: Afterthought) {
  (name, first) = before_loading[thought.line]
  step: Measure = if name.contains("density") { 0.001 } else { 0.02 }
  number = if thought.is_repeat { @before.readings_at(point_named(name)).size } else { 1 }
  _ = @correct(heron(), :before, point_named(name), number, first + step * thought.steps)
}

test "with the cargo aboard, the repeats that would have been requested are listed instead" (
  thoughts: List<Afterthought>,
) {
  repeats = thoughts.filter(it => it.is_repeat).map(it => before_loading[it.line])
  var unloaded = Job(terms()), loaded = surveyed_job(before_loading + repeats)
  for (name, value) in before_loading + repeats {
    unloaded.record(heron(), :before, point_named(name), value)
  }

  for thought in thoughts {
    unloaded.think_again(thought)
    loaded.think_again(thought)
  }

  requested: List<Request> = if unloaded.work_left(heron()) is some((:before, requests)) {
    requests
  } else {
    []
  }

  found = loaded.calculation(heron()) else panic("only repeats are left")
  expect loaded.work_left(heron()) is none
  expect found.before.unrepeated.map(it => "{it.point} {it.reason}")
    == requested.map(it => "{it.point} {it.reason.code()}")
}

test "a ship that's no heavier has no cargo to confirm" {
  second = each(before_loading, after_loading)
  var job = Job(terms())
  for (name, value) in after_loading { job.record(heron(), :before, point_named(name), value) }
  for (name, value) in second { job.record(heron(), :after, point_named(name), value) }
  expect say(edit job, :officer, :confirmed) fails :no_cargo
  say(edit job, :officer, :disputed("The surveys are the wrong way round."))
}

// Other tables stand in for a later release. These change the cargo, as a new formula would.
fn heron_in_fresher_water() -> Ship { Ship { ..heron(), table_density: 1.02 } }

// By these the loaded ship lists, as it might under a tighter tolerance.
fn narrow_heron() -> Ship { Ship { ..heron(), breadth: 1 } }

test "either party's answer keeps the figures and the status, and the other answers the same" {
  (first, second) = each((Party.surveyor, Party.officer), (Party.officer, Party.surveyor))
  later = each(heron_in_fresher_water(), narrow_heron())
  var job = surveyed_job()
  seen = job.calculation(heron())
  expect job.calculation(later) != seen

  say(edit job, first, each(Verdict.confirmed, Verdict.disputed("Too light.")))
  expect job.calculation(later) == seen and job.status(later) == job.status(heron())
  expect job.answer(later, second, job.revision, :confirmed, Moment.epoch()).cargo == seen?.cargo
  expect job.calculation(later) == seen
}

test "a reading or a correction has the figures worked out afresh, even with the same value" {
  later = each(heron_in_fresher_water(), narrow_heron())
  var repeated = agreed_job(), corrected = agreed_job()
  repeated.record(later, :after, :water_density, 1.02)
  _ = corrected.correct(later, :after, :water_density, 1, 1.02)
  for job in [repeated, corrected] {
    expect job.calculation(later) == surveyed_job().calculation(later)
  }
}
