import ./samples { after_loading, before_loading, heron, point_named, surveyed_job, terms }

fn Job.say(edit self, party: Party, verdict: Verdict) {
  _ = @answer(heron(), party, @revision, verdict, Moment.epoch())
}

fn agreed_job() -> Job {
  var job = surveyed_job()
  for party in Party.all { job.say(party, :confirmed) }
  job
}

test "it takes both confirmations to agree, and one dispute to disagree" {
  (first, second) = each((Party.surveyor, Party.officer), (Party.officer, Party.surveyor))
  var job = surveyed_job()
  job.say(first, :confirmed)
  expect job.status(heron()) == :awaiting_answers
  job.say(second, :disputed("The aft mark was under the swell."))
  expect job.status(heron()) == :disputed
  job.say(second, :confirmed)
  expect job.status(heron()) == :agreed
}

test "a correction to either survey clears both confirmations, even if the value is the same" {
  var job = agreed_job()
  _ = job.correct(heron(), each(Stage.all), :tank_level("Fuel"), 1, each(4.1, 3.95))
  expect job.surveyor_answer is none and job.officer_answer is none
  expect job.status(heron()) == :awaiting_answers
}

test "so does a repeat" {
  var job = agreed_job()
  job.record(heron(), :after, :water_density, 1.021)
  expect job.status(heron()) == :awaiting_answers
}

test "a refused correction leaves the confirmations" {
  var job = agreed_job()
  expect job.correct(heron(), :after, :tank_level("Fuel"), 1, 7) fails :outside_table(_)
  expect job.status(heron()) == :agreed
}

test "a correction can reopen the first survey, and the second still takes readings" {
  var job = agreed_job()
  _ = job.correct(heron(), :before, :water_density, 1, 1.01)
  job.record(heron(), :after, :water_density, 1.02)
  expect job.status(heron()) == :surveying_before
  expect job.say(:officer, :confirmed) fails :incomplete
}

test "a ship that's no heavier has no cargo to confirm" {
  second = each(before_loading, after_loading)
  var job = Job(terms())
  for (name, value) in after_loading { job.record(heron(), :before, point_named(name), value) }
  for (name, value) in second { job.record(heron(), :after, point_named(name), value) }
  expect job.say(:officer, :confirmed) fails :no_cargo
  job.say(:officer, :disputed("The surveys are the wrong way round."))
}
