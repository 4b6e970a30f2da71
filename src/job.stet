// A job is the weighing of one cargo: who takes part, its two surveys, and what each party
// says of the result.
import server/store
import ./guide { Request }
import ./point { Measure, Point }
import ./ship { Ship }
import ./survey { Survey }
import ./units { Name, Remark, Tonnes }
import ./weighing { Calculation, accounts_for_every_tank, floats_as_read, shows_waived_repeats }

pub type Stage = before | after
pub type Party = surveyor | officer

pub data Person { id: Text, name: Text }

// What the clerk sets as the job is opened.
pub data Terms { ship_id: Text, cargo: Name, surveyor: Person, officer: Person }
  where surveyor.id != officer.id

pub fn Terms.party_of(self, user_id: Str) -> Party? {
  if user_id == @surveyor.id { :surveyor } else if user_id == @officer.id { :officer } else { none }
}

pub type Verdict = confirmed | disputed(Remark)

// What a party said of the cargo's weight at one revision.
pub data Answer { verdict: Verdict, revision: Int, cargo: Tonnes, at: Moment }

pub type Job {
  pub readonly terms: Terms,
  pub readonly before: Survey = Survey(),
  pub readonly after: Survey = Survey(),
  pub readonly revision: Int = 0,  // counts the readings and corrections
  pub readonly surveyor_answer: Answer? = none,
  pub readonly officer_answer: Answer? = none,
  pub readonly kept: Calculation? = none,  // as it was when this revision was first answered
}
  // Rule 5. An answer is always to the current revision, and any change to a reading makes a new
  // one.
  claim if @surveyor_answer is some(answer) { answer.revision == @revision }
  claim if @officer_answer is some(answer) { answer.revision == @revision }
  claim every method {
    (identical(@before, old @before)
        and identical(@after, old @after)
        and @revision == old @revision)
      or (@revision > old @revision and @surveyor_answer is none and @officer_answer is none)
  }

  // Rule 8. Both answers are to the kept figures, which last as long as their revision.
  claim if @kept is some(figures) {
    (@surveyor_answer is not none or @officer_answer is not none)
      and (if @surveyor_answer is some(answer) { answer.cargo == figures.cargo })
      and (if @officer_answer is some(answer) { answer.cargo == figures.cargo })
  }

  claim every method {
    (old @kept) is none or @revision > old @revision or identical(@kept, old @kept)
  }

pub Job is store.Row
pub Job is Equal

pub fn Job.new(take terms: Terms) -> Job {
  claim every ship: Ship { result.fits(ship) }

  Job { terms }
}

// Rule 1, for both surveys.
pub spec fn Job.fits(self, ship: Ship) -> Bool { @before.fits(ship) and @after.fits(ship) }

pub fn Job.is_answered(self) -> Bool { @surveyor_answer is not none or @officer_answer is not none }

// Rule 10. The unloaded ship can't be read again once the survey after loading has begun.
fn Job.is_cargo_aboard(self) -> Bool { not @after.readings.is_empty() }

// The claims say that for themselves, so that they'd catch a slip in `is_cargo_aboard`.
spec fn Job.waives_repeats(self, stage: Stage) -> Bool {
  stage is :before and not @after.readings.is_empty()
}

spec fn Job.owes(self, ship: Ship, stage: Stage, point: Point) -> Bool {
  not @is_answered()
    and if @waives_repeats(stage) {
      guide.is_missing(ship, @survey(stage), point)
    } else {
      guide.is_owed(ship, @survey(stage), point)
    }
}

spec fn Job.has_finished(self, ship: Ship, stage: Stage) -> Bool {
  @is_answered()
    or if @waives_repeats(stage) {
      guide.is_fully_read(ship, @survey(stage))
    } else {
      guide.is_settled(ship, @survey(stage))
    }
}

spec fn Job.is_complete(self, ship: Ship) -> Bool {
  @has_finished(ship, :before) and @has_finished(ship, :after)
}

// The first survey that isn't complete, and what it needs.
pub fn Job.work_left(self, ship: Ship) -> (Stage, List<Request>)? {
  claim result?.0
    == if not @has_finished(ship, :before) {
      some(Stage.before)
    } else if not @has_finished(ship, :after) {
      some(Stage.after)
    } else {
      none
    }

  claim if result is some((stage, requests)) {
    every point: Point {
      @owes(ship, stage, point) == any request in requests { request.point == point }
    }
  }

  // Nobody is sent to read the unloaded ship again once the cargo is aboard.
  claim if result is some((:before, requests)) and not @after.readings.is_empty() {
    every request in requests { request.reason is :unread | :second_sample }
  }

  // An answered revision stays complete, even if this release's tolerances are tighter.
  if @is_answered() { return none }

  for_before = if @is_cargo_aboard() {
    guide.missing(ship, @before)
  } else {
    guide.requests(ship, @before)
  }

  if not for_before.is_empty() { return (:before, for_before) }
  for_after = guide.requests(ship, @after)
  if for_after.is_empty() { none } else { (:after, for_after) }
}

// Returns none while there's work left.
pub fn Job.calculation(self, ship: Ship) -> Calculation? {
  claim if @is_answered() { identical(result, @kept) }
  claim if not @is_answered() { (result is not none) == @is_complete(ship) }
  claim if not @is_answered() and result is some(found) {
    accounts_for_every_tank(ship, @before, found.before)
      and accounts_for_every_tank(ship, @after, found.after)
      and floats_as_read(ship, @before, found.before)
      and floats_as_read(ship, @after, found.after)
      and shows_waived_repeats(ship, @before, found.before)
      and found.after.unrepeated.is_empty()
  }

  if @is_answered() { @kept } else { weighing.calculate(ship, @before, @after) }
}

pub fn Job.survey(self, stage: Stage) -> read Survey {
  match stage {
    :before => @before
    :after => @after
  }
}

pub data OutOfTurn {}
pub data CargoAboard {}

// Adds a first reading or a repeat.
pub fn Job.record(edit self, ship: Ship, stage: Stage, point: Point, value: Measure) {
  claim if succeeds { survey.is_within_tables(ship, point, value) }
  claim if (old self).fits(ship) { @fits(ship) }
  claim if succeeds { @revises(old self, stage, point) }
  claim if succeeds {
    @survey(stage).readings_at(point) == (old self).survey(stage).readings_at(point) + [value]
  }

  claim if fails { identical(self, old self) }

  spec is_in_turn =
    stage is :before or not (old @after).readings.is_empty() or guide.is_settled(ship, old @before)
  spec is_too_late = (old self).waives_repeats(stage) and (old @before).readings_at(point).size > 0
  claim if succeeds { is_in_turn }
  claim is_too_late == fails CargoAboard
  claim if is_in_turn
      and not is_too_late
      and (old self).survey(stage).takes_reading(ship, point, value) {
    succeeds
  }

  // Rule 10. This comes before the tables, since the stage is the likelier slip.
  if @is_cargo_aboard() and stage is :before and not @before.readings_at(point).is_empty() {
    fail CargoAboard {}
  }

  // What's missing from the first survey can't be read once the cargo is on board.
  starts_second = stage is :after and not @is_cargo_aboard()
  if starts_second and not guide.requests(ship, @before).is_empty() { fail OutOfTurn {} }
  @revise(stage, @survey(stage).with_reading(ship, point, value))
}

// Returns the value that was replaced.
pub fn Job.correct(
  edit self,
  ship: Ship,
  stage: Stage,
  point: Point,
  number: Int,
  value: Measure,
) -> Measure {
  claim if succeeds { survey.is_within_tables(ship, point, value) }
  claim if (old self).fits(ship) { @fits(ship) }
  claim if succeeds { @revises(old self, stage, point) }
  claim if succeeds {
    earlier = (old self).survey(stage).readings_at(point)
    1 <= number <= earlier.size
      and result == earlier[number - 1]
      and @survey(stage).readings_at(point) == earlier.with_item_at(number - 1, value)
  }

  claim if fails { identical(self, old self) }
  claim if (old self).survey(stage).takes_correction(ship, point, number, value) { succeeds }

  revised = @survey(stage).with_correction(ship, point, number, value)
  replaced = @survey(stage).readings_at(point)[number - 1]
  @revise(stage, revised)
  replaced
}

// This is the next revision of `was`. It has no answers or kept figures, and the same readings at
// every other point.
pub spec fn Job.revises(self, was: Job, stage: Stage, point: Point) -> Bool {
  identical(@terms, was.terms)
    and @revision == was.revision + 1
    and @surveyor_answer is none
    and @officer_answer is none
    and @kept is none
    and match stage {
      :before => @before.differs_only_at(was.before, point) and identical(@after, was.after)
      :after => @after.differs_only_at(was.after, point) and identical(@before, was.before)
    }
}

fn Job.revise(edit self, stage: Stage, take revised: Survey) {
  match stage {
    :before => @before = revised
    :after => @after = revised
  }

  @revision += 1
  @surveyor_answer = none
  @officer_answer = none
  @kept = none
}

pub fn Job.answer_of(self, party: Party) -> Answer? {
  match party {
    :surveyor => @surveyor_answer
    :officer => @officer_answer
  }
}

pub type AnswerRefusal = stale_revision | incomplete | impossible_weight | no_cargo

// `revision` is that of the calculation which the party saw. They may change their answer later.
pub fn Job.answer(
  edit self,
  ship: Ship,
  party: Party,
  revision: Int,
  verdict: Verdict,
  now: Moment,
) -> Answer {
  claim if succeeds {
    revision == @revision and @answer_of(party) == result and result.verdict == verdict
  }

  claim identical(@before, old @before) and identical(@after, old @after)
  claim identical(@terms, old @terms) and @revision == old @revision
  claim if succeeds { result.revision == revision and result.at == now }
  claim if succeeds { @weighs(ship, result.cargo) }
  claim if succeeds { @kept is some(figures) and (old self).shows(ship, figures) }
  claim every cargo: Tonnes {
    if revision == old @revision
        and (old self).weighs(ship, cargo)
        and ((cargo > 0 and not (old self).is_impossible(ship)) or verdict is :disputed(_)) {
      succeeds
    }
  }

  claim if succeeds and verdict is :confirmed { result.cargo > 0 }
  claim if succeeds and verdict is :confirmed { @displaces_more_than(ship, result.cargo) }
  claim if revision == old @revision and verdict is :confirmed and (old self).is_impossible(ship) {
    fails AnswerRefusal.impossible_weight
  }

  claim every other: Party {
    other == party or @answer_of(other) == (old self).answer_of(other)
  }

  claim if fails { identical(self, old self) }

  if revision != @revision { fail AnswerRefusal.stale_revision }
  found = @calculation(ship) else fail AnswerRefusal.incomplete
  if verdict is :confirmed {
    if found.before.is_impossible() or found.after.is_impossible() {
      fail AnswerRefusal.impossible_weight
    }

    if found.cargo <= 0 { fail AnswerRefusal.no_cargo }
  }

  answer = Answer { verdict, revision, cargo: found.cargo, at: now }
  @kept = found
  match party {
    :surveyor => @surveyor_answer = answer
    :officer => @officer_answer = answer
  }

  answer
}

// Keeps `figures` for a job that was answered without any. Returns none unless they come to the
// cargo that was answered.
pub fn Job.with_answered_figures(self, figures: Calculation) -> Job? {
  require @is_answered()
  claim if result is some(job) {
    job.kept is not none and identical(job, Job { ..self, kept: job.kept })
  }

  if @surveyor_answer is some(answer) and answer.cargo != figures.cargo { return none }
  if @officer_answer is some(answer) and answer.cargo != figures.cargo { return none }
  Job { ..self, kept: figures }
}

// These are opaque so that the proofs of `State.rules` don't search the whole calculation.
spec fn Job.shows(self, ship: Ship, figures: Calculation) -> Bool {
  opaque
  identical(@calculation(ship), some(figures))
}

spec fn Job.weighs(self, ship: Ship, cargo: Tonnes) -> Bool {
  opaque
  @calculation(ship)?.cargo == cargo
}

spec fn Job.is_impossible(self, ship: Ship) -> Bool {
  opaque
  @calculation(ship) is some(found) and min(found.before.net, found.after.net) <= 0
}

// No ship carries as much as it weighs with its cargo aboard.
spec fn Job.displaces_more_than(self, ship: Ship, cargo: Tonnes) -> Bool {
  opaque
  @calculation(ship) is some(found) and found.after.displacement.total > cargo
}

pub type Status = surveying_before | surveying_after | awaiting_answers | disputed | agreed

pub fn Job.status(self, ship: Ship) -> Status {
  claim if result is :agreed {
    every party: Party {
      @answer_of(party) is some(answer)
        and answer.verdict is :confirmed
        and answer.revision == @revision
    }
  }

  spec is_complete = @is_complete(ship)
  claim (result is :surveying_before | :surveying_after) == not is_complete
  claim (result is :agreed)
    == (is_complete
      and @surveyor_answer?.verdict == :confirmed
      and @officer_answer?.verdict == :confirmed)

  claim (result is :surveying_before) == not @has_finished(ship, :before)
  claim (result is :disputed)
    == (is_complete and any party: Party { @answer_of(party)?.verdict is some(:disputed(_)) })

  match (@work_left(ship)?.0, @surveyor_answer?.verdict, @officer_answer?.verdict) {
    (some(:before), _, _) => :surveying_before
    (some(:after), _, _) => :surveying_after
    (none, some(:confirmed), some(:confirmed)) => :agreed
    (none, some(:disputed(_)), _) | (none, _, some(:disputed(_))) => :disputed
    else => :awaiting_answers
  }
}
