// A job is the weighing of one cargo: who takes part, and its two surveys.
import server/store
import ./guide { Request }
import ./point { Measure, Point }
import ./ship { Ship }
import ./survey { Survey }
import ./units { Name }
import ./weighing { Calculation }

pub type Stage = before | after
pub type Party = surveyor | officer

pub data Person { id: Text, name: Text }

// What the clerk sets as the job is opened.
pub data Terms { ship_id: Text, cargo: Name, surveyor: Person, officer: Person }
  where surveyor.id != officer.id

pub fn Terms.party_of(self, user_id: Str) -> Party? {
  if user_id == @surveyor.id { :surveyor } else if user_id == @officer.id { :officer } else { none }
}

pub type Job {
  pub readonly terms: Terms,
  pub readonly before: Survey = Survey(),
  pub readonly after: Survey = Survey(),
  pub readonly revision: Int = 0,  // counts the readings and corrections
}

pub Job is store.Row
pub Job is Equal

pub fn Job.new(take terms: Terms) -> Job { Job { terms } }

// The first survey that isn't complete, and what it needs.
pub fn Job.work_left(self, ship: Ship) -> (Stage, List<Request>)? {
  for_before = guide.requests(ship, @before)
  if not for_before.is_empty() { return (:before, for_before) }
  for_after = guide.requests(ship, @after)
  if for_after.is_empty() { none } else { (:after, for_after) }
}

// Returns none while there's work left.
pub fn Job.calculation(self, ship: Ship) -> Calculation? {
  weighing.calculate(ship, @before, @after)
}

pub fn Job.survey(self, stage: Stage) -> read Survey {
  match stage {
    :before => @before
    :after => @after
  }
}

pub data OutOfTurn {}

// Adds a first reading or a repeat.
pub fn Job.record(edit self, ship: Ship, stage: Stage, point: Point, value: Measure) {
  claim if succeeds { survey.is_within_tables(ship, point, value) }
  claim if fails { identical(self, old self) }

  // What's missing from the first survey can't be read once the cargo is on board.
  starts_second = stage is :after and @after.readings.is_empty()
  if starts_second and not guide.requests(ship, @before).is_empty() { fail OutOfTurn {} }
  @revise(stage, @survey(stage).with_reading(ship, point, value))
}

pub fn Job.correct(edit self, ship: Ship, stage: Stage, point: Point, number: Int, value: Measure) {
  claim if succeeds { survey.is_within_tables(ship, point, value) }
  claim if fails { identical(self, old self) }

  @revise(stage, @survey(stage).with_correction(ship, point, number, value))
}

fn Job.revise(edit self, stage: Stage, take revised: Survey) {
  match stage {
    :before => @before = revised
    :after => @after = revised
  }

  @revision += 1
}
