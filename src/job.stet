// A job is the weighing of one cargo: who takes part, and its two surveys.
import server/store
import ./guide { Request }
import ./ship { Ship }
import ./survey { Survey }
import ./units { Name }

pub type Stage = before | after
pub type Party = surveyor | officer

pub data Person { id: Text, name: Text }

// What the clerk sets as the job is opened.
pub data Terms { ship_id: Text, cargo: Name, surveyor: Person, officer: Person }
  where surveyor.id != officer.id

pub fn Terms.party_of(self, user_id: Str) -> Party? {
  if user_id == @surveyor.id { :surveyor } else if user_id == @officer.id { :officer } else { none }
}

pub type Job {
  pub readonly terms: Terms,
  pub readonly before: Survey = Survey(),
  pub readonly after: Survey = Survey(),
}

pub Job is store.Row
pub Job is Equal

pub fn Job.new(take terms: Terms) -> Job { Job { terms } }

// The first survey that isn't complete, and what it needs.
pub fn Job.work_left(self, ship: Ship) -> (Stage, List<Request>)? {
  for_before = guide.requests(ship, @before)
  if not for_before.is_empty() { return (:before, for_before) }
  for_after = guide.requests(ship, @after)
  if for_after.is_empty() { none } else { (:after, for_after) }
}
