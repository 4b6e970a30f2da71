// The record of what was read, corrected and answered in a job.
import json { Json }
import ./job { Answer, Job, Party, Stage, Verdict }
import ./point { Measure, Point }
import ./survey { Survey }
import ./units { Remark, Tonnes }

pub type Event = read(Read) | corrected(Corrected) | confirmed(Confirmed) | disputed(Disputed)
pub Event is Json { tag = :member("type") }

pub data Read { stage: Stage, point: Point, value: Measure }

pub data Corrected {
  stage: Stage,
  point: Point,
  number: Int,
  was: Measure,
  value: Measure,
  reason: Remark?,
}

pub data Confirmed { cargo: Tonnes }
pub data Disputed { cargo: Tonnes, reason: Remark }

// `revision` is the job's, once the event had happened.
pub data Entry { at: Moment, by: Party, revision: Int, event: Event }
pub Entry is Json

pub fn of_answer(answer: Answer) -> Event {
  match answer.verdict {
    :confirmed => :confirmed(Confirmed { cargo: answer.cargo })
    :disputed(reason) => :disputed(Disputed { cargo: answer.cargo, reason })
  }
}

// The answer that this entry records, if it records one.
pub fn Entry.answer(self) -> Answer? {
  match @event {
    :confirmed(Confirmed { cargo }) => Answer {
      verdict: :confirmed,
      revision: @revision,
      cargo,
      at: @at,
    }
    :disputed(Disputed { cargo, reason }) => Answer {
      verdict: :disputed(reason),
      revision: @revision,
      cargo,
      at: @at,
    }
    :read(_) | :corrected(_) => none
  }
}

// Rule 7. Whether this entry says all that happened to the job between `was` and `now`.
pub fn Entry.describes(self, was: Job, now: Job) -> Bool {
  @revision == now.revision and match @event {
    :read(Read { stage, point, value }) => {
      (earlier, later) =
        (was.survey(stage).readings_at(point), now.survey(stage).readings_at(point))
      @is_revision_at(was, now, stage, point)
        and later.size == earlier.size + 1
        and later[..earlier.size] == earlier
        and later[earlier.size] == value
    }
    :corrected(Corrected { stage, point, number, was: replaced, value, .. }) => {
      (earlier, later) =
        (was.survey(stage).readings_at(point), now.survey(stage).readings_at(point))
      @is_revision_at(was, now, stage, point)
        and 1 <= number <= earlier.size
        and later.size == earlier.size
        and earlier[number - 1] == replaced
        and later[number - 1] == value
        and every i in 0..earlier.size { i == number - 1 or later[i] == earlier[i] }
    }
    :confirmed(Confirmed { cargo }) => @is_answer(was, now, :confirmed, cargo)
    :disputed(Disputed { cargo, reason }) => @is_answer(was, now, :disputed(reason), cargo)
  }
}

// The job went on to its next revision, and no other point's readings changed.
fn Entry.is_revision_at(self, was: Job, now: Job, stage: Stage, point: Point) -> Bool {
  @by is :surveyor
    and now.revision > was.revision
    and now.revision - 1 == was.revision
    and now.surveyor_answer is none
    and now.officer_answer is none
    and match stage {
      :before => is_same_elsewhere(was.before, now.before, point) and now.after == was.after
      :after => is_same_elsewhere(was.after, now.after, point) and now.before == was.before
    }
}

fn is_same_elsewhere(was: Survey, now: Survey, changed: Point) -> Bool {
  claim result == now.differs_only_at(was, changed)

  is_kept_in(was, now, changed) and is_kept_in(now, was, changed)
}

fn is_kept_in(first: Survey, second: Survey, changed: Point) -> Bool {
  claim result == every point: Point {
    point == changed
      or not first.readings.has(point)
      or second.readings_at(point) == first.readings_at(point)
  }

  every point, _ in first.readings {
    point == changed or second.readings_at(point) == first.readings_at(point)
  }
}

// The entry's author gave this answer, and nothing else changed.
fn Entry.is_answer(self, was: Job, now: Job, verdict: Verdict, cargo: Tonnes) -> Bool {
  other = if @by is :surveyor { Party.officer } else { Party.surveyor }
  now.answer_of(@by) == Answer { verdict, revision: was.revision, cargo, at: @at }
    and now.answer_of(other) == was.answer_of(other)
    and now.before == was.before
    and now.after == was.after
}
