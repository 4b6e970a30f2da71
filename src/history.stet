// The record of what was read, corrected and answered in a job.
import json { Json }
import ./job { Answer, Party, Stage }
import ./point { Measure, Point }
import ./units { Remark, Tonnes }

pub type Event = read(Read) | corrected(Corrected) | confirmed(Confirmed) | disputed(Disputed)
pub Event is Json { tag = :member("type") }

pub data Read { stage: Stage, point: Point, value: Measure }

pub data Corrected {
  stage: Stage,
  point: Point,
  number: Int,
  was: Measure,
  value: Measure,
  reason: Remark?,
}

pub data Confirmed { cargo: Tonnes }
pub data Disputed { cargo: Tonnes, reason: Remark }

// `revision` is the job's, once the event had happened.
pub data Entry { at: Moment, by: Party, revision: Int, event: Event }
pub Entry is Json

pub fn of_answer(answer: Answer) -> Event {
  match answer.verdict {
    :confirmed => :confirmed(Confirmed { cargo: answer.cargo })
    :disputed(reason) => :disputed(Disputed { cargo: answer.cargo, reason })
  }
}
