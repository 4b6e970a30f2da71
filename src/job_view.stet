// A job as the API shows it.
import format
import json { Json }
import ./job { Answer, Job, Stage, Status }
import ./point { Point }
import ./ship { Ship }
import ./survey { Reading }
import ./units { Tonnes }

pub data Summary {
  id: Text,
  ship: Text,
  cargo: Text,
  surveyor: Text,
  officer: Text,
  status: Status,
}

pub Summary is Json

pub fn summary(id: Str, job: Job, ship: Ship) -> Summary {
  terms = job.terms
  Summary {
    id,
    ship: ship.name,
    cargo: terms.cargo,
    surveyor: terms.surveyor.name,
    officer: terms.officer.name,
    status: job.status(ship),
  }
}

pub data RequestView { stage: Stage, point: Point, unit: Text, reason: Text, prompt: Text }

// Each point's readings, in the order that they were taken.
pub data Readings { before: Map<Point, List<Reading>>, after: Map<Point, List<Reading>> }

pub data AnswerView { verdict: Text, reason: Text?, cargo: Tonnes, at: Moment }

fn answer_view(answer: Answer) -> AnswerView {
  match answer.verdict {
    :confirmed => AnswerView {
      verdict: "confirmed",
      reason: none,
      cargo: answer.cargo,
      at: answer.at,
    }
    :disputed(reason) => AnswerView {
      verdict: "disputed",
      reason,
      cargo: answer.cargo,
      at: answer.at,
    }
  }
}

pub data Detail {
  summary: format.Flat<Summary>,
  revision: Int,
  requests: List<RequestView>,
  readings: Readings,
  surveyor_answer: AnswerView?,
  officer_answer: AnswerView?,
}

pub Detail is Json { writes_null = true }

pub fn detail(id: Str, job: Job, ship: Ship) -> Detail {
  Detail {
    summary: format.Flat(summary(id, job, ship)),
    revision: job.revision,
    requests: requests(job, ship),
    readings: Readings { before: job.before.readings, after: job.after.readings },
    surveyor_answer: job.surveyor_answer.map(answer_view),
    officer_answer: job.officer_answer.map(answer_view),
  }
}

fn requests(job: Job, ship: Ship) -> List<RequestView> {
  (stage, owed) = job.work_left(ship) else return []
  owed.map(request => RequestView {
    stage,
    point: request.point,
    unit: request.point.unit(),
    reason: request.reason.code(),
    prompt: request.prompt(ship),
  })
}
