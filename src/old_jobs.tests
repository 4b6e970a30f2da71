import codec
import json
import random { Rng }
import sha256
import ./job { Party }
import ./point { Measure, Point }
import ./samples { heron, surveyed_job, terms }
import ./ship { Ship }

fn near(edit rng: Rng, middle: Measure, step: Measure, steps: Int) -> Measure {
  middle + step * (rng.below(2 * steps + 1) - steps)
}

// Heron sits near each limit on tilt, and her readings scatter a little beyond their tolerances.
fn scattered_job(edit rng: Rng, ship: Ship) -> Job {
  var job = Job(terms())
  while job.work_left(ship) is some((stage, requests)) {
    point = requests[0].point
    value = match (point, job.survey(stage).readings_at(point).first()) {
      (:draft(_) | :tank_level(_), some(first)) => near(edit rng, first, 0.001, 25)
      (:draft(_), none) => near(edit rng, usual_draft(point, stage is :after), 0.0001, 2_500)
      (:tank_level(_), none) => near(edit rng, 3, 0.0001, 25_000)
      else => near(edit rng, 1.024, 0.0001, 20)
    }

    job.record(ship, stage, point, value)
  }

  job
}

table usual_draft(point: Point, is_loaded: Bool) -> Measure {
  _                                  | true          => 10.5
  :draft(:forward_port | :forward_starboard) | false => 4.15
  :draft(:aft_port | :aft_starboard) | false         => 5.85
  _                                  | false         => 5
}

// The hash comes from the last release that kept no figures, so DON'T UPDATE IT. If this fails, a
// formula or a tolerance has changed, and a job from that release's data or backups would be given
// figures that nobody answered. Either keep the old calculation for `Job.with_answered_figures`,
// and hash that here, or have `keep_figures` refuse every such job.
test "old jobs are worked out by the formulas and tolerances that they were answered under" {
  ship = heron()
  var rng = random.new(1), shown = ""
  for _ in 0..500 {
    job = scattered_job(edit rng, ship)
    shown.add(json.encode(job.calculation(ship)).replace(`"unrepeated":[],`, ""))
  }

  expect codec.hex(sha256.sha256(shown))
    == "d5cfcaf4a86907665ce978793d2bd8af2ea61346f653bbf8ecfb3efc36d7483b"
}

test "an old job only gets figures that come to the cargo which was answered" {
  var job = surveyed_job()
  _ = job.answer(heron(), each(Party.all), job.revision, :confirmed, Moment.epoch())
  expect job.with_answered_figures(heron()) == job
  expect job.with_answered_figures(Ship { ..heron(), table_density: 1.02 }) is none
}
