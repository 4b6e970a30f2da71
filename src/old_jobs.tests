import codec
import json
import random { Rng }
import sha256
import ./guide
import ./job { Party }
import ./point { Measure, Point }
import ./samples { heron, say, surveyed_job }
import ./ship { Ship }
import ./survey { Survey }
import ./weighing

fn near(edit rng: Rng, middle: Measure, step: Measure, steps: Int) -> Measure {
  middle + step * (rng.below(2 * steps + 1) - steps)
}

// Heron sits near each limit on tilt, and her readings scatter a little beyond their tolerances.
// Only the readings that the old release asked for are taken.
fn scattered_survey(edit rng: Rng, ship: Ship, is_loaded: Bool) -> Survey {
  var survey = Survey()
  loop {
    requests = guide.requests(ship, survey).filter(it => it.reason is not :doubt(:midships_lean))
    point = requests.first()?.point else return survey
    value = match (point, survey.readings_at(point).first()) {
      (:draft(_) | :tank_level(_), some(first)) => near(edit rng, first, 0.001, 25)
      (:draft(_), none) => near(edit rng, usual_draft(point, is_loaded), 0.0001, 2_500)
      (:tank_level(_), none) => near(edit rng, 3, 0.0001, 25_000)
      else => near(edit rng, 1.024, 0.0001, 20)
    }

    survey = survey.with_reading(ship, point, value)
  }
}

table usual_draft(point: Point, is_loaded: Bool) -> Measure {
  _                                  | true          => 10.5
  :draft(:forward_port | :forward_starboard) | false => 4.15
  :draft(:aft_port | :aft_starboard) | false         => 5.85
  _                                  | false         => 5
}

// The hash comes from the last release that kept no figures, so DON'T UPDATE IT. If this fails, a
// formula or a tolerance has changed, and a job from that release's data or backups would be given
// figures that nobody answered. Either keep the old calculation for `Job.with_answered_figures`,
// and hash that here, or have `keep_figures` refuse every such job.
test "old jobs are worked out by the formulas and tolerances that they were answered under" {
  ship = heron()
  var rng = random.new(1), shown = ""
  for _ in 0..500 {
    before = scattered_survey(edit rng, ship, is_loaded: false)
    after = scattered_survey(edit rng, ship, is_loaded: true)
    figures = weighing.calculate_as_old_release(ship, before, after)
    shown.add(json.encode(figures).replace(`"unrepeated":[],`, ""))
  }

  expect codec.hex(sha256.sha256(shown))
    == "d5cfcaf4a86907665ce978793d2bd8af2ea61346f653bbf8ecfb3efc36d7483b"
}

test "an old job only gets figures that come to the cargo which was answered" {
  var job = surveyed_job()
  say(edit job, each(Party.all), :confirmed)
  expect job.with_answered_figures(heron()) == job
  expect job.with_answered_figures(Ship { ..heron(), table_density: 1.02 }) is none
}
