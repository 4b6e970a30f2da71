import codec
import json
import random { Rng }
import sha256
import ./guide
import ./job { Party, Stage, old_job }
import ./point { Measure, Point }
import ./samples { after_loading, before_loading, heron, say, survey_of, surveyed_job }

fn near(edit rng: Rng, middle: Measure, step: Measure, steps: Int) -> Measure {
  middle + step * (rng.below(2 * steps + 1) - steps)
}

// Heron sits near each limit on tilt, and her readings scatter a little beyond their tolerances.
// Only the readings that the original doubts call for are taken.
fn scattered_survey(edit rng: Rng, ship: Ship, is_loaded: Bool) -> Survey {
  var survey = Survey()
  loop {
    requests = guide.requests(ship, survey, known: original_doubts)
    point = requests.first()?.point else return survey
    value = match (point, survey.readings_at(point).first()) {
      (:draft(_) | :tank_level(_), some(first)) => near(edit rng, first, 0.001, 25)
      (:draft(_), none) => near(edit rng, usual_draft(point, is_loaded), 0.0001, 2_500)
      (:tank_level(_), none) => near(edit rng, 3, 0.0001, 25_000)
      else => near(edit rng, 1.024, 0.0001, 20)
    }

    survey = survey.with_reading(ship, point, value)
  }
}

table usual_draft(point: Point, is_loaded: Bool) -> Measure {
  _                                  | true          => 10.5
  :draft(:forward_port | :forward_starboard) | false => 4.15
  :draft(:aft_port | :aft_starboard) | false         => 5.85
  _                                  | false         => 5
}

// The hash comes from the last release that kept no figures, so DON'T UPDATE IT. If this fails, a
// formula or a tolerance has changed, and a job from that release's data or backups would be given
// figures that nobody answered. Either keep the old formula or tolerance for
// `original_calculation`, or have `keep_figures` refuse every such job.
test "old jobs are worked out by the formulas and tolerances that they were answered under" {
  ship = heron()
  var rng = random.new(1), shown = ""
  for _ in 0..500 {
    before = scattered_survey(edit rng, ship, is_loaded: false)
    after = scattered_survey(edit rng, ship, is_loaded: true)
    figures = original_calculation(ship, before, after)
    shown.add(json.encode(figures).replace(`"unrepeated":[],`, ""))
  }

  expect codec.hex(sha256.sha256(shown))
    == "d5cfcaf4a86907665ce978793d2bd8af2ea61346f653bbf8ecfb3efc36d7483b"
}

test "an old job only gets figures that come to the cargo which was answered" {
  var job = surveyed_job()
  say(edit job, each(Party.all), :confirmed)
  expect with_original_figures(job, heron()) == job
  expect with_original_figures(job, Ship { ..heron(), table_density: 1.02 }) is none
}

test "a job that was answered before figures were kept gets no doubt for a lean at midships" {
  ship = heron()
  leaning = old_job(
    survey_of(before_loading).with_correction(ship, :draft(:midships_port), 1, 5.1),
    survey_of(after_loading).with_correction(ship, :draft(:midships_port), 1, 10.44),
    cargo: 35_682.591,
  )

  for stage in Stage.all {
    expect guide.doubts_in(ship, leaning.survey(stage)) == [:midships_lean]
  }

  figures =
    with_original_figures(leaning, ship)?.kept else panic("it comes to the cargo that was answered")
  for found in [figures.before, figures.after] {
    expect found.doubts == [] and found.unrepeated == []
  }
}
