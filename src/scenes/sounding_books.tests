// Surveying tanks that are read by ullage, or whose tables have columns for trim and list.
import tasks
import server/scenarios
import /src/main { with_server }
import /src/point { Measure }
import /src/samples {
  Loading, barge_after, barge_before, barge_json, barge_with, drafts, forepeak_json, fuel_json,
  of_barge, plain_forepeak_json, trimmed_forepeak_json,
}
import ./readings { repeats_for_list }
import ./team { Team, open_job, points_in, restart, surveyed }

const trimmed: [Measure] = [0.7, 0.7, 1.2, 1.2, 1.7, 1.7]
const trimmed_and_listing: [Measure] = [0.6, 0.8, 1.1, 1.3, 1.6, 1.8]

const repeats_for_trim: List<Text> = [
  "draft:forward_port trim",
  "draft:forward_starboard trim",
  "draft:aft_port trim",
  "draft:aft_starboard trim",
]

// Surveys the barge with these drafts before loading, and returns the repeats that they called for.
// Each repeat has the same value as its first reading.
fn Team.survey_tilted(self, values: [Measure], level: Measure = 2.5) -> List<Text> {
  notebook = drafts(values) + barge_before[6..8] + [("tank_level:Forepeak", level)]
  @record_all("before", notebook)
  if level > 0 { @record_all("before", barge_before[9..]) }
  repeats = points_in(@surveyor.get(@job), "requests").filter(it => not it.ends_with("unread"))
  @record_all("before", notebook.filter(it => repeats.any(repeat => repeat.cut(' ').0 == it.0)))
  @record_all("after", barge_after)
  repeats
}

// The figures before loading that have to do with list, and then the cargo.
fn Team.list_figures(self) -> List<Text> {
  found = @calculation()
  paths = ["list", "tanks.0.upright_volume", "tanks.0.list_correction", "tanks.0.volume"]
  paths.map(path => found.json_at("before.{path}")) + [found.json_at("cargo")]
}

test "fuel is read by ullage" with scenarios {
  with_server(() => {
    team = open_job("sam", barge_with([plain_forepeak_json, fuel_json]))
    team.record_all("before", barge_before)
    job = team.surveyor.get(team.job)
    expect points_in(job, "requests") == ["tank_level:Fuel unread"]
    expect job.text_at("requests.0.prompt") == "Measure the ullage of the tank Fuel."
    beyond: List<Measure> = [0.49, 3.51]
    for ullage in beyond {
      refusal = team.record("before", "tank_level:Fuel", ullage)
      expect refusal.status() == 422 and refusal.text_at("error") == "outside_tables"
    }

    team.record_all("before", [("tank_level:Fuel", 1)])
    team.record_all("after", barge_after + [("tank_level:Fuel", 3)])
    found = team.calculation()
    expect found.json_at("before.tanks.1.volume") == "50.000"
    expect found.json_at("after.tanks.1.volume") == "10.000"
    expect found.json_at("cargo") == "2753.142"
    expect team.prints("Fuel, ullage (m) 1.0000 3.0000")
    expect team.prints("Forepeak, level (m) 2.5000 0.0000")
  })
}

test "a tank with trims is corrected for trim, and isn't sounded again for it" with scenarios {
  with_server(() => {
    team = open_job("sam", barge_with([forepeak_json]))
    expect team.survey_tilted(trimmed) == repeats_for_trim
    found = team.calculation()
    expect found.json_at("before.waterline.trim") == "1.0457"
    expect found.json_at("before.tanks.0.volume") == "117.206"
    expect found.json_at("before.doubts") == `["trim"]` and found.json_at("cargo") == "2722.776"
    expect found.json_at("before.unrepeated") == "[]"
  })
}

test "a tank without them is sounded again, and isn't corrected" with scenarios {
  with_server(() => {
    team = open_job("sam", barge_json)
    expect team.survey_tilted(trimmed) == repeats_for_trim + ["tank_level:Forepeak trim"]
    expect team.calculation().json_at("before.tanks.0.volume") == "112.500"
    expect team.calculation().json_at("cargo") == "2717.976"
    expect not team.sheet().contains("CORRECTED FOR TRIM")
  })
}

test "a tank with only trims is still sounded again for a list" with scenarios {
  with_server(() => {
    team = open_job("sam", barge_with([trimmed_forepeak_json]))
    expect team.survey_tilted(trimmed_and_listing)[6..] == ["tank_level:Forepeak list"]
    expect team.calculation().json_at("cargo") == "2722.752"
  })
}

test "a draft that would trim the ship beyond a tank's columns is refused" with scenarios {
  with_server(() => {
    team = open_job("sam", barge_with([forepeak_json]))
    team.record_all("before", [("tank_level:Forepeak", 2.5)])
    team.record_all("before", drafts([0.7, 0.7, 1.6, 1.6, 2.6]))
    (job, history) = (team.clerk.get(team.job), team.history())
    expect not job.contains("tank_density:Forepeak")

    refusal = team.record("before", "draft:aft_starboard", 2.7)
    expect refusal.status() == 422 and refusal.text_at("error") == "outside_tables"
    expect refusal.text_at("message")
      == "the trim would be 2.0392 m, but the table of the tank Forepeak only covers -1.0000 to 2.0000 m, so check the other drafts too"
    expect team.clerk.get(team.job).body == job.body
    expect team.history().body == history.body

    taken = team.record("before", "draft:aft_starboard", 2.625)
    expect points_in(taken, "requests").has("tank_density:Forepeak unread")
  })
}

test "a corrected draft can show that a dry tank isn't empty, even with the cargo aboard"
    with scenarios {
  with_server(() => {
    team = open_job("sam", barge_with([forepeak_json]))
    team.record_all("before", barge_before[..8] + [("tank_level:Forepeak", 0)])
    team.record_all("after", barge_after)
    expect team.calculation().json_at("cargo") == "2602.392"
    team.agree()

    job = team.correct("before", "draft:aft_port", 1, 1.24)
    expect job.json_at("surveyor_answer") == "null" and job.json_at("officer_answer") == "null"
    expect job.text_at("status") == "surveying_before"
    expect points_in(job, "requests") == ["tank_density:Forepeak unread"]

    team.record_all("before", [("tank_density:Forepeak", 1.02)])
    expect team.calculation().json_at("before.tanks.0.volume") == "0.063"
    expect team.calculation().json_at("cargo") == "2600.102"
    expect team.sheet().contains("\nTANKS CORRECTED FOR TRIM\n  Forepeak\n\n")
  })
}

test "a tank with lists is corrected for list, and isn't sounded again for it" with scenarios {
  with_server(() => {
    team = open_job("sam", barge_with([forepeak_json]))
    repeats = team.survey_tilted(trimmed_and_listing)
    expect repeats.size == 6 and repeats.all(repeat => repeat.starts_with("draft:"))
    if each(false, true) {
      team.agree()
      restart()
    }

    expect team.list_figures() == ["0.95", "117.206", "-1.425", "115.781", "2721.299"]
    expect team.prints("List to starboard (degrees) 0.95 0.00")
    expect team.prints("Forepeak, upright volume (m3) 117.206 0.000")
    expect team.prints("Forepeak, list correction (m3) -1.425 0.000")
    expect team.prints("Forepeak, volume (m3) 115.781 0.000")
    expect team.prints("= Cargo 2721.299")
  })
}

test "a list to port has its own corrections, and an upright barge needs none" with scenarios {
  with_server(() => {
    team = open_job("sam", barge_with([forepeak_json]))
    if each(false, true) {
      _ = team.survey_tilted([0.8, 0.6, 1.3, 1.1, 1.8, 1.6])
      expect team.list_figures() == ["-0.95", "117.206", "1.306", "118.512", "2724.084"]
    } else {
      expect team.survey_tilted([1.2; 6]) == []
      expect team.list_figures() == ["0.00", "112.500", "0.000", "112.500", "2717.142"]
    }
  })
}

test "a correction is cut short at an empty tank and at a full one" with scenarios {
  with_server(() => {
    team = open_job("sam", barge_with([forepeak_json]))
    if each(false, true) {
      _ = team.survey_tilted([1.1, 1.3, 1.1, 1.3, 1.1, 1.3], level: 0)
      expect team.list_figures() == ["0.95", "0.000", "0.000", "0.000", "2602.368"]
      expect team.prints("Forepeak, density (t/m3) empty empty")
    } else {
      _ = team.survey_tilted([1.3, 1.1, 1.3, 1.1, 1.3, 1.1], level: 4)
      expect team.list_figures() == ["-0.95", "180.000", "0.000", "180.000", "2785.968"]
    }
  })
}

test "a correction that would list the ship beyond a tank's columns is refused" with scenarios {
  with_server(() => {
    team = surveyed(Loading { ..of_barge, tables: barge_with([forepeak_json]) })
    team.agree()
    refusal = team.correct("before", "draft:midships_starboard", 1, 1.62)
    expect refusal.status() == 422 and refusal.text_at("error") == "outside_tables"
    expect refusal.text_at("message")
      == "the list would be 2.01 degrees, but the table of the tank Forepeak only covers -2.00 to 2.00 degrees, so check the other drafts too"
    expect team.clerk.get(team.job).text_at("status") == "agreed"

    expect team.correct("before", "draft:midships_starboard", 1, 1.619).status() == 201
    expect team.calculation().json_at("before.list") == "2.00"
    waived = points_in(team.calculation(), "before.unrepeated")
    expect waived.filter(repeat => not repeat.ends_with("bend")) == repeats_for_list[..2]
  })
}

test "two corrections at once can't add up to a list beyond a tank's columns" with scenarios {
  with_server(() => {
    team = surveyed(Loading { ..of_barge, tables: barge_with([forepeak_json]) })
    (port, starboard) = simulate(
      only: [],
      () => tasks.all(
        () => team.correct("before", "draft:midships_port", 1, 0.9),
        () => team.correct("before", "draft:midships_starboard", 1, 1.5),
      ),
    )

    expect [port.status(), starboard.status()].sorted() == [201, 422]
    expect team.calculation().json_at("before.list") == "1.43"
  })
}
