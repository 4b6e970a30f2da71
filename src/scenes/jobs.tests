// Opening a job, who sees it, what may be written in it, and its history.
import json
import server/scenarios
import /src/main { with_server }
import /src/samples { barge_after, barge_before, barge_json, heron, heron_json, of_barge, of_heron }
import /src/ship { Ship }
import ./team { Team, log_in, new_job, open_job, sign_up, surveyed }

// Sends the text in each field that people write, and returns the statuses.
fn Team.write_everywhere(self, text: Str) -> List<Int> {
  ship_id = @clerk.get("/ships").text_at("items.0.id")
  quoted = json.quote(text)
  correction = `{"stage":"after","point":"tank_level:Fuel","number":1,"value":3.95,"reason":TEXT}`
  replies = [
    @clerk.post("/ships", heron_json.replace(`"Heron"`, quoted)),
    @clerk.post("/ships", heron_json.replace(`"Fuel"`, quoted)),
    @clerk.post("/jobs", new_job(ship_id, "sam", "sam-mate").replace(`"Wheat for sam"`, quoted)),
    @surveyor.post("{@job}/corrections", correction.replace("TEXT", quoted)),
    @dispute(@officer, @revision(), text),
  ]

  replies.map(reply => Int(reply.status()))
}

test "a job needs a clerk, a ship and two different people" with scenarios {
  with_server(() => {
    Team { clerk, surveyor, .. } = open_job("sam")
    ship_id = clerk.get("/ships").text_at("items.0.id")
    expect surveyor.post("/jobs", new_job(ship_id, "sam", "sam-mate")).status() == 403
    expect clerk.post("/jobs", new_job("none", "sam", "sam-mate")).text_at("field") == "ship_id"
    expect clerk.post("/jobs", new_job(ship_id, "sam", "nobody")).text_at("field") == "officer"
    expect clerk.post("/jobs", new_job(ship_id, "sam", "SAM")).text_at("error") == "same_person"
  })
}

test "a job is shown to its parties and the office, and to nobody else" with scenarios {
  with_server(() => {
    (team, other) = (open_job("sam"), open_job("kim"))
    for client in [team.clerk, team.surveyor, team.officer] {
      expect client.get(team.job).text_at("requests.0.prompt")
        == "Read the draft forward, port side."
      expect client.get("{team.job}/ship").body
        == json.encode(Ship { ..heron(), name: "Heron of sam" })
    }

    expect other.surveyor.get(team.job).status() == 404
    expect other.officer.get("{team.job}/ship").status() == 404
    expect team.officer.get("/jobs").int_at("items.size") == 1
    jobs = team.clerk.get("/jobs")
    expect [jobs.text_at("items.0.surveyor"), jobs.text_at("items.1.surveyor")] == ["kim", "sam"]
  })
}

test "a clerk may be a job's officer, who answers it but enters no readings" with scenarios {
  with_server(() => {
    (clerk, surveyor) = (log_in("clerk"), sign_up("sam"))
    ship_id = clerk.post("/ships", barge_json).text_at("id")
    id = clerk.post("/jobs", new_job(ship_id, "sam", "clerk")).text_at("id")
    team = Team { clerk, surveyor, officer: clerk, job: "/jobs/{id}" }
    team.record_all("before", barge_before)
    team.record_all("after", barge_after)

    refusal = Team { ..team, surveyor: clerk }.record("after", "water_density", 1.019)
    expect refusal.status() == 403 and refusal.text_at("error") == "not_surveyor"
    team.agree()
    jobs = clerk.get("/jobs")
    expect jobs.int_at("items.size") == 1 and jobs.text_at("items.0.id") == id
  })
}

test "every kind of space is refused around a name or a reason, but not inside one" with scenarios {
  with_server(() => {
    team = surveyed(of_heron)
    for code in 0..=0xffff {
      space = Char.of(u32(code)) else continue
      if not space.is_space() { continue }
      for padded in ["{space}", "{space}Oil", "Oil{space}"] {
        expect team.write_everywhere(padded) == [400; 5]
      }

      inside = if space.is_unsafe_to_print() { 400 } else { 201 }
      expect team.write_everywhere("Gas{space}oil") == [inside; 5]
    }
  })
}

test "a dispute's reason can't be just a wide space" with scenarios {
  with_server(() => {
    team = surveyed(of_heron)
    expect team.dispute(team.officer, team.revision(), "\u{3000}").status() == 400
  })
}

test "the history keeps a replaced reading and a cleared answer" with scenarios {
  with_server(() => {
    team = surveyed(of_heron)
    _ = team.dispute(team.officer, 21, "Too light.")
    correction =
      `{"stage":"after","point":"tank_level:Fuel","number":1,"value":3.85,"reason":"Misread."}`
    _ = team.surveyor.post("{team.job}/corrections", correction)
    _ = team.confirm(team.officer, 22)

    history = team.officer.get("{team.job}/history")
    expect history.int_at("items.size") == 24
    expect history.json_at("items.20.event")
      == `{"type":"read","stage":"after","point":"tank_level:Fuel","value":3.9500}`
    expect history.json_at("items.21.event")
      == `{"type":"disputed","cargo":35746.114,"reason":"Too light."}`
    expect history.json_at("items.22.event.was") == "3.9500"
    expect history.text_at("items.22.event.reason") == "Misread."
    expect history.text_at("items.23.by") == "officer" and history.int_at("items.23.revision") == 22
  })
}

test "the history comes in pages of 1 to 200 entries" with scenarios {
  with_server(() => {
    team = surveyed(of_barge)
    var path = "{team.job}/history?limit=8"
    for (first, last) in [(1, 8), (9, 16), (17, 19)] {
      page = team.officer.get(path)
      revisions = List.filled_by(page.int_at("items.size"), i => page.int_at("items.{i}.revision"))
      expect revisions == List.filled_by(last - first + 1, i => first + i)
      expect (page.json_at("next") == "null") == (last == 19)
      if last < 19 {
        path = "{team.job}/history?limit=8&from={page.text_at("next")}"
      }
    }

    for limit in [0, 201] {
      expect team.officer.get("{team.job}/history?limit={limit}").status() == 400
    }
  })
}
