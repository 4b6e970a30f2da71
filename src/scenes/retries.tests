// Writes that are sent again with the same idempotency key.
import tasks
import server/scenarios { Reply }
import /src/main { with_server }
import /src/samples { before_loading, heron_json, of_heron }
import ./model { Actions, perform }
import ./team { Team, new_job, open_job, stored_bytes, surveyed, with_key }

fn send_sample(team: Team, key: Int) -> Reply {
  Team { ..team, surveyor: with_key(team.surveyor, key) }.record("before", "water_density", 1.02)
}

// How much the store grows for a confirmation that can be retried.
fn Team.bytes_to_confirm(self, key: Int) -> Int {
  _ = @confirm(@surveyor, @revision())  // A revision's first answer also saves its figures.
  was = stored_bytes()
  expect @confirm(with_key(@officer, key), @revision()).status() == 201
  stored_bytes() - was
}

// A reading that was saved twice would pass for a repeat that agrees.
test "whatever fails, an acknowledged reading is kept and a retry doesn't save it twice"
    with scenarios {
  with_server(() => {
    team = open_job("sam")
    replies = simulate(() => tasks.map_index(2, key => send_sample(team, key)))
    expect team.surveyor.get(team.job).int_at("revision")
      >= replies.count(reply => reply.end is :status(201))

    for key in 0..2 { expect send_sample(team, key).status() == 201 }
    expect team.surveyor.get(team.job).int_at("readings.before.water_density.size") == 2
  })
}

test "retries that load a ship or open a job make just one, and show it as it is" with scenarios {
  with_server(() => {
    team = open_job("sam")
    longest_name = heron_json.replace("Heron", "🚢".repeat(80))
    ship = with_key(team.clerk, 1).post("/ships", longest_name)
    expect with_key(team.clerk, 1).post("/ships", longest_name).body == ship.body

    terms = new_job(ship.text_at("id"), "sam", "sam-mate")
    job = "/jobs/{with_key(team.clerk, 2).post("/jobs", terms).text_at("id")}"
    Team { ..team, job }.record_all("before", before_loading[..1])
    retried = with_key(team.clerk, 2).post("/jobs", terms)
    expect retried.status() == 201 and retried.body == team.clerk.get(job).body
    expect team.clerk.get("/jobs").int_at("items.size") == 2
  })
}

test "a retried confirmation doesn't show answers that have since been cleared" with scenarios {
  with_server(() => {
    team = surveyed(of_heron)
    (officer, seen) = (with_key(team.officer, 1), team.revision())
    _ = team.confirm(team.surveyor, seen)
    expect team.confirm(officer, seen).text_at("status") == "agreed"
    _ = team.correct("after", "tank_level:Fuel", 1, 3.85)

    retried = team.confirm(officer, seen)
    expect retried.status() == 201 and retried.text_at("status") == "awaiting_answers"
    expect retried.json_at("officer_answer") == "null"
  })
}

test "a write and its retry both show the job as it is, and the retry changes nothing" (
  actions: Actions,
) with scenarios {
  with_server(() => {
    team = surveyed(of_heron)
    var saved = List<(Int, Int)>()  // each write's key, and the revision that it was sent with
    for key, action in actions {
      seen = team.clerk.get(team.job).int_at("revision")
      if perform(team.with_key(key), action, seen) is some(reply) and reply.status() == 201 {
        expect reply.body == team.clerk.get(team.job).body
        saved.push((key, seen))
      }
    }

    (job, history) = (team.clerk.get(team.job), team.history())
    for (key, seen) in saved {
      retried = perform(team.with_key(key), actions[key], seen) else panic("it's a request")
      expect retried.status() == 201 and retried.body == job.body
      expect retried.header("x-already-done") != ""
    }

    expect team.history().body == history.body
  })
}

test "an answer takes no more room in a long job than in a short one" with scenarios {
  with_server(() => {
    team = surveyed(of_heron)
    in_short_job = team.bytes_to_confirm(1)
    for _ in 0..70 { _ = team.record("after", "water_density", 1.02) }
    expect team.bytes_to_confirm(2) < in_short_job + 100  // Times and hashes vary in length.
  })
}
