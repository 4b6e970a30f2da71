// These tests run the real server on a simulated network, disk and clock.
import json
import tasks
import server/access_test { Customer }
import server/request_search
import server/scenarios { Reply, TestClient, anonymous, as_user }
import server/two_worlds
import ./samples { before_loading, heron_json, of_heron }
import ./scenes/model { Actions, perform }
import ./scenes/team {
  Team, change_password, disable, enable, log_in, new_job, open_job, stored_bytes, surveyed,
  with_key,
}

pub fn with_server(scenario: fn()) {
  scenarios.run(main, settings: ["CLERK_NAME=clerk", "CLERK_PASSWORD=clerk password"], scenario)
}

fn send_sample(team: Team, key: Int) -> Reply {
  Team { ..team, surveyor: with_key(team.surveyor, key) }.record("before", "water_density", 1.02)
}

// A reading that was saved twice would pass for a repeat that agrees.
test "whatever fails, an acknowledged reading is kept and a retry doesn't save it twice"
    with scenarios {
  with_server(() => {
    team = open_job("sam")
    replies = simulate(() => tasks.map_index(2, key => send_sample(team, key)))
    expect team.surveyor.get(team.job).int_at("revision")
      >= replies.count(reply => reply.end is :status(201))

    for key in 0..2 { expect send_sample(team, key).status() == 201 }
    expect team.surveyor.get(team.job).int_at("readings.before.water_density.size") == 2
  })
}

test "a retried confirmation doesn't show answers that have since been cleared" with scenarios {
  with_server(() => {
    team = surveyed(of_heron)
    (officer, seen) = (with_key(team.officer, 1), team.revision())
    _ = team.confirm(team.surveyor, seen)
    expect team.confirm(officer, seen).text_at("status") == "agreed"
    _ = team.correct("after", "tank_level:Fuel", 1, 3.85)

    retried = team.confirm(officer, seen)
    expect retried.status() == 201 and retried.text_at("status") == "awaiting_answers"
    expect retried.json_at("officer_answer") == "null"
  })
}

// How much the store grows for a confirmation that can be retried.
fn Team.bytes_to_confirm(self, key: Int) -> Int {
  _ = @confirm(@surveyor, @revision())  // A revision's first answer also saves its figures.
  was = stored_bytes()
  expect @confirm(with_key(@officer, key), @revision()).status() == 201
  stored_bytes() - was
}

test "an answer takes no more room in a long job than in a short one" with scenarios {
  with_server(() => {
    team = surveyed(of_heron)
    in_short_job = team.bytes_to_confirm(1)
    for _ in 0..70 { _ = team.record("after", "water_density", 1.02) }
    expect team.bytes_to_confirm(2) < in_short_job + 100  // Times and hashes vary in length.
  })
}

// The next two tests find each route by themselves, and start from the requests that are sent here.
fn set_up_customer(name: Str) -> Customer {
  team = surveyed(of_heron, name)
  for stage in ["before", "after"] { _ = team.correct(stage, "tank_level:Fuel", 1, 4.2) }
  _ = team.dispute(team.officer, team.revision(), "Ask {name} to look again.")
  _ = team.confirm(team.surveyor, team.revision())
  _ = team.officer.get("{team.job}/calculation")
  _ = team.surveyor.get("{team.job}/sheet?tonnes=whole")
  password = "{name} password"
  surveyor = as_user(name).with_login(change_password(team.surveyor, password, password))
  spare = log_in(name)
  _ = disable(team.clerk, "{name}-mate")
  _ = enable(team.clerk, "{name}-mate")
  Customer {
    people: [surveyor, log_in("{name}-mate")],
    staff: [team.clerk],
    staff_only: ["/ships/*", "/accounts/*", "POST /jobs"],
    leavers: [
      (spare, spare.new_request("POST", "/logout", "")),
      (
        log_in("{name}-mate"),
        team.clerk.new_request(
          "POST",
          "/accounts/disable",
          json.object().put("name", "{name}-mate").finish(),
        ),
      ),
    ],
  }
}

test "each route keeps customers apart" with scenarios {
  set_time_limit(5m)
  access_test.run(with_server, set_up_customer)
}

test "no sequence of requests breaks a rule" (seed: request_search.Seed) with scenarios {
  request_search.run(with_server, seed, set_up_customer)
}

// Has an outsider try each write on the team's job, with arguments that would suit a party.
fn Team.probe(self, outsider: TestClient) {
  impostor = Team { ..self, surveyor: outsider }
  _ = impostor.record("after", "tank_level:Fuel", 7)
  _ = impostor.correct("after", "tank_level:Fuel", 2, 3)
  _ = @confirm(outsider, 21)
  _ = @dispute(outsider, 21, "Too light.")
  _ = change_password(outsider, "sam password", "a-new-secret")
}

test "an outsider can't tell what's read or answered in a job" with scenarios {
  set_time_limit(5m)
  two_worlds.run(with_server, worlds => {
    (team, other) = (surveyed(of_heron), open_job("kim"))
    _ = worlds.secretly(owner: team.officer, outsiders: [other.surveyor, anonymous()], () => {
      expect team.record("after", "tank_level:Fuel", 3.96).status() == 201
      expect team.correct("after", "tank_level:Fuel", 1, 3.97).status() == 201
      expect team.confirm(team.surveyor, 23).status() == 201
      team.dispute(team.officer, 23, "Too heavy.")
    })

    team.probe(other.surveyor)
  })
}

test "an outsider can't tell that a job was opened" with scenarios {
  set_time_limit(5m)
  two_worlds.run(with_server, worlds => {
    (team, other) = (open_job("sam"), open_job("kim"))
    ship_id = team.clerk.get("/ships").text_at("items.0.id")
    _ = worlds.secretly(
      owner: team.officer,
      outsiders: [other.surveyor, anonymous()],
      () => team.clerk.post("/jobs", new_job(ship_id, "sam", "sam-mate")),
    )

    // A second job of the outsider's own gives their list a second page.
    _ = team.clerk.post("/jobs", new_job(ship_id, "kim", "kim-mate"))
    worlds.also_get(["/jobs?limit=1"])
    team.probe(other.surveyor)
  })
}

test "a write and its retry both show the job as it is, and the retry changes nothing" (
  actions: Actions,
) with scenarios {
  with_server(() => {
    team = surveyed(of_heron)
    var saved = List<(Int, Int)>()  // each write's key, and the revision that it was sent with
    for key, action in actions {
      seen = team.clerk.get(team.job).int_at("revision")
      if perform(team.with_key(key), action, seen) is some(reply) and reply.status() == 201 {
        expect reply.body == team.clerk.get(team.job).body
        saved.push((key, seen))
      }
    }

    (job, history) = (team.clerk.get(team.job), team.history())
    for (key, seen) in saved {
      retried = perform(team.with_key(key), actions[key], seen) else panic("it's a request")
      expect retried.status() == 201 and retried.body == job.body
      expect retried.header("x-already-done") != ""
    }

    expect team.history().body == history.body
  })
}

test "retries that load a ship or open a job make just one, and show it as it is" with scenarios {
  with_server(() => {
    team = open_job("sam")
    longest_name = heron_json.replace("Heron", "🚢".repeat(80))
    ship = with_key(team.clerk, 1).post("/ships", longest_name)
    expect with_key(team.clerk, 1).post("/ships", longest_name).body == ship.body

    terms = new_job(ship.text_at("id"), "sam", "sam-mate")
    job = "/jobs/{with_key(team.clerk, 2).post("/jobs", terms).text_at("id")}"
    Team { ..team, job }.record_all("before", before_loading[..1])
    retried = with_key(team.clerk, 2).post("/jobs", terms)
    expect retried.status() == 201 and retried.body == team.clerk.get(job).body
    expect team.clerk.get("/jobs").int_at("items.size") == 2
  })
}
