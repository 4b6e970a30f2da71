// These tests run the real server on a simulated network, disk and clock.
import json
import server/access_test { Customer }
import server/request_search
import server/scenarios { TestClient, anonymous, as_user }
import ./samples { heron, heron_json }
import ./ship { Ship }

fn with_server(scenario: fn()) {
  scenarios.run(main, settings: ["CLERK_NAME=clerk", "CLERK_PASSWORD=clerk password"], scenario)
}

fn sign_up(name: Str) -> TestClient {
  as_user(name).with_login(anonymous().post("/join", "name={name}&password={name}+password", :form))
}

fn log_in(name: Str) -> TestClient {
  as_user(name)
    .with_login(anonymous().post("/login", "name={name}&password={name}+password", :form))
}

test "only a clerk loads a ship, and only with sound tables" with scenarios {
  with_server(() => {
    clerk = log_in("clerk")
    expect anonymous().post("/ships", heron_json).status() == 401
    expect sign_up("sam").post("/ships", heron_json).status() == 403
    expect clerk.post("/ships", heron_json).status() == 201

    unsorted = clerk.post("/ships", heron_json.replace("35750", "1"))
    expect unsorted.status() == 400 and unsorted.contains("rise from row to row")
  })
}

test "a clerk reads back the ships that were loaded, a page at a time" with scenarios {
  with_server(() => {
    clerk = log_in("clerk")
    id = clerk.post("/ships", heron_json).text_at("id")
    _ = clerk.post("/ships", heron_json.replace("Heron", "Egret"))
    expect clerk.get("/ships/{id}").body == json.encode(heron())
    expect clerk.get("/ships/unknown").status() == 404

    first = clerk.get("/ships?limit=1")
    second = clerk.get("/ships?limit=1&from={first.text_at("next")}")
    names = [first.text_at("items.0.name"), second.text_at("items.0.name")]
    expect names.has("Heron") and names.has("Egret") and second.json_at("next") == "null"
  })
}

test "an email address can't be an account's name" with scenarios {
  with_server(() => {
    reply = anonymous().post("/join", `{"name":"sam@example.com","password":"a long password"}`)
    expect reply.status() == 400 and reply.text_at("error") == "bad_name"
  })
}

data Team { clerk: TestClient, surveyor: TestClient, officer: TestClient, job: Text }

fn new_job(ship_id: Str, surveyor: Str, officer: Str) -> Text {
  json.object()
    .put("ship_id", ship_id)
    .put("cargo", "Wheat for {surveyor}")
    .put("surveyor", surveyor)
    .put("officer", officer)
    .finish()
}

// Opens a job on Heron. `job` is its path.
fn open_job(name: Str) -> Team {
  (clerk, surveyor, officer) = (log_in("clerk"), sign_up(name), sign_up("{name}-mate"))
  ship_id = clerk.post("/ships", heron_json.replace("Heron", "Heron of {name}")).text_at("id")
  id = clerk.post("/jobs", new_job(ship_id, name, "{name}-mate")).text_at("id")
  Team { clerk, surveyor, officer, job: "/jobs/{id}" }
}

test "a job is shown to its parties and the office, and to nobody else" with scenarios {
  with_server(() => {
    (team, other) = (open_job("sam"), open_job("kim"))
    for client in [team.clerk, team.surveyor, team.officer] {
      expect client.get(team.job).text_at("requests.0.prompt")
        == "Read the draft forward, port side."
      expect client.get("{team.job}/ship").body
        == json.encode(Ship { ..heron(), name: "Heron of sam" })
    }

    expect other.surveyor.get(team.job).status() == 404
    expect other.officer.get("{team.job}/ship").status() == 404
    expect team.officer.get("/jobs").int_at("items.size") == 1
    jobs = team.clerk.get("/jobs")
    expect [jobs.text_at("items.0.surveyor"), jobs.text_at("items.1.surveyor")] == ["kim", "sam"]
  })
}

test "a job needs a clerk, a ship and two different people" with scenarios {
  with_server(() => {
    Team { clerk, surveyor, .. } = open_job("sam")
    ship_id = clerk.get("/ships").text_at("items.0.id")
    expect surveyor.post("/jobs", new_job(ship_id, "sam", "sam-mate")).status() == 403
    expect clerk.post("/jobs", new_job("none", "sam", "sam-mate")).text_at("field") == "ship_id"
    expect clerk.post("/jobs", new_job(ship_id, "sam", "nobody")).text_at("field") == "officer"
    expect clerk.post("/jobs", new_job(ship_id, "sam", "SAM")).text_at("error") == "same_person"
  })
}

// The next two tests find each route by themselves, and start from the requests that are sent here.
fn set_up_customer(name: Str) -> Customer {
  team = open_job(name)
  spare = log_in(name)
  Customer {
    people: [team.surveyor, team.officer],
    staff: [team.clerk],
    staff_only: ["/ships/*", "POST /jobs"],
    leavers: [(spare, spare.new_request("POST", "/logout", ""))],
  }
}

test "each route keeps customers apart" with scenarios {
  set_time_limit(5m)
  access_test.run(with_server, set_up_customer)
}

test "no sequence of requests breaks a rule" (seed: request_search.Seed) with scenarios {
  request_search.run(with_server, seed, set_up_customer)
}
