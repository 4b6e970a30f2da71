// These tests run the real server on a simulated network, disk and clock.
import json
import server/access_test { Customer }
import server/request_search
import server/scenarios { TestClient, anonymous, as_user }
import ./samples { heron, heron_json }

fn with_server(scenario: fn()) {
  scenarios.run(main, settings: ["CLERK_NAME=clerk", "CLERK_PASSWORD=clerk password"], scenario)
}

fn sign_up(name: Str) -> TestClient {
  as_user(name).with_login(anonymous().post("/join", "name={name}&password={name}+password", :form))
}

fn log_in(name: Str) -> TestClient {
  as_user(name)
    .with_login(anonymous().post("/login", "name={name}&password={name}+password", :form))
}

test "only a clerk loads a ship, and only with sound tables" with scenarios {
  with_server(() => {
    clerk = log_in("clerk")
    expect anonymous().post("/ships", heron_json).status() == 401
    expect sign_up("sam").post("/ships", heron_json).status() == 403
    expect clerk.post("/ships", heron_json).status() == 201

    unsorted = clerk.post("/ships", heron_json.replace("35750", "1"))
    expect unsorted.status() == 400 and unsorted.contains("rise from row to row")
  })
}

test "a clerk reads back the ships that were loaded, a page at a time" with scenarios {
  with_server(() => {
    clerk = log_in("clerk")
    id = clerk.post("/ships", heron_json).text_at("id")
    _ = clerk.post("/ships", heron_json.replace("Heron", "Egret"))
    expect clerk.get("/ships/{id}").body == json.encode(heron())
    expect clerk.get("/ships/unknown").status() == 404

    first = clerk.get("/ships?limit=1")
    second = clerk.get("/ships?limit=1&from={first.text_at("next")}")
    names = [first.text_at("items.0.name"), second.text_at("items.0.name")]
    expect names.has("Heron") and names.has("Egret") and second.json_at("next") == "null"
  })
}

test "an email address can't be an account's name" with scenarios {
  with_server(() => {
    reply = anonymous().post("/join", `{"name":"sam@example.com","password":"a long password"}`)
    expect reply.status() == 400 and reply.text_at("error") == "bad_name"
  })
}

// The next two tests find each route by themselves, and start from the requests that are sent here.
fn set_up_customer(name: Str) -> Customer {
  (clerk, surveyor) = (log_in("clerk"), sign_up(name))
  _ = clerk.post("/ships", heron_json)
  Customer { people: [surveyor], staff: [clerk], staff_only: ["/ships/*"] }
}

test "each route keeps customers apart" with scenarios {
  set_time_limit(5m)
  access_test.run(with_server, set_up_customer)
}

test "no sequence of requests breaks a rule" (seed: request_search.Seed) with scenarios {
  request_search.run(with_server, seed, set_up_customer)
}
