// The scenes that search every route, for a leak or a broken rule. Those of one subject are in
// scenes/.
import json
import server/access_test { Customer }
import server/request_search
import server/scenarios { TestClient, anonymous, as_user }
import server/two_worlds
import ./samples { of_heron }
import ./scenes/team { Team, change_password, disable, enable, log_in, new_job, open_job, surveyed }

// Only this file can name `main`, so every scene starts the server here.
pub fn with_server(scenario: fn()) {
  scenarios.run(main, settings: ["CLERK_NAME=clerk", "CLERK_PASSWORD=clerk password"], scenario)
}

// `access_test` and `request_search` find each route by themselves, and start from the requests
// that are sent here.
fn set_up_customer(name: Str) -> Customer {
  team = surveyed(of_heron, name)
  for stage in ["before", "after"] { _ = team.correct(stage, "tank_level:Fuel", 1, 4.2) }
  _ = team.dispute(team.officer, team.revision(), "Ask {name} to look again.")
  _ = team.confirm(team.surveyor, team.revision())
  _ = team.officer.get("{team.job}/calculation")
  _ = team.surveyor.get("{team.job}/sheet?tonnes=whole")
  password = "{name} password"
  surveyor = as_user(name).with_login(change_password(team.surveyor, password, password))
  spare = log_in(name)
  _ = disable(team.clerk, "{name}-mate")
  _ = enable(team.clerk, "{name}-mate")
  Customer {
    people: [surveyor, log_in("{name}-mate")],
    staff: [team.clerk],
    staff_only: ["/ships/*", "/accounts/*", "POST /jobs"],
    leavers: [
      (spare, spare.new_request("POST", "/logout", "")),
      (
        log_in("{name}-mate"),
        team.clerk.new_request(
          "POST",
          "/accounts/disable",
          json.object().put("name", "{name}-mate").finish(),
        ),
      ),
    ],
  }
}

// Has an outsider try each write on the team's job, with arguments that would suit a party.
fn Team.probe(self, outsider: TestClient) {
  impostor = Team { ..self, surveyor: outsider }
  _ = impostor.record("after", "tank_level:Fuel", 7)
  _ = impostor.correct("after", "tank_level:Fuel", 2, 3)
  _ = @confirm(outsider, 21)
  _ = @dispute(outsider, 21, "Too light.")
  _ = change_password(outsider, "sam password", "a-new-secret")
}

test "each route keeps customers apart" with scenarios {
  set_time_limit(5m)
  access_test.run(with_server, set_up_customer)
}

test "no sequence of requests breaks a rule" (seed: request_search.Seed) with scenarios {
  request_search.run(with_server, seed, set_up_customer)
}

test "an outsider can't tell what's read or answered in a job" with scenarios {
  set_time_limit(5m)
  two_worlds.run(with_server, worlds => {
    (team, other) = (surveyed(of_heron), open_job("kim"))
    _ = worlds.secretly(owner: team.officer, outsiders: [other.surveyor, anonymous()], () => {
      expect team.record("after", "tank_level:Fuel", 3.96).status() == 201
      expect team.correct("after", "tank_level:Fuel", 1, 3.97).status() == 201
      expect team.confirm(team.surveyor, 23).status() == 201
      team.dispute(team.officer, 23, "Too heavy.")
    })

    team.probe(other.surveyor)
  })
}

test "an outsider can't tell that a job was opened" with scenarios {
  set_time_limit(5m)
  two_worlds.run(with_server, worlds => {
    (team, other) = (open_job("sam"), open_job("kim"))
    ship_id = team.clerk.get("/ships").text_at("items.0.id")
    _ = worlds.secretly(
      owner: team.officer,
      outsiders: [other.surveyor, anonymous()],
      () => team.clerk.post("/jobs", new_job(ship_id, "sam", "sam-mate")),
    )

    // A second job of the outsider's own gives their list a second page.
    _ = team.clerk.post("/jobs", new_job(ship_id, "kim", "kim-mate"))
    worlds.also_get(["/jobs?limit=1"])
    team.probe(other.surveyor)
  })
}
