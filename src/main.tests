// These tests run the real server on a simulated network, disk and clock.
import json
import tasks
import server/access_test { Customer }
import server/request_search
import server/scenarios { Reply, TestClient, anonymous, as_user }
import server/two_worlds
import ./job { Party, Stage }
import ./point { Measure }
import ./samples { before_loading, heron_json, of_heron }
import ./units { Tonnes }
import ./scenes/team {
  Team, change_password, disable, enable, has_lines, log_in, new_job, open_job, restart,
  stored_bytes, surveyed, with_key,
}

pub fn with_server(scenario: fn()) {
  scenarios.run(main, settings: ["CLERK_NAME=clerk", "CLERK_PASSWORD=clerk password"], scenario)
}

fn send_sample(team: Team, key: Int) -> Reply {
  Team { ..team, surveyor: with_key(team.surveyor, key) }.record("before", "water_density", 1.02)
}

// A reading that was saved twice would pass for a repeat that agrees.
test "whatever fails, an acknowledged reading is kept and a retry doesn't save it twice"
    with scenarios {
  with_server(() => {
    team = open_job("sam")
    replies = simulate(() => tasks.map_index(2, key => send_sample(team, key)))
    expect team.surveyor.get(team.job).int_at("revision")
      >= replies.count(reply => reply.end is :status(201))

    for key in 0..2 { expect send_sample(team, key).status() == 201 }
    expect team.surveyor.get(team.job).int_at("readings.before.water_density.size") == 2
  })
}

test "a retried confirmation doesn't show answers that have since been cleared" with scenarios {
  with_server(() => {
    team = surveyed(of_heron)
    (officer, seen) = (with_key(team.officer, 1), team.revision())
    _ = team.confirm(team.surveyor, seen)
    expect team.confirm(officer, seen).text_at("status") == "agreed"
    _ = team.correct("after", "tank_level:Fuel", 1, 3.85)

    retried = team.confirm(officer, seen)
    expect retried.status() == 201 and retried.text_at("status") == "awaiting_answers"
    expect retried.json_at("officer_answer") == "null"
  })
}

// How much the store grows for a confirmation that can be retried.
fn Team.bytes_to_confirm(self, key: Int) -> Int {
  _ = @confirm(@surveyor, @revision())  // A revision's first answer also saves its figures.
  was = stored_bytes()
  expect @confirm(with_key(@officer, key), @revision()).status() == 201
  stored_bytes() - was
}

test "an answer takes no more room in a long job than in a short one" with scenarios {
  with_server(() => {
    team = surveyed(of_heron)
    in_short_job = team.bytes_to_confirm(1)
    for _ in 0..70 { _ = team.record("after", "water_density", 1.02) }
    expect team.bytes_to_confirm(2) < in_short_job + 100  // Times and hashes vary in length.
  })
}

// The next two tests find each route by themselves, and start from the requests that are sent here.
fn set_up_customer(name: Str) -> Customer {
  team = surveyed(of_heron, name)
  for stage in ["before", "after"] { _ = team.correct(stage, "tank_level:Fuel", 1, 4.2) }
  _ = team.dispute(team.officer, team.revision(), "Ask {name} to look again.")
  _ = team.confirm(team.surveyor, team.revision())
  _ = team.officer.get("{team.job}/calculation")
  _ = team.surveyor.get("{team.job}/sheet?tonnes=whole")
  password = "{name} password"
  surveyor = as_user(name).with_login(change_password(team.surveyor, password, password))
  spare = log_in(name)
  _ = disable(team.clerk, "{name}-mate")
  _ = enable(team.clerk, "{name}-mate")
  Customer {
    people: [surveyor, log_in("{name}-mate")],
    staff: [team.clerk],
    staff_only: ["/ships/*", "/accounts/*", "POST /jobs"],
    leavers: [
      (spare, spare.new_request("POST", "/logout", "")),
      (
        log_in("{name}-mate"),
        team.clerk.new_request(
          "POST",
          "/accounts/disable",
          json.object().put("name", "{name}-mate").finish(),
        ),
      ),
    ],
  }
}

test "each route keeps customers apart" with scenarios {
  set_time_limit(5m)
  access_test.run(with_server, set_up_customer)
}

test "no sequence of requests breaks a rule" (seed: request_search.Seed) with scenarios {
  request_search.run(with_server, seed, set_up_customer)
}

// Has an outsider try each write on the team's job, with arguments that would suit a party.
fn Team.probe(self, outsider: TestClient) {
  impostor = Team { ..self, surveyor: outsider }
  _ = impostor.record("after", "tank_level:Fuel", 7)
  _ = impostor.correct("after", "tank_level:Fuel", 2, 3)
  _ = @confirm(outsider, 21)
  _ = @dispute(outsider, 21, "Too light.")
  _ = change_password(outsider, "sam password", "a-new-secret")
}

test "an outsider can't tell what's read or answered in a job" with scenarios {
  set_time_limit(5m)
  two_worlds.run(with_server, worlds => {
    (team, other) = (surveyed(of_heron), open_job("kim"))
    _ = worlds.secretly(owner: team.officer, outsiders: [other.surveyor, anonymous()], () => {
      expect team.record("after", "tank_level:Fuel", 3.96).status() == 201
      expect team.correct("after", "tank_level:Fuel", 1, 3.97).status() == 201
      expect team.confirm(team.surveyor, 23).status() == 201
      team.dispute(team.officer, 23, "Too heavy.")
    })

    team.probe(other.surveyor)
  })
}

test "an outsider can't tell that a job was opened" with scenarios {
  set_time_limit(5m)
  two_worlds.run(with_server, worlds => {
    (team, other) = (open_job("sam"), open_job("kim"))
    ship_id = team.clerk.get("/ships").text_at("items.0.id")
    _ = worlds.secretly(
      owner: team.officer,
      outsiders: [other.surveyor, anonymous()],
      () => team.clerk.post("/jobs", new_job(ship_id, "sam", "sam-mate")),
    )

    // A second job of the outsider's own gives their list a second page.
    _ = team.clerk.post("/jobs", new_job(ship_id, "kim", "kim-mate"))
    worlds.also_get(["/jobs?limit=1"])
    team.probe(other.surveyor)
  })
}

// Two of these agree, one is too far from those, and one is beyond the table.
table Level | metres: Measure {
  usual     | 3.95
  close     | 3.96
  far       | 4.1
  overfull  | 6.01
}

type Number = Int where 1 <= it <= 3

type Action =
  | sound(Stage, Level)
  | correct(Stage, Number, Level)
  | confirm(Party)
  | dispute(Party)
  | confirm_late(Party)
  | lose_power

type Actions = List<Action> where it.size <= 20

// A plain account of a surveyed job in which only the fuel tank is sounded again. It shares no code
// with the server.
data Model {
  levels: [List<Measure>; 2] = [[4.1], [3.95]],  // by stage
  verdicts: [Text; 2] = ["", ""],  // by party
  disputes: [Text; 2] = ["", ""],  // what the sheet adds to a party's "has not answered"
  revision: Int = 21,
  entries: Int = 21,
}

fn Model.disagrees(self, stage: Stage) -> Bool {
  @levels[Int(stage)] is [.., previous, latest] and (latest - previous).abs() > 0.02
}

// This and the next return the status that the server should give.
fn Model.sound(edit self, stage: Stage, number: Int?, level: Level) -> Int {
  if stage is :before and number is none { return 409 }  // The cargo is aboard.
  edit levels = @levels[Int(stage)]
  if level is :overfull or (number else 0) > levels.size { return 422 }
  if number is some(n) { levels[n - 1] = level.metres } else { levels.push(level.metres) }
  @verdicts = ["", ""]
  @revision += 1
  @entries += 1
  201
}

fn Model.answer(edit self, party: Party, verdict: Str) -> Int {
  if @disagrees(:after) { return 409 }
  @verdicts[Int(party)] = verdict
  @disputes[Int(party)] = if verdict == "disputed" {
    ", and disputed {@cargo()} t at revision {@revision}: Ask the {party.name}."
  } else {
    ""
  }

  @entries += 1
  201
}

// The cargo is aboard, so only the survey after loading can owe a repeat.
fn Model.status(self) -> Str {
  if @disagrees(:after) { return "surveying_after" }
  if @verdicts.has("disputed") { return "disputed" }
  if @verdicts.has("") { "awaiting_answers" } else { "agreed" }
}

// A metre of fuel weighs 142.5 t. Each survey's weight is rounded to the kilogram.
fn Model.fuel(self, stage: Stage) -> Tonnes {
  counted = @levels[Int(stage)].last_items(if @disagrees(stage) { 1 } else { 2 })
  Tonnes.from_ratio(counted.sum().units * 285, counted.size * 20_000, :half_up)
    else panic("it's small")
}

fn Model.cargo(self) -> Tonnes { 35_724.739 + @fuel(:before) - @fuel(:after) }

fn Team.expect_to_match(self, model: Model) {
  // This comes first, so that the rest would notice anything that it changed.
  whole_sheet = @surveyor.get("{@job}/sheet?tonnes=whole")
  job = @officer.get(@job)
  expect job.text_at("status") == model.status() and job.int_at("revision") == model.revision
  expect @officer.get("{@job}/history").int_at("items.size") == model.entries
  for stage in Stage.all {
    expect job.json_at("readings.{stage.name}.tank_level:Fuel")
      == json.encode(model.levels[Int(stage)])
  }

  sheet = @surveyor.get("{@job}/sheet")
  if model.status().starts_with("surveying") {
    expect sheet.status() == 409 and whole_sheet.status() == 409
    return
  }

  cargo = @surveyor.get("{@job}/calculation").json_at("cargo")
  expect cargo == "{model.cargo()}"
  expect has_lines(whole_sheet.body, "= Cargo {(model.cargo().units + 500) / 1_000}")
  for party in Party.all {
    verdict = model.verdicts[Int(party)]
    printed = sheet.body.lines().first_where(line => line.lower_ascii().starts_with(party.name))
      else panic("each party has a line")
    if verdict.is_empty() {
      expect job.json_at("{party.name}_answer") == "null"
      expect printed.ends_with("has not answered{model.disputes[Int(party)]}")
    } else {
      expect job.text_at("{party.name}_answer.verdict") == verdict
      expect job.json_at("{party.name}_answer.cargo") == cargo
      expect printed.contains("{verdict} {cargo} t")
    }
  }
}

// Returns the status that the server should give, or none if the action isn't a request.
fn Model.apply(edit self, action: Action) -> Int? {
  match action {
    :sound(stage, level) => @sound(stage, none, level)
    :correct(stage, number, level) => @sound(stage, number, level)
    :confirm(party) => @answer(party, "confirmed")
    :dispute(party) => @answer(party, "disputed")
    :confirm_late(_) => 409
    :lose_power => none
  }
}

// `seen` is the revision that the parties last saw.
fn Team.perform(self, action: Action, seen: Int) -> Reply? {
  (parties, fuel) = ([@surveyor, @officer], "tank_level:Fuel")
  match action {
    :sound(stage, level) => @record(stage.name, fuel, level.metres)
    :correct(stage, number, level) => @correct(stage.name, fuel, number, level.metres)
    :confirm(party) => @confirm(parties[Int(party)], seen)
    :dispute(party) => @dispute(parties[Int(party)], seen, "Ask the {party.name}.")
    :confirm_late(party) => @confirm(parties[Int(party)], seen - 1)
    :lose_power => {
      restart()
      none
    }
  }
}

test "the server agrees with a plain account of a job" (actions: Actions) with scenarios {
  with_server(() => {
    team = surveyed(of_heron)
    var model = Model {}
    for action in actions {
      reply = team.perform(action, model.revision)
      expect reply?.status() == model.apply(action)
      team.expect_to_match(model)
    }
  })
}

test "a write and its retry both show the job as it is, and the retry changes nothing" (
  actions: Actions,
) with scenarios {
  with_server(() => {
    team = surveyed(of_heron)
    var saved = List<(Int, Int)>()  // each write's key, and the revision that it was sent with
    for key, action in actions {
      seen = team.clerk.get(team.job).int_at("revision")
      if team.with_key(key).perform(action, seen) is some(reply) and reply.status() == 201 {
        expect reply.body == team.clerk.get(team.job).body
        saved.push((key, seen))
      }
    }

    (job, history) = (team.clerk.get(team.job), team.history())
    for (key, seen) in saved {
      retried = team.with_key(key).perform(actions[key], seen) else panic("it's a request")
      expect retried.status() == 201 and retried.body == job.body
      expect retried.header("x-already-done") != ""
    }

    expect team.history().body == history.body
  })
}

test "retries that load a ship or open a job make just one, and show it as it is" with scenarios {
  with_server(() => {
    team = open_job("sam")
    longest_name = heron_json.replace("Heron", "🚢".repeat(80))
    ship = with_key(team.clerk, 1).post("/ships", longest_name)
    expect with_key(team.clerk, 1).post("/ships", longest_name).body == ship.body

    terms = new_job(ship.text_at("id"), "sam", "sam-mate")
    job = "/jobs/{with_key(team.clerk, 2).post("/jobs", terms).text_at("id")}"
    Team { ..team, job }.record_all("before", before_loading[..1])
    retried = with_key(team.clerk, 2).post("/jobs", terms)
    expect retried.status() == 201 and retried.body == team.clerk.get(job).body
    expect team.clerk.get("/jobs").int_at("items.size") == 2
  })
}
