// The steps that the scenes share. A scene runs the real server on a simulated network, disk and
// clock, and each other file in this folder has the scenes of one subject.
import json
import server/scenarios { Reply, TestClient, anonymous, as_user, power_loss, start }
import /src/point { Measure }
import /src/samples { Loading, Notebook, heron_json }

pub fn restart(changed_settings: [Text] = []) {
  power_loss()
  start(changed_settings)
}

pub fn stored_bytes() -> Int {
  scenarios.stored_rows().sum(row => row.key.size + row.value.size)
}

pub fn sign_up(name: Str) -> TestClient {
  as_user(name).with_login(anonymous().post("/join", "name={name}&password={name}+password", :form))
}

pub fn try_log_in(name: Str, password: Str) -> Reply {
  anonymous().post("/login", "name={name}&password={password}", :form)
}

pub fn log_in(name: Str) -> TestClient {
  as_user(name).with_login(try_log_in(name, "{name}+password"))
}

pub fn change_password(client: TestClient, from: Str, to: Str) -> Reply {
  client.post("/password", json.object().put("old_password", from).put("new_password", to).finish())
}

pub fn disable(clerk: TestClient, name: Str) -> Reply {
  clerk.post("/accounts/disable", json.object().put("name", name).finish())
}

pub fn enable(clerk: TestClient, name: Str) -> Reply {
  clerk.post("/accounts/enable", json.object().put("name", name).finish())
}

// A second request with the same key is a retry.
pub fn with_key(client: TestClient, key: Int) -> TestClient {
  client.with_header("idempotency-key", "key-{key}")
}

pub data Team { clerk: TestClient, surveyor: TestClient, officer: TestClient, job: Text }

pub fn Team.with_key(self, key: Int) -> Team {
  Team { ..self, surveyor: with_key(@surveyor, key), officer: with_key(@officer, key) }
}

pub fn new_job(ship_id: Str, surveyor: Str, officer: Str) -> Text {
  json.object()
    .put("ship_id", ship_id)
    .put("cargo", "Wheat for {surveyor}")
    .put("surveyor", surveyor)
    .put("officer", officer)
    .finish()
}

// Opens a job on a ship with these tables. `job` is its path.
pub fn open_job(name: Str, tables: Str = heron_json) -> Team {
  (clerk, surveyor, officer) = (log_in("clerk"), sign_up(name), sign_up("{name}-mate"))
  ship_id = clerk.post("/ships", tables.replace("Heron", "Heron of {name}")).text_at("id")
  id = clerk.post("/jobs", new_job(ship_id, name, "{name}-mate")).text_at("id")
  Team { clerk, surveyor, officer, job: "/jobs/{id}" }
}

// Opens a job, and gives it the readings of both surveys.
pub fn surveyed(loading: Loading, surveyor: Str = "sam") -> Team {
  team = open_job(surveyor, loading.tables)
  team.record_all("before", loading.before)
  team.record_all("after", loading.after)
  team
}

pub fn Team.record(self, stage: Str, point: Str, value: Measure) -> Reply {
  body = json.object().put("stage", stage).put("point", point).put("value", value)
  @surveyor.post("{@job}/readings", body.finish())
}

pub fn Team.record_all(self, stage: Str, notebook: Notebook) {
  for (point, value) in notebook { expect @record(stage, point, value).status() == 201 }
}

pub fn Team.correct(self, stage: Str, point: Str, number: Int, value: Measure) -> Reply {
  body =
    json.object().put("stage", stage).put("point", point).put("number", number).put("value", value)
  @surveyor.post("{@job}/corrections", body.finish())
}

// Corrects the first reading of each of these points.
pub fn Team.correct_all(self, stage: Str, notebook: Notebook) {
  for (point, value) in notebook { expect @correct(stage, point, 1, value).status() == 201 }
}

pub fn Team.confirm(self, party: TestClient, revision: Int) -> Reply {
  party.post("{@job}/confirm", json.object().put("revision", revision).finish())
}

pub fn Team.dispute(self, party: TestClient, revision: Int, reason: Str) -> Reply {
  party.post(
    "{@job}/dispute",
    json.object().put("revision", revision).put("reason", reason).finish(),
  )
}

pub fn Team.agree(self) {
  expect @confirm(@surveyor, @revision()).status() == 201
  expect @confirm(@officer, @revision()).text_at("status") == "agreed"
}

pub fn Team.calculation(self) -> Reply { @clerk.get("{@job}/calculation") }

pub fn Team.revision(self) -> Int { @calculation().int_at("revision") }

pub fn Team.history(self) -> Reply { @clerk.get("{@job}/history") }

pub fn Team.requests(self) -> List<Text> { points_in(@clerk.get(@job), "requests") }

// The point and the reason of each item of the list at `path`.
pub fn points_in(reply: Reply, path: Str) -> List<Text> {
  List.filled_by(reply.int_at("{path}.size"), i => {
    "{reply.text_at("{path}.{i}.point")} {reply.text_at("{path}.{i}.reason")}"
  })
}

pub fn Team.sheet(self) -> Text { @clerk.get("{@job}/sheet").body }

pub fn Team.whole_sheet(self) -> Text { @clerk.get("{@job}/sheet?tonnes=whole").body }

pub fn Team.prints(self, words: Str) -> Bool { has_lines(@sheet(), words) }

// Whether the page has these lines of words and figures in a row, however they're spaced.
pub fn has_lines(page: Str, lines: Str) -> Bool {
  squeezed = page.lines().map(line => line.words().list().join(" ")).join("\n")
  "\n{squeezed}\n".contains("\n{lines}\n")
}
