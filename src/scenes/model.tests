// Generated actions on a job, compared with a plain account of it.
import json
import server/scenarios { Reply }
import /src/job { Party, Stage }
import /src/main { with_server }
import /src/point { Measure }
import /src/samples { of_heron }
import /src/units { Tonnes }
import ./team { Team, has_lines, restart, surveyed }

// Two of these agree, one is too far from those, and one is beyond the table.
pub table Level | metres: Measure {
  usual         | 3.95
  close         | 3.96
  far           | 4.1
  overfull      | 6.01
}

pub type Number = Int where 1 <= it <= 3

pub type Action =
  | sound(Stage, Level)
  | correct(Stage, Number, Level)
  | confirm(Party)
  | dispute(Party)
  | confirm_late(Party)
  | lose_power

pub type Actions = List<Action> where it.size <= 20

// `seen` is the revision that the parties last saw.
pub fn perform(team: Team, action: Action, seen: Int) -> Reply? {
  (parties, fuel) = ([team.surveyor, team.officer], "tank_level:Fuel")
  match action {
    :sound(stage, level) => team.record(stage.name, fuel, level.metres)
    :correct(stage, number, level) => team.correct(stage.name, fuel, number, level.metres)
    :confirm(party) => team.confirm(parties[Int(party)], seen)
    :dispute(party) => team.dispute(parties[Int(party)], seen, "Ask the {party.name}.")
    :confirm_late(party) => team.confirm(parties[Int(party)], seen - 1)
    :lose_power => {
      restart()
      none
    }
  }
}

// A plain account of a surveyed job in which only the fuel tank is sounded again. It shares no code
// with the server.
data Model {
  levels: [List<Measure>; 2] = [[4.1], [3.95]],  // by stage
  verdicts: [Text; 2] = ["", ""],  // by party
  disputes: [Text; 2] = ["", ""],  // what the sheet adds to a party's "has not answered"
  revision: Int = 21,
  entries: Int = 21,
}

fn Model.disagrees(self, stage: Stage) -> Bool {
  @levels[Int(stage)] is [.., previous, latest] and (latest - previous).abs() > 0.02
}

// This and the next return the status that the server should give.
fn Model.sound(edit self, stage: Stage, number: Int?, level: Level) -> Int {
  if stage is :before and number is none { return 409 }  // The cargo is aboard.
  edit levels = @levels[Int(stage)]
  if level is :overfull or (number else 0) > levels.size { return 422 }
  if number is some(n) { levels[n - 1] = level.metres } else { levels.push(level.metres) }
  @verdicts = ["", ""]
  @revision += 1
  @entries += 1
  201
}

fn Model.answer(edit self, party: Party, verdict: Str) -> Int {
  if @disagrees(:after) { return 409 }
  @verdicts[Int(party)] = verdict
  @disputes[Int(party)] = if verdict == "disputed" {
    ", and disputed {@cargo()} t at revision {@revision}: Ask the {party.name}."
  } else {
    ""
  }

  @entries += 1
  201
}

// Returns the status that the server should give, or none if the action isn't a request.
fn Model.apply(edit self, action: Action) -> Int? {
  match action {
    :sound(stage, level) => @sound(stage, none, level)
    :correct(stage, number, level) => @sound(stage, number, level)
    :confirm(party) => @answer(party, "confirmed")
    :dispute(party) => @answer(party, "disputed")
    :confirm_late(_) => 409
    :lose_power => none
  }
}

// The cargo is aboard, so only the survey after loading can owe a repeat.
fn Model.status(self) -> Str {
  if @disagrees(:after) { return "surveying_after" }
  if @verdicts.has("disputed") { return "disputed" }
  if @verdicts.has("") { "awaiting_answers" } else { "agreed" }
}

// A metre of fuel weighs 142.5 t. Each survey's weight is rounded to the kilogram.
fn Model.fuel(self, stage: Stage) -> Tonnes {
  counted = @levels[Int(stage)].last_items(if @disagrees(stage) { 1 } else { 2 })
  Tonnes.from_ratio(counted.sum().units * 285, counted.size * 20_000, :half_up)
    else panic("it's small")
}

fn Model.cargo(self) -> Tonnes { 35_724.739 + @fuel(:before) - @fuel(:after) }

fn Team.expect_to_match(self, model: Model) {
  // This comes first, so that the rest would notice anything that it changed.
  whole_sheet = @surveyor.get("{@job}/sheet?tonnes=whole")
  job = @officer.get(@job)
  expect job.text_at("status") == model.status() and job.int_at("revision") == model.revision
  expect @officer.get("{@job}/history").int_at("items.size") == model.entries
  for stage in Stage.all {
    expect job.json_at("readings.{stage.name}.tank_level:Fuel")
      == json.encode(model.levels[Int(stage)])
  }

  sheet = @surveyor.get("{@job}/sheet")
  if model.status().starts_with("surveying") {
    expect sheet.status() == 409 and whole_sheet.status() == 409
    return
  }

  cargo = @surveyor.get("{@job}/calculation").json_at("cargo")
  expect cargo == "{model.cargo()}"
  expect has_lines(whole_sheet.body, "= Cargo {(model.cargo().units + 500) / 1_000}")
  for party in Party.all {
    verdict = model.verdicts[Int(party)]
    printed = sheet.body.lines().first_where(line => line.lower_ascii().starts_with(party.name))
      else panic("each party has a line")
    if verdict.is_empty() {
      expect job.json_at("{party.name}_answer") == "null"
      expect printed.ends_with("has not answered{model.disputes[Int(party)]}")
    } else {
      expect job.text_at("{party.name}_answer.verdict") == verdict
      expect job.json_at("{party.name}_answer.cargo") == cargo
      expect printed.contains("{verdict} {cargo} t")
    }
  }
}

test "the server agrees with a plain account of a job" (actions: Actions) with scenarios {
  with_server(() => {
    team = surveyed(of_heron)
    var model = Model {}
    for action in actions {
      reply = perform(team, action, model.revision)
      expect reply?.status() == model.apply(action)
      team.expect_to_match(model)
    }
  })
}
