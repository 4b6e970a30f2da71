// Getting the calculation, and confirming or disputing it.
import tasks
import server/scenarios
import /src/main { with_server }
import /src/samples { Loading, barge_json, of_barge, of_heron }
import ./team { Team, has_lines, restart, surveyed }

// Both sheets end with these words for the surveyor and the officer.
fn Team.expect_answers(self, surveyor: Str, officer: Str) {
  for page in [@sheet(), @whole_sheet()] {
    expect page.cut_text("\nANSWERS\n").1
      == "Surveyor  sam       {surveyor}\nOfficer   sam-mate  {officer}\n"
  }
}

test "both parties get the calculation, but not while a repeat is owed" with scenarios {
  with_server(() => {
    team = surveyed(of_heron)
    for client in [team.surveyor, team.officer] {
      expect client.get("{team.job}/calculation").json_at("cargo") == "35746.114"
      expect client.get("{team.job}/sheet").contains("35746.114")
    }

    expect team.record("after", "tank_level:Fuel", 3).status() == 201
    expect team.officer.get("{team.job}/calculation").text_at("error") == "incomplete"
    expect team.officer.get("{team.job}/sheet").status() == 409
  })
}

test "a dispute leads to a correction, and both parties then confirm the new weight"
    with scenarios {
  with_server(() => {
    team = surveyed(of_heron)
    first = team.revision()
    expect team.confirm(team.clerk, first).status() == 403
    expect team.confirm(team.surveyor, first).text_at("status") == "awaiting_answers"
    expect team.dispute(team.officer, first, "The fuel was at 3.85 m.").text_at("status")
      == "disputed"
    expect team.clerk.get("{team.job}/sheet").contains("Z: The fuel was at 3.85 m.")

    corrected = team.correct("after", "tank_level:Fuel", 1, 3.85)
    expect corrected.json_at("surveyor_answer") == "null"
      and corrected.json_at("officer_answer") == "null"
    expect team.confirm(team.officer, first).text_at("error") == "stale_revision"
    expect team.confirm(team.officer, team.revision()).text_at("status") == "awaiting_answers"
    expect team.confirm(team.surveyor, team.revision()).text_at("status") == "agreed"

    restart()
    expect team.clerk.get("/jobs").text_at("items.0.status") == "agreed"
    expect team.clerk.get("{team.job}/sheet").contains("sam-mate  confirmed 35760.364 t")
  })
}

test "a dispute stays on both sheets until the officer answers again" with scenarios {
  with_server(() => {
    team = surveyed(of_barge)
    _ = team.confirm(team.surveyor, 19)
    _ = team.dispute(team.officer, 19, "Aft draft misread")
    for _ in 0..2 { team.correct_all("after", [("draft:aft_port", 3.9)]) }
    job = team.clerk.get(team.job)
    expect job.text_at("status") == "awaiting_answers" and not job.contains("misread")
    expect job.json_at("surveyor_answer") == "null" and job.json_at("officer_answer") == "null"

    disputed = "has not answered, and disputed 2717.142 t at revision 19: Aft draft misread"
    team.expect_answers("has not answered", disputed)
    expect not surveyed(of_heron, "kim").sheet().contains("disputed")
    restart()
    team.expect_answers("has not answered", disputed)

    his = "confirmed 2717.142 t at {team.confirm(team.surveyor, 21).text_at("surveyor_answer.at")}"
    team.expect_answers(his, disputed)
    hers = "confirmed 2717.142 t at {team.confirm(team.officer, 21).text_at("officer_answer.at")}"
    team.expect_answers(his, hers)
    team.correct_all("after", [("draft:aft_port", 3.9)])
    team.expect_answers("has not answered", "has not answered")
  })
}

test "each party's last dispute stays on both sheets, with the cargo that it was about"
    with scenarios {
  with_server(() => {
    team = surveyed(of_barge)
    _ = team.dispute(team.officer, 19, "Too light")
    _ = team.dispute(team.officer, 19, "Sound it again")
    _ = team.dispute(team.surveyor, 19, "Swell")
    team.correct_all("before", [("tank_level:Forepeak", 2.4)])
    expect team.prints("= Cargo 2712.552") and has_lines(team.whole_sheet(), "= Cargo 2713")

    disputed = "has not answered, and disputed 2717.142 t at revision 19"
    team.expect_answers("{disputed}: Swell", "{disputed}: Sound it again")
  })
}

test "a net weight of zero in either survey is impossible, and one of a kilogram isn't"
    with scenarios {
  with_server(() => {
    // The full tank holds as much as the barge displaces, or a kilogram less.
    (stage, volume, net, refusal) = each(
      ("before", "1121.840", "0.000", "impossible_weight"),
      ("before", "1121.839", "0.001", ""),
      ("after", "3724.232", "0.000", "impossible_weight"),
      ("after", "3724.231", "0.001", "no_cargo"),
    )

    team = surveyed(Loading { ..of_barge, tables: barge_json.replace("180", volume) })
    _ = team.correct("before", "tank_level:Forepeak", 1, 0)
    _ = team.correct(stage, "tank_level:Forepeak", 1, 4)
    _ = team.correct("before", "tank_density:Forepeak", 1, 1)
    _ = team.record("after", "tank_density:Forepeak", 1)
    expect team.calculation().json_at("{stage}.net") == net

    reply = team.confirm(team.officer, team.revision())
    expect refusal == if reply.status() == 201 { "" } else { reply.text_at("error") }
    expect team.sheet().contains("{stage} loading is zero or less") == (net == "0.000")
  })
}

test "a weight from tanks that outweigh the ship can be read and disputed, but not confirmed"
    with scenarios {
  with_server(() => {
    team = surveyed(Loading { ..of_barge, tables: barge_json.replace("180", "18000") })
    found = team.calculation()
    expect found.json_at("before.net") == "-10353.160" and found.json_at("cargo") == "14077.392"

    history = team.history().body
    for party in [team.surveyor, team.officer] {
      refusal = team.confirm(party, team.revision())
      expect refusal.status() == 409 and refusal.text_at("error") == "impossible_weight"
    }

    expect team.history().body == history
    expect team.sheet()
      .contains("CAN'T BE CONFIRMED\n  The net weight before loading is zero or less")
    expect team.dispute(team.officer, team.revision(), "Too heavy.").text_at("status") == "disputed"
  })
}

test "two confirmations at once are both kept" with scenarios {
  with_server(() => {
    team = surveyed(of_heron)
    (parties, seen) = ([team.surveyor, team.officer], team.revision())
    _ = simulate(only: [], () => tasks.map_index(2, i => team.confirm(parties[i], seen)))
    expect team.clerk.get(team.job).text_at("status") == "agreed"
  })
}

test "confirmations that race with a correction never outlive it" with scenarios {
  with_server(() => {
    team = surveyed(of_heron)
    seen = team.revision()
    replies = simulate(only: [], () => tasks.map_index(3, i => match i {
      0 => team.confirm(team.officer, seen)
      1 => team.confirm(team.surveyor, seen)
      else => team.correct("after", "tank_level:Fuel", 1, 3.85)
    }))

    expect replies[2].status() == 201
    job = team.clerk.get(team.job)
    expect job.json_at("surveyor_answer") == "null" and job.json_at("officer_answer") == "null"
  })
}
