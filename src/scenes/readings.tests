// Entering readings, the repeats that they call for, and what changes once the cargo is aboard.
import server/scenarios
import /src/main { with_server }
import /src/point { Measure }
import /src/samples {
  Loading, Notebook, barge_after, barge_before, barge_json, before_loading, drafts, of_barge,
}
import ./team { Team, open_job, points_in, restart, surveyed }

pub const repeats_for_list: List<Text> = [
  "draft:midships_port list",
  "draft:midships_starboard list",
  "tank_level:Forepeak list",
]

const repeats_for_lean: List<Text> = [
  "draft:midships_port midships_lean",
  "draft:midships_starboard midships_lean",
]

test "each reading's reply says what to read next" with scenarios {
  with_server(() => {
    team = open_job("sam")
    reply = team.record("before", "draft:forward_port", 4.21)
    expect reply.text_at("requests.0.point") == "draft:forward_starboard"
    expect reply.json_at("readings.before") == `{"draft:forward_port":[4.2100]}`
    expect team.record("before", "draft:forward_port", 4.31).text_at("requests.0.reason")
      == "disagreement"
    expect team.correct("before", "draft:forward_port", 2, 4.21).text_at("requests.0.reason")
      == "unread"
  })
}

test "neither the officer nor the clerk enters readings" with scenarios {
  with_server(() => {
    team = open_job("sam")
    team.record_all("before", before_loading[..1])
    for other in [team.officer, team.clerk] {
      impostor = Team { ..team, surveyor: other }
      expect impostor.record("before", "water_density", 1.02).status() == 403
      expect impostor.correct("before", "draft:forward_port", 1, 4.2).status() == 403
    }
  })
}

test "a reading or a correction outside the tables is refused, and changes nothing" with scenarios {
  with_server(() => {
    team = open_job("sam")
    saved = team.record("before", "tank_level:Fuel", 6).body
    too_deep = team.record("before", "draft:aft_port", 11.01)
    expect too_deep.status() == 422
    expect too_deep.text_at("message") == "the ship's table only covers 3.0000 to 11.0000 m"
    expect team.record("before", "tank_level:Fuel", -1).text_at("error") == "outside_tables"
    expect team.correct("before", "tank_level:Fuel", 1, 6.01).text_at("error") == "outside_tables"
    expect team.record("before", "tank_level:Hold", 1).text_at("error") == "unknown_tank"
    expect team.record("before", "draft:bow", 5).status() == 400
    expect team.surveyor.get(team.job).body == saved
  })
}

test "the second survey can't begin until the first is complete" with scenarios {
  with_server(() => {
    team = open_job("sam")
    team.record_all("before", before_loading[1..])
    expect team.record("after", "draft:aft_port", 10).text_at("error") == "out_of_turn"
    team.record_all("before", before_loading[..1])
    expect team.record("after", "draft:aft_port", 10).text_at("requests.0.stage") == "after"
  })
}

test "each sample of the water is asked for at half the midships draft" with scenarios {
  with_server(() => {
    team = open_job("sam", barge_json)
    replies = [
      team.surveyor.get(team.job),
      team.record("before", "water_density", 1),
      team.record("before", "water_density", 1.02),
    ]

    for reply in replies {
      expect reply.text_at("requests.6.point") == "water_density"
      prompt = reply.text_at("requests.6.prompt")
      expect prompt.contains("half the midships draft") and not prompt.contains("another depth")
    }
  })
}

test "a lean at midships alone calls for both its drafts again, which mend it or bear it out"
    with scenarios {
  with_server(() => {
    team = surveyed(Loading {
      ..of_barge,
      after: drafts([3.9, 3.9, 4, 3.9, 3.9, 3.9]) + barge_after[6..],
    })

    expect team.requests() == repeats_for_lean and team.calculation().status() == 409
    if each(false, true) {
      team.record_all("after", [("draft:midships_port", 3.9), ("draft:midships_port", 3.9)])
      expect team.calculation().json_at("cargo") == "2717.142"
      expect team.calculation().json_at("after.doubts") == "[]"
    } else {
      team.record_all("after", [("draft:midships_port", 4), ("draft:midships_starboard", 3.9)])
      expect team.calculation().json_at("cargo") == "2753.292"
      team.agree()
      restart()
      expect team.calculation().json_at("after.doubts") == `["midships_lean"]`
      expect team.prints("After loading: The midships marks show a lean that neither end shows.")
    }
  })
}

test "a lean at midships is doubted beyond 0.05 m, unless an end shares it or it's a list"
    with scenarios {
  cases: List<([Measure; 6], List<Text>, Text?)> = [
    ([3.9, 3.9, 3.95, 3.9, 3.9, 3.9], [], "2735.265"),
    ([3.9, 3.9, 3.9501, 3.9, 3.9, 3.9], repeats_for_lean, none),
    ([3.9, 3.9, 4.02, 3.9, 3.9, 3.9], repeats_for_list, none),
    ([3.9, 3.9, 4, 3.9, 3.92, 3.9], repeats_for_lean, none),
    ([3.9, 3.9, 4, 3.9, 3.9, 3.93], repeats_for_lean, none),
    ([3.9, 3.9, 4, 3.9, 3.9201, 3.9], [], "2754.605"),
  ]

  (values, repeats, cargo) = each(cases)
  with_server(() => {
    team = surveyed(Loading { ..of_barge, after: drafts(values) + barge_after[6..] })
    expect team.requests() == repeats
    if cargo is some(figure) {
      expect team.calculation().json_at("cargo") == figure
      expect team.calculation().json_at("after.doubts") == "[]"
    }
  })
}

test "with the cargo aboard, repeats for a list before loading are shown and not asked for"
    with scenarios {
  with_server(() => {
    team = surveyed(of_barge)
    team.agree()
    job = team.correct("before", "draft:midships_port", 1, 1.32)
    expect job.text_at("status") == "awaiting_answers" and job.json_at("requests") == "[]"
    expect job.json_at("surveyor_answer") == "null" and job.json_at("officer_answer") == "null"

    found = team.calculation()
    expect found.json_at("before.net") == "1050.473" and found.json_at("cargo") == "2673.759"
    expect found.json_at("before.doubts") == `["list"]`
    expect points_in(found, "before.unrepeated") == repeats_for_list
    expect found.json_at("after.unrepeated") == "[]"

    sheet = team.sheet()
    for repeat in repeats_for_list { expect sheet.contains(repeat.cut(' ').0) }
    expect sheet.contains("The ship lists") and not sheet.contains("AFTER REPEATS")
    team.agree()
  })
}

test "those repeats are asked for until the survey after loading has a reading" with scenarios {
  with_server(() => {
    team = open_job("sam", barge_json)
    team.record_all("before", barge_before)
    expect points_in(team.correct("before", "draft:midships_port", 1, 1.32), "requests")
      == repeats_for_list
    expect team.record("after", "draft:forward_port", 3.9).text_at("error") == "out_of_turn"

    _ = team.correct("before", "draft:midships_port", 1, 1.2)
    team.record_all("after", barge_after[..1])
    expect team.correct("before", "draft:midships_port", 1, 1.32).text_at("status")
      == "surveying_after"
  })
}

test "with the cargo aboard, the repeats for a lean at midships are waived" with scenarios {
  with_server(() => {
    team = surveyed(of_barge)
    team.correct_all("before", [("draft:midships_port", 1.3)])
    expect team.requests() == [] and team.calculation().json_at("cargo") == "2680.991"
    expect points_in(team.calculation(), "before.unrepeated") == repeats_for_lean
    expect team.prints("Before loading: draft:midships_port (midships_lean)")
  })
}

test "with the cargo aboard, the last of two readings that disagree before loading counts"
    with scenarios {
  with_server(() => {
    team = surveyed(of_barge)
    expect team.correct("before", "water_density", 2, 1.022).json_at("requests") == "[]"
    found = team.calculation()
    expect found.json_at("before.displacement.water_density") == "1.0220"
    expect found.json_at("cargo") == "2713.286"
    expect found.json_at("before.unrepeated")
      == `[{"point":"water_density","reason":"disagreement"}]`

    _ = team.correct("before", "water_density", 1, 1.022)
    expect team.calculation().json_at("cargo") == "2713.286"
    expect team.calculation().json_at("before.unrepeated") == "[]"
  })
}

test "with the cargo aboard, a tank's missing density before loading is still owed" with scenarios {
  with_server(() => {
    team = open_job("sam", barge_json)
    team.record_all("before", barge_before[..8])
    team.record_all("before", [("tank_level:Forepeak", 0)])
    team.record_all("after", barge_after)

    job = team.correct("before", "tank_level:Forepeak", 1, 2.5)
    expect job.text_at("status") == "surveying_before"
    expect points_in(job, "requests") == ["tank_density:Forepeak unread"]
    expect team.calculation().status() == 409
      and team.calculation().text_at("error") == "incomplete"

    team.record_all("before", [("tank_density:Forepeak", 1.02)])
    expect team.calculation().json_at("cargo") == "2717.142"
    expect team.record("before", "tank_density:Forepeak", 1.02).text_at("error") == "cargo_aboard"
  })
}

test "with the cargo aboard, another reading of a point before loading is refused" with scenarios {
  with_server(() => {
    team = surveyed(of_barge)
    team.agree()
    history = team.history().body
    slips: Notebook = [
      ("draft:midships_port", 3.9),
      ("draft:midships_port", 1.2),
      ("draft:midships_port", 9),
      ("tank_level:Forepeak", 0),
    ]

    for (point, value) in slips {
      refusal = team.record("before", point, value)
      expect refusal.status() == 409 and refusal.text_at("error") == "cargo_aboard"
      expect refusal.text_at("message").contains("check the stage or send a correction")
    }

    expect team.clerk.get(team.job).text_at("status") == "agreed"
    expect team.calculation().json_at("cargo") == "2717.142"
    expect team.history().body == history
    team.record_all("after", [("draft:midships_port", 3.9)])
  })
}

test "a finished job refuses an unknown tank, an impossible density and an unknown reading"
    with scenarios {
  with_server(() => {
    team = surveyed(of_barge)
    replies = [
      team.record("before", "tank_level:Hold", 1),
      team.record("before", "tank_density:Forepeak", 9),
      team.record("after", "tank_density:Forepeak", 9),
      team.correct("before", "draft:aft_port", 0, 1.2),
      team.correct("before", "draft:aft_port", 2, 1.2),
    ]

    expect replies.map(reply => "{reply.status()} {reply.text_at("error")}") == [
      "422 unknown_tank",
      "409 cargo_aboard",
      "422 impossible_density",
      "422 unknown_reading",
      "422 unknown_reading",
    ]

    expect team.revision() == 19
  })
}

test "a repeat before loading is taken until the cargo is aboard, and can still be retried then"
    with scenarios {
  with_server(() => {
    team = open_job("sam", barge_json)
    team.record_all("before", barge_before)
    team.with_key(1).record_all("before", [("draft:midships_port", 1.2)])
    team.record_all("after", barge_after)

    job = team.clerk.get(team.job).body
    retried = team.with_key(1).record("before", "draft:midships_port", 1.2)
    expect retried.status() == 201 and retried.body == job
  })
}
