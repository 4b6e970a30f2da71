// The sheet in whole tonnes.
import server/scenarios { anonymous }
import /src/main { with_server }
import /src/point { Measure }
import /src/samples { Loading, barge_after, barge_before, barge_json, barge_with, drafts, of_barge }
import ./team { has_lines, open_job, sign_up, stored_bytes, surveyed }

test "the barge's weights are printed in whole tonnes, and its other figures in full"
    with scenarios {
  with_server(() => {
    page = surveyed(of_barge).whole_sheet()
    expect page.starts_with("DRAFT SURVEY, IN WHOLE TONNES\n")
    expect has_lines(page, "Forepeak, volume (m3) 112.500 0.000")
    expect has_lines(page, "TPC (t/cm) 9.570 9.840")
    expect has_lines(page, """
      WEIGHTS (t) Before After
      + Displacement at the mean draft 1129 3748
      + First trim correction 0 0
      + Second trim correction 0 0
      + List correction 0 0
      + Density correction -7 -24
      = Displacement 1122 3724
      - Forepeak 115 0
      = Net weight 1007 3724

      CARGO (t)
      + Net weight after loading 3724
      - Net weight before loading 1007
      = Cargo 2717
      """)
  })
}

test "half a tonne in a tank is printed as a whole one" with scenarios {
  with_server(() => {
    team = surveyed(of_barge)
    team.correct_all("before", [("tank_density:Forepeak", 1)])
    expect team.prints("- Forepeak 112.500 0.000")
    page = team.whole_sheet()
    expect has_lines(page, "- Forepeak 113 0\n= Net weight 1009 3724")
    expect has_lines(page, "= Cargo 2715") and not page.contains("Rounding")
  })
}

test "a small negative correction is 0 in whole tonnes, with no sign" with scenarios {
  with_server(() => {
    team = surveyed(of_barge)
    team.correct_all("before", drafts([1.15, 1.15, 1.2, 1.2, 1.25, 1.25]))
    expect team.prints("+ First trim correction -0.282 0.000")
    page = team.whole_sheet()
    expect has_lines(page, "+ First trim correction 0 0")
    expect has_lines(page, "= Cargo 2717") and not page.contains("Rounding")
  })
}

test "a cargo of either sign is printed as its nearest whole tonne" with scenarios {
  with_server(() => {
    team = surveyed(of_barge)
    cases: List<(Measure, Str, Str)> = [(4, "2813.527", "2814"), (1, "-78.019", "-78")]
    for (draft, in_full, whole) in cases {
      team.correct_all("after", drafts([draft; 6]))
      expect team.prints("= Cargo {in_full}")
      page = team.whole_sheet()
      expect has_lines(page, "= Cargo {whole}") and not page.contains("Rounding")
    }
  })
}

test "whole tonnes that wouldn't add up to the cargo get a line for the rounding" with scenarios {
  with_server(() => {
    team = surveyed(of_barge)
    team.correct_all("before", [("tank_level:Forepeak", 2.4)])
    expect team.prints("- Net weight before loading 1011.680\n= Cargo 2712.552")
    expect has_lines(team.whole_sheet(), """
      + Net weight after loading 3724
      - Net weight before loading 1012
      + Rounding to whole tonnes 1
      = Cargo 2713
      """)
  })
}

test "a ship with no tanks has no TANKS on either sheet" with scenarios {
  with_server(() => {
    team = surveyed(Loading {
      tables: barge_with([]),
      before: barge_before[..8],
      after: barge_after[..8],
    })

    expect team.revision() == 16 and team.calculation().json_at("cargo") == "2602.392"
    expect team.prints("= Net weight 1121.840 3724.232") and not team.sheet().contains("TANKS")

    page = team.whole_sheet()
    expect has_lines(page, "= Net weight 1122 3724") and has_lines(page, "= Cargo 2602")
    expect not page.contains("TANKS") and not page.contains("Rounding")
  })
}

test "everyone on an agreed job gets the same sheet in whole tonnes, which changes nothing"
    with scenarios {
  with_server(() => {
    team = surveyed(of_barge)
    team.agree()
    paths = ["", "/history", "/calculation", "/sheet"].map(path => "{team.job}{path}")
    (replies, stored) = (paths.map(path => team.clerk.get(path).body), stored_bytes())

    page = team.whole_sheet()
    expect page.count("confirmed 2717.142 t") == 2 and has_lines(page, "= Cargo 2717")
    for party in [team.surveyor, team.officer] {
      expect party.get("{team.job}/sheet?tonnes=whole").body == page
    }

    expect paths.map(path => team.clerk.get(path).body) == replies and stored_bytes() == stored
    expect team.clerk.get(team.job).text_at("status") == "agreed"
    expect team.prints("= Cargo 2717.142") and team.calculation().json_at("cargo") == "2717.142"
  })
}

test "any value of tonnes but whole is refused, and the rest of a query is ignored" with scenarios {
  with_server(() => {
    team = surveyed(of_barge)
    for query in [
      "tonnes=exact", "tonnes=Whole", "tonnes=", "tonnes", "tonnes=whole+", "tonnes=0",
      "tonnes=whole&tonnes=exact", "tonnes=&tonnes=whole",
    ] {
      expect team.clerk.get("{team.job}/sheet?{query}").status() == 400
    }

    for query in [
      "", "copy=2", "copy=2&copy=3", "Tonnes=whole", "note=%ff", "%ff=1", "note=100%", "&=&",
    ] {
      expect team.clerk.get("{team.job}/sheet?{query}").body == team.sheet()
    }
  })
}

test "the sheet in whole tonnes is refused just as the ordinary one is" with scenarios {
  with_server(() => {
    (team, outsider) = (open_job("sam", barge_json), sign_up("kim"))
    path = "{team.job}/{each("sheet", "sheet?tonnes=whole")}"
    team.record_all("before", barge_before)
    team.record_all("after", barge_after[1..])
    owing = team.officer.get(path)
    expect owing.status() == 409 and owing.text_at("error") == "incomplete"
    expect outsider.get(path).status() == 404

    team.record_all("after", barge_after[..1])
    expect team.officer.get(path).status() == 200
    expect outsider.get(path).status() == 404 and anonymous().get(path).status() == 401
  })
}

test "a bad value of tonnes is refused after the token, but before the job is looked at"
    with scenarios {
  with_server(() => {
    team = open_job("sam", barge_json)
    callers = [team.officer, sign_up("kim"), anonymous()]
    expect callers.map(it => it.get("{team.job}/sheet?tonnes=exact").status()) == [400, 400, 401]
    expect callers.map(it => it.get("{team.job}/sheet?tonnes=whole").status()) == [409, 404, 401]
  })
}
