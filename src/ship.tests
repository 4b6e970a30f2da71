import ./samples { heron_json }

// Why the sample ship is refused once `part` of it is replaced.
fn refusal(part: Str, replacement: Str) -> Text {
  _ = json.decode<Ship>(heron_json.replace(part, replacement)) catch e { return "{e}" }
  "accepted"
}

test "tables that can't be right are refused" {
  expect refusal(`"draft": 8`, `"draft": 5`).contains("drafts and displacements that rise")
  expect refusal("35750", "21500").contains("drafts and displacements that rise")
  expect refusal(`"level": 10`, `"level": 2`).contains("levels that rise")
  expect refusal("11000", "2999").contains("volumes that don't fall")
  expect refusal(`"level": 0,`, `"level": 0.1,`).contains("starting at level 0")
  expect refusal("Fuel", "Ballast").contains("a different name for each tank")
  expect refusal("Fuel", `Fu\nel`).contains("one line")
  expect refusal(`"aft": -8`, `"aft": -45.0001`).contains("within a quarter")
  expect refusal(`"lcf": -6`, `"lcf": 96`).contains("each lcf")
  expect refusal("1.025", "1025").contains("table_density")
}

test "a full tank's volume may stay the same" { expect refusal("11000", "3000") == "accepted" }
