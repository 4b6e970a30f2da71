import ./samples {
  barge_json, barge_with, forepeak_json, fuel_json, heron_json, trimmed_forepeak_json,
}

// What the clerk is told once each part of the ship has been replaced.
fn told(ship: Str, changes: [(Str, Str)]) -> Text {
  var sent = copy ship
  for (part, replacement) in changes {
    expect sent.contains(part)
    sent = sent.replace(part, replacement)
  }

  (in_tanks(sent) else "nothing").trim_prefix("in the table of the tank ")
}

test "a row that's out of order is named, counting from 1" {
  expect told(heron_json, [(`"level": 0,`, `"level": 0.1,`)])
    == "Ballast, row 1: the first level must be 0"
  expect told(heron_json, [(`"level": 10`, `"level": 2`)]) == "Ballast, row 3: the levels must rise"
  expect told(heron_json, [("905", "4")]) == "Fuel, row 2: the volumes must not fall"
}

test "so is one that can't be read" {
  figure = each("-1", "100000.001", "905.0001", "null", `"full"`, `905, "depth": 6`)
  expect told(heron_json, [("905", figure)]).starts_with("Fuel, row 2: ")
}

test "the first faulty row of the first faulty tank is named, whatever is wrong later" {
  expect told(heron_json, [(`"level": 2,`, `"level": 0,`), ("11000", "-1"), ("905", "-1")])
    == "Ballast, row 2: the levels must rise"
}

test "a fault that's in no row names just the tank" {
  expect told(heron_json, [("0.95", "9.5")]) == `Fuel, "density": must be 0.4 to 1.5`
  expect told(heron_json, [(`, {"level": 6, "volume": 905}`, "")]) == "Fuel, needs two rows or more"
}

test "a fault that's in no tank, or in a tank's name, is left as the reader put it" {
  expect told(heron_json, [each(("35750", "1"), (`"Fuel"`, "7"))]) == "nothing"
}

test "ullages rise from any level, and their volumes never do" {
  ship = barge_with([fuel_json])
  expect told(ship, [each((`"level": 0.5`, `"level": 0`), ("20}", "60}"))]) == "nothing"
  expect told(ship, [("20}", "60.001}")]) == "Fuel, row 2: the volumes must not rise"
  expect told(ship, [("3.5", "2.5")]) == "Fuel, row 3: the levels must rise"
  expect told(ship, [("true", "false")]) == "Fuel, row 1: the first level must be 0"
}

test "each row has a volume for each trim, and each column keeps the rules for volumes" {
  ship = barge_with([trimmed_forepeak_json])
  expect told(ship, [("[84, 90, 102]", each("[84, 90]", `[84, 90, 102], "volume": 90`, "null"))])
    == "Forepeak, row 2: needs volumes, one for each trim, in place of a volume"
  expect told(ship, [("[174, 180, 180]", "[174, 180, 101]")])
    == "Forepeak, row 3: the volumes must not fall"
  expect told(ship, [(`"trims"`, `"ullage": true, "trims"`)])
    == "Forepeak, row 2: the volumes must not rise"
  expect told(ship, [("[0, 0, 6]", "[-1, 0, 6]")]).starts_with("Forepeak, row 1: ")
  expect told(ship, [(`"trims": [-1, 0, 2],`, "")])
    == "Forepeak, row 1: needs a volume, and no volumes unless the tank has trims"
}

test "a tank has 2 to 20 trims, which rise" {
  ship = barge_with([trimmed_forepeak_json])
  expect told(ship, [("[-1, 0, 2]", "[0, 0, 2]")]) == `Forepeak, "trims": must rise`
  expect told(ship, [("[-1, 0, 2]", json.encode(List.filled_by(each(0, 1, 21), i => i)))])
    == `Forepeak, "trims": must have 2 to 20 trims`
}

test "each row has a correction for each angle, which is 0 when the ship is upright" {
  ship = barge_with([forepeak_json])
  expect told(ship, [("[3, 0, -4]", each("[3, 1, -4]", "[3, 0]", "[3, 0, -4, -5]", "null"))])
    == "Forepeak, row 2: needs corrections, one for each angle, with 0 for the angle 0"
  expect told(ship, [(`"lists": [-2, 0, 2],`, "")])
    == "Forepeak, row 1: may only have corrections if the tank has lists"
}

test "a tank has 2 to 20 angles of two places, which rise and include 0" {
  (angles, fault) = each(
    ("[-2, 1, 2]", "must have an angle of 0"),
    ("[0, 0, 2]", "must rise"),
    ("[0]", "must have 2 to 20 angles"),
    ("[-2, 0, 2.001]", "must have at most 2 digits after the point"),
  )

  message = told(barge_with([forepeak_json]), [("[-2, 0, 2]", angles)])
  expect message.starts_with(`Forepeak, "lists`) and message.contains(fault)
}

test "the clerk is told the hydrostatic figures that disagree" {
  expect in_hydrostatics(barge_json.replace("4330", "4830"))
    == "in the hydrostatic table, row 2: the displacement rises by 4380.000 t in 4.0000 m, which doesn't fit TPCs of 9.500 and 9.900"
}

test "any other fault in that table is left as the reader put it" {
  (part, replacement) = each(("58", "-1"), ("0.6", "41"), ("hydrostatics", "rows"), ("]", ""))
  expect in_hydrostatics(barge_json.replace(part, replacement)) is none
}
