// Loading a ship, and what a clerk is told if it's refused. src/tank_names.tests has the scenes of
// tanks' names.
import json
import server/scenarios { TestClient, anonymous }
import /src/main { with_server }
import /src/point { Measure }
import /src/samples {
  barge_json, barge_with, barge_with_names, forepeak_json, fuel_json, heron, heron_json,
  plain_forepeak_json,
}
import /src/units { Tonnes }
import ./team { log_in, open_job, restart, sign_up }

// Loads a ship, and returns "taken" or else the message of its 400.
pub fn load(clerk: TestClient, tables: Str) -> Text {
  reply = clerk.post("/ships", tables)
  if reply.status() == 201 { return "taken" }
  expect reply.status() == 400
  reply.text_at("message")
}

// The hydrostatic row that the ship is refused for, or none if it's taken.
fn row_at_fault(clerk: TestClient, tables: Str) -> Int? {
  told = load(clerk, tables)
  row = told.trim_prefix("in the hydrostatic table, row ").cut(':').0.to_int()
  expect told == "taken" or row is not none
  row
}

// The barge, with these hydrostatic rows in place of its own.
fn barge_with_rows(rows: [Text]) -> Text {
  own_rows = (barge_json.cut('[').1 else panic("they're its first list")).cut(']').0
  barge_json.replace(own_rows, rows.join(", "))
}

type Millimetres = Int where 350 <= it <= 5_000
type Tenths = Int where 0 <= it <= 5_000
type Rise = least | most | too_little | too_much

// From one hydrostatic row to the next. The rise is at a limit, or a kilogram beyond it.
data RowStep { deeper: Millimetres, tpc: Tenths, rise: Rise }

fn row_json(millimetres: Int, kilograms: Int, tpc: Tenths) -> Text {
  json.object()
    .put("draft", Measure.units(millimetres * 10))
    .put("displacement", Tonnes.units(kilograms))
    .put("tpc", Tonnes.units(tpc * 100))
    .put("lcf", 0)
    .put("mtc", 60)
    .finish()
}

test "only a clerk loads a ship, and only with sound tables" with scenarios {
  with_server(() => {
    clerk = log_in("clerk")
    expect anonymous().post("/ships", heron_json).status() == 401
    expect sign_up("sam").post("/ships", heron_json).status() == 403
    expect clerk.post("/ships", heron_json).status() == 201

    unsorted = clerk.post("/ships", heron_json.replace("35750", "1"))
    expect unsorted.status() == 400 and unsorted.contains("rise from row to row")
  })
}

test "a clerk reads back the ships that were loaded, a page at a time" with scenarios {
  with_server(() => {
    clerk = log_in("clerk")
    id = clerk.post("/ships", heron_json).text_at("id")
    _ = clerk.post("/ships", heron_json.replace("Heron", "Egret"))
    expect clerk.get("/ships/{id}").body == json.encode(heron())
    expect clerk.get("/ships/unknown").status() == 404

    first = clerk.get("/ships?limit=1")
    second = clerk.get("/ships?limit=1&from={first.text_at("next")}")
    names = [first.text_at("items.0.name"), second.text_at("items.0.name")]
    expect names.has("Heron") and names.has("Egret") and second.json_at("next") == "null"
  })
}

test "a sounding book is shown as it was loaded" with scenarios {
  with_server(() => {
    upright = plain_forepeak_json.replace(`"Forepeak",`, `"Aftpeak", "ullage": false,`)
    team = open_job("sam", barge_with([forepeak_json, fuel_json, upright]))
    restart()
    ship = team.officer.get("{team.job}/ship")
    expect ship.json_at("tanks.0.trims") == "[-1.0000,0.0000,2.0000]"
    expect ship.json_at("tanks.0.lists") == "[-2.00,0.00,2.00]"
    expect ship.json_at("tanks.0.rows.1")
      == `{"level":2.0000,"volumes":[84.000,90.000,102.000],"corrections":[3.000,0.000,-4.000]}`
    expect ship.json_at("tanks.1.ullage") == "true"
    expect ship.json_at("tanks.2")
      == `{"name":"Aftpeak","ullage":false,"rows":[{"level":0.0000,"volume":0.000},{"level":4.0000,"volume":180.000}]}`
  })
}

test "a faulty tank's refusal names it as it was written, and its row" with scenarios {
  with_server(() => {
    name = each("Ballast", `No. 2 "Café" {message}`)
    ship = heron_json.replace("11000", "2999").replace(`"Ballast"`, json.quote(name))
    reply = log_in("clerk").post("/ships", ship)
    expect reply.status() == 400 and reply.text_at("error") == "bad_request"
    expect reply.text_at("field") == "tanks[0]"
    expect reply.text_at("message")
      == "in the table of the tank {name}, row 3: the volumes must not fall"
  })
}

test "a sounding book that breaks a rule is refused, by its tank and any row at fault"
    with scenarios {
  with_server(() => {
    clerk = log_in("clerk")
    changes = [
      ("[84, 90, 102]", "[84, 90]", "row 2"),
      ("[84, 90, 102]", `[84, 90, 102], "volume": 90`, "row 2"),
      ("[3, 0, -4]", "[3, 1, -4]", "row 2"),
      ("[174, 180, 180]", "[174, 180, 101]", "row 3"),
      ("[-1, 0, 2]", "[0, 0, 2]", `"trims"`),
      ("[-2, 0, 2]", "[-2, 1, 2]", `"lists"`),
    ]

    for (part, replacement, place) in changes {
      reply =
        clerk.post("/ships", barge_with([fuel_json, forepeak_json.replace(part, replacement)]))
      expect reply.status() == 400
      expect reply.text_at("message").starts_with("in the table of the tank Forepeak, {place}: ")
    }

    expect clerk.get("/ships").int_at("items.size") == 0
  })
}

test "a displacement that the table's TPC contradicts is refused, by its row" with scenarios {
  with_server(() => {
    clerk = log_in("clerk")
    for figure in ["4830", "43300", "4618.001", "4049.999", "4330000", "-4330"] {
      expect row_at_fault(clerk, barge_json.replace("4330", figure)) == 2
    }

    for figure in ["4618", "4050"] {
      expect row_at_fault(clerk, barge_json.replace("4330", figure)) is none
    }
  })
}

test "the first row that's out of order or contradicts its TPC is the one named" with scenarios {
  with_server(() => {
    light = `{"draft": 0.5, "displacement": 450, "tpc": 9.5, "lcf": -0.4, "mtc": 58}`
    middle = `{"draft": 2.5, "displacement": 2370, "tpc": 9.7, "lcf": 0.1, "mtc": 61.5}`
    deep = `{"draft": 4.5, "displacement": 4330, "tpc": 9.9, "lcf": 0.6, "mtc": 65}`
    cases: List<(List<Text>, Int?)> = [
      ([deep, light], 2),
      ([light, middle, deep], none),
      ([light, middle.replace("2370", "2730"), deep], 2),
      ([light, middle, deep.replace("4330", "4830")], 3),
      ([light, middle, deep.replace("4330", "2370")], 3),
      ([light, middle, middle, deep], 3),
      ([light, middle.replace("2370", "2730"), deep.replace("4330", "2370")], 2),
      ([light, middle.replace("2370", "2730"), deep.replace("9.9", "-1")], 2),
    ]

    clerk = log_in("clerk")
    for (rows, at_fault) in cases {
      expect row_at_fault(clerk, barge_with_rows(rows)) == at_fault
    }
  })
}

test "any table is refused for its first rise that the TPC doesn't allow, and is otherwise taken" (
  first_tpc: Tenths,
  steps: [RowStep; 3],
) with scenarios {
  var draft = 0, kilograms = 0, tpc: Tenths = first_tpc
  var rows: List<Text> = [row_json(draft, kilograms, tpc)]
  for step in steps {
    // A millimetre at a tenth of a tonne per centimetre is 10 kg. A displacement also has to rise.
    least = max((95 * step.deeper * min(tpc, step.tpc)).ceil_div(10) - 10_000, 1)
    most = 105 * step.deeper * max(tpc, step.tpc) / 10 + 10_000
    kilograms += match step.rise {
      :least => least
      :most => most
      :too_little => least - 1
      :too_much => most + 1
    }

    draft += step.deeper
    tpc = step.tpc
    rows.push(row_json(draft, kilograms, tpc))
  }

  slip = steps.find_where(step => step.rise is :too_little | :too_much)
  with_server(() => {
    expect row_at_fault(log_in("clerk"), barge_with_rows(rows)) == slip.map(i => i + 2)
  })
}

test "of several faults, a tank's row is named first, then a hydrostatic row, then a repeated name"
    with scenarios {
  with_server(() => {
    clerk = log_in("clerk")
    twin = plain_forepeak_json.replace("Forepeak", "FOREPEAK")
    mistyped = clerk.post("/ships", barge_with([plain_forepeak_json, twin]).replace("4330", "4830"))
    expect mistyped.status() == 400 and not mistyped.body.contains(`"field"`)
    expect mistyped.text_at("message").starts_with("in the hydrostatic table, row 2: ")

    flat = barge_with([plain_forepeak_json, twin.replace(`"level": 4`, `"level": 0`)])
    for displacement in ["4830", "4330"] {
      reply = clerk.post("/ships", flat.replace("4330", displacement))
      expect reply.status() == 400 and reply.text_at("field") == "tanks[1]"
      expect reply.text_at("message")
        == "in the table of the tank FOREPEAK, row 2: the levels must rise"
    }
  })
}

test "a draft that's out of range is named by its row, and a TPC by its path" with scenarios {
  with_server(() => {
    clerk = log_in("clerk")
    expect load(clerk, barge_json.replace("9.9", "-1")) == "hydrostatics[1].tpc: must be 0 to 500"
    expect load(clerk, barge_json.replace("4.5", "51"))
      == `in the hydrostatic table, row 2: "draft": must be 0 to 50`
  })
}

test "a hydrostatic table covers a metre or more, and a ship has at most 200 tanks" with scenarios {
  with_server(() => {
    clerk = log_in("clerk")
    shallow = barge_json.replace("4330", "1420")
    expect load(clerk, shallow.replace("4.5", "1.4999"))
      == "needs a hydrostatic table that covers a metre or more"
    expect load(clerk, shallow.replace("4.5", "1.5")) == "taken"

    names = List.filled_by(201, i => "Tank {i}")
    expect load(clerk, barge_with_names(names[..200])) == "taken"
    expect load(clerk, barge_with_names(names)) == "may have at most 200 tanks"
  })
}
