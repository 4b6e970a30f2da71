#!/usr/bin/env python3
"""Surveys the largest ships through the built server, and checks that the agreed weight is still
there after a kill. With --fill-quota, the surveyor also makes as many entries as they may."""
import sys
from decimal import Decimal

from built_server import Server, call, call_json, encode, join, log_in, slowest, survey_as_requested

TANKS, TANK_ROWS, DRAFT_ROWS = 200, 1_440, 2_501
MAX_BODY, MAX_ENTRIES = 8 << 20, 10_000
FILLS_QUOTA = "--fill-quota" in sys.argv


def plain_table():
    return {"rows": [{"level": cm / 100, "volume": cm} for cm in range(TANK_ROWS)]}


def booked_table(columns, rows):
    """Every column is the same, and no list needs a correction."""
    levels = [{"level": cm / 100, "volumes": [cm] * columns, "corrections": [0] * columns} for cm in range(rows - 1)]
    top = {**levels[0], "level": 10, "volumes": [1_000] * columns}
    return {"trims": list(range(columns)), "lists": list(range(columns)), "rows": levels + [top]}


def largest_ship(table):
    """A box, so that its weights can be worked out by hand: 200 t/cm, and 100 m3/m in each tank."""
    drafts = [
        {"draft": cm / 100, "displacement": cm * 200, "tpc": 200, "lcf": 0, "mtc": 5_000}
        for cm in range(DRAFT_ROWS)
    ]
    ship = {
        "name": "Leviathan", "length": 350, "breadth": 60, "table_density": 1.025,
        "marks": {"forward": 0, "midships": 0, "aft": 0},
        "hydrostatics": drafts,
        "tanks": [{"name": f"{number:080}", **table} for number in range(TANKS)],
    }
    assert MAX_BODY * 0.95 < len(encode(ship)) <= MAX_BODY, len(encode(ship))
    return ship


def value_for(stage, point):
    if point.startswith("draft"):
        return 8 if stage == "before" else 23
    if point.startswith("tank_level"):
        return 4 if stage == "before" else 0.2
    return 1.025


def refuse_last_row(clerk, table):
    ship = largest_ship(table)
    ship["tanks"][-1]["rows"] = table["rows"][:-1] + table["rows"][:1]
    message = call_json(clerk, "/ships", ship, 400)["message"]
    assert f"{TANKS - 1:080}, row {len(table['rows'])}:" in message, message


def refuse_last_name(clerk, table):
    ship = largest_ship(table)
    ship["tanks"][-2]["name"], ship["tanks"][-1]["name"] = "ı" * 80, "İ" * 80
    message = call_json(clerk, "/ships", ship, 400)["message"]
    assert message.endswith(f"tank {TANKS}, {'İ' * 80}, repeats tank {TANKS - 1}"), message


def load_longest_hydrostatics(clerk):
    rows = [{"draft": i / 10_000, "displacement": i * 2, "tpc": 200, "lcf": 0, "mtc": 0} for i in range(128_000)]
    ship = {**largest_ship(plain_table()), "hydrostatics": rows, "tanks": []}
    assert MAX_BODY * 0.95 < len(encode(ship)) <= MAX_BODY, len(encode(ship))
    call(clerk, "/ships", ship)
    rows[-1]["displacement"] += 11
    message = call_json(clerk, "/ships", ship, 400)["message"]
    assert f"row {len(rows)}:" in message, message


def survey(clerk, surveyor, officer, table):
    ship_id = call_json(clerk, "/ships", largest_ship(table))["id"]
    path = survey_as_requested(clerk, surveyor, ship_id, value_for)

    # A list that's found with the cargo aboard waives a repeat of every level that has no
    # corrections. The mean draft stays.
    for side, draft in (("port", 7.5), ("starboard", 8.5)):
        correction = {"stage": "before", "point": f"draft:midships_{side}", "number": 1, "value": draft}
        job = call_json(surveyor, f"{path}/corrections", correction)

    call(officer, f"{path}/dispute", {"revision": job["revision"], "reason": "é" * 500})

    # Repeats use up the surveyor's entries, apart from one correction and the confirmation.
    repeat = {"stage": "after", "point": "water_density", "value": 1.025}
    if FILLS_QUOTA:
        for _ in range(job["revision"], MAX_ENTRIES - 2):
            call(surveyor, f"{path}/readings", repeat)
    revision = call_json(surveyor, f"{path}/corrections", {**repeat, "number": 1, "reason": "é" * 500})["revision"]
    assert call(officer, f"{path}/sheet").endswith(f"at revision {job['revision']}: {'é' * 500}\n")
    call(officer, f"{path}/dispute", {"revision": revision, "reason": "é" * 500})
    call(surveyor, f"{path}/confirm", {"revision": revision})
    if FILLS_QUOTA:
        call(surveyor, f"{path}/readings", repeat, 409)
    call(officer, f"{path}/confirm", {"revision": revision})
    return ship_id, path


def expect_whole_tonnes(sheet, cargo):
    """After loading, each tank's 20.5 t is printed as 21, which is the most that rounding can add."""
    lines = [" ".join(line.split()) for line in sheet.splitlines()]
    assert sum(line.endswith(" 410 21") for line in lines) == TANKS
    assert [line for line in lines if "Rounding" in line] == [f"+ Rounding to whole tonnes 0 {TANKS // 2}"]
    assert f"= Cargo {cargo:.0f}" in lines and f"confirmed {cargo} t" in sheet


def main():
    with Server() as server:
        clerk, surveyor, officer = log_in("clerk"), join("sam"), join("olga")
        load_longest_hydrostatics(clerk)

        # The sounding books have the most figures that fit, and then the most rows.
        for table in (plain_table(), booked_table(20, 263), booked_table(2, 745)):
            refuse_last_row(clerk, table)
            refuse_last_name(clerk, table)
            ship_id, path = survey(clerk, surveyor, officer, table)
            server.restart()

            # The ship sank by 15 m, and pumped 380 m3 out of each tank.
            cargo = Decimal(1_500 * 200) + TANKS * 380 * Decimal("1.025")
            calculation = call_json(officer, f"{path}/calculation")
            waived = 2 if "lists" in table else 2 + TANKS
            assert calculation["cargo"] == cargo and len(calculation["before"]["unrepeated"]) == waived
            assert f"confirmed {cargo} t" in call(officer, f"{path}/sheet")
            expect_whole_tonnes(call(officer, f"{path}/sheet?tonnes=whole"), cargo)
            assert call_json(officer, path)["status"] == "agreed"
            assert call_json(officer, "/jobs")["items"][0]["status"] == "agreed"
            assert len(call_json(officer, f"{path}/history?limit=200")["items"]) == 200
            assert call(officer, f"{path}/ship") == call(clerk, f"/ships/{ship_id}")

        server.stop_cleanly()

    for route, seconds in slowest.items():
        print(f"{seconds * 1000:6.0f} ms  {route}")


main()
