#!/usr/bin/env python3
"""Surveys the largest ship through the built server, and checks that the agreed weight is still
there after a kill. With --fill-quota, the surveyor also makes as many entries as they may."""
import sys
from decimal import Decimal

from built_server import call, call_json, encode, slowest, start

TANKS, TANK_ROWS, DRAFT_ROWS = 200, 1_440, 2_501
MAX_BODY, MAX_ENTRIES = 8 << 20, 10_000
FILLS_QUOTA = "--fill-quota" in sys.argv


def largest_ship():
    """A box, so that its weights can be worked out by hand: 200 t/cm, and 100 m3/m in each tank."""
    drafts = [
        {"draft": cm / 100, "displacement": cm * 200, "tpc": 200, "lcf": 0, "mtc": 5_000}
        for cm in range(DRAFT_ROWS)
    ]
    levels = [{"level": cm / 100, "volume": cm} for cm in range(TANK_ROWS)]
    ship = {
        "name": "Leviathan", "length": 350, "breadth": 60, "table_density": 1.025,
        "marks": {"forward": 0, "midships": 0, "aft": 0},
        "hydrostatics": drafts,
        "tanks": [{"name": f"{number:080}", "rows": levels} for number in range(TANKS)],
    }
    assert MAX_BODY * 0.95 < len(encode(ship)) <= MAX_BODY, len(encode(ship))
    return ship


def value_for(stage, point):
    if point.startswith("draft"):
        return 8 if stage == "before" else 23
    if point.startswith("tank_level"):
        return 4 if stage == "before" else 0.2
    return 1.025


def survey(clerk, surveyor, officer):
    ship_id = call_json(clerk, "/ships", largest_ship())["id"]
    job = call_json(clerk, "/jobs", {"ship_id": ship_id, "cargo": "Ore", "surveyor": "sam", "officer": "olga"})
    path = f"/jobs/{job['id']}"
    while job["requests"]:
        stage, point = job["requests"][0]["stage"], job["requests"][0]["point"]
        job = call_json(surveyor, f"{path}/readings", {"stage": stage, "point": point, "value": value_for(stage, point)})

    # A list that's found with the cargo aboard waives a repeat of every level. The mean draft stays.
    for side, draft in (("port", 7.5), ("starboard", 8.5)):
        correction = {"stage": "before", "point": f"draft:midships_{side}", "number": 1, "value": draft}
        job = call_json(surveyor, f"{path}/corrections", correction)

    # Repeats use up the surveyor's entries, apart from one correction and the confirmation.
    repeat = {"stage": "after", "point": "water_density", "value": 1.025}
    if FILLS_QUOTA:
        for _ in range(job["revision"], MAX_ENTRIES - 2):
            call(surveyor, f"{path}/readings", repeat)
    revision = call_json(surveyor, f"{path}/corrections", {**repeat, "number": 1, "reason": "é" * 500})["revision"]
    call(officer, f"{path}/dispute", {"revision": revision, "reason": "é" * 500})
    call(surveyor, f"{path}/confirm", {"revision": revision})
    if FILLS_QUOTA:
        call(surveyor, f"{path}/readings", repeat, 409)
    call(officer, f"{path}/confirm", {"revision": revision})
    return ship_id, path


def main():
    server = start()
    try:
        clerk = call_json(None, "/login", {"name": "clerk", "password": "clerk password"})["token"]
        surveyor, officer = (
            call_json(None, "/join", {"name": name, "password": "a long password"})["token"]
            for name in ("sam", "olga")
        )
        ship_id, path = survey(clerk, surveyor, officer)

        server.kill()
        server.wait()
        server = start()

        # The ship sank by 15 m, and pumped 380 m3 out of each tank.
        cargo = Decimal(1_500 * 200) + TANKS * 380 * Decimal("1.025")
        calculation = call_json(officer, f"{path}/calculation")
        assert calculation["cargo"] == cargo and len(calculation["before"]["unrepeated"]) == 2 + TANKS
        assert f"confirmed {cargo} t" in call(officer, f"{path}/sheet")
        assert call_json(officer, path)["status"] == "agreed"
        assert call_json(officer, "/jobs")["items"][0]["status"] == "agreed"
        assert len(call_json(officer, f"{path}/history?limit=200")["items"]) == 200
        assert call(officer, f"{path}/ship") == call(clerk, f"/ships/{ship_id}")

        server.terminate()
        assert server.wait(20) == 0, "the server didn't stop cleanly"
    finally:
        server.kill()

    for route, seconds in slowest.items():
        print(f"{seconds * 1000:6.0f} ms  {route}")


main()
