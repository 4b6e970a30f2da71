#!/usr/bin/env python3
"""Starts the built server on data from the last release that didn't check displacements against TPC,
or doubt a lean at midships. It came after upgrade.py's release, and did keep figures.
lenient_release/ has its data and some of its replies, so don't update them.

The ship Mistyped is README.md's barge with 4830 for 4330, and Doubled has its tank twice. The jobs
are on the ordinary barge. Gravel and Sand have 4 for one midships draft after loading, and both
parties confirmed Gravel. Slate was disputed, and then corrected to the same value."""
import shutil
from decimal import Decimal
from pathlib import Path

from built_server import Server, call, call_json, log_in, survey_as_requested

RELEASE = Path(__file__).parent / "lenient_release"


def barge_reading(stage, point):
    """README.md's readings, with the mean of its two samples of the water."""
    draft, level = (1.2, 2.5) if stage == "before" else (3.9, 0)
    values = {"draft": draft, "tank_level": level, "water_density": 1.0185, "tank_density": 1.02}
    return values[point.split(":")[0]]


def expect_old_ships(clerk, surveyor):
    ids = {ship["name"]: ship["id"] for ship in call_json(clerk, "/ships")["items"]}
    for name, cargo in (("Mistyped", "3052.501"), ("Doubled", "2831.892")):
        assert call(clerk, f"/ships/{ids[name]}") == (RELEASE / f"{name}.json").read_text("utf-8")
        path = survey_as_requested(clerk, surveyor, ids[name], barge_reading)
        assert call_json(clerk, f"{path}/calculation")["cargo"] == Decimal(cargo)


def expect_old_jobs(clerk):
    paths = {job["cargo"]: f"/jobs/{job['id']}" for job in call_json(clerk, "/jobs")["items"]}
    calculation = call_json(clerk, f"{paths['Gravel']}/calculation")
    assert calculation["cargo"] == Decimal("2753.292") and calculation["after"]["doubts"] == []
    assert call_json(clerk, paths["Gravel"])["status"] == "agreed"
    assert call(clerk, f"{paths['Gravel']}/sheet") == (RELEASE / "Gravel.txt").read_text()

    requests = [(request["point"], request["reason"]) for request in call_json(clerk, paths["Sand"])["requests"]]
    assert requests == [(f"draft:midships_{side}", "midships_lean") for side in ("port", "starboard")]

    dispute = "olga  has not answered, and disputed 2717.142 t at revision 19: Aft draft misread\n"
    assert call(clerk, f"{paths['Slate']}/sheet").endswith(dispute)


def main():
    shutil.copytree(RELEASE / "data", "data")
    for _ in range(2):
        with Server():
            clerk, surveyor = log_in("clerk"), log_in("sam")
            expect_old_ships(clerk, surveyor)
            expect_old_jobs(clerk)


main()
