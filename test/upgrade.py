#!/usr/bin/env python3
"""Starts the built server on data from the last release that kept no figures, so its answered jobs
are the old jobs of src/old_jobs.stet. old_release/ has that data, and the sheet that the release
printed for each job. Parties answered those sheets, so don't update them. src/old_jobs.tests says
what to do if a formula or a tolerance has changed.

Gravel is README.md's example, and only its surveyor has confirmed it. Sand has every doubt, and is
disputed. Slate has an impossible weight, which both parties confirmed."""
import shutil
from decimal import Decimal
from pathlib import Path

from built_server import Server, call, call_json, log_in

OLD_RELEASE = Path(__file__).parent / "old_release"
WARNING = """
AN IMPOSSIBLE WEIGHT, WHICH CAN'T BE CONFIRMED
  The net weight before loading is zero or less, so a reading or one of the ship's tables is wrong.
"""


def expect_old_jobs(officer):
    jobs = {job["cargo"]: job for job in call_json(officer, "/jobs")["items"]}
    for cargo, status, answers in (("Gravel", "awaiting_answers", 1), ("Sand", "disputed", 1), ("Slate", "agreed", 2)):
        path = f"/jobs/{jobs[cargo]['id']}"
        job = call_json(officer, path)
        assert job["status"] == status and not job["requests"], job
        assert len(call_json(officer, f"{path}/history")["items"]) == job["revision"] + answers

        sheet = (OLD_RELEASE / f"{cargo}.txt").read_text()
        if cargo == "Slate":
            sheet = sheet.replace("\nANSWERS", f"{WARNING}\nANSWERS")
        assert call(officer, f"{path}/sheet") == sheet, f"the sheet for {cargo} has changed"

    # Sand's cargo was answered as 2391.611 t, from net weights of 3724.232 and 1332.621 t.
    words = " ".join(call(officer, f"/jobs/{jobs['Sand']['id']}/sheet?tonnes=whole").split())
    assert "3724 - Net weight before loading 1333 + Rounding to whole tonnes 1 = Cargo 2392 " in words
    return f"/jobs/{jobs['Gravel']['id']}"


def main():
    shutil.copytree(OLD_RELEASE / "data", "data")
    with Server() as server:
        officer = log_in("olga")
        expect_old_jobs(officer)
        server.restart()

        gravel = expect_old_jobs(officer)
        job = call_json(officer, f"{gravel}/confirm", {"revision": 19})
        assert job["status"] == "agreed" and job["officer_answer"]["cargo"] == Decimal("2717.142")


main()
