#!/usr/bin/env python3
"""Takes each size that README.md lists through the reports and a sign-off. It needs psql.

Run it from an empty folder, with PROGRAM, PORT and the DATABASE_URL of an empty database.
Any arguments pick the groups by name.
"""
import sys
import time
from pathlib import Path

sys.path.insert(0, str(Path(__file__).resolve().parent.parent / "test"))
import groups
from service import Client, new_account, new_analyst, running

# Each group, and the digits in its counts of shares.
GROUPS = {
    "crowd": (groups.crowd(10_000), 15),
    "tree": (groups.tree(2047), 15),
    "tower": (groups.tower(1000), 15),
    "staffed tower": (groups.staffed_tower(1000), 15),
    "ring": (groups.ring(200), 15),
    "all of 60": (groups.all_hold_all(60), 15),
    "all of 100": (groups.all_hold_all(100), 15),
    "fan": (groups.fan(5001), 7),
    "web": (groups.web(200), 9),
}


class TimedClient(Client):
    def send(self, method, path, body=None):
        started = time.monotonic()
        reply = super().send(method, path, body)
        print(f"  {method} {path}: {time.monotonic() - started:.2f} s", flush=True)
        return reply


with running():
    reviewer = new_account("reviewer")
    reviewer.must("PUT", "/threshold", {"percent": 0.0001})  # so that everyone is listed
    for name in sys.argv[1:] or GROUPS:
        print(name)
        path = f"/companies/{groups.enter(new_analyst(), *GROUPS[name])[0]}"
        groups.analyze()

        timed = TimedClient(reviewer.token)
        owners = timed.must("GET", f"{path}/owners?chains=0")
        report = timed.must("GET", f"{path}/disclosure")
        assert len(report["disclose"] + report["possible"]) == len(owners["owners"])
        assert report["open"] == owners["unexplained"]
        groups.check_sign_off(timed, timed, report)
