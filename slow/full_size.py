#!/usr/bin/env python3
"""Takes each size that README.md lists through the reports and a sign-off. It needs psql.

Run it from an empty folder, with PROGRAM, PORT and the DATABASE_URL of an empty database.
Any arguments pick the shapes.
"""
import os
import random
import subprocess
import sys
import time
from pathlib import Path

sys.path.insert(0, str(Path(__file__).resolve().parent.parent / "test"))
from service import disclosed_ids, new_account, running

rng = random.Random(1)


def enter(first, size, holders_of, digits):
    """Each company has the companies that `holders_of` lists, or a new person for each None."""
    rows = {"company": [], "person": [], "share_class": [], "holding": []}
    for at in range(size):
        company, issued = first + at, rng.randrange(5 * 10 ** (digits - 1), 10**digits)
        rows["company"].append(f"({company}, 'Company')")
        rows["share_class"].append(f"({company}, {company}, 'A', {issued}, 1000000, 1)")
        holders = holders_of(at, size)
        for holder in holders:
            holding = first + len(rows["holding"])
            if holder is None:
                rows["person"].append(f"({holding}, 'Person')")
            party = f"{holding}, null" if holder is None else f"null, {first + holder}"
            most = issued // len(holders)
            rows["holding"].append(f"({holding}, {company}, {party}, {most - rng.randrange(most // 100)})")
    inserts = "".join(f"insert into {table} values {','.join(rows[table])};" for table in rows)
    command = ["psql", "-Xq1", "-v", "ON_ERROR_STOP=1", "-f", "-", os.environ["DATABASE_URL"]]
    subprocess.run(command, input=f"{inserts} analyze {','.join(rows)}", text=True, check=True)


# The number of companies, who holds each, and the digits in a count of shares.
SHAPES = {
    "crowd": (1, lambda at, size: [None] * 10_000, 15),
    "tree": (2047, lambda at, size: [n if n < size else None for n in (2 * at + 1, 2 * at + 2)], 15),
    "tower": (1000, lambda at, size: [at + 1 if at + 1 < size else None], 15),
    "staffed tower": (1000, lambda at, size: [at + 1 if at + 1 < size else None, None], 15),
    "ring": (200, lambda at, size: [(at + 1) % size, None], 15),
    "all of 60": (60, lambda at, size: [*range(size), None], 15),
    "all of 100": (100, lambda at, size: [*range(size), None], 15),
    "fan": (5001, lambda at, size: [None] if at else [*range(1, size)], 7),
}


def timed(name, method, path, body=None):
    started = time.monotonic()
    reply = reviewer.must(method, path, body)
    print(f"  {name}: {time.monotonic() - started:.2f} s", flush=True)
    return reply


with running():
    reviewer = new_account("reviewer")
    reviewer.must("PUT", "/threshold", {"percent": 0.0001})  # so that everyone is listed
    for number, shape in enumerate(sys.argv[1:] or SHAPES, 1):
        print(shape)
        enter(number * 10**6, *SHAPES[shape])
        path = f"/companies/{number * 10**6}"
        owners = timed("owners", "GET", f"{path}/owners?chains=0")
        report = timed("disclosure", "GET", f"{path}/disclosure")
        assert len(report["disclose"] + report["possible"]) == len(owners["owners"])
        assert report["open"] == owners["unexplained"]

        body = {"people": disclosed_ids(report), "note": "Seen"}
        signed = timed("signing off", "POST", f"{path}/sign-offs", body)
        assert timed("reading it", "GET", f"/sign-offs/{signed['id']}")["report"] == report
        changes = timed("its changes", "GET", f"/sign-offs/{signed['id']}/changes")
        assert changes["added"] == changes["removed"] == changes["changed"] == []
