#!/usr/bin/env python3
"""Runs each report and a sign-off on large groups of each awkward shape, with the largest share counts.

A number as its argument multiplies the sizes.
"""
import random
import sys
import time

from service import disclosed_ids, exact, new_account, new_analyst, running

SCALE = float(sys.argv[1]) if len(sys.argv) > 1 else 1
MOST_SHARES = 10**15
rng = random.Random(1)


def enter(ann, size, holders_of, most_shares=MOST_SHARES):
    """Each company has the companies that `holders_of` lists, or a new person for each None."""
    companies = [ann.add("/companies", name=f"Company {at}") for at in range(size)]
    for at, company in enumerate(companies):
        issued = most_shares - rng.randrange(min(10**9, most_shares // 2))
        path = f"/companies/{company}/share-classes"
        share_class = ann.add(path, name="A", issued=issued, votes_per_share=10**6)
        holders = holders_of(at, size)
        for holder in holders:
            if holder is None:
                party = {"person": ann.add("/people", name="Person")}
            else:
                party = {"company": companies[holder]}
            shares = issued // len(holders) - rng.randrange(min(10**6, most_shares // 100))
            ann.add(f"/share-classes/{share_class}/holdings", holder=party, shares=shares)
    return companies


# A name, the number of companies, and who holds each.
SHAPES = [
    ("tower", 300, lambda at, size: [at + 1 if at + 1 < size else None]),
    ("ring", 50, lambda at, size: [(at + 1) % size, None]),
    ("lattice", 60, lambda at, size: [up if up < size else None for up in (at + 1, at + 2)]),
    ("tree", 255, lambda at, size: [up if up < size else None for up in (2 * at + 1, 2 * at + 2)]),
    ("hub", 100, lambda at, size: [*range(1, size), None] if at == 0 else [0, None]),
    ("all hold all", 25, lambda at, size: [*range(size), None]),
    ("all hold all above", 25, lambda at, size: [*range(1, size), None] if at else [1, None]),
    ("two-way ring", 50, lambda at, size: [(at + 1) % size, (at - 1) % size, None]),
    ("crowd", 1, lambda at, size: [None] * int(1000 * SCALE)),
]

with running():
    analyst, reviewer = new_analyst(), new_account("reviewer")
    for name, size, holders_of in SHAPES:
        customer = enter(analyst, int(size * SCALE) if size > 1 else 1, holders_of)[0]
        started = time.monotonic()
        report = analyst.must("GET", f"/companies/{customer}/owners")
        middle = time.monotonic()
        control = analyst.must("GET", f"/companies/{customer}/control")
        print(f"{name}: owners {middle - started:.2f} s, control {time.monotonic() - middle:.2f} s")

        stakes = sum(exact(owner["stake"]) for owner in report["owners"])
        assert report["owners"] and stakes + exact(report["unexplained"]) == 1, name
        assert (control["controller"] is not None) == (name == "tower"), name

        disclosure = analyst.must("GET", f"/companies/{customer}/disclosure")
        assert disclosure["open_gaps"] == report["gaps"], name
        path, people = f"/companies/{customer}/sign-offs", disclosed_ids(disclosure)
        signed = f"/sign-offs/{reviewer.add(path, people=people, note='Seen')}"
        assert analyst.must("GET", signed)["report"] == disclosure, name
        changes = analyst.must("GET", f"{signed}/changes")
        assert changes["added"] == changes["removed"] == changes["changed"] == [], name

    ring = enter(analyst, 20, lambda at, size: [(at + 1) % size, None, None, None], 9_999_999)
    for customer in ring:
        report = analyst.must("GET", f"/companies/{customer}/owners?chains=100")
        assert [len(owner["chains"]) for owner in report["owners"]] == [1] * 60
