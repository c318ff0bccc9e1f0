#!/usr/bin/env python3
"""Runs each report and a sign-off on large groups of each awkward shape, with the largest share counts.

A number as its argument multiplies the sizes.
"""
import sys
import time

import groups
from service import exact, new_account, new_analyst, running

SCALE = float(sys.argv[1]) if len(sys.argv) > 1 else 1
SIZES = {
    groups.tower: 300,
    groups.ring: 50,
    groups.lattice: 60,
    groups.tree: 255,
    groups.hub: 100,
    groups.all_hold_all: 25,
    groups.all_hold_all_above: 25,
    groups.two_way_ring: 50,
    groups.crowd: 1000,
}

with running():
    analyst, reviewer = new_analyst(), new_account("reviewer")
    for shape, size in SIZES.items():
        name, customer = shape.__name__, groups.enter(analyst, shape(int(size * SCALE)))[0]
        started = time.monotonic()
        report = analyst.must("GET", f"/companies/{customer}/owners")
        middle = time.monotonic()
        control = analyst.must("GET", f"/companies/{customer}/control")
        print(f"{name}: owners {middle - started:.2f} s, control {time.monotonic() - middle:.2f} s")

        stakes = sum(exact(owner["stake"]) for owner in report["owners"])
        assert report["owners"] and stakes + exact(report["unexplained"]) == 1, name
        assert (control["controller"] is not None) == (name == "tower"), name

        disclosure = analyst.must("GET", f"/companies/{customer}/disclosure")
        assert disclosure["open_gaps"] == report["gaps"], name
        groups.check_sign_off(reviewer, analyst, disclosure)

    for customer in groups.enter(analyst, groups.ring(20, people_each=3), digits=7):
        report = analyst.must("GET", f"/companies/{customer}/owners?chains=100")
        assert [len(owner["chains"]) for owner in report["owners"]] == [1] * 60
