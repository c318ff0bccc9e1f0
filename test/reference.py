#!/usr/bin/env python3
"""Enters random groups, and compares both reports with a plain reading of the brief."""
import random
from collections import Counter
from fractions import Fraction

from service import exact, new_analyst, running


def enter_group(ann, rng):
    """Returns the people, and for each right and company, each holder's fraction of it."""
    companies = [("company", ann.add("/companies", name="C")) for _ in range(6)]
    people = [("person", ann.add("/people", name="P")) for _ in range(3)]
    parts = {"votes": {}, "capital": {}}
    for company in companies:
        totals, held = Counter(), {right: Counter() for right in parts}
        for name in "AB"[: rng.choice([0, 1, 1, 1, 2, 2])]:
            holders = rng.sample(companies + people, rng.randint(1, 3))
            scale = rng.choice([4, 10**14])
            shares = {holder: rng.randint(1, scale) for holder in holders}
            issued = sum(shares.values()) + rng.choice([0, 0, 1])
            weights = {right: rng.choice([0, 1, 1, 1, 10, 10**6]) for right in parts}
            terms = {f"{right}_per_share": weight for right, weight in weights.items()}
            path = f"/companies/{company[1]}/share-classes"
            share_class = ann.add(path, name=name, issued=issued, **terms)
            for holder, count in shares.items():
                ann.add(f"/share-classes/{share_class}/holdings", holder=dict([holder]), shares=count)
            for right, weight in weights.items():
                totals[right] += issued * weight
                held[right] += {holder: count * weight for holder, count in shares.items()}
        for right in parts:
            parts[right][company] = {h: Fraction(n, totals[right]) for h, n in held[right].items()}
    return people, parts


def stakes_of(person, capital):
    """Solves stake[c] = direct[c] + the sum of share[c][h] * stake[h], from the person's end."""
    reached = []
    for _ in capital:
        reached = [c for c in capital if any(h in capital[c] for h in [person, *reached])]
    rows = [
        [Fraction(c == h) - capital[c].get(h, 0) for h in reached] + [capital[c].get(person, 0)]
        for c in reached
    ]
    for i in range(len(rows)):
        pivot = [cell / rows[i][i] for cell in rows[i]]
        rows = [[cell - row[i] * by for cell, by in zip(row, pivot)] for row in rows]
        rows[i] = pivot
    return {company: row[-1] for company, row in zip(reached, rows)}


def controlled_by(person, votes):
    controlled = []
    for _ in votes:
        bloc = [person, *controlled]
        controlled = [c for c in votes if 2 * sum(votes[c].get(h, 0) for h in bloc) > 1]
    return controlled


def compare(ann, people, parts):
    stakes = {person[1]: stakes_of(person, parts["capital"]) for person in people}
    for company in parts["capital"]:
        expected = {person: found[company] for person, found in stakes.items() if company in found}
        report = ann.must("GET", f"/companies/{company[1]}/owners")
        assert {o["person"]["id"]: exact(o["stake"]) for o in report["owners"]} == expected, report
        assert exact(report["unexplained"]) == 1 - sum(expected.values()), report
        for owner in report["owners"]:
            assert owner["must_disclose"] == (4 * exact(owner["stake"]) >= 1), report

        controllers = [p[1] for p in people if company in controlled_by(p, parts["votes"])]
        named = ann.must("GET", f"/companies/{company[1]}/control")["controller"]
        assert controllers == ([named["id"]] if named else []), (company, named)


with running():
    analyst = new_analyst()
    for seed in range(60):
        compare(analyst, *enter_group(analyst, random.Random(seed)))
