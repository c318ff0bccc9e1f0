#!/usr/bin/env python3
"""Enters random groups, and compares both reports with a plain reading of the brief."""
import math
import random
from collections import Counter
from fractions import Fraction

from service import exact, new_analyst, running


def enter_group(ann, rng):
    """Returns the people, and for each right and company, its total and each holder's fraction.

    The votes that a company holds in itself are in neither, and are counted as "treasury".
    """
    companies = [("company", ann.add("/companies", name=rng.choice("ABC"))) for _ in range(6)]
    people = [("person", ann.add("/people", name=rng.choice("PQR"))) for _ in range(3)]
    parts, sizes = {"votes": {}, "capital": {}}, {"votes": {}, "capital": {}, "treasury": {}}
    for company in companies:
        totals, held = Counter(), {right: Counter() for right in parts}
        for name in "AB"[: rng.choice([0, 1, 1, 1, 2, 2])]:
            holders = rng.sample(companies + people, rng.randint(1, 3))
            scale = rng.choice([4, 10**14])
            shares = {holder: rng.randint(1, scale) for holder in holders}
            issued = sum(shares.values()) + rng.choice([0, 0, 1])
            weights = {right: rng.choice([0, 1, 1, 1, 10, 10**6]) for right in parts}
            terms = {f"{right}_per_share": weight for right, weight in weights.items()}
            path = f"/companies/{company[1]}/share-classes"
            share_class = ann.add(path, name=name, issued=issued, **terms)
            for holder, count in shares.items():
                ann.add(f"/share-classes/{share_class}/holdings", holder=dict([holder]), shares=count)
            for right, weight in weights.items():
                totals[right] += issued * weight
                held[right] += {holder: count * weight for holder, count in shares.items()}
        sizes["treasury"][company] = held["votes"].pop(company, 0)
        totals["votes"] -= sizes["treasury"][company]
        for right in parts:
            parts[right][company] = {h: Fraction(n, totals[right]) for h, n in held[right].items()}
            sizes[right][company] = totals[right]
    return people, parts, sizes


def stakes_of(person, capital):
    """Solves stake[c] = direct[c] + the sum of share[c][h] * stake[h], from the person's end."""
    reached = []
    for _ in capital:
        reached = [c for c in capital if any(h in capital[c] for h in [person, *reached])]
    rows = [
        [Fraction(c == h) - capital[c].get(h, 0) for h in reached] + [capital[c].get(person, 0)]
        for c in reached
    ]
    for i in range(len(rows)):
        pivot = [cell / rows[i][i] for cell in rows[i]]
        rows = [[cell - row[i] * by for cell, by in zip(row, pivot)] for row in rows]
        rows[i] = pivot
    return {company: row[-1] for company, row in zip(reached, rows)}


def controlled_by(person, votes):
    controlled = []
    for _ in votes:
        bloc = [person, *controlled]
        controlled = [c for c in votes if 2 * sum(votes[c].get(h, 0) for h in bloc) > 1]
    return controlled


def holders_above(company, capital):
    above = set(capital[company])
    for _ in capital:
        above |= {holder for each in above for holder in capital.get(each, [])}
    return above


def is_in_closed_loop(company, capital):
    above = holders_above(company, capital)
    if company not in above or any(sum(capital.get(each, {}).values()) != 1 for each in above):
        return False
    return all(company in holders_above(each, capital) for each in above)


def gaps_of(capital, totals):
    """Gives each gap a made-up holder, and finds its stakes as a person's are found."""
    completed, gaps = {}, []
    for company, held in capital.items():
        if is_in_closed_loop(company, capital):
            held, reason = {}, "closed_loop"
        else:
            reason = "unrecorded_holders" if totals[company] else "no_capital"
        gaps.append((company[1], reason))
        rest = 1 - sum(held.values())
        completed[company] = {**held, gaps[-1]: rest} if rest else held
    return {gap: stakes_of(gap, completed) for gap in gaps}


def every_chain(holder, customer, capital, above=()):
    """Yields the stake of each chain from the holder to the customer that names no company twice."""
    if holder == customer:
        yield 1
    for company, held in capital.items():
        if holder in held and company not in above:
            for rest in every_chain(company, customer, capital, (*above, company)):
                yield held[holder] * rest


def check_chains(owner, customer, capital):
    strongest = sorted(every_chain(("person", owner["person"]["id"]), customer, capital))[::-1]
    assert [exact(chain["stake"]) for chain in owner["chains"]] == strongest[:5], owner
    routes = [tuple(link["company"]["id"] for link in chain["links"]) for chain in owner["chains"]]
    assert len(set(routes)) == len(routes), owner
    assert all(len(set(route)) == len(route) for route in routes), owner
    for chain in owner["chains"]:
        holder, product = ("person", owner["person"]["id"]), 1
        for link in chain["links"]:
            company = ("company", link["company"]["id"])
            assert Fraction(link["share"]) == capital[company][holder], owner
            holder, product = company, product * capital[company][holder]
        assert holder == customer and exact(chain["stake"]) == product, owner
    listed = sum(exact(chain["stake"]) for chain in owner["chains"])
    assert listed > 0 and listed + exact(owner["other_chains"]) == exact(owner["stake"]), owner


def largest_first(amounts):
    """Takes pairs in the order of entry, which ties keep, and leaves out the zeros."""
    return sorted((pair for pair in amounts if pair[1]), key=lambda pair: -pair[1])


def compare_owners(ann, people, capital, totals):
    stakes = {person[1]: stakes_of(person, capital) for person in people}
    gaps = gaps_of(capital, totals)
    for company in capital:
        report = ann.must("GET", f"/companies/{company[1]}/owners")
        expected = largest_first((person, found.get(company)) for person, found in stakes.items())
        listed = [(owner["person"]["id"], exact(owner["stake"])) for owner in report["owners"]]
        assert listed == expected, report
        assert exact(report["unexplained"]) == 1 - sum(stake for _, stake in expected), report
        for owner in report["owners"]:
            stake = exact(owner["stake"])
            assert owner["must_disclose"] == (4 * stake >= 1), report
            assert round(owner["stake"]["percent"] * 10**4) == math.floor(stake * 10**6), report
            check_chains(owner, company, capital)

        listed = [((g["company"]["id"], g["reason"]), exact(g["stake"])) for g in report["gaps"]]
        expected = largest_first((gap, found.get(company)) for gap, found in gaps.items())
        assert sorted(listed) == sorted(expected) and listed == largest_first(listed), report
        seen.update(reason for (_, reason), _ in listed)


def check_steps(steps, controller, customer, votes, totals, treasury):
    controlled = []
    for step in steps:
        company = ("company", step["company"]["id"])
        pooled = [(controller, int(step["own_votes"]))]
        for vote in step["through"]:
            pooled.append((("company", vote["company"]["id"]), int(vote["votes"])))
        for holder, count in pooled:
            assert holder in [controller, *controlled], steps
            assert count == votes[company].get(holder, 0) * totals[company], steps
        assert int(step["pooled_votes"]) == sum(dict(pooled).values()), steps
        assert 2 * int(step["pooled_votes"]) > int(step["total_votes"]) == totals[company], steps
        assert step["treasury_votes"] == str(treasury[company]), steps
        seen["a parent's treasury"] += company != customer and treasury[company] > 0
        controlled.append(company)
    assert controlled[-1:] == ([customer] if controller else []), steps


def compare_control(ann, people, votes, totals, treasury):
    blocs = {person: [person, *controlled_by(person, votes)] for person in people}
    for company, held in votes.items():
        report = ann.must("GET", f"/companies/{company[1]}/control")
        named = report["controller"] and ("person", report["controller"]["id"])
        assert [p for p in people if company in blocs[p]] == ([named] if named else []), report

        total = totals[company]
        pooled = [(p[1], total * sum(held.get(holder, 0) for holder in blocs[p])) for p in people]
        expected = largest_first(pooled)
        assert [(b["person"]["id"], int(b["votes"])) for b in report["blocs"]] == expected, report
        assert int(report["total_votes"]) == total, report
        assert report["treasury_votes"] == str(treasury[company]), report
        assert int(report["unattributed_votes"]) == total - sum(n for _, n in expected), report
        check_steps(report["steps"], named, company, votes, totals, treasury)
        seen[f"{len(report['steps'])} steps"] += 1


seen = Counter()
with running():
    analyst = new_analyst()
    for seed in range(60):
        group, parts, sizes = enter_group(analyst, random.Random(seed))
        compare_owners(analyst, group, parts["capital"], sizes["capital"])
        compare_control(analyst, group, parts["votes"], sizes["votes"], sizes["treasury"])

# The groups have to reach the cases that this is meant to compare.
for case in ["unrecorded_holders", "no_capital", "closed_loop", "0 steps", "3 steps"]:
    assert seen[case], seen
assert seen["a parent's treasury"], seen
