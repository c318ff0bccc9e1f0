#!/usr/bin/env python3
"""Enters random groups, and compares each report with a plain reading of its rules."""
import math
import random
from collections import Counter
from dataclasses import dataclass
from fractions import Fraction

from service import disclosed_ids, exact, new_account, new_analyst, running


@dataclass
class Company:
    """What was entered for one company. A holder is ("person", id) or ("company", id)."""

    holders: set  # of any share, even one that carries nothing
    capital: dict  # each holder's fraction of total_capital
    total_capital: int
    votes: dict  # each holder's fraction of total_votes
    total_votes: int
    treasury_votes: int  # those that it holds in itself, which are in neither of the last two


@dataclass
class Group:
    """The people, and a Company for each company. Both are in the order of entry."""

    people: list
    companies: dict

    def capital(self):
        return {company: entered.capital for company, entered in self.companies.items()}

    def votes(self):
        return {company: entered.votes for company, entered in self.companies.items()}

    def holders(self):
        return {company: entered.holders for company, entered in self.companies.items()}


def enter_group(ann, rng):
    companies = [("company", ann.add("/companies", name=rng.choice("ABC"))) for _ in range(6)]
    people = [("person", ann.add("/people", name=rng.choice("PQR"))) for _ in range(3)]
    entered = {company: enter_classes(ann, company, companies + people, rng) for company in companies}
    return Group(people, entered)


def enter_classes(ann, company, parties, rng):
    """Gives the company up to two classes, which some of the parties hold."""
    holders, totals, held = set(), Counter(), {"votes": Counter(), "capital": Counter()}
    for name in "AB"[: rng.choice([0, 1, 1, 1, 2, 2])]:
        chosen = rng.sample(parties, rng.randint(1, 3))
        holders.update(chosen)
        scale = rng.choice([4, 10**14])
        shares = {holder: rng.randint(1, scale) for holder in chosen}
        issued = sum(shares.values()) + rng.choice([0, 0, 1])
        weights = {right: rng.choice([0, 1, 1, 1, 10, 10**6]) for right in held}
        terms = {f"{right}_per_share": weight for right, weight in weights.items()}
        path = f"/companies/{company[1]}/share-classes"
        share_class = ann.add(path, name=name, issued=issued, **terms)
        for holder, count in shares.items():
            ann.add(f"/share-classes/{share_class}/holdings", holder=dict([holder]), shares=count)
        for right, weight in weights.items():
            totals[right] += issued * weight
            held[right] += {holder: count * weight for holder, count in shares.items()}

    treasury_votes = held["votes"].pop(company, 0)
    total_votes = totals["votes"] - treasury_votes
    return Company(
        holders=holders,
        capital={holder: Fraction(n, totals["capital"]) for holder, n in held["capital"].items()},
        total_capital=totals["capital"],
        votes={holder: Fraction(n, total_votes) for holder, n in held["votes"].items()},
        total_votes=total_votes,
        treasury_votes=treasury_votes,
    )


def stakes_of(person, capital):
    """Solves stake[c] = direct[c] + the sum of share[c][h] * stake[h], from the person's end."""
    reached = []
    for _ in capital:
        reached = [c for c in capital if any(h in capital[c] for h in [person, *reached])]
    rows = [
        [Fraction(c == h) - capital[c].get(h, 0) for h in reached] + [capital[c].get(person, 0)]
        for c in reached
    ]
    for i in range(len(rows)):
        pivot = [cell / rows[i][i] for cell in rows[i]]
        rows = [[cell - row[i] * by for cell, by in zip(row, pivot)] for row in rows]
        rows[i] = pivot
    return {company: row[-1] for company, row in zip(reached, rows)}


def controlled_by(person, votes):
    controlled = []
    for _ in votes:
        bloc = [person, *controlled]
        controlled = [c for c in votes if 2 * sum(votes[c].get(h, 0) for h in bloc) > 1]
    return controlled


def holders_above(company, capital):
    above = set(capital[company])
    for _ in capital:
        above |= {holder for each in above for holder in capital.get(each, [])}
    return above


def is_in_closed_loop(company, capital):
    above = holders_above(company, capital)
    if company not in above or any(sum(capital.get(each, {}).values()) != 1 for each in above):
        return False
    return all(company in holders_above(each, capital) for each in above)


def gaps_of(group):
    """Gives each gap a made-up holder, and finds its stakes as a person's are found."""
    capital, completed, gaps = group.capital(), {}, []
    for company, held in capital.items():
        if is_in_closed_loop(company, capital):
            held, reason = {}, "closed_loop"
        else:
            reason = "unrecorded_holders" if group.companies[company].total_capital else "no_capital"
        gaps.append((company[1], reason))
        rest = 1 - sum(held.values())
        completed[company] = {**held, gaps[-1]: rest} if rest else held
    return {gap: stakes_of(gap, completed) for gap in gaps}


def every_chain(holder, customer, capital, above=()):
    """Yields the stake of each chain from the holder to the customer that names no company twice."""
    if holder == customer:
        yield 1
    for company, held in capital.items():
        if holder in held and company not in above:
            for rest in every_chain(company, customer, capital, (*above, company)):
                yield held[holder] * rest


def check_chains(owner, customer, capital):
    strongest = sorted(every_chain(("person", owner["person"]["id"]), customer, capital))[::-1]
    assert [exact(chain["stake"]) for chain in owner["chains"]] == strongest[:5], owner
    routes = [tuple(link["company"]["id"] for link in chain["links"]) for chain in owner["chains"]]
    assert len(set(routes)) == len(routes), owner
    assert all(len(set(route)) == len(route) for route in routes), owner
    for chain in owner["chains"]:
        holder, product = ("person", owner["person"]["id"]), 1
        for link in chain["links"]:
            company = ("company", link["company"]["id"])
            assert Fraction(link["share"]) == capital[company][holder], owner
            holder, product = company, product * capital[company][holder]
        assert holder == customer and exact(chain["stake"]) == product, owner
    listed = sum(exact(chain["stake"]) for chain in owner["chains"])
    assert listed > 0 and listed + exact(owner["other_chains"]) == exact(owner["stake"]), owner


def largest_first(amounts):
    """Takes pairs in the order of entry, which ties keep, and leaves out the zeros."""
    return sorted((pair for pair in amounts if pair[1]), key=lambda pair: -pair[1])


def compare_owners(ann, group):
    capital = group.capital()
    stakes = {person[1]: stakes_of(person, capital) for person in group.people}
    gaps = gaps_of(group)
    for company in capital:
        report = ann.must("GET", f"/companies/{company[1]}/owners")
        expected = largest_first((person, found.get(company)) for person, found in stakes.items())
        listed = [(owner["person"]["id"], exact(owner["stake"])) for owner in report["owners"]]
        assert listed == expected, report
        assert exact(report["unexplained"]) == 1 - sum(stake for _, stake in expected), report
        for owner in report["owners"]:
            stake = exact(owner["stake"])
            assert owner["must_disclose"] == (4 * stake >= 1), report
            assert round(owner["stake"]["percent"] * 10**4) == math.floor(stake * 10**6), report
            check_chains(owner, company, capital)

        listed = [((g["company"]["id"], g["reason"]), exact(g["stake"])) for g in report["gaps"]]
        expected = largest_first((gap, found.get(company)) for gap, found in gaps.items())
        assert sorted(listed) == sorted(expected) and listed == largest_first(listed), report
        seen.update(reason for (_, reason), _ in listed)


def check_steps(steps, controller, customer, group):
    controlled = []
    for step in steps:
        company = ("company", step["company"]["id"])
        entered = group.companies[company]
        pooled = [(controller, int(step["own_votes"]))]
        for vote in step["through"]:
            pooled.append((("company", vote["company"]["id"]), int(vote["votes"])))
        for holder, count in pooled:
            assert holder in [controller, *controlled], steps
            assert count == entered.votes.get(holder, 0) * entered.total_votes, steps
        assert int(step["pooled_votes"]) == sum(dict(pooled).values()), steps
        assert 2 * int(step["pooled_votes"]) > int(step["total_votes"]) == entered.total_votes, steps
        assert step["treasury_votes"] == str(entered.treasury_votes), steps
        seen["a parent's treasury"] += company != customer and entered.treasury_votes > 0
        controlled.append(company)
    assert controlled[-1:] == ([customer] if controller else []), steps


def compare_control(ann, group):
    people = group.people
    blocs = {person: [person, *controlled_by(person, group.votes())] for person in people}
    for company, entered in group.companies.items():
        report = ann.must("GET", f"/companies/{company[1]}/control")
        named = report["controller"] and ("person", report["controller"]["id"])
        assert [p for p in people if company in blocs[p]] == ([named] if named else []), report

        held, total = entered.votes, entered.total_votes
        pooled = [(p[1], total * sum(held.get(holder, 0) for holder in blocs[p])) for p in people]
        expected = largest_first(pooled)
        assert [(b["person"]["id"], int(b["votes"])) for b in report["blocs"]] == expected, report
        assert int(report["total_votes"]) == total, report
        assert report["treasury_votes"] == str(entered.treasury_votes), report
        assert int(report["unattributed_votes"]) == total - sum(n for _, n in expected), report
        check_steps(report["steps"], named, company, group)
        seen[f"{len(report['steps'])} steps"] += 1


def standing(person, stake, customer, votes, total, percent):
    """Returns the person's bloc and reasons."""
    controlled = controlled_by(person, votes)
    bloc = total * sum(votes[customer].get(holder, 0) for holder in [person, *controlled])
    tests = {
        "stake": 100 * stake >= percent,
        "votes": bloc > 0 and 100 * bloc >= percent * total,
        "control": customer in controlled,
    }
    return bloc, [reason for reason, holds in tests.items() if holds]


def with_missing_votes(person, votes, missing):
    """A company with no votes has no holders of any, so this gives the person all of it."""
    rest = {c: 1 - sum(votes[c].values()) for c in missing}
    return votes | {c: votes[c] | {person: votes[c].get(person, 0) + rest[c]} for c in missing}


def compare_disclosure(ann, group, exempt, percent):
    """It takes the stakes and gaps from the owners report, which has been compared already."""
    votes, holders = group.votes(), group.holders()
    missing = [c for c in votes if c not in exempt and sum(votes[c].values()) < 1]
    for company, entered in group.companies.items():
        total = entered.total_votes
        report = ann.must("GET", f"/companies/{company[1]}/disclosure")
        owners = ann.must("GET", f"/companies/{company[1]}/owners")
        assert report["company"] == owners["company"] and report["threshold_percent"] == percent
        assert report["total_votes"] == str(total), report
        for part, is_exempt in [("open", False), ("excused", True)]:
            gaps = [g for g in owners["gaps"] if (("company", g["company"]["id"]) in exempt) == is_exempt]
            assert report[f"{part}_gaps"] == gaps, report
            assert exact(report[part]) == sum(exact(gap["stake"]) for gap in gaps), report

        voters = holders_above(company, votes) | {company}
        assert [c["id"] for c in report["vote_gaps"]] == [c[1] for c in missing if c in voters], report
        excused = [c[1] for c in votes if c in exempt and c in voters and sum(votes[c].values()) < 1]
        assert [c["id"] for c in report["excused_vote_gaps"]] == excused, report
        seen["two excused vote gaps"] += len(excused) > 1

        def at_best(person, stake):
            filled = with_missing_votes(person, votes, missing)
            return standing(person, stake + exact(report["open"]), company, filled, total, percent)[1]

        stakes = {owner["person"]["id"]: exact(owner["stake"]) for owner in owners["owners"]}
        expected = {"disclose": [], "possible": []}
        for person in sorted(group.people, key=lambda person: -stakes.get(person[1], 0)):
            stake = stakes.get(person[1], 0)
            bloc, reasons = standing(person, stake, company, votes, total, percent)
            if reasons:
                expected["disclose"].append((person[1], stake, bloc, reasons))
            elif person in holders_above(company, holders) and at_best(person, stake):
                expected["possible"].append((person[1], stake, bloc, at_best(person, stake)))
        for name, entries in expected.items():
            listed = [
                (e["person"]["id"], exact(e["stake"]), int(e["votes"]), e["reasons"])
                for e in report[name]
            ]
            assert listed == entries, report
            seen.update(f"{name} for {reason}" for entry in entries for reason in entry[3])

        unknown = at_best(("person", None), 0)
        assert report["unknown_person"] == unknown, report
        assert report["complete"] == (not expected["possible"] and not unknown), report
        seen["complete despite gaps"] += report["complete"] and bool(report["vote_gaps"])


def review(rex, companies, rng):
    """Exempts some companies and sets a threshold, and returns both."""
    exempt, percent = rng.sample(companies, rng.randrange(3)), rng.choice([1, 10, 25, 50, 100])
    for _, company in exempt:
        rex.must("PUT", f"/companies/{company}/exemption", {"reason": "listed"})
    rex.must("PUT", "/threshold", {"percent": percent})
    return exempt, percent


def as_one(held, kept, duplicate):
    """Returns a company's holders as if the duplicate's shares had been entered as the kept entry's."""
    merged = Counter()
    for holder, part in held.items():
        merged[kept if holder == duplicate else holder] += part
    return dict(merged)


def stakes_in(report):
    return {("person", owner["person"]["id"]): exact(owner["stake"]) for owner in report["owners"]}


def sign_off_each(rex, companies):
    """Returns each company's sign-off."""
    paths = [f"/companies/{company}" for _, company in companies]
    named = {path: disclosed_ids(rex.must("GET", f"{path}/disclosure")) for path in paths}
    return [rex.must("POST", f"{path}/sign-offs", {"people": named[path], "note": "Seen"}) for path in paths]


def compare_changes(ann, sign_offs, kept, duplicate):
    """Compares each sign-off's changes with what its report and today's say of each person."""
    def person_in(entry):
        return kept[1] if entry["person"]["id"] == duplicate[1] else entry["person"]["id"]

    for signed in sign_offs:
        saved = signed["report"]["disclose"]
        today = ann.must("GET", f"/companies/{signed['report']['company']['id']}/disclosure")
        expected = {"added": [], "changed": [], "complete": today["complete"]}
        expected["removed"] = [e for e in saved if person_in(e) not in disclosed_ids(today)]
        for now in today["disclose"]:
            then = [entry for entry in saved if person_in(entry) == now["person"]["id"]]
            reasons = {reason for entry in then for reason in entry["reasons"]}
            if not then:
                expected["added"].append(now)
            elif reasons != set(now["reasons"]):
                expected["changed"].append({"then": then, "now": now})
                seen["a reason gained"] += bool(set(now["reasons"]) - reasons)
                seen["a reason lost"] += bool(reasons - set(now["reasons"]))
                seen["two entries changed"] += len(then) > 1
        changes = ann.must("GET", f"/sign-offs/{signed['id']}/changes")
        assert changes == expected, (changes, expected)


def compare_merge(ann, sign_offs, kept, duplicate):
    """Merges two entries, and compares what's reported of each company with what was before."""
    before = {}
    for signed in sign_offs:
        path = f"/companies/{signed['report']['company']['id']}"
        before[path] = ann.must("GET", f"{path}/owners"), disclosed_ids(signed["report"]), signed["id"]

    ann.must("POST", f"/people/{kept[1]}/merge", {"duplicate": duplicate[1]})
    for path, (old, named, sign_off) in before.items():
        new = ann.must("GET", f"{path}/owners")
        assert stakes_in(new) == as_one(stakes_in(old), kept, duplicate), (old, new)
        assert (new["unexplained"], new["gaps"]) == (old["unexplained"], old["gaps"]), (old, new)

        changes = ann.must("GET", f"/sign-offs/{sign_off}/changes")
        assert changes["removed"] == [], changes
        seen["two stakes merged"] += {kept, duplicate} <= set(stakes_in(old))
        seen["only the duplicate was named"] += duplicate[1] in named and kept[1] not in named


def merge_two(ann, sign_offs, group, rng):
    """Merges two of the people, in the service and in `group`. Returns both."""
    kept, duplicate = rng.sample(group.people, 2)
    compare_merge(ann, sign_offs, kept, duplicate)
    group.people.remove(duplicate)
    for entered in group.companies.values():
        entered.holders = {kept if holder == duplicate else holder for holder in entered.holders}
        entered.capital = as_one(entered.capital, kept, duplicate)
        entered.votes = as_one(entered.votes, kept, duplicate)
    return kept, duplicate


seen = Counter()
with running():
    analyst, reviewer = new_analyst(), new_account("reviewer")
    for seed in range(60):
        rng = random.Random(seed)
        group = enter_group(analyst, rng)
        compare_owners(analyst, group)
        compare_control(analyst, group)
        settings = review(reviewer, list(group.companies), rng)
        compare_disclosure(analyst, group, *settings)

        sign_offs = sign_off_each(reviewer, group.companies)
        merged = merge_two(analyst, sign_offs, group, rng)
        compare_changes(analyst, sign_offs, *merged)
        compare_disclosure(analyst, group, *settings)
        reviewer.must("PUT", "/threshold", {"percent": 25})
        compare_changes(analyst, sign_offs, *merged)
        compare_owners(analyst, group)
        compare_control(analyst, group)

# The groups have to reach the cases that this is meant to compare.
for case in ["unrecorded_holders", "no_capital", "closed_loop", "0 steps", "3 steps"]:
    assert seen[case], seen
assert seen["a parent's treasury"], seen
for reason in ["stake", "votes", "control"]:
    assert seen[f"disclose for {reason}"] and seen[f"possible for {reason}"], seen
assert seen["complete despite gaps"] and seen["two excused vote gaps"], seen
assert seen["two stakes merged"] and seen["only the duplicate was named"], seen
assert seen["a reason gained"] and seen["a reason lost"] and seen["two entries changed"], seen
