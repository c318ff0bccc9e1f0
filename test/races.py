#!/usr/bin/env python3
"""Races two copies of the server on one database, and then kills and restarts them."""
from concurrent.futures import ThreadPoolExecutor
from fractions import Fraction

from service import PORT, Client, disclosed_ids, exact, new_account, new_analyst, running


def race_for_shares(ann):
    company = ann.add("/companies", name="Acme")
    share_class = ann.add(f"/companies/{company}/share-classes", name="A", issued=100)
    people = [ann.add("/people", name=f"Person {n}") for n in range(40)]

    def hold(person):
        body = {"holder": {"person": person}, "shares": 7}
        client = Client(ann.token, PORT + person % 2)
        return client.call("POST", f"/share-classes/{share_class}/holdings", body)[0]

    with ThreadPoolExecutor(20) as pool:
        statuses = sorted(pool.map(hold, people))
    assert statuses == [201] * 14 + [409] * 26, statuses
    return company


def race_for_name(ann):
    """Half of the requests add a class, and half rename one. Each has a spelling of its own."""
    classes = f"/companies/{ann.add('/companies', name='Cedar')}/share-classes"
    renamed = [ann.add(classes, name=f"Class {n}", issued=1) for n in range(6)]

    def take_name(n):
        client, name = Client(ann.token, PORT + n % 2), "Ordinary" + " " * n
        if n < len(renamed):
            return client.call("PATCH", f"/share-classes/{renamed[n]}", {"name": name})[0]
        return client.call("POST", classes, {"name": name, "issued": 1})[0]

    with ThreadPoolExecutor(12) as pool:
        statuses = sorted(pool.map(take_name, range(12)))
    assert statuses[0] in (200, 201) and statuses[1:] == [409] * 11, statuses
    names = [each["name"].strip() for each in ann.must("GET", classes)["items"]]
    assert names.count("Ordinary") == 1, names


def read_while_changing(ann):
    """A report that mixed two moments could see 30 shares held of 10 issued."""
    company, person = ann.add("/companies", name="Birch"), ann.add("/people", name="Pia")
    share_class = ann.add(f"/companies/{company}/share-classes", name="A", issued=10)
    path = f"/share-classes/{share_class}"

    def change():
        other = Client(ann.token, PORT + 1)
        for _ in range(100):
            other.must("PATCH", path, {"issued": 40})
            holding = other.add(f"{path}/holdings", holder={"person": person}, shares=30)
            other.must("DELETE", f"/holdings/{holding}")
            other.must("PATCH", path, {"issued": 10})

    with ThreadPoolExecutor(1) as pool:
        changes = pool.submit(change)
        while not changes.done():
            report = ann.must("GET", f"/companies/{company}/owners")
            assert exact(report["unexplained"]) in (1, Fraction(1, 4)), report
        changes.result()


def sign_while_changing(ann, rex):
    """The company is only exempt while Pia holds none of it, so no true report has both."""
    company, person = ann.add("/companies", name="Dale"), ann.add("/people", name="Pia")
    path = f"/companies/{company}"
    holdings = f"/share-classes/{ann.add(f'{path}/share-classes', name='A', issued=10)}/holdings"

    def change():
        analyst, reviewer = Client(ann.token, PORT + 1), Client(rex.token, PORT + 1)
        for _ in range(100):
            holding = analyst.add(holdings, holder={"person": person}, shares=6)
            analyst.must("DELETE", f"/holdings/{holding}")
            reviewer.must("PUT", f"{path}/exemption", {"reason": "listed"})
            reviewer.must("DELETE", f"{path}/exemption")

    signed = []
    with ThreadPoolExecutor(1) as pool:
        changes = pool.submit(change)
        while not changes.done():
            for people in [[], [person]]:
                status, reply = rex.call("POST", f"{path}/sign-offs", {"people": people, "note": "Seen"})
                assert status in (201, 409), reply
                if status == 201:
                    assert disclosed_ids(reply["report"]) == people, reply
                    assert not (people and exact(reply["report"]["excused"])), reply
                    signed.append(reply)
        changes.result()
    return signed


def at_once(ann, calls):
    """Sends the calls to the two servers in turn, and returns their statuses."""
    def send(at):
        return Client(ann.token, PORT + at % 2).call(*calls[at])[0]

    with ThreadPoolExecutor(len(calls)) as pool:
        return list(pool.map(send, range(len(calls))))


def merging(kept, duplicate):
    return "POST", f"/people/{kept}/merge", {"duplicate": duplicate}


def enter_classes(ann, count):
    """Returns a new company's path, and that of each class's holdings."""
    path = f"/companies/{ann.add('/companies', name='Elm')}"
    classes = [ann.add(f"{path}/share-classes", name=f"Class {n}", issued=100) for n in range(count)]
    return path, [f"/share-classes/{each}/holdings" for each in classes]


def shares_in(ann, holdings):
    return {each["holder"]["person"]: each["shares"] for each in ann.must("GET", holdings)["items"]}


def merge_while_changing(ann):
    """Each class has a change of its own, which has to show exactly if it succeeded."""
    _, classes = enter_classes(ann, 4)
    kept, duplicate = ann.add("/people", name="Pia"), ann.add("/people", name="P.")
    held = [ann.add(path, holder={"person": duplicate}, shares=20) for path in classes[:3]]
    ann.add(classes[0], holder={"person": kept}, shares=30)
    summed, moved, merged, to_kept, to_duplicate = at_once(ann, [
        ("PATCH", f"/holdings/{held[0]}", {"shares": 5}),
        ("PATCH", f"/holdings/{held[1]}", {"shares": 5}),
        merging(kept, duplicate),
        ("POST", classes[2], {"holder": {"person": kept}, "shares": 5}),
        ("POST", classes[3], {"holder": {"person": duplicate}, "shares": 5}),
    ])
    assert merged == moved == 200, (merged, moved)
    assert [shares_in(ann, path) for path in classes] == [
        {kept: {200: 35, 404: 50}[summed]},
        {kept: 5},
        {kept: {201: 25, 409: 20}[to_kept]},
        {201: {kept: 5}, 400: {}}[to_duplicate],
    ]


def merge_in_a_ring(ann, rex):
    """Each of four entries is merged into the one before. Whichever merges win, nobody has left."""
    company, [holdings] = enter_classes(ann, 1)
    people = [ann.add("/people", name="Pia") for _ in range(4)]
    for person in people:
        ann.add(holdings, holder={"person": person}, shares=25)
    changes = f"/sign-offs/{rex.add(f'{company}/sign-offs', people=people)}/changes"

    statuses = at_once(ann, [merging(people[at - 1], people[at]) for at in range(4)])
    assert statuses.count(200) >= 2 and set(statuses) <= {200, 400, 404}, statuses
    expected = {}
    for at in range(4):
        while statuses[at] == 200:
            at -= 1
        expected[people[at]] = expected.get(people[at], 0) + 25
    assert shares_in(ann, holdings) == expected, statuses

    # Only three or four entries together have control, which none of them had.
    found = ann.must("GET", changes)
    changed = [(item["now"]["person"]["id"], 25 * len(item["then"])) for item in found.pop("changed")]
    assert changed == [(person, shares) for person, shares in expected.items() if shares > 50], statuses
    assert found == {"added": [], "removed": [], "complete": True}


def read_while_merging(ann, rex):
    """Pia's holdings pass from one new entry to the next, and she owns it all throughout."""
    company, classes = enter_classes(ann, 3)
    first = ann.add("/people", name="Pia")
    for path in classes:
        ann.add(path, holder={"person": first}, shares=100)
    changes = f"/sign-offs/{rex.add(f'{company}/sign-offs', people=[first])}/changes"

    def merge():
        other, duplicate = Client(ann.token, PORT + 1), first
        for _ in range(100):
            duplicate = other.must(*merging(other.add("/people", name="Pia"), duplicate))["id"]

    with ThreadPoolExecutor(1) as pool:
        merges = pool.submit(merge)
        while not merges.done():
            owners = ann.must("GET", f"{company}/owners")["owners"]
            assert [exact(owner["stake"]) for owner in owners] == [1], owners
            assert ann.must("GET", changes) == {"added": [], "removed": [], "changed": [], "complete": True}
        merges.result()


with running(), running(PORT + 1):
    analyst, reviewer = new_analyst(), new_account("reviewer")
    acme = race_for_shares(analyst)
    for _ in range(20):
        race_for_name(analyst)
        merge_while_changing(analyst)
        merge_in_a_ring(analyst, reviewer)
    read_while_changing(analyst)
    read_while_merging(analyst, reviewer)
    sign_offs = sign_while_changing(analyst, reviewer)

with running():
    report = Client(analyst.token).must("GET", f"/companies/{acme}/owners")
    assert [exact(owner["stake"]) for owner in report["owners"]] == [Fraction(7, 100)] * 14
    assert exact(report["unexplained"]) == Fraction(2, 100)
    reader = Client(analyst.token)
    assert sign_offs and [reader.must("GET", f"/sign-offs/{s['id']}") for s in sign_offs] == sign_offs
