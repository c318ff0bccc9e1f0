"""Large groups of companies, for the scripts here and in slow/.

A shape returns a list of each company's holders, with the customer first. A holder is another
company's position in that list, or PERSON for someone new.
"""
import random

from service import disclosed_ids, sql

PERSON = None
rng = random.Random(1)


def within(size, positions):
    """A person takes the place of each company that would be past the last."""
    return [at if at < size else PERSON for at in positions]


def crowd(size):
    return [[PERSON] * size]


def fan(size):
    return [[*range(1, size)]] + [[PERSON]] * (size - 1)


def tower(size):
    return [within(size, [at + 1]) for at in range(size)]


def staffed_tower(size):
    return [[*holders, PERSON] for holders in tower(size)]


def lattice(size):
    return [within(size, [at + 1, at + 2]) for at in range(size)]


def tree(size):
    return [within(size, [2 * at + 1, 2 * at + 2]) for at in range(size)]


def ring(size, people_each=1):
    return [[(at + 1) % size] + [PERSON] * people_each for at in range(size)]


def two_way_ring(size):
    return [[(at + 1) % size, (at - 1) % size, PERSON] for at in range(size)]


def hub(size):
    return [[*range(1, size), PERSON]] + [[0, PERSON]] * (size - 1)


def all_hold_all(size):
    return [[*range(size), PERSON]] * size


def all_hold_all_above(size):
    return [[1, PERSON]] + [[*range(1, size), PERSON]] * (size - 1)


def web(size):
    others = [[each for each in range(size) if each != at] for at in range(size)]
    return [[*rng.sample(choices, 4), PERSON, PERSON] for choices in others]


def enter(ann, group, digits=15):
    """Enters what a shape returned, and returns the companies' ids.

    The shares issued have that many digits, and differ in each company, which makes the fractions
    long. The holders have nearly equal parts, and up to 1% is left unrecorded.
    """
    companies = [ann.add("/companies", name=f"Company {at}") for at in range(len(group))]
    for company, holders in zip(companies, group):
        issued = 10**digits - rng.randrange(min(10**9, 10**digits // 2))
        path = f"/companies/{company}/share-classes"
        share_class = ann.add(path, name="A", issued=issued, votes_per_share=10**6)
        for holder in holders:
            if holder is PERSON:
                party = {"person": ann.add("/people", name="Person")}
            else:
                party = {"company": companies[holder]}
            most = issued // len(holders)
            shares = most - rng.randrange(most // 100)
            ann.add(f"/share-classes/{share_class}/holdings", holder=party, shares=shares)
    return companies


def add_crowd(company, size, kind):
    """Writes a company with this id straight to the database, for crowds too large to `enter`.

    Its holders have one share each, and are each a "person" or each a "company". Returns their ids.
    """
    holders = f"generate_series({company + 1}, {company + size}) n"
    sql(f"""
        insert into company values ({company}, 'Widely held');
        insert into share_class values ({company}, {company}, 'A', {size}, 1, 1);
        insert into {kind} select n, 'Holder' from {holders};
        insert into holding (share_class_id, holder_{kind}_id, shares)
          select {company}, n, 1 from {holders};
        """)
    return list(range(company + 1, company + size + 1))


def analyze():
    """Brings Postgres's statistics up to date, as it would in time by itself."""
    sql("analyze company, person, share_class, holding")


def check_sign_off(rex, reader, report):
    """Signs off a disclosure report, which then has to read back the same and show no changes."""
    path = f"/companies/{report['company']['id']}/sign-offs"
    signed = f"/sign-offs/{rex.add(path, people=disclosed_ids(report), note='Seen')}"
    assert reader.must("GET", signed)["report"] == report, signed
    changes = reader.must("GET", f"{signed}/changes")
    assert changes["added"] == changes["removed"] == changes["changed"] == [], signed
