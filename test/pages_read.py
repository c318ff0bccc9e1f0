#!/usr/bin/env python3
"""Checks that a report's reading grows with the customer's group, and not with the whole register.

It also checks that a merge's grows only as the two entries' holdings do.
It counts the pages that Postgres touches, since a time would depend on the machine.
"""
import shutil
import time

from groups import add_crowd
from service import ADMIN_TOKEN, Client, exact, new_analyst, running, skip, sql

TABLES = ["company", "person", "share_class", "holding"]
TOWER = 200

# A row takes a few lookups, and each goes down an index of about three levels.
MOST_PAGES_PER_COMPANY = 40

# A merge also writes to each of a holding's four indexes, and has its class checked.
MOST_PAGES_PER_HOLDING = 60


def start_again():
    """Leaves an empty register, whose statistics only change when this script says so."""
    sql("set client_min_messages = warning; drop owned by current_user")
    with running():
        sql("".join(f"alter table {table} set (autovacuum_enabled = off);" for table in TABLES))


def add_tower(first, size):
    """Each company is wholly held by the next, and the last by a person."""
    last = first + size - 1
    sql(f"""
        insert into company select n, 'Company' from generate_series({first}, {last}) n;
        insert into share_class select n, n, 'A', 100, 1, 1 from generate_series({first}, {last}) n;
        insert into person values ({last}, 'Pia');
        insert into holding (share_class_id, holder_company_id, shares)
          select n, n + 1, 100 from generate_series({first}, {last - 1}) n;
        insert into holding (share_class_id, holder_person_id, shares) values ({last}, {last}, 100);
        """)


def add_fund(first, size):
    """One company has this many share classes."""
    classes = f"generate_series({first}, {first + size - 1}) n"
    sql(f"""
        insert into company values ({first}, 'Fund');
        insert into share_class select n, {first}, n, 1, 1, 1 from {classes};
        """)


def add_twins(first, size):
    """A fund's classes all have one person as a holder, and every second one has the next too."""
    add_fund(first, size)
    sql(f"""
        update share_class set issued = 2 where company_id = {first};
        insert into person values ({first}, 'P. Stone'), ({first + 1}, 'Pia Stone');
        insert into holding (share_class_id, holder_person_id, shares)
          select n, {first} + twin, 1 from generate_series(0, 1) twin,
            generate_series({first}, {first + size - 1}, 1 + twin) n;
        """)


def pages_so_far():
    """A session's counts are only sure to be in once it has ended."""
    others = "datname = current_database() and usename = current_user and pid <> pg_backend_pid()"
    while int(sql(f"select count(*) from pg_stat_activity where {others}")):
        time.sleep(0.02)
    return int(sql("""
        select sum(heap_blks_read + heap_blks_hit + idx_blks_read + idx_blks_hit)
        from pg_statio_user_tables
        """))


def pages_per_company():
    """Asks for the tower's reports several times, since Postgres may then use a saved plan."""
    before, rounds = pages_so_far(), 6
    with running():
        client = Client(ADMIN_TOKEN)
        for _ in range(rounds):
            assert exact(client.must("GET", "/companies/1/owners")["owners"][0]["stake"]) == 1
            assert len(client.must("GET", "/companies/1/control")["steps"]) == TOWER
    return (pages_so_far() - before) / (2 * rounds * TOWER)


def pages_per_holding(first, size):
    """Merges the people of `add_twins`."""
    before = pages_so_far()
    with running():
        new_analyst().must("POST", f"/people/{first + 1}/merge", {"duplicate": first})
    pages = pages_so_far() - before
    held = sql(f"select count(*), sum(shares) from holding where holder_person_id = {first + 1}")
    assert held.strip() == f"{size}|{size * 3 // 2}", held
    return pages / (size * 3 // 2)


# What else is in the register. Each misleads Postgres about a different lookup.
REGISTERS = {
    "nothing": lambda: None,
    "many small companies": lambda: add_tower(100_000, 10_000),
    "a crowd of people": lambda: add_crowd(100_000, 20_000, "person"),
    "a crowd of companies": lambda: add_crowd(100_000, 20_000, "company"),
    "a fund with many classes": lambda: add_fund(100_000, 20_000),
    "a crowd and many small companies": lambda: (
        add_crowd(100_000, 100_000, "person"),
        add_tower(300_000, 10_000),
    ),
}

if not shutil.which("psql") or int(sql("show server_version_num")) < 150000:
    skip("It needs psql, and the exact counts of Postgres 15.")

pages = {}
for name, add_the_rest in REGISTERS.items():
    start_again()
    add_the_rest()
    sql("analyze")
    add_tower(1, TOWER)
    pages[name, "statistics from before the tower"] = pages_per_company()
    sql("analyze")
    pages[name, "fresh statistics"] = pages_per_company()

wrong = {case: round(n) for case, n in pages.items() if not 1 <= n <= MOST_PAGES_PER_COMPANY}
assert not wrong, wrong

# The statistics are of the first pair, so Postgres expects the second to hold next to nothing.
start_again()
add_twins(100_000, 10_000)
sql("analyze")
add_twins(200_000, 10_000)
merges = [pages_per_holding(first, 10_000) for first in (200_000, 100_000)]
assert all(1 <= n <= MOST_PAGES_PER_HOLDING for n in merges), merges
