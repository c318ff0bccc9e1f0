#!/usr/bin/env python3
"""Checks that the largest sign-offs read back."""
import shutil
from concurrent.futures import ThreadPoolExecutor

from service import Client, new_account, running, skip, sql


def enter_crowd(company, size):
    """Each person holds one of the company's shares. Returns their ids."""
    people = range(company * 10**6, company * 10**6 + size)
    ids = f"generate_series({people[0]}, {people[-1]}) n"
    sql(f"""
        insert into company values ({company}, 'Acme');
        insert into share_class values ({company}, {company}, 'A', {size}, 1, 1);
        insert into person select n, 'Person' from {ids};
        insert into holding (share_class_id, holder_person_id, shares) select {company}, n, 1 from {ids};
        analyze company, person, share_class, holding;
        """)
    return list(people)


def check_reads(rex, sign_off, expected, count):
    def read(_):
        status, body = Client(rex.token).send("GET", f"/sign-offs/{sign_off}")
        assert status == 200 and body == expected, (len(expected), status, len(body), body[:200])

    with ThreadPoolExecutor(4) as pool:
        list(pool.map(read, range(count)))


def sign_off_a_crowd(rex):
    status, signed = rex.send("POST", "/companies/1/sign-offs", {"people": enter_crowd(1, 300_000)})
    assert status == 201, (status, signed)
    check_reads(rex, 1, signed, 20)


if not shutil.which("psql"):
    skip("It needs psql.")

with running():
    reviewer = new_account("reviewer")
    reviewer.must("PUT", "/threshold", {"percent": 0.0001})  # so that everyone is disclosed
    sign_off_a_crowd(reviewer)
