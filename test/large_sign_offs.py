#!/usr/bin/env python3
"""Checks that a sign-off of any size reads back, and that the largest show their changes."""
import json
import shutil
from concurrent.futures import ThreadPoolExecutor

from groups import add_crowd, analyze
from service import Client, new_account, running, skip, sql

# The ids of two companies. Their holders have the ids that follow.
CROWDED, AT_THE_LIMIT = 1_000_000, 2_000_000


def check_reads(rex, sign_off, expected, count):
    def read(_):
        status, body = Client(rex.token).send("GET", f"/sign-offs/{sign_off}")
        assert status == 200 and body == expected, (len(expected), status, len(body), body[:200])

    with ThreadPoolExecutor(4) as pool:
        list(pool.map(read, range(count)))


def sign_off_a_crowd(rex):
    people = add_crowd(CROWDED, 300_000, "person")
    analyze()
    status, signed = rex.send("POST", f"/companies/{CROWDED}/sign-offs", {"people": people})
    assert status == 201, (status, signed)
    check_reads(rex, 1, signed, 20)

    # Everyone loses a reason, which makes the changes twice as large as the sign-off.
    sql(f"update share_class set votes_per_share = 0 where company_id = {CROWDED}")
    changed = rex.must("GET", "/sign-offs/1/changes")["changed"]
    assert [item["then"] for item in changed] == [[e] for e in json.loads(signed)["report"]["disclose"]]


def read_every_size(rex):
    """They go past what can be signed off, since a saved one has to read whatever the limit is."""
    for size in [2**power + more for power in (4, 16, 20, 22, 23, 24) for more in (-1, 0, 1)] + [10**8]:
        # Its characters have one to four bytes, so that a cut anywhere can split one.
        count, rest = divmod(size - 2, 11)
        report = '"' + "é€𝄞ab" * count + "." * rest + '"'
        sign_off = int(sql(f"""
            insert into sign_off (company_id, signed_by, signed_at, report)
            values ({CROWDED}, 1, '2027-01-06T09:00Z',
              '"' || repeat(U&'\\00e9\\20ac\\+01d11eab', {count}) || '{"." * rest}"')
            returning id
            """))
        signature = f'"id":{sign_off},"signed_by":1,"signed_at":"2027-01-06T09:00:00.000Z","note":null'
        check_reads(rex, sign_off, f'{{{signature},"report":{report}}}'.encode(), 4)
        assert rex.must("GET", f"/companies/{CROWDED}/sign-offs")["items"][-1]["id"] == sign_off


def sign_off_at_the_limit(rex):
    """Long names make the report almost large enough, and the company's own makes up the rest."""
    path, body = f"/companies/{AT_THE_LIMIT}", {"people": add_crowd(AT_THE_LIMIT, 72_000, "person")}
    analyze()
    sql(f"update person set name = repeat(chr(119070), 200) where id > {AT_THE_LIMIT}")
    status, report = rex.send("GET", f"{path}/disclosure")
    assert status == 200, (status, report)
    room = 64 * 2**20 - len(report)
    sql(f"update company set name = name || repeat('.', {room + 1}) where id = {AT_THE_LIMIT}")
    status, refusal = rex.call("POST", f"{path}/sign-offs", body)
    assert status == 507 and "64 MiB" in refusal["error"], (status, refusal)
    assert rex.must("GET", f"{path}/sign-offs")["items"] == []

    sql(f"update company set name = left(name, -1) where id = {AT_THE_LIMIT}")
    status, signed = rex.send("POST", f"{path}/sign-offs", body)
    assert status == 201, (status, signed)
    sign_off = rex.must("GET", f"{path}/sign-offs")["items"][0]["id"]
    check_reads(rex, sign_off, signed, 4)
    assert rex.must("GET", f"/sign-offs/{sign_off}/changes")["changed"] == []


if not shutil.which("psql"):
    skip("It needs psql.")

with running():
    reviewer = new_account("reviewer")
    reviewer.must("PUT", "/threshold", {"percent": 0.0001})  # so that everyone is disclosed
    sign_off_a_crowd(reviewer)
    read_every_size(reviewer)
    sign_off_at_the_limit(reviewer)
