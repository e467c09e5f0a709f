#!/usr/bin/env python3
"""Reads a year's ledger of 200,000 lines as one period, and a day at a time."""
import time
from datetime import date, timedelta

from served import call, pages, run_sql, running

PEOPLE, ACCOUNTS, DEALS = 50, 20_000, 200_000
MOST_TIMES_SLOWER = 4

with running():
    person = {"name": "Someone", "role": "representative"}
    people = [call("POST", "/people", person)["id"] for _ in range(PEOPLE)]
    call("POST", "/redraws", {
        "starts_on": "2026-01-01",
        "territories": [{"name": f"T{id}", "covers": {"regions": [f"r{id}"]}} for id in people],
        "assignments": [{"territory": f"T{id}", "person_id": id} for id in people],
    })

    # Winning this many through the API would take too long.
    run_sql(f"""
        insert into account (name, region, industry, employees)
        select 'Acme', 'r' || 2 + n % {PEOPLE}, 'tech', 5 from generate_series(1, {ACCOUNTS}) n;
        insert into deal (account_id, name, value_cents, status, opened_on, closed_on)
        select 1 + n % {ACCOUNTS}, 'Deal', 100000, 'won', '2026-01-01', date '2026-01-01' + n % 365
        from generate_series(1, {DEALS}) n;
        insert into credit (deal_id, position, basis, person_id, territory, cents)
        select id, 0, 'territory', holder, 'T' || holder, value_cents
        from (select *, 2 + account_id % {PEOPLE} as holder from deal) won;
        analyze deal, credit""")

    start, by_day = time.time(), []
    for day in (date(2026, 1, 1) + timedelta(n) for n in range(365)):
        for items in pages(f"/ledger?first_day={day}&last_day={day}"):
            by_day += items
    seconds = time.time() - start

    start, whole = time.time(), []
    for items in pages("/ledger?first_day=2026-01-01&last_day=2026-12-31"):
        assert len(items) == 100
        whole += items
        assert time.time() - start < MOST_TIMES_SLOWER * seconds, f"{len(whole)} lines so far"
    print(f"by day: {seconds:.1f} s, as one period: {time.time() - start:.1f} s")

    assert whole == by_day and len(whole) == DEALS
    assert sum(line["cents"] for line in whole) == 20_000_000_000
