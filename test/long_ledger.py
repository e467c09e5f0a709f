#!/usr/bin/env python3
"""Reads a year's ledger of 200,000 lines as one period, and a day at a time."""
import time
from datetime import date, timedelta

from company import add_person, day, load_accounts, load_won_deals, publish, redraw
from served import pages, run_sql, running

PEOPLE, ACCOUNTS, DEALS = 50, 20_000, 200_000
MOST_TIMES_SLOWER = 4

with running():
    people = [add_person() for _ in range(PEOPLE)]
    covers = {f"T{id}": {"regions": [f"r{id}"]} for id in people}
    publish(redraw("2026-01-01", covers, holders={f"T{id}": id for id in people}))

    load_accounts(ACCOUNTS, region=f"'r' || 2 + n % {PEOPLE}")
    load_won_deals(
        DEALS,
        account=f"1 + n % {ACCOUNTS}",
        opened_on=day("2026-01-01"),
        closed_on=day("2026-01-01") + " + n % 365",
        holder=f"2 + account_id % {PEOPLE}",
        territory=f"'T' || 2 + account_id % {PEOPLE}",
        cents=100_000,
    )
    run_sql("analyze deal, credit")

    start, by_day = time.time(), []
    for each in (date(2026, 1, 1) + timedelta(n) for n in range(365)):
        for items in pages(f"/ledger?first_day={each}&last_day={each}"):
            by_day += items
    seconds = time.time() - start

    start, whole = time.time(), []
    for items in pages("/ledger?first_day=2026-01-01&last_day=2026-12-31"):
        assert len(items) == 100
        whole += items
        assert time.time() - start < MOST_TIMES_SLOWER * seconds, f"{len(whole)} lines so far"
    print(f"by day: {seconds:.1f} s, as one period: {time.time() - start:.1f} s")

    assert whole == by_day and len(whole) == DEALS
    assert sum(line["cents"] for line in whole) == 20_000_000_000
