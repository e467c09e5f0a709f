#!/usr/bin/env python3
"""Restates 20,000 deals in one redraw or one fix, under a map of the largest size."""
from company import (
    MOST_CENTS, MOST_TERRITORIES, add_account, add_person, day, largest_map, load_accounts,
    load_won_deals, profile, publish, redraw, region_in, sql_region_in,
)
from served import call, running, send, timed

DEALS = 20_000


def add_won_deals(holder):
    """Each has its own account."""
    load_accounts(DEALS, region=sql_region_in(f"n % {MOST_TERRITORIES}"), employees="n")
    territory = f"'T' || account_id % {MOST_TERRITORIES}"
    load_won_deals(DEALS, "n", day("2020-02-01"), day("2020-03-31"), holder, territory, MOST_CENTS)


def add_busy_account(holder):
    """It's in T0, and has won as many deals as all the others."""
    account = add_account(region=region_in(0))
    load_won_deals(DEALS, account, day("2021-02-01"), day("2021-03-31"), holder, "'T0'", MOST_CENTS)
    return account


def totals(field, first_day, last_day):
    listed = timed("GET", f"/statements?first_day={first_day}&last_day={last_day}")["statements"]
    return {one["person_id"]: one[field] for one in listed}


with running():
    ann, bo = add_person(), add_person()
    publish(largest_map("2020-01-01", [ann]))
    add_won_deals(ann)

    late = largest_map("2020-03-01", [bo])
    said = timed("POST", "/previews", late)
    assert said["restated_deal_ids"] == list(range(1, DEALS + 1))
    assert send("POST", "/redraws", late)[1]["details"]["deals"] == str(DEALS)

    query = "restate=true&reason=Late&booked_on=2020-04-01"
    late_id = timed("POST", f"/redraws?{query}", late)["id"]
    moved = DEALS * (MOST_CENTS - MOST_CENTS // 3)
    booked = totals("adjusted_cents", "2020-04-01", "2020-04-30")
    assert booked == {ann: -moved, bo: moved}
    assert booked == {one["person_id"]: one["adjusted_cents"] for one in said["people"]}
    assert totals("credited_cents", "2020-03-01", "2020-03-31") == {ann: DEALS * MOST_CENTS}

    ledger = "/ledger?first_day=2020-01-01&last_day=2020-12-31"
    after = call("GET", ledger)["next"]
    assert timed("GET", f"{ledger}&after={after}")["items"][0]["deal_id"] == 101

    timed("DELETE", f"/redraws/{late_id}?{query}")
    timed("POST", "/deals/1/corrections", {"value_cents": 0, "reason": "Refunded"})
    assert totals("credited_cents", "2020-01-01", "9999-12-31") == {
        ann: (DEALS - 1) * MOST_CENTS,
        bo: 0,
    }

    publish(redraw("2021-01-01", holders={"T1": bo}))
    path = f"/accounts/{add_busy_account(ann)}"
    fix = {"name": "é" * 100, "profile": profile(region_in(1), "é" * 100, 2**63 - 1)}
    assert send("PATCH", path, fix)[1]["details"]["deals"] == str(DEALS)
    timed("PATCH", f"{path}?restate=true&reason=Typo&booked_on=2021-04-01", fix)
    moved = DEALS * MOST_CENTS
    assert totals("adjusted_cents", "2021-04-01", "2021-04-30") == {ann: -moved, bo: moved}
