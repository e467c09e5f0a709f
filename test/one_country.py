#!/usr/bin/env python3
"""Previews and restates a handover after a year of maps whose territories share a region."""
from company import (
    add_person, day, load_accounts, load_open_deals, publish, redraw, win_open_deals,
)
from served import call, running, send, timed

PEOPLE, INDUSTRIES, SIZES, DEALS = 20, 100, 10, 20_000


def map_of_one_country(starts_on):
    covers, holders = {}, {}
    for i in range(INDUSTRIES):
        for s in range(SIZES):
            name, sizes = f"I{i}-S{s}", {"min_employees": 100 * s, "max_employees": 100 * s + 99}
            covers[name] = {"regions": ["US"], "industries": [f"ind{i}"]} | sizes
            holders[name] = 2 + (10 * i + s) % PEOPLE
    return redraw(starts_on, covers, holders)


def handover(starts_on):
    return redraw(starts_on, holders={"I0-S0": 3})


def gains(preview, field):
    people = preview["people"]
    return {one["person_id"]: one["after"][field] - one["before"][field] for one in people}


with running():
    for _ in range(PEOPLE):
        add_person()
    for month in range(1, 13):
        publish(map_of_one_country(f"2026-{month:02}-01"))
    load_accounts(DEALS, region="'us'", industry=f"'ind' || n % {INDUSTRIES}", employees="n % 1000")
    opened_on = f"case n when 1 then {day('2026-01-15')} else {day('2026-12-15')} end"
    load_open_deals(DEALS, account="n", opened_on=opened_on, cents=100_000)

    # A preview's deals close on the redraw's day, as long as that's still to come.
    said = timed("POST", "/previews", handover("2099-02-01"))
    assert len(said["changed_deal_ids"]) == 20
    assert gains(said, "credit_cents") == {2: -1_000_000, 3: 1_000_000}
    assert gains(said, "pipeline_cents") == {2: -2_000_000, 3: 2_000_000}

    i, s = f"(account_id % {INDUSTRIES})", "(account_id % 1000 / 100)"
    win_open_deals(
        closed_on=day("2026-12-20"),
        holder=f"2 + (10 * {i} + {s}) % {PEOPLE}",
        territory=f"'I' || {i} || '-S' || {s}",
    )

    status, refusal = send("POST", "/redraws", handover("2026-12-18"))
    assert (status, refusal["code"], refusal["details"]["deals"]) == (409, "settled", "20")
    timed("POST", "/redraws?restate=true&reason=Left", handover("2026-12-18"))
    listed = call("GET", "/statements?first_day=2026-01-01&last_day=9999-12-31")["statements"]
    booked = {one["person_id"]: one["adjusted_cents"] for one in listed if one["adjusted_cents"]}
    assert booked == {2: -1_022_240, 3: 1_022_240}
