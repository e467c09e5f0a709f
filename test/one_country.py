#!/usr/bin/env python3
"""Previews and restates a handover after a year of maps whose territories share a region."""
from served import call, run_sql, running, send, timed

PEOPLE, INDUSTRIES, SIZES, DEALS = 20, 100, 10, 20_000


def whole_map(starts_on):
    territories, assignments = [], []
    for i in range(INDUSTRIES):
        for s in range(SIZES):
            name, sizes = f"I{i}-S{s}", {"min_employees": 100 * s, "max_employees": 100 * s + 99}
            covers = {"regions": ["US"], "industries": [f"ind{i}"]} | sizes
            territories.append({"name": name, "covers": covers})
            assignments.append({"territory": name, "person_id": 2 + (10 * i + s) % PEOPLE})
    return {"starts_on": starts_on, "territories": territories, "assignments": assignments}


def handover(starts_on):
    return {"starts_on": starts_on, "assignments": [{"territory": "I0-S0", "person_id": 3}]}


def gains(preview, field):
    people = preview["people"]
    return {one["person_id"]: one["after"][field] - one["before"][field] for one in people}


with running():
    for _ in range(PEOPLE):
        call("POST", "/people", {"name": "Someone", "role": "representative"})
    for month in range(1, 13):
        call("POST", "/redraws", whole_map(f"2026-{month:02}-01"))
    run_sql(f"""
        insert into account (name, region, industry, employees)
        select 'Acme', 'us', 'ind' || n % {INDUSTRIES}, n % 1000 from generate_series(1, {DEALS}) n;
        insert into deal (account_id, name, value_cents, opened_on)
        select id, 'Deal', 100000, case id when 1 then date '2026-01-15' else '2026-12-15' end
        from account order by id""")

    # A preview's deals close on the redraw's day, as long as that's still to come.
    said = timed("POST", "/previews", handover("2099-02-01"))
    assert len(said["changed_deal_ids"]) == 20
    assert gains(said, "credit_cents") == {2: -1_000_000, 3: 1_000_000}
    assert gains(said, "pipeline_cents") == {2: -2_000_000, 3: 2_000_000}

    # Winning this many through the API would take too long.
    run_sql(f"""
        update deal set status = 'won', closed_on = '2026-12-20';
        insert into credit (deal_id, position, basis, person_id, territory, cents)
        select id, 0, 'territory', 2 + (10 * i + s) % {PEOPLE}, 'I' || i || '-S' || s, 100000
        from (select id, id % {INDUSTRIES} as i, id % 1000 / 100 as s from deal) won""")

    status, refusal = send("POST", "/redraws", handover("2026-12-18"))
    assert (status, refusal["code"], refusal["details"]["deals"]) == (409, "settled", "20")
    timed("POST", "/redraws?restate=true&reason=Left", handover("2026-12-18"))
    listed = call("GET", "/statements?first_day=2026-01-01&last_day=9999-12-31")["statements"]
    booked = {one["person_id"]: one["adjusted_cents"] for one in listed if one["adjusted_cents"]}
    assert booked == {2: -1_022_240, 3: 1_022_240}
