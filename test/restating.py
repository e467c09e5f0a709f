#!/usr/bin/env python3
"""Restates 20,000 deals in one redraw or one fix, under a map of the largest size."""
from served import call, run_sql, running, send, timed

TERRITORIES, REGIONS_EACH, DEALS = 2000, 100, 20_000
MOST_CENTS = 10**12


def whole_map(starts_on, holder):
    def regions(t):
        return [f"{t * REGIONS_EACH + r:x}" for r in range(REGIONS_EACH)]

    numbers = range(TERRITORIES)
    return {
        "starts_on": starts_on,
        "territories": [{"name": f"T{t}", "covers": {"regions": regions(t)}} for t in numbers],
        "assignments": [{"territory": f"T{t}", "person_id": holder} for t in numbers],
    }


def add_won_deals(holder):
    """Each has its own account. Winning this many through the API would take too long."""
    run_sql(f"""
        insert into account (name, region, industry, employees)
        select 'Acme', to_hex(n % {TERRITORIES} * {REGIONS_EACH}), 'tech', n
        from generate_series(1, {DEALS}) n;
        insert into deal (account_id, name, value_cents, status, opened_on, closed_on)
        select id, 'Deal', {MOST_CENTS}, 'won', '2020-02-01', '2020-03-31' from account;
        insert into credit (deal_id, position, basis, person_id, territory, cents)
        select deal.id, 0, 'territory', {holder}, 'T' || employees % {TERRITORIES}, value_cents
        from deal join account on account.id = account_id""")


def add_busy_account(holder):
    """It's in T0, and has won as many deals as all the others."""
    profile = {"region": "0", "industry": "tech", "employees": 1}
    account = call("POST", "/accounts", {"name": "Acme", "profile": profile})["id"]
    run_sql(f"""
        insert into deal (account_id, name, value_cents, status, opened_on, closed_on)
        select {account}, 'Deal', {MOST_CENTS}, 'won', '2021-02-01', '2021-03-31'
        from generate_series(1, {DEALS});
        insert into credit (deal_id, position, basis, person_id, territory, cents)
        select id, 0, 'territory', {holder}, 'T0', value_cents
        from deal where account_id = {account}""")
    return account


def totals(field, first_day, last_day):
    listed = timed("GET", f"/statements?first_day={first_day}&last_day={last_day}")["statements"]
    return {one["person_id"]: one[field] for one in listed}


with running():
    person = {"name": "Someone", "role": "representative"}
    ann, bo = (call("POST", "/people", person)["id"] for _ in range(2))
    call("POST", "/redraws", whole_map("2020-01-01", ann))
    add_won_deals(ann)

    late = whole_map("2020-03-01", bo)
    said = timed("POST", "/previews", late)
    assert said["restated_deal_ids"] == list(range(1, DEALS + 1))
    assert send("POST", "/redraws", late)[1]["details"]["deals"] == str(DEALS)

    query = "restate=true&reason=Late&booked_on=2020-04-01"
    redraw = timed("POST", f"/redraws?{query}", late)["id"]
    moved = DEALS * (MOST_CENTS - MOST_CENTS // 3)
    booked = totals("adjusted_cents", "2020-04-01", "2020-04-30")
    assert booked == {ann: -moved, bo: moved}
    assert booked == {one["person_id"]: one["adjusted_cents"] for one in said["people"]}
    assert totals("credited_cents", "2020-03-01", "2020-03-31") == {ann: DEALS * MOST_CENTS}

    ledger = "/ledger?first_day=2020-01-01&last_day=2020-12-31"
    after = call("GET", ledger)["next"]
    assert timed("GET", f"{ledger}&after={after}")["items"][0]["deal_id"] == 101

    timed("DELETE", f"/redraws/{redraw}?{query}")
    timed("POST", "/deals/1/corrections", {"value_cents": 0, "reason": "Refunded"})
    assert totals("credited_cents", "2020-01-01", "9999-12-31") == {
        ann: (DEALS - 1) * MOST_CENTS,
        bo: 0,
    }

    handover = [{"territory": "T1", "person_id": bo}]
    call("POST", "/redraws", {"starts_on": "2021-01-01", "assignments": handover})
    path = f"/accounts/{add_busy_account(ann)}"
    in_t1 = {"region": f"{REGIONS_EACH:x}", "industry": "é" * 100, "employees": 2**63 - 1}
    fix = {"name": "é" * 100, "profile": in_t1}
    assert send("PATCH", path, fix)[1]["details"]["deals"] == str(DEALS)
    timed("PATCH", f"{path}?restate=true&reason=Typo&booked_on=2021-04-01", fix)
    moved = DEALS * MOST_CENTS
    assert totals("adjusted_cents", "2021-04-01", "2021-04-30") == {ann: -moved, bo: moved}
