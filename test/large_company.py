#!/usr/bin/env python3
"""Runs the built server with a map of the largest size, and wins deals while the map changes."""
from concurrent.futures import ThreadPoolExecutor

from served import call, running, send, timed

TERRITORIES, REGIONS_EACH, PEOPLE, DEALS = 2000, 100, 50, 1000
MOST_CENTS = 10**12


def region(territory, index):
    return f"{territory * REGIONS_EACH + index:05x}"


def whole_map(starts_on, people, shift):
    """Each territory has the regions that the one `shift` places on had at first."""
    numbers = range(TERRITORIES)
    regions = [[region((t + shift) % TERRITORIES, r) for r in range(REGIONS_EACH)] for t in numbers]
    return {
        "starts_on": starts_on,
        "territories": [{"name": f"T{t}", "covers": {"regions": regions[t]}} for t in numbers],
        "assignments": [{"territory": f"T{t}", "person_id": people[t % PEOPLE]} for t in numbers],
    }


def open_deal(number):
    profile = {"region": region(number % TERRITORIES, 0), "industry": "tech", "employees": number}
    account = call("POST", "/accounts", {"name": f"Account {number}", "profile": profile})["id"]
    deal = {"account_id": account, "name": "Deal", "opened_on": "2020-02-01"}
    return call("POST", "/deals", {**deal, "value_cents": MOST_CENTS - number})["id"]


def check():
    person = {"name": "Someone", "role": "representative"}
    people = [call("POST", "/people", person)["id"] for _ in range(PEOPLE)]
    timed("POST", "/redraws", whole_map("2020-01-01", people, 0))
    deals = [open_deal(number) for number in range(DEALS)]
    year = {"first_day": "2020-01-01", "last_day": "2020-12-31"}
    call("POST", "/targets", {"territory": "T0", "period": year, "cents": MOST_CENTS})

    proposed = whole_map("2020-03-01", people, 1)
    too_many = {**proposed, "territories": [{"name": "T", "covers": {}}] * (TERRITORIES + 1)}
    assert send("POST", "/redraws", too_many)[1]["field"] == "territories"
    assert timed("POST", "/previews", proposed)["changed_deal_ids"] == deals
    redraw = timed("POST", "/redraws", proposed)["id"]
    timed("DELETE", f"/redraws/{redraw}")
    call("POST", "/redraws", proposed)
    assert len(timed("GET", "/map")["territories"]) == TERRITORIES
    timed("GET", f"/deals/{deals[0]}/forecast")

    with ThreadPoolExecutor(8) as pool:
        closing = {"closed_on": "2020-03-31"}
        vacated = {"starts_on": "2020-04-01", "assignments": [{"territory": "T0"}]}
        wins = [pool.submit(call, "POST", f"/deals/{deal}/win", closing) for deal in deals[:4]]
        change = pool.submit(call, "POST", "/redraws", vacated)
        wins += [pool.submit(call, "POST", f"/deals/{deal}/win", closing) for deal in deals[4:24]]
    change.result()
    for won in (win.result() for win in wins):
        share = won["value_cents"] * 50 * 60 // (100 * 90)
        assert [line["cents"] for line in won["credits"]] == [share, won["value_cents"] - share]

    statements = timed("GET", "/statements?first_day=2020-01-01&last_day=2020-12-31")["statements"]
    assert sum(s["credited_cents"] for s in statements) == sum(MOST_CENTS - n for n in range(24))
    assert sum(s["target_cents"] for s in statements) == MOST_CENTS


with running():
    check()
