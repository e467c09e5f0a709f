#!/usr/bin/env python3
"""Runs the built server with a map of the largest size, and wins deals while the map changes."""
from concurrent.futures import ThreadPoolExecutor

from company import (
    MOST_CENTS, MOST_TERRITORIES, add_account, add_person, largest_map, open_deal, publish,
    region_in, win,
)
from served import call, running, send, timed

PEOPLE, DEALS = 50, 1000


def check():
    people = [add_person() for _ in range(PEOPLE)]
    timed("POST", "/redraws", largest_map("2020-01-01", people))
    deals = [
        open_deal(add_account(region=region_in(n), employees=n), "2020-02-01", MOST_CENTS - n)
        for n in range(DEALS)
    ]
    year = {"first_day": "2020-01-01", "last_day": "2020-12-31"}
    call("POST", "/targets", {"territory": "T0", "period": year, "cents": MOST_CENTS})

    proposed = largest_map("2020-03-01", people, shift=1)
    too_many = {**proposed, "territories": [{"name": "T", "covers": {}}] * (MOST_TERRITORIES + 1)}
    assert send("POST", "/redraws", too_many)[1]["field"] == "territories"
    assert timed("POST", "/previews", proposed)["changed_deal_ids"] == deals
    redraw = timed("POST", "/redraws", proposed)["id"]
    timed("DELETE", f"/redraws/{redraw}")
    publish(proposed)
    assert len(timed("GET", "/map")["territories"]) == MOST_TERRITORIES
    timed("GET", f"/deals/{deals[0]}/forecast")

    with ThreadPoolExecutor(8) as pool:
        vacated = {"starts_on": "2020-04-01", "assignments": [{"territory": "T0"}]}
        wins = [pool.submit(win, deal, "2020-03-31") for deal in deals[:4]]
        change = pool.submit(publish, vacated)
        wins += [pool.submit(win, deal, "2020-03-31") for deal in deals[4:24]]
    change.result()
    for won in (sent.result() for sent in wins):
        share = won["value_cents"] * 50 * 60 // (100 * 90)
        assert [line["cents"] for line in won["credits"]] == [share, won["value_cents"] - share]

    statements = timed("GET", "/statements?first_day=2020-01-01&last_day=2020-12-31")["statements"]
    assert sum(s["credited_cents"] for s in statements) == sum(MOST_CENTS - n for n in range(24))
    assert sum(s["target_cents"] for s in statements) == MOST_CENTS


with running():
    check()
