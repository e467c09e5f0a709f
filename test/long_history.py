#!/usr/bin/env python3
"""Redraws a map of the largest size every year, and wins a deal under each."""
from company import MOST_TERRITORIES, add_account, add_person, open_deal, publish, redraw, win
from served import call, running

YEARS = 30


def map_by_size(year, holder):
    """Every territory has the same regions and industries, and its own range of sizes."""
    shared = {"regions": [f"r{n}" for n in range(50)], "industries": [f"i{n}" for n in range(50)]}
    covers = {
        f"T{t}": shared | {"min_employees": t * 10, "max_employees": t * 10 + 9}
        for t in range(MOST_TERRITORIES)
    }
    return redraw(f"{year}-01-01", covers, holders={"T0": holder})


with running():
    account = add_account(region="r0", industry="i0", employees=5)
    for year in range(1991, 1991 + YEARS):
        holder = add_person()
        publish(map_by_size(year, holder))
        won = win(open_deal(account, f"{year}-02-01"), f"{year}-03-01")
        assert [(line["person_id"], line["cents"]) for line in won["credits"]] == [(holder, 100)]

    # The map can still be seen and changed.
    open_deal(account, f"{year}-04-01")
    proposed = map_by_size(year + 1, 1)
    effects = call("POST", "/previews", proposed)["people"]
    assert {one["person_id"]: one["effect"] for one in effects} == {1: "helped", holder: "hurt"}
    call("DELETE", f"/redraws/{publish(proposed)}")
    assert len(call("GET", "/map")["territories"]) == MOST_TERRITORIES
