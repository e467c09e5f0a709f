#!/usr/bin/env python3
"""Redraws a map of the largest size every year, and wins a deal under each."""
from served import call, running

TERRITORIES, YEARS = 2000, 30


def whole_map(year, holder):
    """Every territory has the same regions and industries, and its own range of sizes."""
    shared = {"regions": [f"r{n}" for n in range(50)], "industries": [f"i{n}" for n in range(50)]}
    sizes = [{"min_employees": t * 10, "max_employees": t * 10 + 9} for t in range(TERRITORIES)]
    return {
        "starts_on": f"{year}-01-01",
        "territories": [{"name": f"T{t}", "covers": shared | size} for t, size in enumerate(sizes)],
        "assignments": [{"territory": "T0", "person_id": holder}],
    }


with running():
    profile = {"region": "r0", "industry": "i0", "employees": 5}
    account = call("POST", "/accounts", {"name": "Acme", "profile": profile})["id"]
    for year in range(1991, 1991 + YEARS):
        holder = call("POST", "/people", {"name": "Someone", "role": "representative"})["id"]
        call("POST", "/redraws", whole_map(year, holder))

        deal = {"account_id": account, "name": "Deal", "value_cents": 100}
        deal_id = call("POST", "/deals", deal | {"opened_on": f"{year}-02-01"})["id"]
        won = call("POST", f"/deals/{deal_id}/win", {"closed_on": f"{year}-03-01"})
        assert [(line["person_id"], line["cents"]) for line in won["credits"]] == [(holder, 100)]

    # The map can still be seen and changed.
    call("POST", "/deals", deal | {"opened_on": f"{year}-04-01"})
    proposed = whole_map(year + 1, 1)
    effects = call("POST", "/previews", proposed)["people"]
    assert {one["person_id"]: one["effect"] for one in effects} == {1: "helped", holder: "hurt"}
    call("DELETE", f"/redraws/{call('POST', '/redraws', proposed)['id']}")
    assert len(call("GET", "/map")["territories"]) == TERRITORIES
