#!/usr/bin/env python3
"""Publishes a redraw that takes some seconds, while deals keep being won."""
import time
from concurrent.futures import ThreadPoolExecutor

import relay
from served import call, running, timed

NAME = "A slow territory"


def delay(piece):
    """Each try at the redraw takes as long as a large map does, whatever the machine's speed."""
    if NAME.encode() in piece:
        time.sleep(2.5)


with running(DATABASE_URL=relay.start(on_request=delay)), ThreadPoolExecutor(1) as pool:
    profile = {"region": "ca", "industry": "tech", "employees": 5}
    account = call("POST", "/accounts", {"name": "Acme", "profile": profile})["id"]
    deal = {"account_id": account, "name": "Deal", "value_cents": 100, "opened_on": "2020-01-01"}

    proposed = {"starts_on": "2021-01-01", "territories": [{"name": NAME, "covers": {}}]}
    publishing = pool.submit(timed, "POST", "/redraws", proposed)
    while not publishing.done():
        deal_id = call("POST", "/deals", deal)["id"]
        call("POST", f"/deals/{deal_id}/win", {"closed_on": "2020-02-01"})
        time.sleep(0.2)

    publishing.result()
    assert [territory["name"] for territory in call("GET", "/map")["territories"]] == [NAME]
