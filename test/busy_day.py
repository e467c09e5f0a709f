#!/usr/bin/env python3
"""Publishes a redraw that takes some seconds, while deals keep being won."""
import time
from concurrent.futures import ThreadPoolExecutor

import relay
from company import add_account, open_deal, redraw, win
from served import call, running, timed

NAME = "A slow territory"


def delay(piece):
    """Each try at the redraw takes as long as a large map does, whatever the machine's speed."""
    if NAME.encode() in piece:
        time.sleep(2.5)


with running(DATABASE_URL=relay.start(on_request=delay)), ThreadPoolExecutor(1) as pool:
    account = add_account()
    proposed = redraw("2021-01-01", covers={NAME: {}})
    publishing = pool.submit(timed, "POST", "/redraws", proposed)
    while not publishing.done():
        win(open_deal(account, "2020-01-01"), "2020-02-01")
        time.sleep(0.2)

    publishing.result()
    assert [territory["name"] for territory in call("GET", "/map")["territories"]] == [NAME]
