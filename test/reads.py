#!/usr/bin/env python3
"""Checks that a request doesn't read the parts of the map's history that have no bearing on it.

The history only grows, so a request that did would one day run out of memory, and fail from then
on. This counts the bytes that the database sends, which don't depend on the machine's speed.
"""
import itertools
from functools import partial

import relay
from company import add_account, open_deal, profile, publish, redraw, win
from served import call, running

MANY = 500  # changes of one kind, which come to at least 15,000 bytes
SLACK = 4000  # bytes, for the redraws' days and terms and for statements that are prepared again
sizes = []  # of each piece that the database has sent


def bytes_read(request):
    """The least of a few tries, since a new connection reads more."""
    def once():
        start = len(sizes)
        request()
        return sum(sizes[start:])

    return min(once() for _ in range(3))


def find_growth(requests, additions):
    """Makes each addition to the history, and returns the requests that then read more."""
    found = []
    for what, add in additions.items():
        before = {name: bytes_read(request) for name, request in requests.items()}
        add()
        for name, request in requests.items():
            if (after := bytes_read(request)) > before[name] + SLACK:
                found.append(f"{name} read {before[name]} bytes, and {after} after {what}")
    return found


def other_territories():
    """Territories that miss an account, in each way that they can, add nothing to its requests."""
    account = add_account(employees=MANY)
    forecast = open_deal(account, "2020-01-01")

    # Each fix has to check a deal that was open while all of those territories came and went.
    fixed = add_account(employees=MANY)
    win(open_deal(fixed, "2001-01-01"), "2009-12-31")
    profiles = (profile(industry=f"x{n}", employees=MANY) for n in itertools.count())
    requests = {
        "a fix": lambda: call("PATCH", f"/accounts/{fixed}", {"profile": next(profiles)}),
        "a win": lambda: win(open_deal(account, "2001-01-01"), "2001-01-01"),
        "a forecast": lambda: call("GET", f"/deals/{forecast}/forecast"),
        "a list of owners": lambda: call("GET", f"/accounts/{account}/owners"),
    }
    misses = {
        "region": lambda n: {"regions": [f"r{n}"]},
        "industry": lambda n: {"industries": [f"i{n}"]},
        "smaller size": lambda n: {"min_employees": n, "max_employees": n},
        "larger size": lambda n: {"min_employees": MANY + 1 + n, "max_employees": MANY + 1 + n},
    }
    matches = {"any": {}, "the account's": {"regions": ["ca"], "industries": ["tech"]}}
    years = itertools.count(2002)

    def draw(miss, match):
        year = next(years)
        names = [f"{year}/{n}" for n in range(MANY)]
        covers = {name: match | miss(n) for n, name in enumerate(names)}
        publish(redraw(f"{year}-01-01", covers, holders={name: 1 for name in names}))
        publish(redraw(f"{year}-06-01", retired=names))

    return find_growth(requests, {
        f"territories by {by}, with {rest} other labels": partial(draw, miss, match)
        for by, miss in misses.items()
        for rest, match in matches.items()
    })


def replaced_changes():
    """Changes of any kind that were replaced before a request's days add nothing to it."""
    accounts = [add_account(employees=0) for _ in range(MANY)]
    open_deal(accounts[0], "2020-01-01")
    proposed = redraw("2021-01-01")
    requests = {
        "publishing and withdrawing": lambda: call("DELETE", f"/redraws/{publish(proposed)}"),
        "a preview": lambda: call("POST", "/previews", proposed),
        "the map": lambda: call("GET", "/map"),
        "a statement": lambda: call("GET", "/statements?first_day=2020-01-01&last_day=2020-12-31"),
        "a list of accounts": lambda: call("GET", "/accounts"),
    }

    def drawn(names):
        return {name: {"regions": [name]} for name in names}

    def held(names):
        return {name: 1 for name in names}

    names, old_names = [f"T{n}" for n in range(MANY)], [f"Old {n}" for n in range(MANY)]
    moved = profile(region="ny", employees=1)
    changes = {
        "covers": drawn(names),
        "holders": held(names),
        "exceptions": [{"account_id": account, "person_id": 1} for account in accounts],
        "reclassified": [{"account_id": account, "profile": moved} for account in accounts],
    }
    publish(redraw("2010-01-01", **changes))

    def draw_and_retire():
        publish(redraw("2012-01-01", drawn(old_names), held(old_names)))
        publish(redraw("2013-01-01", retired=old_names))

    additions = {
        f"newer {kind}": partial(publish, redraw("2011-01-01", **{kind: made}))
        for kind, made in changes.items()
    }
    return find_growth(requests, additions | {"retired territories": draw_and_retire})


with running(DATABASE_URL=relay.start(on_reply=lambda piece: sizes.append(len(piece)))):
    growth = other_territories()
    growth += replaced_changes()
    assert not growth, "\n".join(["", *growth])
