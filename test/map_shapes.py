#!/usr/bin/env python3
"""Checks that finding accounts' territories takes about as long on a map of any shape.

Each of region, industry and size may tell the territories apart, be shared by them all, or be left
out. This compares the server's CPU time, which other work on the machine hardly changes.
"""
import itertools
import math
import os

from company import day, load_accounts, load_open_deals, publish, redraw
from served import call, run_sql, running

TERRITORIES, ACCOUNTS, SIZES_EACH = 1728, 20_000, 10
APART, SHARED, LEFT_OUT = "apart", "shared", "left out"
MOST_TIMES_SLOWER = 10  # The slowest takes about 3, and trying every territory takes over 60.


def cpu_seconds(process):
    with open(f"/proc/{process.pid}/stat") as stat:
        user, system = stat.read().split()[13:15]
    return (int(user) + int(system)) / os.sysconf("SC_CLK_TCK")


def covers(shape, region, industry, size):
    parts = [
        {"regions": [f"r{region}"]},
        {"industries": [f"i{industry}"]},
        {"min_employees": size * SIZES_EACH, "max_employees": (size + 1) * SIZES_EACH - 1},
    ]
    return {k: v for part, role in zip(parts, shape) if role != LEFT_OUT for k, v in part.items()}


def time_preview(server, shape):
    side = round(TERRITORIES ** (1 / shape.count(APART)))
    regions, industries, sizes = counts = [side if role == APART else 1 for role in shape]
    cells = list(itertools.product(*map(range, counts)))
    run_sql(f"""
        delete from redraw;
        update account set region = 'r' || id / {industries * sizes} % {regions},
          industry = 'i' || id / {sizes} % {industries},
          employees = id % {sizes} * {SIZES_EACH} + id % 7""")

    # The map is published again as it was, and then each territory takes its neighbor's place.
    for month, shift in [(1, 0), (2, 0), (3, 1)]:
        places = enumerate(cells[shift:] + cells[:shift])
        drawn = {f"T{t}": covers(shape, *cell) for t, cell in places}
        publish(redraw(f"2020-{month:02}-01", drawn))

    proposed = redraw("2021-01-01", holders={"T0": 1})
    start = cpu_seconds(server)
    for _ in range(2):
        changed = call("POST", "/previews", proposed)["changed_deal_ids"]
        assert changed == list(range(1, ACCOUNTS + 1, math.prod(counts))), shape
    return cpu_seconds(server) - start


with running() as server:
    load_accounts(ACCOUNTS)
    load_open_deals(ACCOUNTS, account="n", opened_on=day("2020-01-15"))
    run_sql("analyze account, deal")

    by_region = time_preview(server, (APART, LEFT_OUT, LEFT_OUT))
    slow = []
    for shape in itertools.product([APART, SHARED, LEFT_OUT], repeat=3):
        if APART in shape:
            times = time_preview(server, shape) / by_region
            print(f"{shape}: {times:.1f} times {by_region:.2f} s", flush=True)
            if times > MOST_TIMES_SLOWER:
                slow.append(shape)
    assert not slow, slow
