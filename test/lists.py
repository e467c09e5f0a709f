#!/usr/bin/env python3
"""Checks that following a list to its end reads each row only a few times.

If every page went through the whole list, or the rest of it, the work would grow with the square of
its length. This counts the rows that the database reads, which don't depend on the machine's speed.
"""
import time

from company import day, load_accounts, load_adjustments, load_people, load_won_deals
from served import pages, run_sql, running

ROWS, LIMIT = 10_000, 25
MOST_READS_EACH = 20  # Going through the rest for each page would take 200.


def rows_read():
    """A connection only reports its last counts as it ends, so the server must have stopped."""
    connections = "pg_stat_activity where usename = user and datname = current_database()"
    while int(run_sql(f"select count(*) from {connections}")) > 1:
        time.sleep(0.05)
    return int(run_sql("""
        select (select sum(seq_tup_read) from pg_stat_user_tables)
          + (select sum(idx_tup_read) from pg_stat_user_indexes)"""))


def find_rereading(tables, lists):
    """Returns the lists that read too many rows, now that these tables have grown.

    Each list comes with its right length.
    """
    run_sql(f"analyze {tables}")
    found = []
    for target, length in lists.items():
        before = rows_read()
        with running():
            assert sum(map(len, pages(f"{target}&limit={LIMIT}"))) == length, target
        each = (rows_read() - before) / max(length, ROWS)
        print(f"{target}: {each:.1f} reads for each row", flush=True)
        if each > MOST_READS_EACH:
            found.append(target)
    return found


def ledger(first_day, last_day):
    return f"/ledger?first_day={first_day}&last_day={last_day}"


with running():
    pass  # That has created the tables.

series = f"generate_series(1, {ROWS}) n"
load_people(ROWS)
load_accounts(ROWS, employees="n")
run_sql(f"""
    insert into target (territory, first_day, last_day, cents)
    select 'T' || n, '2020-01-01', '2020-12-31', n from {series}""")
slow = find_rereading(
    "person, account, target", {"/people?": ROWS + 1, "/accounts?": ROWS, "/targets?": ROWS}
)

# The deals of 2020 were won all through the year, and those of 2021 on one day.
terms = {"opened_on": day("2020-01-01"), "holder": "1 + account_id", "territory": "'West'"}
load_won_deals(ROWS, account="1 + n % 2", closed_on=day("2020-01-01") + " + n % 366", **terms)
load_won_deals(ROWS, account=3, closed_on=day("2021-06-01"), **terms)
slow += find_rereading("deal, credit", {
    "/deals?": 2 * ROWS,
    "/deals?status=won": 2 * ROWS,
    "/deals?account_id=3": ROWS,
    "/deals?credited_to=4": ROWS,
    ledger("2020-01-01", "2020-12-31"): ROWS,
    ledger("2020-01-01", "2020-12-31") + "&person_id=2": ROWS // 2,
    ledger("2021-06-01", "2021-06-01"): ROWS,
})

# Person 2's deals were then restated to person 5, all on one day.
load_adjustments(former=2, successor=5, booked_on=day("2021-01-01"))
slow += find_rereading("credit", {
    ledger("2020-01-01", "2021-12-31"): 3 * ROWS,
    ledger("2021-01-01", "2021-01-01"): ROWS,
    ledger("2020-01-01", "2021-12-31") + "&person_id=3": ROWS // 2,
    ledger("2020-01-01", "2021-12-31") + "&person_id=5": ROWS // 2,
})

run_sql(f"""
    insert into redraw (starts_on, days, percent)
    select date '2022-01-01' + n % 1000, 90, 50 from {series}""")
slow += find_rereading("redraw", {"/redraws?": ROWS})
assert not slow, slow
