"""Fills the served program with people, maps, accounts and deals."""
from served import call, run_sql

# A redraw can't have more than these, and a deal or a target can't be larger.
MOST_TERRITORIES, MOST_REGIONS, MOST_CENTS = 2000, 100, 10**12


# Through the routes. Each function that adds something returns its id.

def add_person():
    return call("POST", "/people", {"name": "Someone", "role": "representative"})["id"]


def profile(region="ca", industry="tech", employees=5):
    return {"region": region, "industry": industry, "employees": employees}


def add_account(**facts):
    return call("POST", "/accounts", {"name": "Acme", "profile": profile(**facts)})["id"]


def open_deal(account, opened_on, cents=100):
    deal = {"account_id": account, "name": "Deal", "value_cents": cents, "opened_on": opened_on}
    return call("POST", "/deals", deal)["id"]


def win(deal, closed_on):
    return call("POST", f"/deals/{deal}/win", {"closed_on": closed_on})


def publish(redraw):
    return call("POST", "/redraws", redraw)["id"]


# The bodies of redraws

def redraw(starts_on, covers=None, holders=None, **others):
    """`covers` and `holders` go by the territories' names."""
    body = {"starts_on": starts_on, **others}
    if covers:
        body["territories"] = [{"name": name, "covers": scope} for name, scope in covers.items()]
    if holders:
        body["assignments"] = [{"territory": name, "person_id": id} for name, id in holders.items()]
    return body


def largest_map(starts_on, people, shift=0):
    """The people take the territories in turn, and Tn has the regions of place n + `shift`."""
    numbers = range(MOST_TERRITORIES)

    def regions(place):
        return [region_in(place % MOST_TERRITORIES, index) for index in range(MOST_REGIONS)]

    return redraw(
        starts_on,
        covers={f"T{t}": {"regions": regions(t + shift)} for t in numbers},
        holders={f"T{t}": people[t % len(people)] for t in numbers},
    )


def region_in(place, index=0):
    """One of the regions of a place on the largest map."""
    return f"{place * MOST_REGIONS + index:05x}"


def sql_region_in(place):
    """The same as `region_in(place)`, but both are SQL."""
    return f"lpad(to_hex(({place}) * {MOST_REGIONS}), 5, '0')"


# Straight into the database, where the routes would take too long. Each argument but `count` is
# SQL, in which `n` counts the new rows from 1.

def day(date):
    return f"date '{date}'"


def load_people(count):
    run_sql(f"""
        insert into person (name, role)
        select 'Someone', 'representative' from generate_series(1, {count})""")


def load_accounts(count, region="'ca'", industry="'tech'", employees="5"):
    run_sql(f"""
        insert into account (name, region, industry, employees)
        select 'Acme', {region}, {industry}, {employees} from generate_series(1, {count}) n""")


def load_open_deals(count, account, opened_on, cents=100):
    run_sql(_insert_deals(count, account, cents, "'open'", opened_on, "null"))


def load_won_deals(count, account, opened_on, closed_on, holder, territory, cents=100):
    """`holder` and `territory` say who gets each whole deal, and may use its `account_id`."""
    _credit(_insert_deals(count, account, cents, "'won'", opened_on, closed_on), holder, territory)


def win_open_deals(closed_on, holder, territory):
    """`holder` and `territory` are as for `load_won_deals`."""
    winning = f"update deal set status = 'won', closed_on = {closed_on} where status = 'open'"
    _credit(winning, holder, territory)


def load_adjustments(former, successor, booked_on):
    """Moves each deal that was all one person's, and has never been adjusted, to another."""
    run_sql(f"""
        insert into credit
          (deal_id, position, basis, person_id, territory, cents, adjustment, booked_on, reason)
        select deal_id, line.position, basis, line.person_id, territory, line.sign * cents,
          1, {booked_on}, 'Late'
        from credit,
          (values (1, {former}, -1), (2, {successor}, 1)) line (position, person_id, sign)
        where credit.person_id = {former}""")


def _insert_deals(count, account, cents, status, opened_on, closed_on):
    return f"""
        insert into deal (account_id, name, value_cents, status, opened_on, closed_on)
        select {account}, 'Deal', {cents}, {status}, {opened_on}, {closed_on}
        from generate_series(1, {count}) n"""


def _credit(winning, holder, territory):
    """The database wants a deal's credits in the transaction that wins it."""
    run_sql(f"""
        with won as ({winning} returning *)
        insert into credit (deal_id, position, basis, person_id, territory, cents)
        select id, 0, 'territory', {holder}, {territory}, value_cents from won""")
