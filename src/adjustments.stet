// Saves and loads the lines that are booked for won deals, and adjusts them.
import error
import sql { Row }
import server/db { Tx }
import server/http
import server/row
import ./access { Admin }
import ./api
import ./rules/adjustment { Book, BookedLine, Booking, Due, WonDeal }
import ./rules/calendar { Day, Period }
import ./rules/plan { Account }
import ./rules/values { AccountId, Cents, Name }
import ./schedule { Wanted }

pub fn booking(reason: Name, asked: Day?) -> Booking {
  today = api.today()
  booked_on = asked else today
  error.check(booked_on <= today, "nothing can be booked in the future", code: "future_date")
  Booking { booked_on, reason }
}

pub data Restating is http.Query {
  restate: Bool = false,
  reason: Name? = none,
  booked_on: Day? = none,
}

// This is none unless the request asks for won deals to be adjusted.
pub fn Restating.booking(self) -> Booking? {
  if not @restate { return none }
  booking(error.check_field("reason", @reason, "is needed to restate"), @booked_on)
}

pub fn load_book(edit tx: Tx, deal_id: Int, closed_on: Day) -> Book {
  lines = tx.all<BookedLine>(
    "select * from {access.credits()} where deal_id = {deal_id} order by position"
  )
  Book { deal_id, closed_on, lines }
}

data WonRow is Row {
  deal_id: Int,
  account: Account,
  value_cents: Cents,
  opened_on: Day,
  closed_on: Day?,
}

// The won deals whose credits a change could alter. A redraw reaches those that were won on or
// after its day, and a fix of a profile reaches all of that account's.
pub type Reach = since(Day) | account(AccountId)

type DealFilter {}

fn Reach.deals(self) -> sql.Fragment<DealFilter> {
  match self {
    :since(day) => "closed_on >= {day}"
    :account(id) => "account_id = {id}"
  }
}

// The part of the map that those deals' credits depend on.
fn Reach.wanted(self, edit tx: Tx) -> Wanted {
  match self {
    :since(_) => :everything
    :account(id) => schedule.wanted_for_account(edit tx, id)
  }
}

// Postgres takes a `max` from the end of an index, while for `exists` it may scan every deal.
fn has_win_since(edit tx: Tx, day: Day) -> Bool {
  row.required(tx.one<Bool>("""
    select max(closed_on) is not null from {access.deals()}
    where status = 'won' and closed_on >= {day}
    """))
}

// Each account's deals come together.
pub fn won_in(edit tx: Tx, reach: Reach) -> List<WonDeal> {
  // Most redraws come after every win, and needn't pay for the joins.
  if reach is :since(day) and not has_win_since(edit tx, day) { return [] }

  rows = tx.all<WonRow>("""
    select
      deal.id as deal_id, value_cents, opened_on, closed_on, account.id, region, industry, employees
    from {access.deals()} join {access.accounts()} on account.id = deal.account_id
    where status = 'won' and {reach.deals()} order by account.id, deal.id
    """)
  var booked = Map<Int, List<BookedLine>>()
  for line in take tx.all<BookedLine>("""
    select credit.* from {access.credits()} join {access.deals()} on deal.id = credit.deal_id
    where status = 'won' and {reach.deals()} order by deal_id, position
    """) {
    booked.get_or_insert(line.deal_id, []).push(line)
  }

  rows.map(won => WonDeal {
    account: won.account,
    value_cents: won.value_cents,
    opened_on: won.opened_on,
    book: Book {
      deal_id: won.deal_id,
      closed_on: won.closed_on else panic("a constraint requires the day"),
      lines: booked.swap_remove(won.deal_id) else panic("a win books at least one line"),
    },
  })
}

// Once the map or an account's profile has changed, this adjusts the won deals that no longer agree
// with it, or else fails, which undoes the change. It reads what a win or a correction writes, and
// they read the map and the profile, so neither can commit unaware of the other.
pub fn settle(admin: Admin, edit tx: Tx, reach: Reach, terms: Booking?) {
  // Nothing is booked unless it was asked for, and no adjustment that's due is left out.
  claim before book(_, _, _, used) { terms == used }
  claim if succeeds {
    (last won_in(_, searched) returned won and searched == reach and won.is_empty())
      or (last adjustment.dues_under returned dues
        and (dues.is_empty() or any book(_, _, booked, _) returned _ { identical(booked, dues) }))
  }

  won = won_in(edit tx, reach)
  first_day = won.map(deal => deal.opened_on).min() else return
  last_win = won.map(deal => deal.book.closed_on).max() else return
  wanted = reach.wanted(edit tx)
  plan = schedule.load_plan(edit tx, wanted, Period { first_day, last_day: last_win })
  dues = adjustment.dues_under(plan, won)
  if dues.is_empty() { return }

  asked = terms
    else fail api.with_details(
      error.conflict("some won deals would have to be restated", code: "settled"),
      [("deals", "{dues.size}"), ("through", "{last_win}")],
    )
  book(admin, edit tx, dues, asked)
}

pub fn book(admin: Admin, edit tx: Tx, dues: [Due], terms: Booking) {
  // It saves the lines of all of these, unless the day is too early for any.
  claim before save_lines(_, _, rows) {
    dues.all(due => due.earliest <= terms.booked_on)
      and rows == dues.flat_map(due => due.rows(terms))
  }

  claim if succeeds { save_lines.calls.size == 1 }

  if dues.first_where(due => terms.booked_on < due.earliest) is some(early) {
    fail error.conflict(
      "that's before the closing day or the latest adjustment of deal {early.deal_id}",
      code: "too_early",
    )
  }

  save_lines(admin, edit tx, dues.flat_map(due => due.rows(terms)))
}

// Every line is saved here, whether it's a win's or an adjustment's.
pub fn save_lines(admin: Admin, edit tx: Tx, rows: [BookedLine]) {
  // Each is saved once, either by itself or with all the others.
  claim before db.Tx.insert<access.Credits, sql.Everyone, BookedLine>(_, _, line) {
    rows.get(db.Tx.insert.calls.size) == line
  }

  claim before db.Tx.insert_all<access.Credits, sql.Everyone, BookedLine>(_, _, lines, _) {
    lines == rows
  }

  claim if succeeds {
    (db.Tx.insert.calls.size == rows.size and db.Tx.insert_all.calls.size == 0)
      or (db.Tx.insert.calls.size == 0 and db.Tx.insert_all.calls.size == 1)
  }

  // Single rows go with the next read or the commit. `insert_all` costs two round trips of its own,
  // which one deal's few lines aren't worth.
  if rows.all(line => line.deal_id == rows[0].deal_id) {
    for line in rows { tx.insert(access.edit_credits(admin), line) }
  } else {
    _ = tx.insert_all(access.edit_credits(admin), rows)
  }
}
