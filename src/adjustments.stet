// Loads what has been booked for won deals, and books their adjustments.
import error
import sql { Row }
import server/db { Tx }
import ./access { Admin }
import ./api
import ./rules/adjustment { Book, BookedLine, Booking, Due, WonDeal }
import ./rules/calendar { Day }
import ./rules/plan { Account }
import ./rules/values { Cents, Name }

pub fn booking(reason: Name, asked: Day?) -> Booking {
  today = api.today()
  booked_on = asked else today
  error.check(booked_on <= today, "nothing can be booked in the future", code: "future_date")
  Booking { booked_on, reason }
}

pub fn load_book(edit tx: Tx, deal_id: Int, closed_on: Day) -> Book {
  lines = tx.all<BookedLine>(
    "select * from {access.credits()} where deal_id = {deal_id} order by position"
  )
  Book { deal_id, closed_on, lines }
}

data WonRow is Row {
  deal_id: Int,
  account: Account,
  value_cents: Cents,
  opened_on: Day,
  closed_on: Day?,
}

// The deals that were won on or after `day`, with each account's together. Only these can be
// changed by a redraw on that day.
pub fn won_since(edit tx: Tx, day: Day) -> List<WonDeal> {
  // Most redraws come after every win, and this tells so from the index alone.
  last_win = tx.one<Day>("""
    select closed_on from {access.deals()} where status = 'won' and closed_on >= {day}
    order by closed_on desc limit 1
    """)
  if last_win is none { return [] }

  rows = tx.all<WonRow>("""
    select
      deal.id as deal_id, value_cents, opened_on, closed_on, account.id, region, industry, employees
    from {access.deals()} join {access.accounts()} on account.id = deal.account_id
    where status = 'won' and closed_on >= {day} order by account.id, deal.id
    """)
  var booked = Map<Int, List<BookedLine>>()
  for line in take tx.all<BookedLine>("""
    select credit.* from {access.credits()} join {access.deals()} on deal.id = credit.deal_id
    where status = 'won' and closed_on >= {day} order by deal_id, position
    """) {
    booked.get_or_insert(line.deal_id, []).push(line)
  }

  rows.map(row => WonDeal {
    account: row.account,
    value_cents: row.value_cents,
    opened_on: row.opened_on,
    book: Book {
      deal_id: row.deal_id,
      closed_on: row.closed_on else panic("a constraint requires the day"),
      lines: booked.swap_remove(row.deal_id) else panic("a win books at least one line"),
    },
  })
}

pub fn book(admin: Admin, edit tx: Tx, dues: [Due], terms: Booking) {
  // It saves the lines of all of these, unless the day is too early for any.
  claim before save_lines(_, _, rows) {
    dues.all(due => due.earliest <= terms.booked_on)
      and rows == dues.flat_map(due => due.rows(terms))
  }

  claim if succeeds { save_lines.calls.size == 1 }

  if dues.first_where(due => terms.booked_on < due.earliest) is some(early) {
    fail error.conflict(
      "that's before the closing day or the latest adjustment of deal {early.deal_id}",
      code: "too_early",
    )
  }

  save_lines(admin, edit tx, dues.flat_map(due => due.rows(terms)))
}

fn save_lines(admin: Admin, edit tx: Tx, rows: [BookedLine]) {
  _ = tx.insert_all(access.edit_credits(admin), rows)
}
