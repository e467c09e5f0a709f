// Loads what has been booked for won deals, and books their adjustments.
import error
import server/db { Tx }
import ./access { Admin }
import ./api
import ./rules/adjustment { Book, BookedLine, Booking, Due }
import ./rules/calendar { Day }
import ./rules/values { Name }

pub fn booking(reason: Name, asked: Day?) -> Booking {
  today = api.today()
  booked_on = asked else today
  error.check(booked_on <= today, "nothing can be booked in the future", code: "future_date")
  Booking { booked_on, reason }
}

pub fn load_book(edit tx: Tx, deal_id: Int, closed_on: Day) -> Book {
  lines = tx.all<BookedLine>(
    "select * from {access.credits()} where deal_id = {deal_id} order by position"
  )
  Book { deal_id, closed_on, lines }
}

pub fn book(admin: Admin, edit tx: Tx, dues: [Due], terms: Booking) {
  // It saves the lines of all of these, unless the day is too early for any.
  claim before save_lines(_, _, rows) {
    dues.all(due => due.earliest <= terms.booked_on)
      and rows == dues.flat_map(due => due.rows(terms))
  }

  claim if succeeds { save_lines.calls.size == 1 }

  if dues.first_where(due => terms.booked_on < due.earliest) is some(early) {
    fail error.conflict(
      "that's before the closing day or the latest adjustment of deal {early.deal_id}",
      code: "too_early",
    )
  }

  save_lines(admin, edit tx, dues.flat_map(due => due.rows(terms)))
}

fn save_lines(admin: Admin, edit tx: Tx, rows: [BookedLine]) {
  _ = tx.insert_all(access.edit_credits(admin), rows)
}
