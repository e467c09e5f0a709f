// Credits a deal when it's won, corrects its value afterward, and forecasts the credits of one
// that's still open.
import json { Json }
import server/db { Tx }
import server/http
import server/row_ids
import ./access { Admin, User }
import ./accounts
import ./adjustments
import ./api { IfClosed }
import ./deals { Closing, Deal }
import ./routes
import ./rules/adjustment { BookedLine }
import ./rules/calendar { Day }
import ./rules/credit { Sale }
import ./rules/credit_lines { Credit, are_lines_of, lines_of }
import ./rules/values { Cents, Name }

pub fn add_routes(edit router: http.Router<Text>) {
  routes.change(edit router, "POST /deals/:id/win", win)
  routes.change(edit router, "POST /deals/:id/corrections", correct)
  routes.query(edit router, "GET /deals/:id/credits", show_credits)
  routes.query(edit router, "GET /deals/:id/forecast", forecast)
}

data Adjustment is Json { booked_on: Day, reason: Text, lines: List<Credit> }

data Credits is Json {
  value_cents: Cents,
  closed_on: Day,
  credits: List<Credit>,
  adjustments: List<Adjustment>? = none,  // A forecast leaves these out.
}

// What's booked is never changed or deleted, so a repeat can always be sent it.
Credits is row_ids.Searchable {
  skip credits
  skip closed_on
  skip adjustments
}

fn work_out(edit tx: Tx, deal: Deal, closed_on: Day) -> Credits {
  claim if succeeds { result.credits.sum(line => line.cents) == deal.value_cents }

  // They're the split of this deal, among the owners of its own account.
  claim if succeeds {
    any accounts.timeline(_, id) returned owners {
      id == deal.account_id and are_lines_of(result.credits, owners.split(Sale {
        value: deal.value_cents,
        opened_on: deal.opened_on,
        closed_on,
      }))
    }
  }

  sale = Sale { value: deal.value_cents, opened_on: deal.opened_on, closed_on }
  split = accounts.timeline(edit tx, deal.account_id).split(sale)
  Credits { value_cents: deal.value_cents, closed_on, credits: lines_of(split) }
}

fn closing_day(won: Deal) -> Day { won.closed_on else panic("a constraint requires the day") }

fn win(admin: Admin, edit tx: Tx, id: Int, closing: Closing) -> Credits {
  // The deal is credited as it was saved, for the day on which it was won.
  claim before work_out(_, credited, day) {
    last deals.close returned won and credited == won and won.closed_on == day
  }

  // Each line that was worked out is saved once, in order and for this deal, and is in the reply.
  claim before adjustments.save_lines(_, _, saved) {
    last work_out returned worked
      and saved.size == worked.credits.size
      and every at, line in saved {
        line.deal_id == id and line.position == at and line.credit == worked.credits[at]
      }
  }

  claim if succeeds {
    last work_out returned worked
      and result.value_cents == worked.value_cents
      and result.closed_on == worked.closed_on
      and result.credits == worked.credits
      and adjustments.save_lines.calls.size == 1
  }

  deal = deals.close(admin, edit tx, id, :won, closing)
  earned = work_out(edit tx, deal, closing_day(deal))
  adjustments.save_lines(admin, edit tx, adjustment.first_lines(id, earned.credits))
  Credits { ..earned, adjustments: List<Adjustment>() }
}

data Correction is Json { value_cents: Cents, reason: Name, booked_on: Day? }

fn correct(admin: Admin, edit tx: Tx, id: Int, asked: Correction) -> Credits {
  // The right credits are those of the deal as it was saved, for the day on which it was won.
  claim before work_out(_, credited, day) {
    last deals.set_value returned saved
      and credited == saved
      and saved.value_cents == asked.value_cents
      and saved.closed_on == day
  }

  // What's booked takes this deal's lines to those credits. If they're right already, nothing is.
  claim before adjustments.book(_, _, dues, _) {
    last work_out returned right
      and last adjustments.load_book returned book
      and book.deal_id == id
      and dues.size == 1
      and dues[0].deal_id == id
      and book.comes_to(dues[0].lines, right.credits)
  }

  claim if succeeds {
    adjustments.book returned _
      or (last work_out returned right and any adjustments.load_book(_, loaded, _) returned book {
        loaded == id and book.comes_to([], right.credits)
      })
  }

  won = deals.find_won(edit tx, id)
  terms = adjustments.booking(asked.reason, asked.booked_on)
  deal = deals.set_value(admin, edit tx, won, asked.value_cents)
  right = work_out(edit tx, deal, closing_day(deal))
  if adjustments.load_book(edit tx, id, right.closed_on).due(right.credits) is some(due) {
    adjustments.book(admin, edit tx, [due], terms)
  }

  saved_credits(edit tx, deal)
}

fn show_credits(_: User, edit tx: Tx, id: Int) -> Credits {
  deal = deals.find_won(edit tx, id)
  saved_credits(edit tx, deal)
}

fn saved_credits(edit tx: Tx, deal: Deal) -> Credits {
  book = adjustments.load_book(edit tx, deal.id, closing_day(deal))
  later = book.lines.filter(line => line.is_adjustment())
  Credits {
    value_cents: deal.value_cents,
    closed_on: book.closed_on,
    credits: book.present_credits(),
    adjustments: later.chunks_by(line => line.adjustment).map(lines => view_adjustment(lines)),
  }
}

fn view_adjustment(lines: [BookedLine]) -> Adjustment {
  Adjustment {
    booked_on: lines[0].booked_on else panic("a constraint requires the day"),
    reason: lines[0].reason else panic("a constraint requires the reason"),
    lines: lines.map(line => line.credit),
  }
}

fn forecast(_: User, edit tx: Tx, id: Int, asked: IfClosed) -> Credits {
  deal = deals.find_open(edit tx, id)
  closed_on = asked.closed_on else api.today()
  deal.check_open_by(closed_on)
  work_out(edit tx, deal, closed_on)
}
