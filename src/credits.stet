// Credits a deal when it's won, and forecasts the credits of one that's still open.
import error
import json { Json }
import sql { Row }
import server/db { Tx }
import server/http
import server/row_ids
import server/verbs { Verbs }
import ./access { Admin, User }
import ./accounts
import ./api
import ./deals { Closing, Deal }
import ./rules/calendar { Day }
import ./rules/credit { Sale }
import ./rules/credit_lines { Credit, are_lines_of, lines_of }
import ./rules/values { Cents }

pub fn add_routes(edit router: http.Router<Text>) {
  router.change("POST /deals/:id/win", win)
  router.query("GET /deals/:id/credits", show_credits)
  router.query("GET /deals/:id/forecast", forecast)
}

data Credits is Json { value_cents: Cents, closed_on: Day, credits: List<Credit> }

// Credits are never changed or deleted, so a repeat can always be sent them.
Credits is row_ids.Searchable {
  skip credits
  skip closed_on
}

fn work_out(edit tx: Tx, deal: Deal, closed_on: Day) -> Credits {
  claim if succeeds { result.credits.sum(line => line.cents) == deal.value_cents }

  // They're the split of this deal, among the owners of its own account.
  claim if succeeds {
    any accounts.timeline(_, id) returned owners {
      id == deal.account_id and are_lines_of(result.credits, owners.split(Sale {
        value: deal.value_cents,
        opened_on: deal.opened_on,
        closed_on,
      }))
    }
  }

  sale = Sale { value: deal.value_cents, opened_on: deal.opened_on, closed_on }
  split = accounts.timeline(edit tx, deal.account_id).split(sale)
  Credits { value_cents: deal.value_cents, closed_on, credits: lines_of(split) }
}

fn closing_day(won: Deal) -> Day { won.closed_on else panic("a constraint requires the day") }

data SavedCredit is Row { deal_id: Int, position: Int, credit: Credit }

fn win(admin: Admin, edit tx: Tx, id: Int, closing: Closing) -> Credits {
  // The deal is credited as it was saved, for the day on which it was won.
  claim before work_out(_, credited, day) {
    last deals.close returned won and credited == won and won.closed_on == day
  }

  // Each line that was worked out is saved once, in order and for this deal, and is in the reply.
  claim before save_line(_, _, saved) {
    last work_out returned worked
      and saved.deal_id == id
      and saved.position == save_line.calls.size
      and worked.credits.get(saved.position) == saved.credit
  }

  claim if succeeds {
    last work_out returned worked
      and result == worked
      and save_line.calls.size == worked.credits.size
  }

  deal = deals.close(admin, edit tx, id, :won, closing)
  earned = work_out(edit tx, deal, closing_day(deal))
  for position, credit in earned.credits {
    save_line(admin, edit tx, SavedCredit { deal_id: id, position, credit })
  }

  earned
}

fn save_line(admin: Admin, edit tx: Tx, line: SavedCredit) {
  tx.insert(access.edit_credits(admin), line)
}

fn show_credits(_: User, edit tx: Tx, id: Int) -> Credits {
  deal = error.found(tx.find<Deal>(access.deals(), id))
  if deal.status is not :won {
    fail error.conflict("the deal is {deal.status}", code: "not_won")
  }

  credits =
    tx.all<Credit>("select * from {access.credits()} where deal_id = {id} order by position")
  Credits { value_cents: deal.value_cents, closed_on: closing_day(deal), credits }
}

pub data IfClosed is http.Query { closed_on: Day? = none }

fn forecast(_: User, edit tx: Tx, id: Int, asked: IfClosed) -> Credits {
  deal = deals.find_open(edit tx, id)
  closed_on = asked.closed_on else api.today()
  deal.check_open_by(closed_on)
  work_out(edit tx, deal, closed_on)
}
