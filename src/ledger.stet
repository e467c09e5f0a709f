// Every credit line, on the day that it counts: a win's closing day, or an adjustment's own.
import format { Flat }
import json { Json }
import sql { Row }
import server/db { Page }
import server/http
import ./access { User }
import ./api { Paging, Window }
import ./routes
import ./rules/calendar { Day, Period }
import ./rules/credit_lines { Credit }
import ./rules/values { PersonId }

pub fn add_routes(edit router: http.Router<Text>) {
  routes.read(edit router, "GET /ledger", list_entries)
}

// Only an adjustment's lines have a reason.
pub data Entry is Row { booked_on: Day, deal_id: Int, position: Int, reason: Text?, credit: Credit }

// The statements add up these same rows.
pub fn during(period: Period) -> sql.Rows<Entry> {
  """
    select closed_on as booked_on, deal_id, position, reason,
      basis, person_id, territory, handed_over_on, cents
    from {access.credits()} join {access.deals()} on deal.id = credit.deal_id
    where adjustment = 0 and status = 'won'
      and closed_on between {period.first_day} and {period.last_day}
    union all
    select booked_on, deal_id, position, reason, basis, person_id, territory, handed_over_on, cents
    from {access.credits()}
    where adjustment > 0 and booked_on between {period.first_day} and {period.last_day}
    """
}

data Filter is http.Query { person_id: PersonId? = none }
data EntryView is Json { deal_id: Int, booked_on: Day, reason: Text?, credit: Flat<Credit> }

fn list_entries(_: User, window: Window, filter: Filter, paging: Paging) -> Page<EntryView> {
  var rows = during(window.period())
  if filter.person_id is some(id) { rows = rows.where("person_id = {id}") }

  page = db.page<Entry>(rows, "booked_on, deal_id, position", paging.page())
  items = page.items.map(entry => EntryView {
    deal_id: entry.deal_id,
    booked_on: entry.booked_on,
    reason: entry.reason,
    credit: Flat(entry.credit),
  })

  Page { items, next: page.next }
}
