// Every credit line, on the day that it counts: a win's closing day, or an adjustment's own.
import format { Flat }
import json { Json }
import sql { Row }
import server/db { Page, PageRequest, Tx }
import server/http
import ./access { User }
import ./api { Paging, Window }
import ./routes
import ./rules/calendar { Day, Period }
import ./rules/credit_lines { Credit }
import ./rules/values { PersonId }

pub fn add_routes(edit router: http.Router<Text>) {
  routes.query(edit router, "GET /ledger", list_entries)
}

pub data Entry is Row {
  booked_on: Day,
  deal_id: Int,
  position: Int,
  adjustment: Int,
  reason: Text?,
  credit: Credit,
}

fn entries() -> sql.Rows<Entry> {
  """
    select closed_on as booked_on, deal_id, position, adjustment, reason,
      basis, person_id, territory, handed_over_on, cents
    from {access.credits()} join {access.deals()} on deal.id = credit.deal_id
    where adjustment = 0 and status = 'won'
    union all
    select booked_on, deal_id, position, adjustment, reason,
      basis, person_id, territory, handed_over_on, cents
    from {access.credits()} where adjustment > 0
    """
}

// The statements add up these same rows.
pub fn during(period: Period) -> sql.Rows<Entry> { within(period, entries()) }

fn within(period: Period, rows: sql.Rows<Entry>) -> sql.Rows<Entry> {
  rows.where("booked_on between {period.first_day} and {period.last_day}")
}

data Filter is http.Query { person_id: PersonId? = none }
data EntryView is Json { deal_id: Int, booked_on: Day, reason: Text?, credit: Flat<Credit> }

fn list_entries(
  _: User,
  edit tx: Tx,
  window: Window,
  filter: Filter,
  paging: Paging,
) -> Page<EntryView> {
  (period, wanted) = (window.period(), paging.page())
  deal_ids = deals_ahead(edit tx, period, filter.person_id, wanted)

  // With `offset 0`, Postgres has to look each deal's lines up, and can't search by their days.
  var rows = within(period, """
    select line.* from unnest({deal_ids}::bigint[]) ahead (id),
      lateral (select * from {entries()} entry where entry.deal_id = ahead.id offset 0) line
    """)
  if filter.person_id is some(id) { rows = rows.where("person_id = {id}") }

  page = tx.page<Entry>(rows, "booked_on, deal_id, position", wanted)
  items = page.items.map(entry => EntryView {
    deal_id: entry.deal_id,
    booked_on: entry.booked_on,
    reason: entry.reason,
    credit: Flat(entry.credit),
  })

  Page { items, next: page.next }
}

// Where a line comes in the ledger. A page's `next` holds one of these.
data Place is Row { booked_on: Day, deal_id: Int, position: Int }

// The deals that can have a line on the wanted page, or just after it. No index has the ledger's
// order, so without these each page would sort the whole period. But wins and adjustments each have
// an index, so this takes a page of each.
fn deals_ahead(
  edit tx: Tx,
  period: Period,
  person_id: PersonId?,
  wanted: PageRequest,
) -> List<Int> {
  // The first win may have no lines left, and one more line tells that there's a next page.
  ahead = PageRequest { after: wanted.after, limit: wanted.limit + 2 }
  whose: sql.Fragment<Credit> = if person_id is some(id) { "person_id = {id}" } else { "true" }
  adjustments: sql.Rows<Place> = """
    select booked_on, deal_id, position from {access.credits()}
    where adjustment > 0 and booked_on between {period.first_day} and {period.last_day} and {whose}
    """
  adjusted = tx.page<Place>(adjustments, "booked_on, deal_id, position", ahead).items

  // A win is placed after all of its lines, so that it's found even if the last page ended in it.
  var wins: sql.Rows<Place> = """
    select closed_on as booked_on, id as deal_id, 2147483647 as position from {access.deals()}
    where status = 'won' and closed_on between {period.first_day} and {period.last_day}
    """
  if person_id is not none {
    wins = wins.where("""
      deal_id in (select own.deal_id from {access.credits()} own where adjustment = 0 and {whose})
      """)
  }

  // Someone's next win may be far off, so don't look past the adjustments that fill the page.
  if adjusted.get(wanted.limit) is some(beyond) {
    wins = wins.where("(booked_on, deal_id) <= ({beyond.booked_on}, {beyond.deal_id})")
  }

  won = tx.page<Place>(wins, "booked_on, deal_id, position", ahead).items
  Set.of((adjusted + won).map(place => place.deal_id)).keys()
}
