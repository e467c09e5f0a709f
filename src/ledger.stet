// Every credit line, on the day that it counts: a win's closing day, or an adjustment's own.
import format { Flat }
import json { Json }
import sql { Row }
import server/db { Page, PageRequest, Tx }
import server/http
import ./access { User }
import ./api { Paging, Window }
import ./routes
import ./rules/calendar { Day, Period }
import ./rules/credit_lines { Credit }
import ./rules/values { PersonId }

pub fn add_routes(edit router: http.Router<Text>) {
  routes.query(edit router, "GET /ledger", list_entries)
}

// ## The entries

pub data Entry is Row {
  booked_on: Day,
  deal_id: Int,
  position: Int,
  adjustment: Int,
  reason: Text?,
  credit: Credit,
}

// Where something comes in the ledger. A page's `next` holds one of these.
data Place is Row { booked_on: Day, deal_id: Int, position: Int }

fn in_order<R: Row + sql.Named>(edit tx: Tx, rows: sql.Rows<R>, wanted: PageRequest) -> Page<R> {
  tx.page<R>(rows, "booked_on, deal_id, position", wanted)
}

// The largest position that the column can hold.
const after_every_line: Sql = "2147483647"

// A win counts on its closing day. It's placed after its own lines, so it's still to come as long
// as any of them is.
fn wins() -> sql.Rows<Place> {
  """
    select closed_on as booked_on, id as deal_id, {after_every_line} as position
    from {access.deals()} where status = 'won'
    """
}

fn win_lines() -> sql.Rows<Entry> {
  """
    select win.booked_on, credit.deal_id, credit.position, adjustment, reason,
      basis, person_id, territory, handed_over_on, cents
    from {access.credits()} join {wins()} win on win.deal_id = credit.deal_id
    where adjustment = 0
    """
}

fn adjustment_lines() -> sql.Rows<Entry> {
  """
    select booked_on, deal_id, position, adjustment, reason,
      basis, person_id, territory, handed_over_on, cents
    from {access.credits()} where adjustment > 0
    """
}

fn entries() -> sql.Rows<Entry> {
  "select * from {win_lines()} won union all select * from {adjustment_lines()} adjusted"
}

fn is_within(period: Period) -> sql.Fragment<Place> {
  "booked_on between {period.first_day} and {period.last_day}"
}

// The statements add up these same rows.
pub fn during(period: Period) -> sql.Rows<Entry> { entries().where("{is_within(period)}") }

// ## A page of them
// No index has the ledger's order, and sorting the whole period for each page is too slow. But wins
// and adjustments' lines each have an index in that order. So a page takes the next few of each,
// and only sorts the lines of those deals.
//
// That misses nothing. A page needs `limit` lines, and one more to tell whether there's a next
// page. Among the ledger's next `limit + 1` lines, each is also among the next `limit + 1` of its
// own kind, and both searches reach at least that far.

// The lines that were asked for.
data Selection { period: Period, person_id: PersonId? }

fn Selection.is_theirs(self) -> sql.Fragment<Credit> {
  if @person_id is some(id) { "person_id = {id}" } else { "true" }
}

fn Selection.among(self, lines: sql.Rows<Entry>) -> sql.Rows<Entry> {
  lines.where("{is_within(@period)} and {@is_theirs()}")
}

data Filter is http.Query { person_id: PersonId? = none }
data EntryView is Json { deal_id: Int, booked_on: Day, reason: Text?, credit: Flat<Credit> }

fn list_entries(
  _: User,
  edit tx: Tx,
  window: Window,
  filter: Filter,
  paging: Paging,
) -> Page<EntryView> {
  selection = Selection { period: window.period(), person_id: filter.person_id }
  wanted = paging.page()
  adjusted = next_adjustments(edit tx, selection, wanted)

  // If adjustments alone fill the page, a win that comes after them can't be on it.
  won = next_wins(edit tx, selection, wanted, up_to: adjusted.get(wanted.limit))

  page = in_order(edit tx, selection.among(entries_of_deals(adjusted + won)), wanted)
  items = page.items.map(entry => EntryView {
    deal_id: entry.deal_id,
    booked_on: entry.booked_on,
    reason: entry.reason,
    credit: Flat(entry.credit),
  })

  Page { items, next: page.next }
}

fn next_adjustments(edit tx: Tx, selection: Selection, wanted: PageRequest) -> List<Place> {
  lines: sql.Rows<Place> =
    "select booked_on, deal_id, position from {selection.among(adjustment_lines())} line"
  in_order(edit tx, lines, PageRequest { ..wanted, limit: wanted.limit + 1 }).items
}

// Someone's next win may be far off, so `up_to` keeps each page from searching for it.
fn next_wins(edit tx: Tx, selection: Selection, wanted: PageRequest, up_to: Place?) -> List<Place> {
  var found = wins().where("{is_within(selection.period)}")
  if selection.person_id is not none {
    found = found.where("""
      deal_id in (
        select own.deal_id from {access.credits()} own
        where adjustment = 0 and {selection.is_theirs()})
      """)
  }

  if up_to is some(last) {
    found = found.where("(booked_on, deal_id) <= ({last.booked_on}, {last.deal_id})")
  }

  // Each has a line to give, but for the first, if earlier pages have had all of its lines.
  in_order(edit tx, found, PageRequest { ..wanted, limit: wanted.limit + 2 }).items
}

fn entries_of_deals(places: [Place]) -> sql.Rows<Entry> {
  deal_ids = Set.of(places.map(place => place.deal_id)).keys()

  // With `offset 0`, Postgres has to look each deal's lines up, and can't search by their days.
  """
    select line.* from unnest({deal_ids}::bigint[]) ahead (id),
      lateral (select * from {entries()} entry where entry.deal_id = ahead.id offset 0) line
    """
}
