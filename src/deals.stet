// A deal is opened, may change in value, and is then won or lost for good. credits.stet corrects
// the value of one that's won.
import error
import json { Json }
import sql { Row }
import server/db { Page, PageRequest, Tx }
import server/http { Created }
import server/row
import ./access { Admin, User }
import ./api { Added, Paging }
import ./routes
import ./rules/calendar { Day }
import ./rules/values { AccountId, Cents, Name, PersonId }

pub fn add_routes(edit router: http.Router<Text>) {
  routes.change(edit router, "POST /deals", open_deal)
  routes.read(edit router, "GET /deals", list_deals)
  routes.read(edit router, "GET /deals/:id", show_deal)
  routes.change(edit router, "PATCH /deals/:id", revalue)
  routes.change(edit router, "POST /deals/:id/lose", lose)
}

pub type Status = open | won | lost
pub Status is Json
pub Status is Row

pub data Deal is Json, Row {
  id: Int,
  account_id: AccountId,
  name: Text,
  value_cents: Cents,
  status: Status,
  opened_on: Day,
  closed_on: Day?,
}

data NewDeal is Json { account_id: AccountId, name: Name, value_cents: Cents, opened_on: Day? }

fn open_deal(admin: Admin, edit tx: Tx, new: NewDeal) -> Created<Added> {
  today = api.today()
  opened_on = new.opened_on else today
  error.check(opened_on <= today, "a deal can't be opened in the future", code: "future_date")

  if tx.one<Int>("select id from {access.accounts()} where id = {new.account_id}") is none {
    fail error.conflict("there's no account {Int(new.account_id)}", code: "unknown_account")
  }

  Created(row.required(tx.execute_one<Added>("""
    insert into {access.edit_deals(admin)} (account_id, name, value_cents, opened_on)
    values ({new.account_id}, {new.name}, {new.value_cents}, {opened_on}) returning id
    """)))
}

data Filter is http.Query {
  account_id: AccountId? = none,
  status: Status? = none,
  credited_to: PersonId? = none,
}

fn list_deals(_: User, filter: Filter, paging: Paging) -> Page<Deal> {
  var rows = access.deals()
  if filter.account_id is some(id) { rows = rows.where("account_id = {id}") }
  if filter.status is some(status) { rows = rows.where("status = {status}") }
  if filter.credited_to is some(id) {
    rows = rows.where("id = any({credited_ahead(id, filter.account_id, paging.page())})")
  }

  db.page<Deal>(rows, "id", paging.page())
}

data Credited is Row { id: Int }

// Someone's deals on the wanted page, and one more, which tells that there's a next page. A join
// would go through all of their lines for each page. These are all won, so a status can't thin
// them.
fn credited_ahead(person_id: PersonId, account_id: AccountId?, wanted: PageRequest) -> List<Int> {
  var theirs: sql.Rows<Credited> = """
    select deal_id as id from {access.credits()} where person_id = {person_id} and position = (
      select min(same.position) from {access.credits()} same
      where same.deal_id = credit.deal_id and same.person_id = {person_id})
    """
  if account_id is some(id) {
    theirs = theirs.where("id in (select deal.id from {access.deals()} where account_id = {id})")
  }

  ahead = PageRequest { after: wanted.after, limit: wanted.limit + 1 }
  db.page<Credited>(theirs, "id", ahead).items.map(deal => deal.id)
}

fn show_deal(_: User, id: Int) -> Deal { error.found(db.find<Deal>(access.deals(), id)) }

pub fn find_open(edit tx: Tx, id: Int) -> Deal {
  deal = error.found(tx.find<Deal>(access.deals(), id))
  if deal.status is not :open {
    fail error.conflict("the deal is {deal.status}", code: "closed")
  }

  deal
}

pub fn find_won(edit tx: Tx, id: Int) -> Deal {
  deal = error.found(tx.find<Deal>(access.deals(), id))
  if deal.status is not :won {
    fail error.conflict("the deal is {deal.status}", code: "not_won")
  }

  deal
}

data NewValue is Json { value_cents: Cents }

fn revalue(admin: Admin, edit tx: Tx, id: Int, new: NewValue) {
  deal = find_open(edit tx, id)
  _ = set_value(admin, edit tx, deal, new.value_cents)
}

// Returns the deal as it then is.
pub fn set_value(admin: Admin, edit tx: Tx, deal: Deal, value_cents: Cents) -> Deal {
  revalued = Deal { ..deal, value_cents }
  tx.save(access.edit_deals(admin), deal, revalued)
  revalued
}

pub data Closing is Json { closed_on: Day? }

// Marks an open deal as won or lost, and returns it as it then is.
pub fn close(admin: Admin, edit tx: Tx, id: Int, status: Status, closing: Closing) -> Deal {
  deal = find_open(edit tx, id)
  today = api.today()
  closed_on = closing.closed_on else today
  error.check(closed_on <= today, "a deal can't be closed in the future", code: "future_date")
  deal.check_open_by(closed_on)

  closed = Deal { ..deal, status, closed_on }
  tx.save(access.edit_deals(admin), deal, closed)
  closed
}

pub fn Deal.check_open_by(self, day: Day) {
  if day < @opened_on {
    fail error.conflict("a deal can't close before it was opened", code: "before_opening")
  }
}

fn lose(admin: Admin, edit tx: Tx, id: Int, closing: Closing) {
  _ = close(admin, edit tx, id, :lost, closing)
}
