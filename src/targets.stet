// Sets each territory's sales target for a period.
import error
import format { Flat }
import json { Json }
import sql { Row }
import server/db { Page, Tx }
import server/http { Created }
import server/row
import ./access { Admin }
import ./api { Added, Paging }
import ./routes
import ./rules/calendar { Period }
import ./rules/proration { Target }

pub fn add_routes(edit router: http.Router<Text>) {
  routes.change(edit router, "POST /targets", add_target)
  routes.read(edit router, "GET /targets", list_targets)
  routes.change(edit router, "DELETE /targets/:id", remove_target)
}

fn add_target(admin: Admin, edit tx: Tx, new: Target) -> Created<Added> {
  if tx.one<Text>("select name from {access.territories()} where name = {new.territory} limit 1")
      is none {
    fail error.conflict("no territory has that name", code: "unknown_territory")
  }

  if during(edit tx, new.period).any(other => other.territory == new.territory) {
    fail error.conflict("that territory has a target for some of those days", code: "overlap")
  }

  Created(row.required(tx.execute_one<Added>("""
    insert into {access.edit_targets(admin)} (territory, first_day, last_day, cents)
    values ({new.territory}, {new.period.first_day}, {new.period.last_day}, {new.cents})
    returning id
    """)))
}

data ListedTarget is Json, Row { id: Int, target: Flat<Target> }

fn list_targets(_: Admin, paging: Paging) -> Page<ListedTarget> {
  db.page<ListedTarget>(access.targets(), "id", paging.page())
}

fn remove_target(admin: Admin, edit tx: Tx, id: Int) {
  tx.must_change("delete from {access.edit_targets(admin)} where id = {id}")
}

// The targets that have any of their days in `period`.
pub fn during(edit tx: Tx, period: Period) -> List<Target> {
  tx.all<Target>("""
    select * from {access.targets()}
    where first_day <= {period.last_day} and last_day >= {period.first_day}
    order by first_day, territory
    """)
}
