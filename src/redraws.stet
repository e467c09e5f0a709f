// Publishing and withdrawing redraws, which is the only way that the map changes.
import error
import server/db { Page, Tx }
import server/http { Created }
import ./access { Admin, User }
import ./adjustments { Restating }
import ./api { Added, Paging }
import ./routes
import ./rules/calendar { Day }
import ./rules/plan { Plan }
import ./rules/redraw { Redraw }
import ./rules/vetting { Flaw }
import ./schedule { Heading }

pub fn add_routes(edit router: http.Router<Text>) {
  router.with(api.large_request, group => {
    routes.change(edit group, "POST /redraws", publish)
    routes.change(edit group, "DELETE /redraws/:id", withdraw)
  })

  routes.read(edit router, "GET /redraws", list_redraws)
  routes.query(edit router, "GET /redraws/:id", show_redraw)
}

fn publish(admin: Admin, edit tx: Tx, asked: Restating, proposed: Redraw) -> Created<Added> {
  // It only commits if the won deals from its day on were settled, once it had been saved.
  claim before schedule.save(_, _, saved) {
    identical(saved, proposed) and adjustments.settle.calls.size == 0
  }

  claim if succeeds {
    any adjustments.settle(_, _, reach, _) returned _ { reach == :since(proposed.starts_on) }
  }

  terms = asked.booking()
  check_against_rows(edit tx, proposed)
  vet(map_from(edit tx, proposed.starts_on), proposed)
  id = schedule.save(admin, edit tx, proposed)
  adjustments.settle(admin, edit tx, :since(proposed.starts_on), terms)
  Created(Added { id })
}

fn withdraw(admin: Admin, edit tx: Tx, id: Int, asked: Restating) {
  // It only commits once this redraw has passed both checks. What they read is only tested.
  claim if succeeds {
    any find(_, found_id) returned found {
      found_id == id
        and (any adjustments.settle(_, _, reach, _) returned _ { reach == :since(found.starts_on) })
        and any vetting.check_remaining(_, checked) returned _ { identical(checked, found) }
    }
  }

  terms = asked.booking()
  withdrawn = find(edit tx, id)
  tx.must_change("delete from {access.edit_redraws(admin)} where id = {id}")

  remaining = map_from(edit tx, withdrawn.starts_on)
  vetting.check_remaining(remaining, withdrawn) catch flaw { fail refusal(flaw) }
  adjustments.settle(admin, edit tx, :since(withdrawn.starts_on), terms)
}

fn list_redraws(_: User, paging: Paging) -> Page<Heading> {
  db.page<Heading>(access.redraws(), "starts_on, id", paging.page())
}

fn show_redraw(_: User, edit tx: Tx, id: Int) -> Redraw { find(edit tx, id) }

fn find(edit tx: Tx, id: Int) -> Redraw {
  error.found(schedule.load(edit tx, :redraw(id), calendar.all_time).swap_remove(id))
}

// Refuses a redraw that doesn't fit the rest of the database.
pub fn check_against_rows(edit tx: Tx, proposed: Redraw) {
  people = proposed.assignments.filter_map(assignment => assignment.person_id)
    + proposed.exceptions.filter_map(exception => exception.person_id)
  unknown_person =
    tx.one<Int>("select unnest({people}::bigint[]) except select id from {access.people()} limit 1")
  if unknown_person is some(id) {
    fail error.conflict("there's no person {id}", code: "unknown_person")
  }

  accounts = proposed.exceptions.map(exception => exception.account_id)
    + proposed.reclassified.map(change => change.account_id)
  unknown_account = tx.one<Int>(
    "select unnest({accounts}::bigint[]) except select id from {access.accounts()} limit 1"
  )
  if unknown_account is some(id) {
    fail error.conflict("there's no account {id}", code: "unknown_account")
  }
}

// All that vetting needs, for a redraw that starts on `day`.
pub fn map_from(edit tx: Tx, day: Day) -> Plan {
  schedule.load_plan(edit tx, :territories, day.onward())
}

// Refuses a redraw that doesn't fit the map.
pub fn vet(current: Plan, proposed: Redraw) {
  _ = vetting.with_redraw(current, proposed) catch flaw { fail refusal(flaw) }
}

fn refusal(flaw: Flaw) -> error.Error {
  match flaw {
    :repeated_territory(name) => api.with_details(
      error.bad_request("a territory is listed twice", code: "repeated_territory"),
      [("territory", name)],
    )
    :repeated_account(id) =>
      error.bad_request("account {Int(id)} is listed twice", code: "repeated_account")
    :empty_scope(name) => api.with_details(
      error.bad_request("max_employees is less than min_employees", code: "empty_scope"),
      [("territory", name)],
    )
    :other_grace(agreed) => error.conflict(
      "that day's other redraws have a grace of {agreed.percent} percent for {agreed.days} days",
      code: "other_grace",
    )
    :unknown_territory(name, day) => api.with_details(
      error.conflict(
        "a territory wouldn't exist on a day that it's needed",
        code: "unknown_territory",
      ),
      [("territory", name), ("on", "{day}")],
    )
    :overlap(name, other, day) => api.with_details(
      error.conflict("two territories would overlap", code: "overlap"),
      [("territory", name), ("other", other), ("on", "{day}")],
    )
  }
}
