// Shows whom a redraw would help or hurt, without publishing it.
import error
import format { Flat }
import json { Json }
import server/db { Tx }
import server/http
import ./access { Admin }
import ./adjustments
import ./api { IfClosed }
import ./redraws
import ./routes
import ./rules/adjustment { WonDeal }
import ./rules/calendar { Day }
import ./rules/impact { Effect, Impact, OpenDeal }
import ./rules/plan { Plan }
import ./rules/proration { Target }
import ./rules/redraw { Redraw }
import ./schedule
import ./targets

pub fn add_routes(edit router: http.Router<Text>) {
  router.with(api.large_request, group => routes.read(edit group, "POST /previews", preview))
}

data PersonImpact is Json { impact: Flat<Impact>, effect: Effect }

data Preview is Json {
  closed_on: Day,
  people: List<PersonImpact>,
  changed_deal_ids: List<Int>,
  restated_deal_ids: List<Int>,
}

data Inputs {
  for_vetting: Plan,    // just what publishing would vet the redraw against
  for_comparing: Plan,  // everything, back to the oldest deal or target
  deals: List<OpenDeal>,
  won: List<WonDeal>,
  targets: List<Target>,
}

fn preview(_: Admin, request: http.Request, asked: IfClosed, proposed: Redraw) -> Preview {
  today = api.today()
  closed_on = asked.closed_on else max(today, proposed.starts_on)
  error.check(closed_on >= today, "a preview's closing day can't be in the past", code: "past_date")

  // The comparison can be long, so it comes after the snapshot has given its connection back.
  inputs = db.snapshot(tx => read_inputs(edit tx, proposed))
  comparison = request.compute(() => {
    redraws.vet(inputs.for_vetting, proposed)
    var next = copy inputs.for_comparing
    next.apply(proposed)
    dues = adjustment.dues_under(next, inputs.won)
    impact.compare(inputs.for_comparing, next, inputs.deals, inputs.targets, closed_on, dues)
  })

  people =
    comparison.people.map(person => PersonImpact { impact: Flat(person), effect: person.effect() })
  Preview {
    closed_on,
    people,
    changed_deal_ids: comparison.changed_deal_ids,
    restated_deal_ids: comparison.restated_deal_ids,
  }
}

fn read_inputs(edit tx: Tx, proposed: Redraw) -> Inputs {
  redraws.check_against_rows(edit tx, proposed)
  deals = tx.all<OpenDeal>("""
    select deal.id as deal_id, value_cents, opened_on, account.id, region, industry, employees
    from {access.deals()} join {access.accounts()} on account.id = deal.account_id
    where status = 'open' order by account.id
    """)
  won = adjustments.won_in(edit tx, :since(proposed.starts_on))
  affected = targets.during(edit tx, proposed.starts_on.onward())

  // The plan has to be right from the first day of each deal and target, and of the redraw itself.
  var first_day = proposed.starts_on
  for deal in deals { first_day = min(first_day, deal.opened_on) }
  for deal in won { first_day = min(first_day, deal.opened_on) }
  for target in affected { first_day = min(first_day, target.period.first_day) }

  Inputs {
    for_vetting: redraws.map_from(edit tx, proposed.starts_on),
    for_comparing: schedule.load_plan(edit tx, :everything, first_day.onward()),
    deals,
    won,
    targets: affected,
  }
}
