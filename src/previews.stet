// Shows whom a redraw would help or hurt, without publishing it.
import error
import format { Flat }
import json { Json }
import server/db { Tx }
import server/http
import server/verbs { Verbs }
import ./access { Admin }
import ./credits { IfClosed }
import ./redraws
import ./rules/calendar { Day, Period }
import ./rules/impact { Effect, Impact, OpenDeal }
import ./rules/plan { Plan }
import ./rules/proration { Target }
import ./rules/redraw { Redraw }
import ./schedule
import ./targets
import ./api

pub fn add_routes(edit router: http.Router<Text>) {
  router.with(redraws.large_request, group => group.read("POST /previews", preview))
}

data PersonImpact is Json { impact: Flat<Impact>, effect: Effect }
data Preview is Json { closed_on: Day, people: List<PersonImpact>, changed_deal_ids: List<Int> }

data Inputs { plan: Plan, deals: List<OpenDeal>, targets: List<Target> }

fn preview(_: Admin, request: http.Request, asked: IfClosed, proposed: Redraw) -> Preview {
  today = api.today()
  closed_on = asked.closed_on else max(today, proposed.starts_on)
  error.check(closed_on >= today, "a preview's closing day can't be in the past", code: "past_date")

  // The comparison can be long, so it comes after the snapshot has given its connection back.
  inputs = db.snapshot(tx => read_inputs(edit tx, proposed))
  comparison = request.compute(() => {
    next = redraws.vetted(inputs.plan, proposed)
    impact.compare(inputs.plan, next, inputs.deals, inputs.targets, closed_on)
  })

  people =
    comparison.people.map(person => PersonImpact { impact: Flat(person), effect: person.effect() })
  Preview { closed_on, people, changed_deal_ids: comparison.changed_deal_ids }
}

fn read_inputs(edit tx: Tx, proposed: Redraw) -> Inputs {
  redraws.check_against_rows(edit tx, proposed)
  deals = tx.all<OpenDeal>("""
    select deal.id as deal_id, value_cents, opened_on, account.id, region, industry, employees
    from {access.deals()} join {access.accounts()} on account.id = deal.account_id
    where status = 'open' order by account.id
    """)
  Inputs {
    plan: schedule.load_plan(edit tx, :everything),
    deals,
    targets: targets.during(edit tx, Period {
      first_day: proposed.starts_on,
      last_day: calendar.end_of_time,
    }),
  }
}
