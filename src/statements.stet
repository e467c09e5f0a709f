// What each person earned in a period, beside the target that they carried.
import error
import json { Json }
import sql { Row }
import server/db { Tx }
import server/http
import server/verbs { Verbs }
import ./access { Viewer }
import ./rules/calendar { Day, Period }
import ./rules/values { Cents, PersonId }
import ./schedule
import ./targets

pub fn add_routes(edit router: http.Router<Text>) {
  router.query("GET /statements", list_statements)
}

data Window is http.Query { first_day: Day, last_day: Day }

data TargetShare is Json { territory: Text, period: Period, days: Int, cents: Cents }

// With no person, this has what was unassigned.
data Statement {
  person_id: PersonId?,
  credited_cents: Int = 0,
  grace_cents: Int = 0,  // the part of `credited_cents` that came from grace shares
  target_cents: Int = 0,
  targets: List<TargetShare> = [],
}

Statement is Json { writes_null = true }
data Statements is Json { statements: List<Statement> }

data Earned is Row { person_id: PersonId?, credited_cents: Int, grace_cents: Int }

fn list_statements(viewer: Viewer, edit tx: Tx, window: Window) -> Statements {
  error.check(window.first_day <= window.last_day, "the period can't end before it starts")
  period = Period { first_day: window.first_day, last_day: window.last_day }

  var statements = Map<PersonId?, Statement>()
  for Earned { person_id, credited_cents, grace_cents } in earned_during(edit tx, period) {
    statements[person_id] = Statement { person_id, credited_cents, grace_cents }
  }

  plan = schedule.load_plan(edit tx, :holders)
  for target in targets.during(edit tx, period) {
    for stint in target.stints(plan, period) {
      edit statement =
        statements.get_or_insert(stint.person_id, Statement { person_id: stint.person_id })
      statement.target_cents += stint.cents
      statement.targets.push(TargetShare {
        territory: target.territory,
        period: stint.period,
        days: stint.period.days(),
        cents: stint.cents,
      })
    }
  }

  visible =
    statements.values().filter(statement => access.may_see_statement(viewer, statement.person_id))
  Statements {
    statements: visible.sorted_by(statement => values.listing_order(statement.person_id)),
  }
}

fn earned_during(edit tx: Tx, period: Period) -> List<Earned> {
  tx.all<Earned>("""
    select
      person_id,
      sum(cents)::bigint as credited_cents,
      coalesce(sum(cents) filter (where handed_over_on is not null), 0)::bigint as grace_cents
    from {access.credits()} join {access.deals()} on deal.id = credit.deal_id
    where status = 'won' and closed_on between {period.first_day} and {period.last_day}
    group by person_id
    """)
}
