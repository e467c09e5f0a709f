// What each person earned in a period, beside the target that they carried.
import json { Json }
import sql { Row }
import server/db { Tx }
import server/http
import ./access { Viewer }
import ./api { Window }
import ./ledger
import ./routes
import ./rules/calendar { Day, Period }
import ./rules/plan { Plan }
import ./rules/proration { Target }
import ./rules/values { Cents, PersonId }
import ./schedule
import ./targets

pub fn add_routes(edit router: http.Router<Text>) {
  routes.query(edit router, "GET /statements", list_statements)
}

data TargetShare is Json { territory: Text, period: Period, days: Int, cents: Cents }

// With no person, this has what was unassigned.
data Statement {
  person_id: PersonId?,
  credited_cents: Int = 0,
  grace_cents: Int = 0,     // the part of `credited_cents` that came from grace shares
  adjusted_cents: Int = 0,  // the part of it that came from adjustments
  target_cents: Int = 0,
  targets: List<TargetShare> = [],
}

Statement is Json { writes_null = true }
data Statements is Json { statements: List<Statement> }

data Earned is Row {
  person_id: PersonId?,
  credited_cents: Int,
  grace_cents: Int,
  adjusted_cents: Int,
}

fn list_statements(viewer: Viewer, edit tx: Tx, window: Window) -> Statements {
  // The reply is what `seen_by` gives this caller, so what's proved of that is true of the route.
  claim before seen_by(reader, _, _, _, _) { identical(reader, viewer) }
  claim if succeeds { last seen_by returned seen and result == seen }

  period = window.period()
  earned = earned_during(edit tx, period)
  plan = schedule.load_plan(edit tx, :holders, period)
  seen_by(viewer, earned, plan, targets.during(edit tx, period), period)
}

// What the viewer may not see is left out first, so that nothing after that can give it away.
fn seen_by(
  viewer: Viewer,
  earned: [Earned],
  plan: Plan,
  all_targets: [Target],
  period: Period,
) -> Statements {
  // A representative gets no statement but their own.
  claim every statement in result.statements {
    viewer.staff is not none or (statement.person_id is some(id) and viewer.caller.id == "{id}")
  }

  add_up(
    earned.filter(row => access.may_see_statement(viewer, row.person_id)),
    all_targets.flat_map(target => visible_shares(viewer, plan, target, period)),
  )
}

data Carried { person_id: PersonId?, share: TargetShare }

fn visible_shares(viewer: Viewer, plan: Plan, target: Target, period: Period) -> List<Carried> {
  claim every carried in result { access.may_see_statement(viewer, carried.person_id) }
  claim if is_hidden(viewer, plan, target, period) { result.is_empty() }

  target.stints(plan, period)
    .filter(stint => access.may_see_statement(viewer, stint.person_id))
    .map(stint => Carried {
      person_id: stint.person_id,
      share: TargetShare {
        territory: target.territory,
        period: stint.period,
        days: stint.period.days(),
        cents: stint.cents,
      },
    })
}

fn add_up(earned: [Earned], shares: [Carried]) -> Statements {
  claim every statement in result.statements {
    earned.any(row => row.person_id == statement.person_id)
      or shares.any(carried => carried.person_id == statement.person_id)
  }

  var statements = Map<PersonId?, Statement>()
  for Earned { person_id, credited_cents, grace_cents, adjusted_cents } in earned {
    statements[person_id] = Statement { person_id, credited_cents, grace_cents, adjusted_cents }
  }

  for Carried { person_id, share } in shares {
    invariant every _, listed in statements {
      earned.any(row => row.person_id == listed.person_id)
        or shares.any(carried => carried.person_id == listed.person_id)
    }

    edit statement = statements.get_or_insert(person_id, Statement { person_id })
    statement.target_cents += share.cents
    statement.targets.push(share)
  }

  Statements {
    statements: statements.values()
      .sorted_by(statement => values.listing_order(statement.person_id)),
  }
}

fn earned_during(edit tx: Tx, period: Period) -> List<Earned> {
  tx.all<Earned>("""
    select
      person_id,
      sum(cents)::bigint as credited_cents,
      coalesce(sum(cents) filter (where handed_over_on is not null), 0)::bigint as grace_cents,
      coalesce(sum(cents) filter (where adjustment > 0), 0)::bigint as adjusted_cents
    from {ledger.during(period)} entry
    group by person_id
    """)
}

// Whether the viewer is a representative who held the target's territory on none of its days in
// the period.
spec fn is_hidden(viewer: Viewer, plan: Plan, target: Target, period: Period) -> Bool {
  viewer.staff is none and every day: Day {
    if period.includes(day)
        and target.period.includes(day)
        and plan.holder_on(target.territory, day) is some(id) {
      viewer.caller.id != "{id}"
    }
  }
}

// Such a target makes no difference to their reply, so they learn nothing of it, not even that it
// exists.
pub proof fn others_targets_are_hidden(
  viewer: Viewer,
  earned: [Earned],
  plan: Plan,
  all_targets: [Target],
  at: Int,
  others: [Target],
  period: Period,
) {
  require 0 <= at < all_targets.size and others == all_targets.without(at)
  require is_hidden(viewer, plan, all_targets[at], period)
  claim if seen_by(viewer, earned, plan, all_targets, period) returns with_it
      and seen_by(viewer, earned, plan, others, period) returns without_it {
    with_it == without_it
  }
}
