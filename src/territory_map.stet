// Shows the map on a day, and who has owned an account.
import format
import json { Json }
import server/db { Tx }
import server/http
import ./access { User }
import ./accounts
import ./api
import ./routes
import ./rules/calendar { Day }
import ./rules/credit_lines { OwnerView, view_owner }
import ./rules/redraw { Exception }
import ./rules/scope { Scope }
import ./rules/values { AccountId, PersonId }
import ./schedule

pub fn add_routes(edit router: http.Router<Text>) {
  router.with(api.large_request, group => routes.query(edit group, "GET /map", show_map))
  routes.query(edit router, "GET /accounts/:id/owners", list_owners)
}

data WhichDay is http.Query { on: Day? = none }

data HeldTerritory { name: Text, covers: Scope, person_id: PersonId? }
HeldTerritory is Json { writes_null = true }
data MapView is Json { on: Day, territories: List<HeldTerritory>, exceptions: List<Exception> }

fn show_map(_: User, edit tx: Tx, asked: WhichDay) -> MapView {
  on = asked.on else api.today()
  plan = schedule.load_plan(edit tx, :everything, on.alone())
  territories = plan.scopes.keys().sorted().filter_map(name => HeldTerritory {
    name,
    covers: try plan.scope_on(name, on),
    person_id: plan.holder_on(name, on),
  })

  exceptions = plan.exceptions.keys().sorted().filter_map(account_id => Exception {
    account_id,
    person_id: try plan.named_on(account_id, on),
  })

  MapView { on, territories, exceptions }
}

data TenureView is Json { starts_on: Day, owner: format.Flat<OwnerView> }
data Owners is Json { owners: List<TenureView> }

fn list_owners(_: User, edit tx: Tx, id: AccountId) -> Owners {
  owners = accounts.timeline(edit tx, id).tenures.map(tenure => TenureView {
    starts_on: tenure.starts_on,
    owner: format.Flat(view_owner(tenure.owner)),
  })

  Owners { owners }
}
