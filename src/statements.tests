import keys
import server/scenarios { anonymous }
import server/two_worlds
import ./drafts { handover, redraw_on }
import ./fixtures {
  add, add_deal, add_redraw, admin, ann, bo, cy, draw_first_map, fields_of, in_california, in_texas,
  july_forecast, signed_in, target_body, win, with_acme, with_server,
}

with scenarios
with keys.Keys, keys.KeyChecks = fixtures.server_keys()

// West's target is 100 a day. Ann has it in January, and Bo from then on.
fn first_quarter() {
  draw_first_map()
  _ = add("/targets", target_body("West", "2027-01-01", "2027-03-31", 9_000))
  _ = add_redraw(handover("West", bo, "2027-02-01").grace_days(10))
  expect win(add_deal(in_california, 70), "2027-01-31").status() == 200
  expect win(add_deal(in_california, 1_000), "2027-02-03").status() == 200
  expect win(add_deal(in_texas, 5), "2027-02-28").status() == 200
}

const whole_quarter: Str = "/statements?first_day=2027-01-01&last_day=2027-03-31"

fn totals(path: Str) -> List<Text> {
  fields = ["person_id", "credited_cents", "grace_cents", "target_cents"]
  fields_of(admin().get(path), "statements", fields)
}

test "a statement has a person's credits and their prorated target" {
  with_server(() => {
    first_quarter()
    expect totals(whole_quarter) == ["null 5 0 0", "{ann} 470 400 3100", "{bo} 600 0 5900"]
    expect totals("/statements?first_day=2027-02-03&last_day=2027-02-27")
      == ["{ann} 400 400 0", "{bo} 600 0 2500"]
    expect admin().get(whole_quarter).json_at("statements.1.targets")
      == `[{"territory":"West","period":{"first_day":"2027-01-01","last_day":"2027-01-31"},"days":31,"cents":3100}]`
    expect admin().get("/statements?first_day=2027-01-02&last_day=2027-01-01").status() == 400
  })
}

test "a retired territory's target doesn't follow its holder, unless the redraw is withdrawn" {
  with_acme(() => {
    _ = add("/targets", target_body("West", "2026-01-01", "2026-12-31", 36_500_000))
    renamed = redraw_on("2026-07-01").retire("West").draw("Pacific", ["CA"]).assign("Pacific", ann)
    id = add_redraw(renamed)
    expect july_forecast() == ["Ann 900000 Pacific"]

    year = "/statements?first_day=2026-01-01&last_day=2026-12-31"
    expect totals(year) == ["null 0 0 18400000", "{ann} 0 0 18100000"]
    expect fields_of(admin().get(year), "statements", ["targets.0.days"]) == ["184", "181"]

    expect admin().delete("/redraws/{id}").status() == 204
    expect totals(year) == ["{ann} 0 0 36500000"]
    expect admin().get("/redraws/{id}").status() == 404
  })
}

test "a representative sees only their own statement" {
  with_server(() => {
    first_quarter()
    own = signed_in(bo).get(whole_quarter)
    expect own.int_at("statements.size") == 1 and own.int_at("statements.0.person_id") == bo
    expect signed_in(cy).get(whole_quarter).int_at("statements.size") == 0
  })
}

test "the deals behind a statement can be listed" {
  with_server(() => {
    first_quarter()
    expect admin().get("/deals?credited_to={ann}").int_at("items.size") == 2
    expect admin().get("/deals?credited_to={bo}").int_at("items.0.value_cents") == 1_000
  })
}

// Ann has West in January and Bo has it from then on, with a target for each. Cy has East.
fn two_holders() {
  draw_first_map()
  _ = add_redraw(handover("West", bo, "2027-02-01").grace_days(10))
  _ = add("/targets", target_body("West", "2027-01-01", "2027-01-31", 3_100))
  _ = add("/targets", target_body("East", "2027-01-01", "2027-03-31", 900))
  expect win(add_deal(in_california, 1_000), "2027-02-03").status() == 200
  _ = add_deal(in_california, 70)
}

fn set_bos_target(cents: Int) -> scenarios.Reply {
  admin().post("/targets", target_body("West", "2027-02-01", "2027-03-31", cents))
}

// These are proved to need an administrator, and trying each as an outsider takes two more worlds.
const admins_writes: List<Str> = [
  "POST /people",
  "POST /people/:id/token",
  "DELETE /people/:id/token",
  "POST /accounts",
  "PATCH /accounts/:id",
  "POST /redraws",
  "DELETE /redraws/:id",
  "POST /deals",
  "PATCH /deals/:id",
  "POST /deals/:id/lose",
  "POST /deals/:id/win",
  "POST /deals/:id/corrections",
]

// Ann's and Cy's replies have to be the same whether Bo's target is 5,900 or `otherwise`.
fn expect_hidden(otherwise: Int?) {
  two_worlds.run(with_server, worlds => {
    two_holders()
    (owner, outsiders) = (signed_in(bo), [signed_in(ann), signed_in(cy), anonymous()])
    _ = match otherwise {
      some(cents) => worlds.secretly_either(
        owner,
        outsiders,
        () => set_bos_target(5_900),
        () => set_bos_target(cents),
      )
      none => worlds.secretly(owner, outsiders, () => set_bos_target(5_900))
    }

    worlds.also_get([whole_quarter, "/statements?first_day=2027-02-01&last_day=2027-02-01"])
    worlds.also_get(["/ledger?first_day=2027-01-01&last_day=2027-03-31"])

    // A preview has everyone's targets, and isn't a GET.
    for outsider in outsiders {
      _ = outsider.post("/previews", handover("West", ann, "2027-03-01").body())
    }
  }, except: admins_writes)
}

test "no route tells other representatives whether someone has a target" {
  set_time_limit(5m)
  expect_hidden(otherwise: none)
}

test "no route tells other representatives how large someone's target is" {
  set_time_limit(5m)
  expect_hidden(otherwise: 1_000_000_000_000)
}
