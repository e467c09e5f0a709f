// What holds of every route's query string.
import keys
import server/scenarios { Reply, anonymous }
import server/test_db
import ./drafts { handover, redraw_on }
import ./fixtures {
  add, add_deal, add_redraw, admin, ann, bo, deal_body, draw_first_map, fix_acme, fix_body,
  get_credits, in_california, listed_account, refusal_of, signed_in, target_body, win, with_acme,
  with_server,
}

with scenarios
with keys.Keys, keys.KeyChecks = fixtures.server_keys()

// A request that works, and the names that README.md gives its route.
data Sample { method: Text, target: Text, takes: List<Text>, body: Text }

fn sample(request: Str, takes: Str = "", body: Str = "") -> Sample {
  [method, target] = request.words().list() else panic("it's a method and a target")
  Sample { method, target, takes: takes.words().map(name => copy name), body }
}

// There's one for each route but /healthz.
fn samples() -> List<Sample> {
  (year, restating) = ("first_day=2027-01-01&last_day=2027-12-31", "restate reason booked_on")
  redraw = handover("West", bo, "2027-04-01").body()
  [
    sample("GET /people", "after limit"),
    sample("GET /accounts", "after limit"),
    sample("GET /accounts/1/owners"),
    sample("GET /map", "on"),
    sample("GET /redraws", "after limit"),
    sample("GET /redraws/1"),
    sample("GET /targets", "after limit"),
    sample("GET /deals", "after limit account_id status credited_to"),
    sample("GET /deals/1"),
    sample("GET /deals/1/credits"),
    sample("GET /deals/2/forecast", "closed_on"),
    sample("GET /statements?{year}", "first_day last_day"),
    sample("GET /ledger?{year}", "first_day last_day person_id after limit"),
    sample("POST /people", body: `{"name":"Di","role":"admin"}`),
    sample("POST /people/2/token"),
    sample("DELETE /people/2/token"),
    sample("POST /accounts", body: fix_body("CA")),
    sample("PATCH /accounts/2", "replace_first {restating}", fix_body("CA")),
    sample("POST /previews", "closed_on", redraw),
    sample("POST /redraws", restating, redraw),
    sample("DELETE /redraws/2", restating),
    sample("POST /targets", body: target_body("East", "2027-01-01", "2027-12-31", 5)),
    sample("DELETE /targets/1"),
    sample("POST /deals", body: deal_body(in_california, 5, "2027-01-15")),
    sample("PATCH /deals/2", body: `{"value_cents":7}`),
    sample("POST /deals/2/win", body: `{}`),
    sample("POST /deals/3/lose", body: `{}`),
    sample("POST /deals/1/corrections", body: `{"value_cents":7,"reason":"Typo"}`),
  ]
}

fn Sample.send(self, pair: Str) -> Reply {
  admin().call(@method, "{@target}{if @target.has('?') { "&" } else { "?" }}{pair}", @body)
}

// Spells a refusal as in "400 unknown_name x".
fn refused_field(reply: Reply) -> Text { "{refusal_of(reply)} {reply.text_at("field")}" }

// Deal 1 is won, and deals 2 and 3 are open.
fn with_rows(scene: fn()) {
  with_server(() => {
    draw_first_map()
    _ = add_redraw(handover("West", bo, "2027-05-01"))
    _ = add("/targets", target_body("West", "2027-01-01", "2027-12-31", 5))
    for _ in 0..3 { _ = add_deal(in_california, 100) }
    expect win(1, "2027-02-01").status() == 200
    scene()
  })
}

test "each route takes its own query names, and carries out no request that has another" {
  set_time_limit(120s)
  with_rows(() => {
    // Beside other routes' names, these are from paths and bodies, or are near misses.
    var names = Set.of(samples().flat_map(route => copy route.takes))
    for name in ["id", "name", "value_cents", "Limit", "limit.x", "bookedon"] {
      _ = names.add(name)
    }

    rows = test_db.read_rows()
    for route in samples() {
      for name in names {
        // No name takes this value, so one that's known is refused for that.
        reply = route.send("{name}=%00")
        is_unknown = reply.contains("unknown_name") and reply.text_at("field") == name
        expect (route.target, name, is_unknown) == (route.target, name, not route.takes.has(name))
        expect reply.status() == 400
      }
    }

    expect test_db.read_rows() == rows
    for route in samples() { expect route.send("").status() < 300 }
  })
}

test "a name is judged once it's decoded, with or without a value" {
  with_server(() => {
    expect admin().get("/people?%6Cimit=1&&after=").status() == 200
    for (query, name) in [
      ("x", "x"),
      ("x=", "x"),
      ("limit=1&a+%C3%A9=1&b=2", "a é"),
      ("%zz=1", "%zz"),
    ] {
      expect refused_field(admin().get("/people?{query}")) == "400 unknown_name {name}"
    }

    for query in ["=1", "%ff=1", "%00=1"] {
      expect refusal_of(admin().get("/people?{query}")) == "400 unknown_name"
    }
  })
}

test "a caller is refused before their query is, and a refusal doesn't use up a key" {
  with_rows(() => {
    expect anonymous().post("/deals/2/win?x=1", "\{}").status() == 401
    expect signed_in(ann).post("/deals/2/win?x=1", "\{}").status() == 403

    keyed = admin().with_header("idempotency-key", "the second win")
    for _ in 0..2 {
      expect refusal_of(keyed.post("/deals/2/win?x=1", "\{}")) == "400 unknown_name"
      expect keyed.post("/deals/2/win", "\{}").status() == 200
    }
  })
}

test "a query is refused before an id or a body is" {
  with_acme(() => {
    expect refused_field(admin().get("/deals/999?x=1")) == "400 unknown_name x"
    expect admin().get("/deals/999").status() == 404
    expect refused_field(admin().post("/deals/1/win?x=1", `{"y":1}`)) == "400 unknown_name x"
    expect refused_field(admin().post("/deals/1/win", `{"y":1}`)) == "400 unknown_name y"
  })
}

test "a misplaced or misspelled day is refused, and doesn't become today" {
  with_acme(() => {
    misplaced = admin().post("/deals/1/win?closed_on=2026-07-31", "\{}")
    expect refused_field(misplaced) == "400 unknown_name closed_on"
    expect admin().get("/deals/1").text_at("status") == "open"
    expect win(1, "2026-07-31").status() == 200

    misspelled = fix_acme(fix_body("NY"), "restate=true&reason=Typo&bookedon=2026-08-05")
    expect refused_field(misspelled) == "400 unknown_name bookedon"
    expect listed_account(in_california) == "Acme ca tech 50"
      and get_credits(1).int_at("adjustments.size") == 0

    expect fix_acme(fix_body("NY"), "restate=true&reason=Typo&booked_on=2026-08-05").status() == 204
    expect get_credits(1).text_at("adjustments.0.booked_on") == "2026-08-05"

    ledger = admin().get("/ledger?first_day=2026-01-01&last_day=2026-12-31&personid=2")
    expect refused_field(ledger) == "400 unknown_name personid"
    expect admin().get("/healthz?x=1").status() == 200
    _ = add_redraw(redraw_on("2099-01-01"), "reason=Later")
  })
}
