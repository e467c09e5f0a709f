// Helpers for the tests that run the real server beside an empty database, on a simulated network
// and clock. The clock starts on 2027-03-01.
import json { Json }
import keys { FakeKeys }
import server/db { Schema }
import server/scenarios { Reply, TestClient, as_user }
import server/test_db
import ./database
import ./drafts { Draft, redraw_on }
import ./main

// ## The server and its callers

const admin_token: Str = "the admin's token for tests"

// The test database accepts any client, so its password is empty.
pub fn server_keys() -> FakeKeys {
  FakeKeys.with_keys([("DATABASE_URL", "".bytes), ("ADMIN_TOKEN", admin_token.bytes)])
}

pub fn with_server(scene: fn()) { test_db.run(main.main, database.Migrations.steps, scene) }

fn with_token(name: Str, token: Str) -> TestClient {
  as_user(name).with_header("authorization", "Bearer {token}")
}

pub fn admin() -> TestClient { with_token("admin", admin_token) }

pub fn signed_in(person_id: Int) -> TestClient {
  with_token("person {person_id}", admin().post("/people/{person_id}/token", "").text_at("token"))
}

// ## The company

// The ids that `draw_first_map` gives out.
pub const ann = 2
pub const bo = 3
pub const cy = 4
pub const in_california = 1
pub const in_new_york = 2
pub const in_texas = 3

// By person id, once Ann, Bo and Cy have been added.
pub const names: List<Text> = ["nobody", "admin", "Ann", "Bo", "Cy"]

// From 2026-01-01, Ann has West, where Acme is, and Cy has East, where Birch is. Bo has nothing,
// and no territory covers Cedar, in Texas.
pub fn draw_first_map() {
  expect ["Ann", "Bo", "Cy"].map(name => add_representative(name)) == [ann, bo, cy]
  expect add_account("CA", "Acme") == in_california
  expect add_account("NY", "Birch") == in_new_york
  expect add_account("TX", "Cedar") == in_texas
  drawn = redraw_on("2026-01-01").draw("West", ["CA"]).draw("East", ["NY"])
  _ = add_redraw(drawn.assign("West", ann).assign("East", cy))
}

// The first map, and Acme's open deal, which is deal 1.
pub fn with_acme(scene: fn()) {
  with_server(() => {
    draw_first_map()
    _ = add_deal(in_california, 900_000, "2026-05-10")
    scene()
  })
}

// ## Requests
// A `query` has no question mark.

// Sends a request that has to add a row, and returns the row's id.
pub fn add(path: Str, body: Str) -> Int {
  reply = admin().post(path, body)
  expect reply.status() == 201
  reply.int_at("id")
}

pub fn add_representative(name: Str) -> Int {
  add("/people", json.object().put("name", name).put("role", "representative").finish())
}

pub fn account_body(name: Str, region: Str, industry: Str = "Tech", employees: Int = 50) -> Text {
  profile =
    json.object().put("region", region).put("industry", industry).put("employees", employees)
  json.object().put("name", name).object("profile", profile).finish()
}

pub fn add_account(region: Str, name: Str = "Acme") -> Int {
  add("/accounts", account_body(name, region))
}

// The body of a fix, which also renames the account.
pub fn fix_body(region: Str, industry: Str = "Tech", employees: Int = 50) -> Text {
  account_body("Acme Corp", region, industry, employees)
}

pub fn fix_acme(body: Str, query: Str = "") -> Reply {
  admin().patch("/accounts/{in_california}?{query}", body)
}

pub fn post_redraw(draft: Draft, query: Str = "") -> Reply {
  admin().post("/redraws?{query}", draft.body())
}

// Publishes a redraw that has to be accepted, and returns its id.
pub fn add_redraw(draft: Draft, query: Str = "") -> Int { add("/redraws?{query}", draft.body()) }

pub fn post_preview(draft: Draft, query: Str = "") -> Reply {
  admin().post("/previews?{query}", draft.body())
}

// The query that asks for won deals to be adjusted, by default today.
pub fn restating(booked_on: Str? = none) -> Text {
  "restate=true&reason=Signed%20late" + (booked_on.map(day => "&booked_on={day}") else "")
}

pub fn deal_body(account_id: Int, value_cents: Int, opened_on: Str) -> Text {
  json.object()
    .put("account_id", account_id)
    .put("name", "Renewal")
    .put("value_cents", value_cents)
    .put("opened_on", opened_on)
    .finish()
}

pub fn add_deal(account_id: Int, value_cents: Int, opened_on: Str = "2027-01-15") -> Int {
  add("/deals", deal_body(account_id, value_cents, opened_on))
}

pub fn win(deal_id: Int, closed_on: Str) -> Reply {
  admin().post("/deals/{deal_id}/win", json.object().put("closed_on", closed_on).finish())
}

pub fn correct(deal_id: Int, value_cents: Int, booked_on: Str) -> Reply {
  body =
    json.object().put("value_cents", value_cents).put("reason", "Typo").put("booked_on", booked_on)
  admin().post("/deals/{deal_id}/corrections", body.finish())
}

pub fn target_body(territory: Str, first_day: Str, last_day: Str, cents: Int) -> Text {
  period = json.object().put("first_day", first_day).put("last_day", last_day)
  json.object().put("territory", territory).object("period", period).put("cents", cents).finish()
}

// ## Replies

pub fn refusal_of(reply: Reply) -> Text { "{reply.status()} {reply.text_at("code")}" }

// Spells each line as in "Ann -5 West since 2026-07-01".
pub fn spelled(reply: Reply, path: Str) -> List<Text> {
  lines = json.parse(reply.json_at(path))
  lines.root().items().map(line => {
    through = line.at("territory").opt_text() else line.at("basis").text()
    since = line.at("handed_over_on").opt_text().map(day => " since {day}") else ""
    "{names[line.at("person_id").opt_int() else 0]} {line.at("cents").int()} {through}{since}"
  })
}

// Spells each item of the list at `path` as these fields' JSON, with spaces between.
pub fn fields_of(reply: Reply, path: Str, fields: [Str]) -> List<Text> {
  List.filled_by(
    reply.int_at("{path}.size"),
    at => fields.map(field => reply.json_at("{path}.{at}.{field}")).join(" "),
  )
}

pub fn get_credits(deal_id: Int) -> Reply { admin().get("/deals/{deal_id}/credits") }

// Spells an account as the list shows it, as in "Acme ca tech 50".
pub fn listed_account(id: Int) -> Text {
  page = admin().get("/accounts")
  ["name", "profile.region", "profile.industry", "profile.employees"]
    .map(field => page.text_at("items.{id - 1}.{field}"))
    .join(" ")
}

// Spells each owner as in "Ann West from 2026-01-01".
pub fn owners_listed(account_id: Int) -> List<Text> {
  reply = json.parse(admin().get("/accounts/{account_id}/owners").body)
  reply.at("owners").items().map(owner => {
    through = owner.at("territory").opt_text() else owner.at("basis").text()
    "{names[owner.at("person_id").int()]} {through} from {owner.at("starts_on").text()}"
  })
}

// The lines of Acme's deal, if it were won on 2026-07-31.
pub fn july_forecast() -> List<Text> {
  spelled(admin().get("/deals/1/forecast?closed_on=2026-07-31"), "credits")
}

data Listed<T> { items: List<T>, next: Text? }
Listed<T: Json> is Json

// Follows a list, whose query has begun, through all of its pages.
pub fn follow<T: Json + Owned>(target: Str) -> List<T> {
  var items = List<T>(), after = ""
  loop {
    page = json.decode<Listed<T>>(admin().get("{target}&after={after}").body)
    items.append(take page.items)
    after = page.next else return items
  }
}
