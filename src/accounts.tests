import keys
import server/scenarios
import ./fixtures {
  add, add_deal, admin, ann, cy, draw_first_map, in_california, refusal_of, win, with_server,
}

with scenarios
with keys.Keys, keys.KeyChecks = fixtures.server_keys()

test "an account is saved with its region and industry in lower case" {
  with_server(() => {
    _ = fixtures.add_account(" CA")
    expect admin().get("/accounts").json_at("items.0.profile")
      == `{"region":"ca","industry":"tech","employees":50}`
  })
}

test "an account needs a whole profile" {
  with_server(() => {
    for profile in [
      `{"region":"ca","industry":"tech"}`,
      `{"region":"","industry":"tech","employees":1}`,
      `{"region":"ca","industry":"tech","employees":-1}`,
      `{"region":"c\u0000a","industry":"tech","employees":1}`,
    ] {
      expect admin().post("/accounts", `{"name":"Acme","profile":` + profile + "}").status() == 400
    }
  })
}

fn moves_to_new_york(account_ids: [Int], starts_on: Str) -> Text {
  profile = `{"region":"NY","industry":"tech","employees":50}`
  changes = account_ids.map(id => `{"profile":` + profile + `,"account_id":` + "{id}}")
  `{"reclassified":[` + changes.join(",") + `],"starts_on":"` + starts_on + `"}`
}

test "an account that moves into another territory is handed over" {
  with_server(() => {
    draw_first_map()
    id = add_deal(in_california, 1_000)
    _ = add("/redraws", moves_to_new_york([in_california], "2027-02-01"))
    expect admin().get("/accounts").text_at("items.0.profile.region") == "ny"

    won = win(id, "2027-02-01")
    expect won.int_at("credits.0.person_id") == ann and won.int_at("credits.0.cents") == 500
    expect won.int_at("credits.1.person_id") == cy and won.text_at("credits.1.territory") == "East"
  })
}

test "a move waits for its day, and names one account that exists" {
  with_server(() => {
    draw_first_map()
    _ = add("/redraws", moves_to_new_york([in_california], "2027-03-02"))
    expect admin().get("/accounts").text_at("items.0.profile.region") == "ca"

    for (ids, refusal) in [([1, 99], "409 unknown_account"), ([1, 1], "400 repeated_account")] {
      expect refusal_of(admin().post("/redraws", moves_to_new_york(ids, "2027-04-01"))) == refusal
    }
  })
}
