import keys
import server/scenarios
import ./drafts { redraw_on }
import ./fixtures {
  add_deal, add_redraw, admin, ann, bo, cy, draw_first_map, in_california, listed_account,
  owners_listed, post_redraw, refusal_of, win, with_acme, with_server,
}

with scenarios
with keys.Keys, keys.KeyChecks = fixtures.server_keys()

test "an account is saved with its region and industry in lower case" {
  with_server(() => {
    _ = fixtures.add_account(" CA")
    expect admin().get("/accounts").json_at("items.0.profile")
      == `{"region":"ca","industry":"tech","employees":50}`
  })
}

test "an account finds its territory, though its region has a ß and outer spaces" {
  with_acme(() => {
    _ = add_redraw(redraw_on("2026-02-01").draw("Mitte", ["GIESSEN"]).assign("Mitte", bo))
    id = fixtures.add_account(" Gießen ", "Dorn")
    expect listed_account(id) == "Dorn giessen tech 50"
    expect owners_listed(id) == ["Bo Mitte from 2026-02-01"]
  })
}

test "an account needs a whole profile" {
  with_server(() => {
    for profile in [
      `{"region":"ca","industry":"tech"}`,
      `{"region":"","industry":"tech","employees":1}`,
      `{"region":"ca","industry":"tech","employees":-1}`,
      `{"region":"c\u0000a","industry":"tech","employees":1}`,
    ] {
      expect admin().post("/accounts", `{"name":"Acme","profile":` + profile + "}").status() == 400
    }
  })
}

test "an account that moves into another territory is handed over" {
  with_server(() => {
    draw_first_map()
    id = add_deal(in_california, 1_000)
    _ = add_redraw(redraw_on("2027-02-01").reclassify(in_california, "NY"))
    expect admin().get("/accounts").text_at("items.0.profile.region") == "ny"

    won = win(id, "2027-02-01")
    expect won.int_at("credits.0.person_id") == ann and won.int_at("credits.0.cents") == 500
    expect won.int_at("credits.1.person_id") == cy and won.text_at("credits.1.territory") == "East"
  })
}

test "a move waits for its day, and names one account that exists" {
  with_server(() => {
    draw_first_map()
    _ = add_redraw(redraw_on("2027-03-02").reclassify(in_california, "NY"))
    expect admin().get("/accounts").text_at("items.0.profile.region") == "ca"

    for (second, refusal) in [(99, "409 unknown_account"), (1, "400 repeated_account")] {
      moves = redraw_on("2027-04-01").reclassify(1, "NY").reclassify(second, "NY")
      expect refusal_of(post_redraw(moves)) == refusal
    }
  })
}
