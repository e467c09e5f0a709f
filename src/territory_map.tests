import keys
import server/scenarios
import ./drafts { handover, redraw_on }
import ./fixtures {
  add, add_redraw, admin, bo, draw_first_map, in_california, in_new_york, with_server,
}

with scenarios
with keys.Keys, keys.KeyChecks = fixtures.server_keys()

test "the map is shown as it is on a day, which is today by default" {
  with_server(() => {
    draw_first_map()
    _ = add_redraw(handover("West", none, "2027-03-01"))
    _ = add_redraw(redraw_on("2027-03-02").retire("East").name_account(in_new_york, bo))

    expect admin().get("/map?on=2025-12-31").int_at("territories.size") == 0
    expect admin().get("/map?on=2027-02-28").int_at("territories.1.person_id") == 2

    today = admin().get("/map")
    expect today.text_at("on") == "2027-03-01" and today.int_at("exceptions.size") == 0
    expect today.json_at("territories.1.person_id") == "null"

    tomorrow = admin().get("/map?on=2027-03-02")
    expect tomorrow.int_at("territories.size") == 1
    expect tomorrow.json_at("exceptions") == `[{"account_id":2,"person_id":3}]`
    expect admin().get("/map?on=0000-01-01").status() == 400
  })
}

test "an account's owners are listed with the reason for each" {
  with_server(() => {
    draw_first_map()
    _ = add_redraw(handover("West", none, "2027-02-01"))
    _ = add_redraw(redraw_on("2027-04-01").name_account(in_california, bo))

    owners = admin().get("/accounts/{in_california}/owners")
    expect owners.json_at("owners.0")
      == `{"starts_on":"2026-01-01","basis":"territory","person_id":2,"territory":"West"}`
    expect owners.json_at("owners.1") == `{"starts_on":"2027-02-01","basis":"unassigned"}`
    expect owners.json_at("owners.2")
      == `{"starts_on":"2027-04-01","basis":"exception","person_id":3}`
    expect admin().get("/accounts/99/owners").status() == 404
  })
}

test "an account's owners include territories that take any region, and those that it has left" {
  with_server(() => {
    draw_first_map()
    _ = add_redraw(redraw_on("2027-02-01").draw("West", ["NV"]))
    large = `
      {"starts_on":"2027-03-01","retired":["West","East"],
       "territories":[{"name":"Large","covers":{"min_employees":50}}],
       "assignments":[{"territory":"Large","person_id":3}]}
      `
    _ = add("/redraws", large)
    _ = add_redraw(redraw_on("2027-04-01").retire("Large"))

    owners = admin().get("/accounts/{in_california}/owners")
    bases = List.filled_by(owners.int_at("owners.size"), at => owners.text_at("owners.{at}.basis"))
    expect bases == ["territory", "unassigned", "territory", "unassigned"]
    expect owners.text_at("owners.2.territory") == "Large"
  })
}
