import keys
import server/scenarios
import server/test_db
import ./fixtures {
  add, add_deal, admin, ann, cy, draw_first_map, in_california, refusal_of, signed_in, target_body,
  west_goes_to, win, with_server,
}

with scenarios
with keys.Keys, keys.KeyChecks = fixtures.server_keys()

test "a preview says who gains and who loses, and saves nothing" {
  with_server(() => {
    draw_first_map()
    id = add_deal(in_california, 1_000)
    expect win(add_deal(in_california, 7), "2027-02-01").status() == 200
    _ = add("/targets", target_body("West", "2027-01-01", "2027-02-28", 1))
    _ = add("/targets", target_body("West", "2027-03-01", "2027-04-30", 6_100))

    rows = test_db.read_rows()
    reply = admin().post("/previews", west_goes_to(cy, "2027-04-01"))
    expect test_db.read_rows() == rows
    expect reply.text_at("closed_on") == "2027-04-01"
      and reply.json_at("changed_deal_ids") == "[{id}]"
    expect reply.int_at("people.0.person_id") == ann and reply.text_at("people.0.effect") == "hurt"
    expect reply.json_at("people.0.before")
      == `{"credit_cents":1000,"pipeline_cents":1000,"target_cents":6100}`
    expect reply.json_at("people.0.after")
      == `{"credit_cents":500,"pipeline_cents":0,"target_cents":3100}`
    expect reply.int_at("people.1.person_id") == cy and reply.text_at("people.1.effect") == "helped"

    later = admin().post("/previews?closed_on=2027-04-09", west_goes_to(cy, "2027-04-01"))
    expect later.int_at("people.0.after.credit_cents") == 100
  })
}

test "a preview is refused for whatever would stop the redraw" {
  with_server(() => {
    draw_first_map()
    expect win(add_deal(in_california, 7), "2027-02-01").status() == 200
    overlapping = `{"starts_on":"2027-04-01","territories":[{"name":"All","covers":{}}]}`
    expect refusal_of(admin().post("/previews", overlapping)) == "409 overlap"
    expect refusal_of(admin().post("/previews", west_goes_to(cy, "2027-02-01"))) == "409 settled"
    expect refusal_of(admin().post("/previews", west_goes_to(99, "2027-04-01")))
      == "409 unknown_person"
  })
}

test "a preview is for administrators, and doesn't look back" {
  with_server(() => {
    draw_first_map()
    proposed = west_goes_to(cy, "2027-02-01")
    expect signed_in(ann).post("/previews", proposed).status() == 403
    expect admin().post("/previews", proposed).text_at("closed_on") == "2027-03-01"
    expect refusal_of(admin().post("/previews?closed_on=2027-02-28", proposed)) == "400 past_date"
  })
}
