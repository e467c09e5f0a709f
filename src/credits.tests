import keys
import tasks
import server/db
import server/scenarios
import server/test_db
import ./drafts { handover, redraw_on }
import ./fixtures {
  add_deal, add_redraw, admin, bo, cy, draw_first_map, get_credits, in_california, in_texas,
  refusal_of, with_server,
}

with scenarios
with keys.Keys, keys.KeyChecks = fixtures.server_keys()

test "a won deal is shared with the previous representative, to the cent" {
  with_server(() => {
    draw_first_map()
    id = add_deal(in_california, 1001)
    _ = add_redraw(handover("West", bo, "2027-02-01").grace_days(10))

    won = fixtures.win(id, "2027-02-03")
    expect won.json_at("credits.0")
      == `{"basis":"territory","person_id":2,"territory":"West","handed_over_on":"2027-02-01","cents":400}`
    expect won.json_at("credits.1")
      == `{"basis":"territory","person_id":3,"territory":"West","cents":601}`
    expect get_credits(id).body == won.body
  })
}

test "a deal outside every territory is unassigned" {
  with_server(() => {
    draw_first_map()
    won = fixtures.win(add_deal(in_texas, 500), "2027-02-03")
    expect won.json_at("credits") == `[{"basis":"unassigned","cents":500}]`
  })
}

test "a named account's deal goes wholly to its representative" {
  with_server(() => {
    draw_first_map()
    id = add_deal(in_california, 500)
    _ = add_redraw(redraw_on("2027-02-01").name_account(in_california, bo))
    expect fixtures.win(id, "2027-02-01").json_at("credits")
      == `[{"basis":"exception","person_id":3,"cents":500}]`
  })
}

test "an open deal has a forecast for any day, and only a won deal has credits" {
  with_server(() => {
    draw_first_map()
    id = add_deal(in_california, 1000)
    _ = add_redraw(handover("West", bo, "2027-04-01").grace_days(10))
    expect admin().get("/deals/{id}/forecast").int_at("credits.0.cents") == 1000
    expect admin().get("/deals/{id}/forecast?closed_on=2027-04-06").int_at("credits.0.cents") == 250
    expect refusal_of(admin().get("/deals/{id}/forecast?closed_on=2027-01-01"))
      == "409 before_opening"
    expect refusal_of(get_credits(id)) == "409 not_won"

    expect admin().post("/deals/{id}/lose", "\{}").status() == 204
    expect refusal_of(admin().get("/deals/{id}/forecast")) == "409 closed"
    expect refusal_of(get_credits(id)) == "409 not_won"
  })
}

test "when a deal is won twice and revalued at once, it's credited once, at its final value" {
  with_server(() => {
    draw_first_map()
    id = add_deal(in_california, 1000)
    statuses = simulate(only: [], () => tasks.map_index(3, i => if i < 2 {
      fixtures.win(id, "2027-02-03").status()
    } else {
      admin().patch("/deals/{id}", `{"value_cents":7}`).status()
    }))

    expect statuses[..2].sorted() == [200, 409]

    saved = get_credits(id)
    expect saved.int_at("credits.size") == 1
    expect saved.int_at("credits.0.cents") == if statuses[2] == 204 { 7 } else { 1000 }
  })
}

test "a deal is credited once, whatever fails while it's being won" {
  with_server(() => {
    draw_first_map()
    id = add_deal(in_california, 1000)
    client = admin().with_header("idempotency-key", "k")
    _ = simulate(() => client.post("/deals/{id}/win", "\{}"))

    won = client.post("/deals/{id}/win", "\{}")
    expect won.int_at("credits.0.cents") == 1000
    expect get_credits(id).body == won.body
  })
}

test "the database refuses credits that don't add up, and keeps a win's lines and its day" {
  with_server(() => {
    draw_first_map()
    (won, _) = (add_deal(in_california, 1000), add_deal(in_california, 1000))
    expect fixtures.win(won, "2027-02-03").status() == 200

    with db.Pool = db.new_pool(), db.Db = test_db.of_scene() {
      expect db.execute("update deal set name = 'Still open' where id = 2") == 1
      expect db.execute(
        "update deal set status = 'won', closed_on = opened_on where id = 2"
      ) fails _
      expect db.execute(
        "insert into credit (deal_id, position, basis, cents) values (1, 1, 'unassigned', 1)"
      ) fails _
      expect db.execute("update credit set person_id = {cy}") fails _
      expect db.execute("delete from credit") fails _
      expect db.execute("update deal set closed_on = opened_on where id = 1") fails _
    }
  })
}
