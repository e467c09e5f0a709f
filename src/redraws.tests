import keys
import tasks
import server/db
import server/scenarios
import server/test_db
import ./fixtures {
  add, add_deal, add_representative, admin, ann, bo, draw_first_map, in_california, refusal_of,
  west_goes_to, win, with_server,
}
import ./rules/samples { redraw_of }

with scenarios
with keys.Keys, keys.KeyChecks = fixtures.server_keys()

test "a redraw reads back as it was published" {
  with_server(() => {
    draw_first_map()
    sent = `
      {"starts_on":"2027-04-01","grace":{"days":30,"percent":80},"retired":["East"],
       "territories":[{"name":"Big","covers":{"regions":["ny","a,\"b\""],"min_employees":500}},
                      {"name":"Shops","covers":{"regions":["ny"],"industries":["retail"],"max_employees":9}}],
       "assignments":[{"territory":"Big","person_id":4},{"territory":"West","person_id":null}],
       "exceptions":[{"account_id":1,"person_id":3},{"account_id":2,"person_id":null}]}
      `
    id = add("/redraws", sent)
    expect redraw_of(admin().get("/redraws/{id}").body) == redraw_of(sent)
    expect admin().get("/redraws/99").status() == 404
  })
}

fn covering_texas(name: Str) -> Text {
  `{"starts_on":"2027-04-01","territories":[{"covers":{"regions":["tx"]},"name":"` + name + `"}]}`
}

test "a refusal says which territories overlap, and when" {
  with_server(() => {
    _ = add("/redraws", covering_texas("South"))
    reply = admin().post("/redraws", covering_texas("Gulf"))
    expect refusal_of(reply) == "409 overlap"
    expect reply.json_at("details") == `{"territory":"Gulf","other":"South","on":"2027-04-01"}`
  })
}

test "a redraw can only name people and accounts that exist" {
  with_server(() => {
    draw_first_map()
    expect refusal_of(admin().post("/redraws", west_goes_to(99, "2027-04-01")))
      == "409 unknown_person"
    unknown = `{"starts_on":"2027-04-01","exceptions":[{"account_id":99,"person_id":2}]}`
    expect refusal_of(admin().post("/redraws", unknown)) == "409 unknown_account"
  })
}

test "when two administrators draw over the same region at once, only one gets it" {
  with_server(() => {
    statuses = tasks.map_index(2, i => admin().post("/redraws", covering_texas("T{i}")).status())
    expect statuses.sorted() == [201, 409]
  })
}

test "a redraw can't change a won deal unasked, even on its closing day" {
  with_server(() => {
    draw_first_map()
    expect win(add_deal(in_california, 100), "2027-02-10").status() == 200
    expect admin().post("/deals/{add_deal(in_california, 100)}/lose", "\{}").status() == 204

    reply = admin().post("/redraws", west_goes_to(bo, "2027-02-10"))
    expect refusal_of(reply) == "409 settled" and reply.text_at("details.through") == "2027-02-10"
    _ = add("/redraws", west_goes_to(bo, "2027-02-11"))
  })
}

test "when a win races a backdated redraw, the credits agree with the map" {
  with_server(() => {
    draw_first_map()
    id = add_deal(in_california, 100, "2027-02-05")
    replies = simulate(only: [], () => tasks.map_index(2, i => if i == 0 {
      win(id, "2027-02-10")
    } else {
      admin().post("/redraws", west_goes_to(bo, "2027-02-01"))
    }))

    is_published = replies[1].status() == 201
    expect is_published or refusal_of(replies[1]) == "409 settled"
    expect replies[0].int_at("credits.0.person_id") == if is_published { bo } else { ann }
  })
}

test "a redraw can be withdrawn until a deal is won under it" {
  with_server(() => {
    draw_first_map()
    id = add("/redraws", west_goes_to(bo, "2027-02-01"))
    expect admin().get("/redraws").int_at("items.1.id") == id
    expect admin().delete("/redraws/{id}").status() == 204
    expect admin().delete("/redraws/{id}").status() == 404

    expect win(add_deal(in_california, 100), "2027-02-10").int_at("credits.0.person_id") == ann
    expect refusal_of(admin().delete("/redraws/1")) == "409 settled"
  })
}

test "a redraw that a later one needs is kept" {
  with_server(() => {
    draw_first_map()
    _ = add("/redraws", west_goes_to(bo, "2027-02-01"))
    expect refusal_of(admin().delete("/redraws/1")) == "409 unknown_territory"
    expect admin().get("/redraws").int_at("items.size") == 2
  })
}

fn drawing(name: Str, regions: Str, starts_on: Str) -> Text {
  territory = "\{\"name\":\"{name}\",\"covers\":\{\"regions\":{regions}}}"
  "\{\"starts_on\":\"{starts_on}\",\"territories\":[{territory}]}"
}

fn retiring_west(starts_on: Str) -> Text { `{"retired":["West"],"starts_on":"` + starts_on + `"}` }

// Ann has West, which covers CA, and redraw 2 gives it NV too from April 1.
fn with_west_due_to_grow(scene: fn()) {
  with_server(() => {
    _ = add_representative("Ann")
    _ = add(
      "/redraws",
      `
        {"starts_on":"2026-01-01","territories":[{"name":"West","covers":{"regions":["CA"]}}],
         "assignments":[{"territory":"West","person_id":2}]}
        `,
    )
    _ = add("/redraws", drawing("West", `["CA","NV"]`, "2027-04-01"))
    scene()
  })
}

test "a territory can't be retired while a later redraw would bring it back" {
  with_west_due_to_grow(() => {
    published = admin().get("/redraws").body
    for path in ["/redraws", "/previews"] {
      reply = admin().post(path, retiring_west("2027-02-01"))
      expect refusal_of(reply) == "409 unknown_territory"
      expect reply.json_at("details") == `{"territory":"West","on":"2027-04-01"}`
    }

    expect admin().get("/redraws").body == published
    expect admin().delete("/redraws/2").status() == 204
    _ = add("/redraws", retiring_west("2027-02-01"))
    _ = add("/redraws", drawing("Pacific", `["CA"]`, "2027-02-01"))
  })
}

test "it can once it's retired on that day too, and can then be drawn again" {
  with_west_due_to_grow(() => {
    for day in ["2027-04-01", "2027-02-01"] { _ = add("/redraws", retiring_west(day)) }
    for day in ["2027-02-01", "2027-04-01"] {
      expect admin().get("/map?on={day}").int_at("territories.size") == 0
    }

    _ = add("/redraws", drawing("West", `["CA"]`, "2027-06-01"))
    drawn = admin().get("/map?on=2027-06-01")
    expect drawn.text_at("territories.0.name") == "West"
      and drawn.json_at("territories.0.person_id") == "null"
  })
}

test "the database refuses to edit a redraw's day" {
  with_server(() => {
    draw_first_map()
    next_day = add("/redraws", west_goes_to(ann, "2027-02-11"))
    expect win(add_deal(in_california, 100), "2027-02-10").status() == 200
    expect admin().post("/deals/{add_deal(in_california, 100)}/lose", "\{}").status() == 204

    with db.Pool = db.new_pool(), db.Db = test_db.of_scene() {
      expect db.execute("update redraw set starts_on = '2027-02-09' where id = {next_day}") fails _

      expect db.execute(
        "insert into redraw (starts_on, days, percent) values ('2027-02-11', 10, 50)"
      ) == 1
      expect db.execute("delete from redraw where id = {next_day}") == 1
      expect db.execute("update account set name = 'Acme Inc' where id = {in_california}") == 1
    }
  })
}
