import json
import keys
import tasks
import server/db
import server/scenarios
import server/test_db
import ./drafts { handover, redraw_on }
import ./fixtures {
  add, add_deal, add_redraw, admin, ann, bo, draw_first_map, in_california, names, post_preview,
  post_redraw, refusal_of, win, with_acme, with_server,
}
import ./rules/samples { redraw_of }

with scenarios
with keys.Keys, keys.KeyChecks = fixtures.server_keys()

test "a redraw reads back as it was published" {
  with_server(() => {
    draw_first_map()
    sent = `
      {"starts_on":"2027-04-01","grace":{"days":30,"percent":80},"retired":["East"],
       "territories":[{"name":"Big","covers":{"regions":["ny","a,\"b\""],"min_employees":500}},
                      {"name":"Shops","covers":{"regions":["ny"],"industries":["retail"],"max_employees":9}}],
       "assignments":[{"territory":"Big","person_id":4},{"territory":"West","person_id":null}],
       "exceptions":[{"account_id":1,"person_id":3},{"account_id":2,"person_id":null}]}
      `
    id = add("/redraws", sent)
    expect redraw_of(admin().get("/redraws/{id}").body) == redraw_of(sent)
    expect admin().get("/redraws/99").status() == 404
  })
}

test "a refusal says which territories overlap, and when" {
  with_server(() => {
    _ = add_redraw(redraw_on("2027-04-01").draw("South", ["TX"]))
    reply = post_redraw(redraw_on("2027-04-01").draw("Gulf", ["TX"]))
    expect refusal_of(reply) == "409 overlap"
    expect reply.json_at("details") == `{"territory":"Gulf","other":"South","on":"2027-04-01"}`
  })
}

test "a redraw can only name people and accounts that exist" {
  with_server(() => {
    draw_first_map()
    expect refusal_of(post_redraw(handover("West", 99, "2027-04-01"))) == "409 unknown_person"
    unknown = redraw_on("2027-04-01").name_account(99, ann)
    expect refusal_of(post_redraw(unknown)) == "409 unknown_account"
  })
}

test "when two administrators draw over the same region at once, only one gets it" {
  with_server(() => {
    statuses =
      tasks.map_index(2, i => post_redraw(redraw_on("2027-04-01").draw("T{i}", ["TX"])).status())
    expect statuses.sorted() == [201, 409]
  })
}

test "a redraw can't change a won deal unasked, even on its closing day" {
  with_server(() => {
    draw_first_map()
    expect win(add_deal(in_california, 100), "2027-02-10").status() == 200
    expect admin().post("/deals/{add_deal(in_california, 100)}/lose", "\{}").status() == 204

    reply = post_redraw(handover("West", bo, "2027-02-10"))
    expect refusal_of(reply) == "409 settled" and reply.text_at("details.through") == "2027-02-10"
    _ = add_redraw(handover("West", bo, "2027-02-11"))
  })
}

test "when a win races a backdated redraw, the credits agree with the map" {
  with_server(() => {
    draw_first_map()
    id = add_deal(in_california, 100, "2027-02-05")
    replies = simulate(only: [], () => tasks.map_index(2, i => if i == 0 {
      win(id, "2027-02-10")
    } else {
      post_redraw(handover("West", bo, "2027-02-01"))
    }))

    is_published = replies[1].status() == 201
    expect is_published or refusal_of(replies[1]) == "409 settled"
    expect replies[0].int_at("credits.0.person_id") == if is_published { bo } else { ann }
  })
}

test "a redraw is only withdrawn once, and not if that would change a won deal unasked" {
  with_server(() => {
    draw_first_map()
    id = add_redraw(handover("West", bo, "2027-02-01"))
    expect admin().get("/redraws").int_at("items.1.id") == id
    expect admin().delete("/redraws/{id}").status() == 204
    expect admin().delete("/redraws/{id}").status() == 404

    expect win(add_deal(in_california, 100), "2027-02-10").int_at("credits.0.person_id") == ann
    expect refusal_of(admin().delete("/redraws/1")) == "409 settled"
  })
}

test "a redraw that a later one needs is kept" {
  with_server(() => {
    draw_first_map()
    _ = add_redraw(handover("West", bo, "2027-02-01"))
    expect refusal_of(admin().delete("/redraws/1")) == "409 unknown_territory"
    expect admin().get("/redraws").int_at("items.size") == 2
  })
}

// Spells each territory as in "West ca,nv Ann".
fn map_on(day: Str) -> List<Text> {
  reply = json.parse(admin().get("/map?on={day}").body)
  reply.at("territories").items().map(held => {
    regions = held.at("covers").at("regions").items().map(region => copy region.text())
    "{held.at("name").text()} {regions.join(",")} {names[held.at("person_id").opt_int() else 0]}"
  })
}

// Redraw 2 gives West NV too, from April 1.
fn with_west_due_to_grow(scene: fn()) {
  with_server(() => {
    draw_first_map()
    _ = add_redraw(redraw_on("2027-04-01").draw("West", ["CA", "NV"]))
    scene()
  })
}

test "a territory can't be retired while a later redraw would bring it back" {
  with_west_due_to_grow(() => {
    published = admin().get("/redraws").body
    retiring = redraw_on("2027-02-01").retire("West")
    for reply in [post_redraw(retiring), post_preview(retiring)] {
      expect refusal_of(reply) == "409 unknown_territory"
      expect reply.json_at("details") == `{"territory":"West","on":"2027-04-01"}`
    }

    expect admin().get("/redraws").body == published
    expect admin().delete("/redraws/2").status() == 204
    _ = add_redraw(retiring)
    _ = add_redraw(redraw_on("2027-02-01").draw("Pacific", ["CA"]))
  })
}

test "it can once it's retired on that day too, and can then be drawn again" {
  with_west_due_to_grow(() => {
    for day in ["2027-04-01", "2027-02-01"] { _ = add_redraw(redraw_on(day).retire("West")) }
    for day in ["2027-02-01", "2027-04-01"] { expect map_on(day) == ["East ny Cy"] }

    _ = add_redraw(redraw_on("2027-06-01").draw("West", ["CA"]))
    expect map_on("2027-06-01") == ["East ny Cy", "West ca nobody"]
    expect admin().get("/map?on=2027-06-01").json_at("territories.1.person_id") == "null"
  })
}

test "withdrawing a retirement may bring a territory back, vacant" {
  with_acme(() => {
    _ = add_redraw(redraw_on("2026-09-01").draw("West", ["CA", "NV"]))
    in_september = add_redraw(redraw_on("2026-09-01").retire("West"))
    _ = add_redraw(redraw_on("2026-07-01").retire("West"))

    expect admin().delete("/redraws/{in_september}").status() == 204
    expect map_on("2026-08-31") == ["East ny Cy"]
    expect map_on("2026-09-01") == ["East ny Cy", "West ca,nv nobody"]
  })
}

test "the database refuses to edit a redraw's day" {
  with_server(() => {
    draw_first_map()
    with db.Pool = db.new_pool(), db.Db = test_db.of_scene() {
      expect db.execute("update redraw set starts_on = '2026-02-09' where id = 1") fails _
      expect db.one<Text>("select starts_on from redraw where id = 1") == "2026-01-01"
    }
  })
}
