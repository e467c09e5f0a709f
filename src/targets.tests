import keys
import tasks
import server/scenarios
import ./fixtures { add, admin, draw_first_map, refusal_of, target_body, with_server }

with scenarios
with keys.Keys, keys.KeyChecks = fixtures.server_keys()

test "a territory has one target at a time, which can be replaced" {
  with_server(() => {
    draw_first_map()
    id = add("/targets", target_body("West", "2027-01-01", "2027-03-31", 900))
    _ = add("/targets", target_body("East", "2027-01-01", "2027-03-31", 900))
    _ = add("/targets", target_body("West", "2027-04-01", "2027-06-30", 900))
    expect admin().get("/targets").text_at("items.2.period.last_day") == "2027-06-30"

    one_day = target_body("West", "2027-03-31", "2027-03-31", 1)
    expect refusal_of(admin().post("/targets", one_day)) == "409 overlap"
    expect admin().delete("/targets/{id}").status() == 204
    _ = add("/targets", one_day)
  })
}

test "a target needs a territory, and a period that runs forward" {
  with_server(() => {
    draw_first_map()
    unknown = target_body("South", "2027-01-01", "2027-01-01", 1)
    expect refusal_of(admin().post("/targets", unknown)) == "409 unknown_territory"
    expect admin().post("/targets", target_body("West", "2027-01-02", "2027-01-01", 1)).status()
      == 400
  })
}

test "when the same target is set twice at once, it's only counted once" {
  with_server(() => {
    draw_first_map()
    body = target_body("West", "2027-01-01", "2027-03-31", 900)
    expect tasks.map_index(2, _ => admin().post("/targets", body).status()).sorted() == [201, 409]
  })
}
