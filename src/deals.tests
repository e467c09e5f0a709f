import keys
import server/scenarios
import ./drafts { redraw_on }
import ./fixtures {
  add, add_account, add_deal, add_redraw, admin, ann, correct, deal_body, draw_first_map, follow,
  in_california, in_new_york, refusal_of, win, with_server,
}

with scenarios
with keys.Keys, keys.KeyChecks = fixtures.server_keys()

test "a deal needs an account, a value in range and a day that has come" {
  with_server(() => {
    account = add_account("CA")
    expect refusal_of(admin().post("/deals", deal_body(99, 1, "2027-03-01")))
      == "409 unknown_account"
    expect refusal_of(admin().post("/deals", deal_body(account, 1, "2027-03-02")))
      == "400 future_date"
    for cents in [-1, 1_000_000_000_001] {
      expect admin().post("/deals", deal_body(account, cents, "2027-03-01")).status() == 400
    }

    id = add("/deals", `{"account_id":1,"name":"Pilot","value_cents":0}`)
    expect admin().get("/deals/{id}").text_at("opened_on") == "2027-03-01"
  })
}

test "a deal can change in value until it's closed" {
  with_server(() => {
    id = add_deal(add_account("CA"), 100)
    expect admin().patch("/deals/{id}", `{"value_cents":250}`).status() == 204
    expect admin().post("/deals/{id}/lose", "\{}").status() == 204
    expect refusal_of(admin().patch("/deals/{id}", `{"value_cents":1}`)) == "409 closed"

    deal = admin().get("/deals/{id}")
    expect deal.int_at("value_cents") == 250 and deal.text_at("closed_on") == "2027-03-01"
  })
}

test "a deal closes between the day that it was opened and today" {
  with_server(() => {
    path = "/deals/{add_deal(add_account("CA"), 100, "2027-02-01")}/lose"
    expect refusal_of(admin().post(path, `{"closed_on":"2027-01-31"}`)) == "409 before_opening"
    expect refusal_of(admin().post(path, `{"closed_on":"2027-03-02"}`)) == "400 future_date"
    expect admin().post(path, `{"closed_on":"2027-02-01"}`).status() == 204
  })
}

test "deals are listed by account and by status" {
  with_server(() => {
    (first, second) = (add_account("CA"), add_account("NY"))
    ids = [first, first, second].map(account => add_deal(account, 100))
    expect admin().post("/deals/{ids[0]}/lose", "\{}").status() == 204

    listed = admin().get("/deals?account_id={first}&status=open")
    expect listed.int_at("items.size") == 1 and listed.int_at("items.0.id") == ids[1]
  })
}

test "a retry doesn't open a deal twice, even if a reply is lost" {
  with_server(() => {
    body = deal_body(add_account("CA"), 100, "2027-02-01")
    client = admin().with_header("idempotency-key", "k")
    _ = simulate(only: [:lost_reply], () => client.post("/deals", body))
    expect client.post("/deals", body).status() == 201
    expect admin().get("/deals").int_at("items.size") == 1
  })
}

fn listed_ids(query: Str) -> List<Int> { follow<Added>("/deals?{query}").map(deal => deal.id) }

test "someone's deals are each listed once, whatever the other filters and the limit" {
  with_server(() => {
    draw_first_map()
    _ = add_redraw(redraw_on("2027-01-01").draw("West", ["CA", "NV"]))
    nevada = add_account("NV")
    for account in [in_california, in_new_york, nevada, nevada, in_california, in_california] {
      expect win(add_deal(account, 100), "2027-02-01").status() == 200
    }

    _ = add_deal(in_california, 100)
    expect correct(3, 50, "2027-02-02").status() == 200
    for limit in [1, 2, 100] {
      anns = "credited_to={ann}&limit={limit}"
      expect listed_ids(anns) == [1, 3, 4, 5, 6]
        and listed_ids("{anns}&status=won") == [1, 3, 4, 5, 6]
      expect listed_ids("{anns}&account_id={in_california}") == [1, 5, 6]
      expect listed_ids("{anns}&status=open").is_empty()
    }
  })
}
