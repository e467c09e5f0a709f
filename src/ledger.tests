import json
import keys
import server/scenarios
import ./fixtures {
  add_deal, admin, bo, correct, draw_first_map, in_california, in_new_york, in_texas, win,
  with_server,
}

with scenarios
with keys.Keys, keys.KeyChecks = fixtures.server_keys()

data Line is Json { deal_id: Int, cents: Int }
data Listed is Json { items: List<Line>, next: Text? }

// Follows the pages to the end, and returns each line's deal and cents.
fn follow(query: Str) -> List<(Int, Int)> {
  var lines = List<(Int, Int)>(), after = ""
  loop {
    page = json.decode<Listed>(admin().get("/ledger?{query}&after={after}").body)
    lines.append(page.items.map(line => (line.deal_id, line.cents)))
    after = page.next else return lines
  }
}

test "the ledger is ordered by day, then deal, then as booked" {
  with_server(() => {
    draw_first_map()
    for account in [in_california, in_new_york, in_texas] { _ = add_deal(account, 100) }
    expect win(3, "2027-02-02").status() == 200 and win(2, "2027-02-01").status() == 200
    expect correct(3, 30, "2027-02-02").status() == 200
      and correct(2, 0, "2027-02-02").status() == 200
    expect correct(2, 5, "2027-02-02").status() == 200
      and correct(2, 6, "2027-02-03").status() == 200
    expect win(1, "2027-02-02").status() == 200

    days = "first_day=2027-02-01&last_day=2027-02-02"
    for limit in [1, 2, 100] {
      expect follow("{days}&limit={limit}")
        == [(2, 100), (1, 100), (2, -100), (2, 5), (3, 100), (3, -70)]
    }

    expect follow("{days}&limit=2&person_id={bo}") == [(2, 100), (2, -100), (2, 5)]
    expect follow("first_day=2027-02-03&last_day=2027-02-03") == [(2, 1)]

    reply = admin().get("/ledger?{days}")
    expect reply.json_at("items.0")
      == `{"deal_id":2,"booked_on":"2027-02-01","basis":"territory","person_id":3,"territory":"East","cents":100}`
    expect reply.json_at("items.5")
      == `{"deal_id":3,"booked_on":"2027-02-02","reason":"Typo","basis":"unassigned","cents":-70}`
    expect admin().get("/ledger?first_day=2027-02-02&last_day=2027-02-01").status() == 400
  })
}
