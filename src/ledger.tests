import json
import keys
import random
import server/scenarios
import ./drafts { handover }
import ./fixtures {
  add_deal, add_redraw, admin, ann, bo, correct, cy, draw_first_map, follow, in_california,
  in_new_york, in_texas, win, with_server,
}

with scenarios
with keys.Keys, keys.KeyChecks = fixtures.server_keys()

data Line is Json { deal_id: Int, cents: Int }

// Each line's deal and cents, from all of the pages.
fn listed_cents(query: Str) -> List<(Int, Int)> {
  follow<Line>("/ledger?{query}").map(line => (line.deal_id, line.cents))
}

test "the ledger is ordered by day, then deal, then as booked" {
  with_server(() => {
    draw_first_map()
    for account in [in_california, in_new_york, in_texas] { _ = add_deal(account, 100) }
    expect win(3, "2027-02-02").status() == 200 and win(2, "2027-02-01").status() == 200
    expect correct(3, 30, "2027-02-02").status() == 200
      and correct(2, 0, "2027-02-02").status() == 200
    expect correct(2, 5, "2027-02-02").status() == 200
      and correct(2, 6, "2027-02-03").status() == 200
    expect win(1, "2027-02-02").status() == 200

    days = "first_day=2027-02-01&last_day=2027-02-02"
    for limit in [1, 2, 100] {
      expect listed_cents("{days}&limit={limit}")
        == [(2, 100), (1, 100), (2, -100), (2, 5), (3, 100), (3, -70)]
    }

    expect listed_cents("{days}&limit=2&person_id={cy}") == [(2, 100), (2, -100), (2, 5)]
    expect listed_cents("first_day=2027-02-03&last_day=2027-02-03") == [(2, 1)]

    reply = admin().get("/ledger?{days}")
    expect reply.json_at("items.0")
      == `{"deal_id":2,"booked_on":"2027-02-01","basis":"territory","person_id":4,"territory":"East","cents":100}`
    expect reply.json_at("items.5")
      == `{"deal_id":3,"booked_on":"2027-02-02","reason":"Typo","basis":"unassigned","cents":-70}`
    expect admin().get("/ledger?first_day=2027-02-02&last_day=2027-02-01").status() == 400
  })
}

data Paid is Json { person_id: Int?, cents: Int }
data Booked { day: Text, deal_id: Int, paid: Paid }

fn booked_in(reply: scenarios.Reply, path: Str, deal_id: Int, day: Str) -> List<Booked> {
  json.decode<List<Paid>>(reply.json_at(path)).map(paid => Booked { day, deal_id, paid })
}

// West changes hands, so a page may end inside a win as well as inside an adjustment.
test "its pages have each booked line once, for any days, person and limit" (seed: Int) {
  set_time_limit(120s)
  with_server(() => {
    draw_first_map()
    _ = add_redraw(handover("West", bo, "2027-02-02"))
    var rng = random.new(seed), booked = List<Booked>()
    for _ in 0..10 {
      id = add_deal([in_california, in_california, in_new_york, in_texas][rng.below(4)], 100)
      var day = rng.between(1, 4)
      booked.append(booked_in(win(id, "2027-02-0{day}"), "credits", id, "2027-02-0{day}"))
      for number in 0..rng.below(3) {
        day += rng.below(2)
        reply = correct(id, 200 + 100 * number, "2027-02-0{day}")
        booked.append(booked_in(reply, "adjustments.{number}.lines", id, "2027-02-0{day}"))
      }
    }

    booked.sort_by(line => (line.day[..], line.deal_id))
    for limit in [1, 2, 3] {
      for person in [0, [ann, cy, bo][rng.below(3)]] {
        (first, last) = ("2027-02-0{rng.between(1, 3)}", "2027-02-0{rng.between(3, 6)}")
        whose = if person == 0 { "" } else { "&person_id={person}" }
        expected = booked.filter(
          line => first <= line.day <= last and (person == 0 or line.paid.person_id == person)
        )
        expect listed_cents("first_day={first}&last_day={last}&limit={limit}{whose}")
          == expected.map(line => (line.deal_id, line.paid.cents))
      }
    }
  })
}
