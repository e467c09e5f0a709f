import keys
import server/scenarios
import server/test_db
import ./drafts { Draft, handover, redraw_on }
import ./fixtures {
  add, add_deal, admin, ann, bo, cy, draw_first_map, fields_of, in_california, in_new_york,
  post_preview, post_redraw, refusal_of, signed_in, target_body, win, with_acme, with_server,
}

with scenarios
with keys.Keys, keys.KeyChecks = fixtures.server_keys()

test "a preview says who gains and who loses, and saves nothing" {
  with_server(() => {
    draw_first_map()
    id = add_deal(in_california, 1_000)
    expect win(add_deal(in_california, 7), "2027-02-01").status() == 200
    _ = add("/targets", target_body("West", "2027-01-01", "2027-02-28", 1))
    _ = add("/targets", target_body("West", "2027-03-01", "2027-04-30", 6_100))

    rows = test_db.read_rows()
    proposed = handover("West", bo, "2027-04-01").grace_days(10)
    reply = post_preview(proposed)
    expect test_db.read_rows() == rows
    expect reply.text_at("closed_on") == "2027-04-01"
      and reply.json_at("changed_deal_ids") == "[{id}]"
    expect reply.int_at("people.0.person_id") == ann and reply.text_at("people.0.effect") == "hurt"
    expect reply.json_at("people.0.before")
      == `{"credit_cents":1000,"pipeline_cents":1000,"target_cents":6100}`
    expect reply.json_at("people.0.after")
      == `{"credit_cents":500,"pipeline_cents":0,"target_cents":3100}`
    expect reply.int_at("people.1.person_id") == bo and reply.text_at("people.1.effect") == "helped"

    later = post_preview(proposed, "closed_on=2027-04-09")
    expect later.int_at("people.0.after.credit_cents") == 100
  })
}

test "someone who gains on open deals and loses on won ones, or the reverse, is mixed" {
  with_acme(() => {
    birch = add_deal(in_new_york, 1_000_000, "2026-05-10")
    won = add_deal(in_california, 300_000, "2026-05-10")
    expect win(won, "2026-07-31").status() == 200

    swapped = handover("West", cy, "2026-07-01").assign("East", ann)
    said = post_preview(swapped, "closed_on=2099-01-01")
    fields = [
      "person_id", "before.credit_cents", "after.credit_cents", "before.pipeline_cents",
      "after.pipeline_cents", "adjusted_cents", "effect",
    ]

    expect fields_of(said, "people", fields) == [
      "{ann} 900000 1000000 900000 1000000 -200000 \"mixed\"",
      "{cy} 1000000 900000 1000000 900000 200000 \"mixed\"",
    ]

    expect said.json_at("changed_deal_ids") == "[1,{birch}]"
    expect said.json_at("restated_deal_ids") == "[{won}]"
  })
}

test "a preview is refused for whatever else would stop the redraw, but never as settled" {
  with_server(() => {
    draw_first_map()
    expect win(add_deal(in_california, 7), "2027-02-01").status() == 200
    overlapping = redraw_on("2027-04-01").draw("All", [])
    expect refusal_of(post_preview(overlapping)) == "409 overlap"
    expect post_preview(handover("West", bo, "2027-02-01")).status() == 200
    expect refusal_of(post_preview(handover("West", 99, "2027-04-01"))) == "409 unknown_person"
  })
}

test "a preview refuses a name or a label that the database can't store" {
  with_server(() => {
    for (name, region) in [("a\u{0}b", "CA"), ("West", "a\u{0}b")] {
      proposed = redraw_on("2027-04-01").draw(name, [region])
      said = post_preview(proposed)
      expect said.status() == 400 and said.body == post_redraw(proposed).body
    }
  })
}

test "a preview is for administrators, and doesn't look back" {
  with_server(() => {
    draw_first_map()
    proposed = handover("West", bo, "2027-02-01")
    expect signed_in(ann).post("/previews", proposed.body()).status() == 403
    expect post_preview(proposed).text_at("closed_on") == "2027-03-01"
    expect refusal_of(post_preview(proposed, "closed_on=2027-02-28")) == "400 past_date"
  })
}

type Few = Int where 0 <= it <= 3
data Move { wait: Few, west: Few, named: Few, grace_weeks: Few }
type Moves = List<Move> where it.size <= 3

fn person_or_nobody(choice: Few) -> Int? { [ann, bo, cy].get(choice - 1) }

fn draft_of(move: Move) -> Draft {
  handover("West", person_or_nobody(move.west), "2027-03-0{move.wait * 2 + 1}")
    .name_account(in_new_york, person_or_nobody(move.named))
    .grace_days(move.grace_weeks * 7)
}

// What the other routes say of each person: their forecast credit, and their target.
fn standings(deal_ids: [Int]) -> Map<(Text, Text), Int> {
  var totals = Map<(Text, Text), Int>()
  for id in deal_ids {
    forecast = json.parse(admin().get("/deals/{id}/forecast?closed_on=2027-03-06").body)
    for line in forecast.at("credits").items() {
      person = line.at("person_id").opt_int().map(number => "{number}") else "null"
      totals.get_or_insert((person, "credit_cents"), 0) += line.at("cents").int()
    }
  }

  reply = admin().get("/statements?first_day=2027-01-01&last_day=2027-12-31")
  for at in 0..reply.int_at("statements.size") {
    person = reply.json_at("statements.{at}.person_id")
    totals[(person, "target_cents")] = reply.int_at("statements.{at}.target_cents")
  }

  totals.retain((_, cents) => cents != 0)
  totals
}

test "publishing a redraw does what its preview said" (moves: Moves) {
  set_time_limit(120s)
  with_server(() => {
    draw_first_map()
    deal_ids = [add_deal(1, 1_001), add_deal(2, 333), add_deal(1, 77, "2027-03-01"), add_deal(3, 5)]
    _ = add("/targets", target_body("West", "2027-01-01", "2027-12-31", 1_000_000))

    var expected = standings(deal_ids)
    for move in moves {
      said = post_preview(draft_of(move), "closed_on=2027-03-06")
      published = post_redraw(draft_of(move))
      if published.status() != 201 {
        expect refusal_of(published) == "409 other_grace" and said.body == published.body
        continue
      }

      for at in 0..said.int_at("people.size") {
        for field in ["credit_cents", "target_cents"] {
          edit cents = expected.get_or_insert((said.json_at("people.{at}.person_id"), field), 0)
          expect cents == said.int_at("people.{at}.before.{field}")
          cents = said.int_at("people.{at}.after.{field}")
        }
      }

      expected.retain((_, cents) => cents != 0)
      expect standings(deal_ids) == expected
    }
  })
}
