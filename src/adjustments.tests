import keys
import server/db { Schema }
import server/scenarios
import server/test_db
import ./database
import ./main
import ./drafts { handover, redraw_on }
import ./fixtures {
  add_deal, add_redraw, admin, ann, bo, correct, cy, fields_of, get_credits, in_california,
  in_new_york, names, post_preview, post_redraw, refusal_of, restating, spelled, win, with_acme,
}

with scenarios
with keys.Keys, keys.KeyChecks = fixtures.server_keys()

// Bo takes West on July 1, by redraw 2. Acme's deal is won on July 31, so Ann has a grace share of
// 300,000 and Bo has 600,000.
fn with_won_deal(scene: fn()) {
  with_acme(() => {
    _ = add_redraw(handover("West", bo, "2026-07-01"))
    expect win(1, "2026-07-31").status() == 200
    scene()
  })
}

// Each person's credited, grace and adjusted cents, in a month of 31 days.
fn statements(month: Str) -> List<Text> {
  reply = admin().get("/statements?first_day=2026-{month}-01&last_day=2026-{month}-31")
  List.filled_by(reply.int_at("statements.size"), at => {
    cents =
      ["credited", "grace", "adjusted"].map(part => reply.json_at("statements.{at}.{part}_cents"))
    "{names[reply.int_at("statements.{at}.person_id")]} {cents.join(" ")}"
  })
}

// ## Corrections

test "a correction is booked on its own day, and leaves the paid month alone" {
  with_won_deal(() => {
    expect get_credits(1).json_at("adjustments") == "[]"

    reply = correct(1, 90_001, "2026-08-05")
    expect reply.status() == 200 and reply.body == get_credits(1).body
    expect spelled(reply, "adjustments.0.lines")
      == ["Ann -270000 West since 2026-07-01", "Bo -539999 West"]
    expect reply.text_at("adjustments.0.booked_on") == "2026-08-05"
    expect reply.text_at("adjustments.0.reason") == "Typo"
    expect spelled(reply, "credits") == ["Ann 30000 West since 2026-07-01", "Bo 60001 West"]
    expect reply.int_at("value_cents") == 90_001
    expect admin().get("/deals/1").int_at("value_cents") == 90_001
    expect statements("07") == ["Ann 300000 300000 0", "Bo 600000 0 0"]
    expect statements("08") == ["Ann -270000 -270000 -270000", "Bo -539999 0 -539999"]

    // The same again books nothing, so no day is too early for it.
    for day in ["2026-08-05", "2026-01-01"] { expect correct(1, 90_001, day).body == reply.body }
  })
}

test "a canceled deal stays won, and can be corrected again on its own terms" {
  with_won_deal(() => {
    canceled = correct(1, 0, "2026-08-05")
    expect spelled(canceled, "adjustments.0.lines")
      == ["Ann -300000 West since 2026-07-01", "Bo -600000 West"]
    expect canceled.json_at("credits") == "[]"
      and admin().get("/deals/1").text_at("status") == "won"
    expect admin().get("/deals?credited_to={ann}").int_at("items.size") == 1

    restored = correct(1, 900_000, "2026-12-01")
    expect spelled(restored, "adjustments.1.lines")
      == ["Ann 300000 West since 2026-07-01", "Bo 600000 West"]
    expect refusal_of(correct(1, 800_000, "2026-11-30")) == "409 too_early"
    expect get_credits(1).body == restored.body
    expect correct(1, 800_000, "2026-12-01").int_at("adjustments.size") == 3
  })
}

test "a correction needs a won deal, a reason, and a day between the win and today" {
  with_won_deal(() => {
    (open, lost) = (add_deal(1, 5), add_deal(1, 5))
    expect admin().post("/deals/{lost}/lose", "\{}").status() == 204
    expect not admin().get("/deals/{open}/forecast").contains("adjustments")

    rows = test_db.read_rows()
    for body in [
      `{"value_cents":1}`,
      `{"value_cents":1,"reason":" "}`,
      `{"value_cents":1,"reason":"` + "a".repeat(101) + `"}`,
      `{"value_cents":-1,"reason":"Typo"}`,
    ] {
      expect admin().post("/deals/1/corrections", body).status() == 400
    }

    for id in [open, lost] {
      expect refusal_of(correct(id, 1, "2027-03-01")) == "409 not_won"
    }

    expect correct(99, 1, "2027-03-01").status() == 404
    expect refusal_of(correct(1, 1, "2027-03-02")) == "400 future_date"
    expect refusal_of(correct(1, 1, "2026-07-30")) == "409 too_early"
    expect test_db.read_rows() == rows

    expect correct(1, 1, "2026-07-31").status() == 200
    reply = admin().post("/deals/1/corrections", `{"value_cents":2,"reason":"Typo"}`)
    expect reply.text_at("adjustments.1.booked_on") == "2027-03-01"
  })
}

test "the database keeps what's booked, and a won deal's value in step with it" {
  with_won_deal(() => {
    expect correct(1, 5, "2026-08-05").status() == 200
    expect admin().post("/deals/{add_deal(1, 5)}/lose", "\{}").status() == 204

    with db.Pool = db.new_pool(), db.Db = test_db.of_scene() {
      expect db.execute("update deal set value_cents = 6 where id = 1") fails _
      expect db.execute("update deal set name = 'Other' where id = 1") fails _
      expect db.execute("update deal set opened_on = closed_on where id = 1") fails _
      expect db.execute("update deal set value_cents = 6 where id = 2") fails _
      expect db.execute("update credit set booked_on = '2026-08-06' where adjustment = 1") fails _
      expect db.execute("delete from credit where adjustment = 1") fails _
    }
  })
}

fn steps_before_adjustments() -> List<db.Step> {
  steps = database.Migrations.steps
  at = steps.find_where(
    step => step.statement().with_placeholders().contains("add column adjustment")
  )
  copy steps[..at else panic("a step adds that column")]
}

test "a database from before adjustments still opens, and its deals can be corrected" {
  test_db.run(
    main.main,
    steps_before_adjustments(),
    inserts: [
      """
        insert into account (name, region, industry, employees) values ('Acme', 'ca', 'tech', 5);
        with won as (
          insert into deal (account_id, name, value_cents, status, opened_on, closed_on)
          values (1, 'Renewal', 70, 'won', '2026-05-10', '2026-07-31') returning id)
        insert into credit (deal_id, position, basis, cents) select id, 0, 'unassigned', 70 from won
        """,
    ],
    () => {
      expect spelled(get_credits(1), "credits") == ["nobody 70 unassigned"]
      expect spelled(correct(1, 7, "2026-08-05"), "adjustments.0.lines")
        == ["nobody -63 unassigned"]
    },
  )
}

// ## Late redraws

test "a late redraw or withdrawal that changes no won deal goes through, and books nothing" {
  with_won_deal(() => {
    id = add_redraw(handover("East", bo, "2026-07-10"))
    expect admin().delete("/redraws/{id}").status() == 204
    _ = add_redraw(handover("East", bo, "2026-07-10"), restating("2026-01-01"))
    expect get_credits(1).json_at("adjustments") == "[]"
  })
}

test "a late handover is refused until it restates the deal, on a day that isn't too early" {
  with_won_deal(() => {
    (late, map) = (handover("West", cy, "2026-07-16"), admin().get("/map").body)
    for query in ["", "restate=false&reason=Late", "reason=Late"] {
      refused = post_redraw(late, query)
      expect refusal_of(refused) == "409 settled" and refused.text_at("details.deals") == "1"
    }

    expect refusal_of(post_redraw(late, restating("2026-07-30"))) == "409 too_early"
    expect admin().get("/map").body == map and get_credits(1).json_at("adjustments") == "[]"

    _ = add_redraw(late, restating("2026-08-05"))
    expect spelled(get_credits(1), "adjustments.0.lines")
      == ["Bo -600000 West", "Bo 218750 West since 2026-07-16", "Cy 381250 West"]
  })
}

test "a later win that needs no adjusting is in `through`, but doesn't make a day too early" {
  with_acme(() => {
    birch = add_deal(in_new_york, 500, "2026-05-10")
    expect win(1, "2026-07-31").status() == 200 and win(birch, "2026-09-01").status() == 200

    late = handover("West", bo, "2026-07-01")
    refused = post_redraw(late)
    expect refusal_of(refused) == "409 settled"
    expect refused.json_at("details") == `{"deals":"1","through":"2026-09-01"}`

    _ = add_redraw(late, restating("2026-08-05"))
    expect spelled(get_credits(1), "adjustments.0.lines")
      == ["Ann -900000 West", "Ann 300000 West since 2026-07-01", "Bo 600000 West"]
    expect get_credits(birch).json_at("adjustments") == "[]"
  })
}

test "a line of no cents needs no restating, and goes once the deal is corrected" {
  with_acme(() => {
    expect admin().patch("/deals/1", `{"value_cents":0}`).status() == 204
    expect spelled(win(1, "2026-07-31"), "credits") == ["Ann 0 West"]
    _ = add_redraw(handover("West", bo, "2026-07-01"))
    expect spelled(get_credits(1), "credits") == ["Ann 0 West"]

    corrected = correct(1, 900_000, "2026-08-05")
    expect corrected.int_at("adjustments.size") == 1
    for path in ["adjustments.0.lines", "credits"] {
      expect spelled(corrected, path) == ["Ann 300000 West since 2026-07-01", "Bo 600000 West"]
    }
  })
}

test "a preview shows what restating would book, and books nothing" {
  with_won_deal(() => {
    rows = test_db.read_rows()
    said = post_preview(handover("West", cy, "2026-07-16"))
    expect said.json_at("restated_deal_ids") == "[1]" and said.json_at("changed_deal_ids") == "[]"

    people = fields_of(said, "people", ["person_id", "adjusted_cents", "effect"])
    expect people == [`3 -381250 "hurt"`, `4 381250 "helped"`]
    expect test_db.read_rows() == rows
  })
}

test "withdrawing a handover gives the deal back" {
  with_won_deal(() => {
    expect refusal_of(admin().delete("/redraws/2")) == "409 settled"
    expect admin().delete("/redraws/2?{restating("2026-08-05")}").status() == 204
    expect spelled(get_credits(1), "adjustments.0.lines")
      == ["Ann -300000 West since 2026-07-01", "Bo -600000 West", "Ann 900000 West"]
    expect statements("08") == ["Ann 600000 -300000 600000", "Bo -600000 0 -600000"]
  })
}

test "a late exception is in the ledger with its reason" {
  with_won_deal(() => {
    _ = add_redraw(redraw_on("2026-07-20").name_account(in_california, cy), restating("2026-08-05"))
    path = "/ledger?first_day=2026-07-01&last_day=2026-08-31"
    listed = admin().get(path)
    expect spelled(listed, "items") == [
      "Ann 300000 West since 2026-07-01",
      "Bo 600000 West",
      "Ann -300000 West since 2026-07-01",
      "Bo -600000 West",
      "Cy 900000 exception",
    ]

    for at in 0..5 {
      expect listed.text_at("items.{at}.booked_on")
        == if at < 2 { "2026-07-31" } else { "2026-08-05" }
      expect listed.json_at("items.{at}").contains(`"reason":"Signed late"`) == (at >= 2)
    }

    first = admin().get("{path}&limit=2")
    second = admin().get("{path}&limit=2&after={first.text_at("next")}")
    third = admin().get("{path}&limit=2&after={second.text_at("next")}")
    expect [first, second, third].flat_map(page => spelled(page, "items"))
      == spelled(listed, "items")
    expect admin().get("{path}&person_id=3").int_at("items.size") == 2
    expect admin().get("/deals?credited_to=4").int_at("items.size") == 1
  })
}

test "another territory is another line, though nobody's total changes" {
  with_won_deal(() => {
    renamed = redraw_on("2026-07-01").retire("West").draw("Pacific", ["CA"]).assign("Pacific", bo)
    expect refusal_of(post_redraw(renamed)) == "409 settled"
    _ = add_redraw(renamed, restating("2026-08-05"))
    expect spelled(get_credits(1), "adjustments.0.lines")
      == ["Bo -600000 West", "Bo 600000 Pacific"]
    expect statements("08") == ["Bo 0 0 0"]
  })
}

test "other refusals come before settled, and one deal that's too early stops them all" {
  with_won_deal(() => {
    expect win(add_deal(1, 5, "2026-05-10"), "2026-08-06").status() == 200
    (late, rows) = (handover("West", cy, "2026-07-16"), test_db.read_rows())
    north = redraw_on("2026-07-10").draw("North", ["CA"])
    for query in ["", restating("2026-08-05")] {
      expect refusal_of(post_redraw(north, query)) == "409 overlap"
      expect refusal_of(admin().delete("/redraws/1?{query}")) == "409 unknown_territory"
    }

    for query in ["", "&reason=", "&reason=%20", "&reason=a%00", "&reason=a&booked_on=2027-03-02"] {
      expect post_redraw(late, "restate=true{query}").status() == 400
      expect admin().delete("/redraws/2?restate=true{query}").status() == 400
    }

    expect post_redraw(late).text_at("details.deals") == "2"
    expect refusal_of(post_redraw(late, restating("2026-08-05"))) == "409 too_early"
    expect test_db.read_rows() == rows
  })
}
