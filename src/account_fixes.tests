// Fixing an account that was entered wrongly.
import keys
import server/scenarios
import server/test_db
import ./drafts { handover, redraw_on }
import ./fixtures {
  add_account, add_deal, add_redraw, admin, ann, bo, fix_acme, fix_body, get_credits, in_california,
  in_new_york, july_forecast, listed_account, owners_listed, refusal_of, restating, signed_in,
  spelled, win, with_acme,
}

with scenarios
with keys.Keys, keys.KeyChecks = fixtures.server_keys()

const to_new_york: Str = `{"profile":{"region":"NY","industry":"tech","employees":50}}`

test "a new name leaves the profile, the deals and other accounts alone" {
  with_acme(() => {
    expect fix_acme(`{"name":"Acme Corp"}`).status() == 204
    expect listed_account(in_california) == "Acme Corp ca tech 50"
      and listed_account(in_new_york) == "Birch ny tech 50"
    expect july_forecast() == ["Ann 900000 West"]
  })
}

test "a fix needs an administrator, an account and a sound body, or it changes nothing" {
  with_acme(() => {
    (representative, renamed) = (signed_in(ann), `{"name":"Acme Corp"}`)
    rows = test_db.read_rows()
    expect representative.patch("/accounts/1", renamed).status() == 403
    expect admin().patch("/accounts/999", renamed).status() == 404
    for body in [
      `{}`,
      `{"name":" "}`,
      `{"name":null}`,
      `{"name":"A\u0000"}`,
      `{"name":"` + "a".repeat(101) + `"}`,
      `{"name":"Acme Corp","profile":null}`,
      `{"profile":{"region":"NY","industry":"tech"}}`,
      fix_body("NY", employees: -1),
      fix_body(" "),
      fix_body("NY").replace("Acme Corp", ""),
    ] {
      expect fix_acme(body).status() == 400
    }

    expect listed_account(in_california) == "Acme ca tech 50" and test_db.read_rows() == rows
  })
}

test "a new region counts from the start, and isn't a handover or a redraw" {
  with_acme(() => {
    other = add_account("CA")
    redraws = admin().get("/redraws").body
    expect fix_acme(to_new_york).status() == 204
    expect listed_account(in_california) == "Acme ny tech 50"
      and listed_account(other) == "Acme ca tech 50"
    expect owners_listed(in_california) == ["Cy East from 2026-01-01"]
      and july_forecast() == ["Cy 900000 East"]
    expect admin().get("/redraws").body == redraws

    rows = test_db.read_rows()
    expect fix_acme(to_new_york).status() == 204 and fix_acme(`{"name":"Acme"}`).status() == 204
    expect test_db.read_rows() == rows
  })
}

test "a fixed account has the handovers of its right territory" {
  with_acme(() => {
    _ = add_redraw(handover("East", bo, "2026-07-01"))
    expect fix_acme(to_new_york).status() == 204
    expect july_forecast() == ["Cy 300000 East since 2026-07-01", "Bo 600000 East"]
  })
}

test "a reclassification still takes over from its own day" {
  with_acme(() => {
    _ = add_redraw(redraw_on("2026-07-01").reclassify(in_california, "CA"))
    expect fix_acme(to_new_york, "replace_first=true").status() == 204
    expect owners_listed(in_california) == ["Cy East from 2026-01-01", "Ann West from 2026-07-01"]
    expect july_forecast() == ["Cy 300000 East since 2026-07-01", "Ann 600000 West"]
    expect listed_account(in_california) == "Acme ca tech 50"

    // A new name keeps the first profile, and not the one that's listed.
    expect fix_acme(`{"name":"Acme Corp"}`).status() == 204
    expect owners_listed(in_california) == ["Cy East from 2026-01-01", "Ann West from 2026-07-01"]
  })
}

test "a fixed account keeps its exception" {
  with_acme(() => {
    _ = add_redraw(redraw_on("2026-03-01").name_account(in_california, bo))
    expect fix_acme(to_new_york).status() == 204
    expect owners_listed(in_california)
      == ["Cy East from 2026-01-01", "Bo exception from 2026-03-01"]
    expect july_forecast() == ["Bo 900000 exception"]
  })
}

test "a name and a profile are fixed together, even to one that no territory covers" {
  with_acme(() => {
    expect fix_acme(fix_body(" TX ")).status() == 204
    expect listed_account(in_california) == "Acme Corp tx tech 50"
    expect owners_listed(in_california).is_empty()
      and july_forecast() == ["nobody 900000 unassigned"]
  })
}

// ## Won deals

test "a fix that would change a won deal is refused whole, until it restates the deal" {
  with_acme(() => {
    expect win(1, "2026-07-31").status() == 200
    other = add_deal(add_account("CA"), 5, "2026-05-10")
    untouched = win(other, "2026-09-01").body

    (moved, rows) = (fix_body("NY", employees: 7), test_db.read_rows())
    for query in ["", "restate=false&reason=Typo", "reason=Typo"] {
      refused = fix_acme(moved, query)
      expect refusal_of(refused) == "409 settled" and refused.text_at("details.deals") == "1"
      expect refused.text_at("details.through") == "2026-07-31"
    }

    expect fix_acme(moved, "restate=true").status() == 400
    for (day, refusal) in [("2026-07-30", "409 too_early"), ("2027-03-02", "400 future_date")] {
      expect refusal_of(fix_acme(moved, "restate=true&reason=Typo&booked_on={day}")) == refusal
    }

    expect test_db.read_rows() == rows

    // The second time books nothing more.
    for _ in 0..2 {
      expect fix_acme(moved, restating("2026-08-05")).status() == 204
    }

    saved = get_credits(1)
    expect listed_account(in_california) == "Acme Corp ny tech 7"
      and saved.int_at("adjustments.size") == 1
    expect spelled(saved, "adjustments.0.lines") == ["Ann -900000 West", "Cy 900000 East"]
    expect saved.text_at("adjustments.0.booked_on") == "2026-08-05"
    expect saved.text_at("adjustments.0.reason") == "Signed late"
    expect get_credits(other).body == untouched
  })
}

test "even a new name needs a reason and a day that has come, but only if it asks to restate" {
  with_acme(() => {
    renamed = `{"name":"Acme Corp"}`
    unexplained = fix_acme(renamed, "restate=true")
    expect unexplained.status() == 400 and unexplained.text_at("field") == "reason"
    expect refusal_of(fix_acme(renamed, restating("2099-01-01"))) == "400 future_date"
    expect listed_account(in_california) == "Acme ca tech 50"

    expect fix_acme(renamed, "booked_on=2099-01-01").status() == 204
    expect listed_account(in_california) == "Acme Corp ca tech 50"
  })
}

test "a fix that changes no won deal goes through, and books nothing" {
  with_acme(() => {
    won = win(1, "2026-07-31").body
    expect admin().post("/deals/{add_deal(1, 5)}/lose", "\{}").status() == 204
    expect fix_acme(fix_body("CA", "Retail", 7)).status() == 204
    expect listed_account(in_california) == "Acme Corp ca retail 7" and get_credits(1).body == won
  })
}

test "nor does another territory matter to a deal that was won by exception" {
  with_acme(() => {
    _ = add_redraw(redraw_on("2026-03-01").name_account(in_california, bo))
    won = win(1, "2026-07-31").body
    expect fix_acme(to_new_york).status() == 204 and get_credits(1).body == won
  })
}

// ## Reclassified accounts

test "sending back the listed profile of a reclassified account can't take away a grace share" {
  with_acme(() => {
    _ = add_redraw(redraw_on("2026-07-01").reclassify(in_california, "NY"))
    shared: List<Text> = ["Ann 300000 West since 2026-07-01", "Cy 600000 East"]
    rows = test_db.read_rows()
    for (employees, query) in [(50, ""), (300, ""), (50, "replace_first=false")] {
      refused = fix_acme(fix_body("NY", "tech", employees), query)
      expect refusal_of(refused) == "409 reclassified"
      expect refused.json_at("details") == `{"region":"ca","industry":"tech","employees":"50"}`
      expect listed_account(in_california) == "Acme ny tech 50" and july_forecast() == shared
    }

    expect test_db.read_rows() == rows
    expect fix_acme(`{"name":"Acme Inc"}`).status() == 204 and july_forecast() == shared
    expect fix_acme(fix_body("CA")).status() == 204 and july_forecast() == shared
    expect listed_account(in_california) == "Acme Corp ny tech 50"

    expect fix_acme(to_new_york, "replace_first=true").status() == 204
    expect july_forecast() == ["Cy 900000 East"]
  })
}

test "replacing the first profile and restating each have to be asked for, in that order" {
  with_acme(() => {
    _ = add_redraw(redraw_on("2026-07-01").reclassify(in_california, "NY"))
    expect win(1, "2026-07-31").status() == 200
    for query in ["", "restate=true&reason=Typo"] {
      expect refusal_of(fix_acme(to_new_york, query)) == "409 reclassified"
    }

    expect refusal_of(fix_acme(to_new_york, "replace_first=true")) == "409 settled"
    expect fix_acme(to_new_york, "replace_first=true&restate=true&reason=Typo").status() == 204
    expect spelled(get_credits(1), "adjustments.0.lines")
      == ["Ann -300000 West since 2026-07-01", "Cy 300000 East"]
  })
}

test "a reclassification only guards the first profile from its own day, and until it's withdrawn" {
  with_acme(() => {
    _ = add_redraw(redraw_on(each("2099-01-01", "2027-03-02")).reclassify(in_california, "NY"))
    today = add_redraw(redraw_on("2027-03-01").reclassify(in_california, "NY"))
    expect refusal_of(fix_acme(to_new_york)) == "409 reclassified"

    expect admin().delete("/redraws/{today}").status() == 204
    expect fix_acme(to_new_york).status() == 204 and july_forecast() == ["Cy 900000 East"]
  })
}
