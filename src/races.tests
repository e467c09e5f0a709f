// Races a win, a correction or a fix against other changes. A simulation only has time for a few
// orders, so this slows the database down, and starts the change between each two of its statements
// in turn.
import keys
import tasks
import server/scenarios { Reply, set_peer }
import ./drafts { Draft, handover }
import ./fixtures {
  add_deal, add_redraw, admin, ann, bo, correct, draw_first_map, fix_acme, fix_body, get_credits,
  in_california, listed_account, post_redraw, refusal_of, restating, spelled, win, with_server,
}

with scenarios
with keys.Keys, keys.KeyChecks = fixtures.server_keys()

const round_trip = 100ms
const most_round_trips = 24

data Timed { sent_at: Moment, answered_at: Moment, reply: Reply }

fn send_after(time: Duration, send: fn() -> Reply) -> Timed {
  _ = tasks.sleep(time)
  sent_at = Clock.now()
  reply = send()
  Timed { sent_at, answered_at: Clock.now(), reply }
}

test "however a win overlaps a backdated redraw or withdrawal, the credits agree with the map" {
  set_time_limit(120s)
  (lead, is_withdrawal) = (each(0..=2 * most_round_trips), each(true, false))
  with_server(() => {
    draw_first_map()
    deal = add_deal(in_california, 100, "2027-02-05")
    late = handover("West", bo, "2027-02-01")
    published: Int? = if is_withdrawal { add_redraw(late) } else { none }

    set_peer("sql", :slow(round_trip))
    (won, change) = tasks.all(
      () => send_after(round_trip * most_round_trips, () => win(deal, "2027-02-10")),
      () => send_after(round_trip * lead + round_trip / 2, () => match published {
        some(id) => admin().delete("/redraws/{id}")
        none => post_redraw(late)
      }),
    )
    set_peer("sql", :ok)

    is_changed = change.reply.status() == if is_withdrawal { 204 } else { 201 }
    expect is_changed or refusal_of(change.reply) == "409 settled"

    is_handed_over = is_changed != is_withdrawal
    expect admin().get("/redraws").int_at("items.size") == if is_handed_over { 2 } else { 1 }
    expect won.reply.int_at("credits.0.person_id") == if is_handed_over { bo } else { ann }
    expect get_credits(deal).body == won.reply.body

    // The cases run from wholly before the win to wholly after it. If not, raise the constant.
    if lead == 0 { expect is_changed and change.answered_at < won.sent_at }
    if lead == 2 * most_round_trips { expect not is_changed and won.answered_at < change.sent_at }
  })
}

test "however a win overlaps another win, a loss or a revaluation, the deal is credited once" {
  set_time_limit(120s)
  (lead, rival) = (each(0..=2 * most_round_trips), each("win", "lose", "revalue"))
  with_server(() => {
    draw_first_map()
    deal = add_deal(in_california, 100)

    set_peer("sql", :slow(round_trip))
    (won, other) = tasks.all(
      () => send_after(round_trip * most_round_trips, () => win(deal, "2027-02-10")),
      () => send_after(round_trip * lead + round_trip / 2, () => if rival == "revalue" {
        admin().patch("/deals/{deal}", `{"value_cents":7}`)
      } else {
        admin().post("/deals/{deal}/{rival}", `{"closed_on":"2027-02-11"}`)
      }),
    )
    set_peer("sql", :ok)

    is_first = other.reply.status() == if rival == "win" { 200 } else { 204 }
    expect is_first or refusal_of(other.reply) == "409 closed"

    saved = get_credits(deal)
    if is_first and rival != "revalue" {
      expect refusal_of(won.reply) == "409 closed"
      expect if rival == "win" {
        saved.body == other.reply.body
      } else {
        refusal_of(saved) == "409 not_won"
      }
    } else {
      expect saved.body == won.reply.body and saved.int_at("credits.size") == 1
      expect saved.int_at("credits.0.cents") == if is_first { 7 } else { 100 }
    }

    if lead == 0 { expect is_first and other.answered_at < won.sent_at }
    if lead == 2 * most_round_trips { expect not is_first and won.answered_at < other.sent_at }
  })
}

// Ann keeps 40% of a deal that's won two days later.
fn late_handover() -> Draft { handover("West", bo, "2027-02-01").grace_days(10) }

// A correction takes longer than a win, and so does a redraw that restates.
const most_to_restate = 36

test "however a win or a correction overlaps a restating redraw, the deal ends up right" {
  set_time_limit(120s)
  (lead, is_won) = (each(0..=2 * most_to_restate), each(true, false))
  with_server(() => {
    draw_first_map()
    deal = add_deal(in_california, if is_won { 100 } else { 1_000 })
    if is_won { expect win(deal, "2027-02-03").status() == 200 }

    set_peer("sql", :slow(round_trip))
    (first, change) = tasks.all(
      () => send_after(round_trip * most_to_restate, () => if is_won {
        correct(deal, 1_000, "2027-03-01")
      } else {
        win(deal, "2027-02-03")
      }),
      () => send_after(
        round_trip * lead + round_trip / 2,
        () => post_redraw(late_handover(), restating()),
      ),
    )
    set_peer("sql", :ok)

    expect first.reply.status() == 200 and change.reply.status() == 201
    expect_handed_over(deal, 1_000)
    if lead == 0 { expect change.answered_at < first.sent_at }
    if lead == 2 * most_to_restate { expect first.answered_at < change.sent_at }
  })
}

// The deal was won on February 3, under `late_handover`.
fn expect_handed_over(deal: Int, value: Int) {
  saved = get_credits(deal)
  expect saved.int_at("value_cents") == value and saved.int_at("credits.size") == 2
  expect saved.int_at("credits.0.person_id") == ann and saved.int_at("credits.1.person_id") == bo
  expect saved.int_at("credits.0.cents") == value * 4 / 10
  expect saved.int_at("credits.1.cents") == value * 6 / 10
}

test "when two corrections, a win and a restating redraw arrive at once, both deals end up right" {
  set_time_limit(120s)
  gap = round_trip * each(0..=8) + round_trip / 4
  with_server(() => {
    draw_first_map()
    (won, open) = (add_deal(in_california, 100), add_deal(in_california, 500))
    expect win(won, "2027-02-03").status() == 200

    set_peer("sql", :slow(round_trip))
    sent = tasks.map_index(4, i => send_after(gap * i, () => match i {
      0 => correct(won, 1_000, "2027-03-01")
      1 => post_redraw(late_handover(), restating())
      2 => correct(won, 2_000, "2027-03-01")
      else => win(open, "2027-02-03")
    }))

    set_peer("sql", :ok)

    expect sent.map(one => one.reply.status()) == [200, 201, 200, 200]
    expect_handed_over(won, if sent[0].answered_at < sent[2].answered_at { 2_000 } else { 1_000 })
    expect_handed_over(open, 500)
  })
}

test "a redraw and its adjustments are saved once or not at all, whatever fails" {
  set_time_limit(120s)
  with_server(() => {
    draw_first_map()
    deal = add_deal(in_california, 1_000)
    expect win(deal, "2027-02-03").status() == 200

    (client, late) = (admin().with_header("idempotency-key", "k"), late_handover().body())
    _ = simulate(() => client.post("/redraws?{restating()}", late))
    expect client.post("/redraws?{restating()}", late).status() == 201
    expect admin().get("/redraws").int_at("items.size") == 2
    expect get_credits(deal).int_at("adjustments.size") == 1
    expect_handed_over(deal, 1_000)
  })
}

// ## Fixes of accounts

fn credited(deal: Int) -> List<Text> { spelled(get_credits(deal), "credits") }

test "however a win overlaps a fix, the credits agree with the account" {
  set_time_limit(120s)
  (lead, query) = (each(0..=2 * most_round_trips), each("", restating()))
  with_server(() => {
    draw_first_map()
    deal = add_deal(in_california, 100)

    set_peer("sql", :slow(round_trip))
    (won, fixed) = tasks.all(
      () => send_after(round_trip * most_round_trips, () => win(deal, "2027-02-03")),
      () => send_after(round_trip * lead + round_trip / 2, () => fix_acme(fix_body("NY"), query)),
    )
    set_peer("sql", :ok)

    expect won.reply.status() == 200
    is_fixed = fixed.reply.status() == 204
    if is_fixed {
      expect listed_account(in_california) == "Acme Corp ny tech 50"
        and credited(deal) == ["Cy 100 East"]
    } else {
      expect query == "" and refusal_of(fixed.reply) == "409 settled"
      expect listed_account(in_california) == "Acme ca tech 50"
        and credited(deal) == ["Ann 100 West"]
    }

    if lead == 0 { expect is_fixed and fixed.answered_at < won.sent_at }
    if lead == 2 * most_round_trips { expect won.answered_at < fixed.sent_at }
  })
}

// The redraw hands over East, which has nothing to do with the deal until the fix is saved.
test "however a restating fix overlaps a correction or a late redraw, the deal ends up right" {
  set_time_limit(120s)
  (lead, is_redraw) = (each(0..=2 * most_to_restate), each(true, false))
  with_server(() => {
    draw_first_map()
    deal = add_deal(in_california, 100)
    expect win(deal, "2027-02-03").status() == 200

    set_peer("sql", :slow(round_trip))
    (fixed, other) = tasks.all(
      () => send_after(round_trip * most_to_restate, () => fix_acme(fix_body("NY"), restating())),
      () => send_after(round_trip * lead + round_trip / 2, () => if is_redraw {
        post_redraw(handover("East", bo, "2027-01-10"), restating())
      } else {
        correct(deal, 7, "2027-03-01")
      }),
    )
    set_peer("sql", :ok)

    expect fixed.reply.status() == 204 and other.reply.status() == if is_redraw { 201 } else { 200 }
    expect credited(deal) == [if is_redraw { "Bo 100 East" } else { "Cy 7 East" }]
    if lead == 0 { expect other.answered_at < fixed.sent_at }
    if lead == 2 * most_to_restate { expect fixed.answered_at < other.sent_at }
  })
}

test "when a new name and a new profile arrive at once, neither undoes the other" {
  set_time_limit(120s)
  lead = each(0..=12)
  with_server(() => {
    draw_first_map()
    set_peer("sql", :slow(round_trip))
    (renamed, moved) = tasks.all(
      () => send_after(round_trip * 6, () => fix_acme(`{"name":"Acme Corp"}`)),
      () => send_after(
        round_trip * lead + round_trip / 2,
        () => fix_acme(`{"profile":{"region":"NY","industry":"tech","employees":50}}`),
      ),
    )
    set_peer("sql", :ok)

    expect renamed.reply.status() == 204 and moved.reply.status() == 204
    expect listed_account(in_california) == "Acme Corp ny tech 50"
  })
}

test "a fix and its adjustments are saved once or not at all, whatever fails" {
  set_time_limit(120s)
  with_server(() => {
    draw_first_map()
    deal = add_deal(in_california, 100)
    expect win(deal, "2027-02-03").status() == 200

    _ = simulate(() => fix_acme(fix_body("NY"), restating()))

    // A repeat finds nothing to do if the profile was saved, so it can't make up for lost lines.
    expect fix_acme(fix_body("NY"), restating()).status() == 204
    expect listed_account(in_california) == "Acme Corp ny tech 50"
      and credited(deal) == ["Cy 100 East"]
    expect get_credits(deal).int_at("adjustments.size") == 1
  })
}
