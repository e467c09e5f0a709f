// Races a win, a correction or a fix against other changes. A simulation only has time for a few
// orders, so this slows the database down, and starts the change between each two of its statements
// in turn.
import keys
import tasks
import server/scenarios { Reply, set_peer }
import ./drafts { Draft, handover }
import ./fixtures {
  add_deal, add_redraw, admin, ann, bo, correct, draw_first_map, fix_acme, fix_body, get_credits,
  in_california, listed_account, post_redraw, refusal_of, restating, spelled, win, with_server,
}

with scenarios
with keys.Keys, keys.KeyChecks = fixtures.server_keys()

// ## Staging

const round_trip = 100ms

// More round trips than any of a race's requests makes. A correction takes more than a win, and so
// does a redraw that restates.
const most_to_win = 24
const most_to_restate = 36

data Timed { sent_at: Moment, answered_at: Moment, reply: Reply }

fn send_after(time: Duration, send: fn() -> Reply) -> Timed {
  _ = tasks.sleep(time)
  sent_at = Clock.now()
  reply = send()
  Timed { sent_at, answered_at: Clock.now(), reply }
}

fn with_slow_database<R>(scene: fn() -> R) -> R {
  set_peer("sql", :slow(round_trip))
  outcome = scene()
  set_peer("sql", :ok)
  outcome
}

// A rival may be wholly before the request, wholly after it, or neither.
data Race { reply: Reply, rival: Reply, is_rival_before: Bool, is_rival_after: Bool }

// The test that calls this runs once for each round trip at which the rival could start.
fn race(round_trips: Int, request: fn() -> Reply, rival: concurrent fn() -> Reply) -> Race {
  start = each(0..=2 * round_trips)
  (ours, theirs) = with_slow_database(
    () => tasks.all(
      () => send_after(round_trip * round_trips, request),
      () => send_after(round_trip * start + round_trip / 2, rival),
    )
  )

  is_rival_before = theirs.answered_at < ours.sent_at
  is_rival_after = ours.answered_at < theirs.sent_at

  // The starts have to reach past both ends of the request. If they don't, raise `round_trips`.
  if start == 0 { expect is_rival_before }
  if start == 2 * round_trips { expect is_rival_after }
  Race { reply: ours.reply, rival: theirs.reply, is_rival_before, is_rival_after }
}

// ## Wins

test "however a win overlaps a backdated redraw or withdrawal, the credits agree with the map" {
  set_time_limit(120s)
  is_withdrawal = each(true, false)
  with_server(() => {
    draw_first_map()
    deal = add_deal(in_california, 100, "2027-02-05")
    late = handover("West", bo, "2027-02-01")
    published: Int? = if is_withdrawal { add_redraw(late) } else { none }

    raced = race(
      most_to_win,
      () => win(deal, "2027-02-10"),
      () => match published {
        some(id) => admin().delete("/redraws/{id}")
        none => post_redraw(late)
      },
    )

    is_changed = raced.rival.status() == if is_withdrawal { 204 } else { 201 }
    expect is_changed or refusal_of(raced.rival) == "409 settled"
    if raced.is_rival_before { expect is_changed }
    if raced.is_rival_after { expect not is_changed }

    is_handed_over = is_changed != is_withdrawal
    expect admin().get("/redraws").int_at("items.size") == if is_handed_over { 2 } else { 1 }
    expect raced.reply.int_at("credits.0.person_id") == if is_handed_over { bo } else { ann }
    expect get_credits(deal).body == raced.reply.body
  })
}

test "however a win overlaps another win, a loss or a revaluation, the deal is credited once" {
  set_time_limit(120s)
  action = each("win", "lose", "revalue")
  with_server(() => {
    draw_first_map()
    deal = add_deal(in_california, 100)

    raced = race(
      most_to_win,
      () => win(deal, "2027-02-10"),
      () => if action == "revalue" {
        admin().patch("/deals/{deal}", `{"value_cents":7}`)
      } else {
        admin().post("/deals/{deal}/{action}", `{"closed_on":"2027-02-11"}`)
      },
    )

    is_first = raced.rival.status() == if action == "win" { 200 } else { 204 }
    expect is_first or refusal_of(raced.rival) == "409 closed"
    if raced.is_rival_before { expect is_first }
    if raced.is_rival_after { expect not is_first }

    saved = get_credits(deal)
    if is_first and action != "revalue" {
      expect refusal_of(raced.reply) == "409 closed"
      expect if action == "win" {
        saved.body == raced.rival.body
      } else {
        refusal_of(saved) == "409 not_won"
      }
    } else {
      expect saved.body == raced.reply.body and saved.int_at("credits.size") == 1
      expect saved.int_at("credits.0.cents") == if is_first { 7 } else { 100 }
    }
  })
}

// ## Restating

// Ann keeps 40% of a deal that's won two days later.
fn late_handover() -> Draft { handover("West", bo, "2027-02-01").grace_days(10) }

// The deal was won on February 3, under `late_handover`.
fn expect_handed_over(deal: Int, value: Int) {
  saved = get_credits(deal)
  expect saved.int_at("value_cents") == value and saved.int_at("credits.size") == 2
  expect saved.int_at("credits.0.person_id") == ann and saved.int_at("credits.1.person_id") == bo
  expect saved.int_at("credits.0.cents") == value * 4 / 10
  expect saved.int_at("credits.1.cents") == value * 6 / 10
}

test "however a win or a correction overlaps a restating redraw, the deal ends up right" {
  set_time_limit(120s)
  is_won = each(true, false)
  with_server(() => {
    draw_first_map()
    deal = add_deal(in_california, if is_won { 100 } else { 1_000 })
    if is_won { expect win(deal, "2027-02-03").status() == 200 }

    raced = race(
      most_to_restate,
      () => if is_won { correct(deal, 1_000, "2027-03-01") } else { win(deal, "2027-02-03") },
      () => post_redraw(late_handover(), restating()),
    )

    expect raced.reply.status() == 200 and raced.rival.status() == 201
    expect_handed_over(deal, 1_000)
  })
}

test "when two corrections, a win and a restating redraw arrive at once, both deals end up right" {
  set_time_limit(120s)
  gap = round_trip * each(0..=8) + round_trip / 4
  with_server(() => {
    draw_first_map()
    (won, open) = (add_deal(in_california, 100), add_deal(in_california, 500))
    expect win(won, "2027-02-03").status() == 200

    sent = with_slow_database(() => tasks.map_index(4, i => send_after(gap * i, () => match i {
      0 => correct(won, 1_000, "2027-03-01")
      1 => post_redraw(late_handover(), restating())
      2 => correct(won, 2_000, "2027-03-01")
      else => win(open, "2027-02-03")
    })))

    expect sent.map(one => one.reply.status()) == [200, 201, 200, 200]
    expect_handed_over(won, if sent[0].answered_at < sent[2].answered_at { 2_000 } else { 1_000 })
    expect_handed_over(open, 500)
  })
}

test "a redraw and its adjustments are saved once or not at all, whatever fails" {
  set_time_limit(120s)
  with_server(() => {
    draw_first_map()
    deals = [add_deal(in_california, 1_000), add_deal(in_california, 1_000)]
    for deal in deals { expect win(deal, "2027-02-03").status() == 200 }

    (client, late) = (admin().with_header("idempotency-key", "k"), late_handover().body())
    _ = simulate(() => client.post("/redraws?{restating()}", late))
    expect client.post("/redraws?{restating()}", late).status() == 201
    expect admin().get("/redraws").int_at("items.size") == 2
    for deal in deals {
      expect get_credits(deal).int_at("adjustments.size") == 1
      expect_handed_over(deal, 1_000)
    }
  })
}

// ## Fixes of accounts

fn credited(deal: Int) -> List<Text> { spelled(get_credits(deal), "credits") }

test "however a win overlaps a fix, the credits agree with the account" {
  set_time_limit(120s)
  query = each("", restating())
  with_server(() => {
    draw_first_map()
    deal = add_deal(in_california, 100)

    raced = race(most_to_win, () => win(deal, "2027-02-03"), () => fix_acme(fix_body("NY"), query))

    expect raced.reply.status() == 200
    is_fixed = raced.rival.status() == 204
    if raced.is_rival_before { expect is_fixed }
    if is_fixed {
      expect listed_account(in_california) == "Acme Corp ny tech 50"
        and credited(deal) == ["Cy 100 East"]
    } else {
      expect query == "" and refusal_of(raced.rival) == "409 settled"
      expect listed_account(in_california) == "Acme ca tech 50"
        and credited(deal) == ["Ann 100 West"]
    }
  })
}

// The redraw hands over East, which has nothing to do with the deal until the fix is saved.
test "however a restating fix overlaps a correction or a late redraw, the deal ends up right" {
  set_time_limit(120s)
  is_redraw = each(true, false)
  with_server(() => {
    draw_first_map()
    deal = add_deal(in_california, 100)
    expect win(deal, "2027-02-03").status() == 200

    raced = race(
      most_to_restate,
      () => fix_acme(fix_body("NY"), restating()),
      () => if is_redraw {
        post_redraw(handover("East", bo, "2027-01-10"), restating())
      } else {
        correct(deal, 7, "2027-03-01")
      },
    )

    expect raced.reply.status() == 204 and raced.rival.status() == if is_redraw { 201 } else { 200 }
    expect credited(deal) == [if is_redraw { "Bo 100 East" } else { "Cy 7 East" }]
  })
}

test "when a new name and a new profile arrive at once, neither undoes the other" {
  set_time_limit(120s)
  with_server(() => {
    draw_first_map()
    raced = race(
      most_to_win,
      () => fix_acme(`{"name":"Acme Corp"}`),
      () => fix_acme(`{"profile":{"region":"NY","industry":"tech","employees":50}}`),
    )

    expect raced.reply.status() == 204 and raced.rival.status() == 204
    expect listed_account(in_california) == "Acme Corp ny tech 50"
  })
}

test "a fix and its adjustments are saved once or not at all, whatever fails" {
  set_time_limit(120s)
  with_server(() => {
    draw_first_map()
    deal = add_deal(in_california, 100)
    expect win(deal, "2027-02-03").status() == 200

    _ = simulate(() => fix_acme(fix_body("NY"), restating()))

    // A repeat finds nothing to do if the profile was saved, so it can't make up for lost lines.
    expect fix_acme(fix_body("NY"), restating()).status() == 204
    expect listed_account(in_california) == "Acme Corp ny tech 50"
      and credited(deal) == ["Cy 100 East"]
    expect get_credits(deal).int_at("adjustments.size") == 1
  })
}
