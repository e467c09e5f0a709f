// Compares the whole server with the day-by-day model in rules/world.tests. A win, a forecast, a
// preview and a statement each load a different part of the map's history, and all have to agree.
import json { Json }
import keys
import random { Rng }
import server/scenarios
import ./fixtures { add, add_deal, add_representative, admin, refusal_of, target_body, with_server }
import ./rules/scope { Scope }
import ./rules/world {
  Line, Order, Step, World, area_names, credits_of, date_of, id_of, last_day, worlds_of,
}

with scenarios
with keys.Keys, keys.KeyChecks = fixtures.server_keys()

const today = 10

// Ids count from 1. A deal's `won` has its day, and the credits that it got then.
data Deal { order: Order, won: (Int, List<Line>)? = none }
data Goal { area: Int, first_day: Int, last_day: Int, daily_cents: Int }

data Company {
  steps: List<Step> = [],
  redraw_ids: List<Int> = [],
  deals: List<Deal> = [],
  goals: List<Goal> = [],
}

fn Company.is_settled(self, day: Int) -> Bool {
  @deals.any(deal => deal.won is some((closed, _)) and closed >= day)
}

// What a person carries of these targets, from one day through another.
fn carried(worlds: [World], goals: [Goal], person: Int, first: Int, last: Int) -> Int {
  var cents = 0
  for goal in goals {
    for day in max(first, goal.first_day)..=min(last, goal.last_day) {
      if worlds[day].holders[goal.area] == person { cents += goal.daily_cents }
    }
  }

  cents
}

fn paid_to(person: Int, lines: [Line]) -> Int {
  lines.filter(line => line.holder.person == person).sum(line => line.cents)
}

// ## What the replies have to say

data Credit is Json {
  basis: Text,
  person_id: Int?,
  territory: Text?,
  handed_over_on: Text?,
  cents: Int,
}

fn spelled(lines: [Line]) -> Text {
  json.encode(lines.map(line => Credit {
    basis: if line.holder.person == 0 {
      "unassigned"
    } else if line.holder.area is none {
      "exception"
    } else {
      "territory"
    },
    person_id: id_of(line.holder.person),
    territory: line.holder.area.map(area => copy area_names[area]),
    handed_over_on: line.handed_over_on.map(day => date_of(day)),
    cents: line.cents,
  }))
}

fn expect_credits(reply: scenarios.Reply, lines: [Line]) {
  expect json.encode(json.decode_strict<List<Credit>>(reply.json_at("credits"))) == spelled(lines)
}

data Totals is Json { credit_cents: Int = 0, pipeline_cents: Int = 0, target_cents: Int }
data Impact is Json { person_id: Int?, before: Totals, after: Totals }
data Preview is Json { people: List<Impact>, changed_deal_ids: List<Int> }

fn Company.totals(self, worlds: [World], person: Int, starts: Int, closed: Int) -> Totals {
  goals = @goals.filter(goal => goal.last_day >= starts)
  var totals = Totals { target_cents: carried(worlds, goals, person, 0, last_day) }
  for Deal { order, .. } in @deals.filter(deal => deal.won is none) {
    totals.credit_cents += paid_to(person, credits_of(worlds, order, closed))
    if worlds[closed].owner(order.customer).person == person {
      totals.pipeline_cents += order.value
    }
  }

  totals
}

fn payees(lines: [Line]) -> List<(Int, Int)> { lines.map(line => (line.holder.person, line.cents)) }

fn Company.preview(self, step: Step, closed: Int) -> Preview {
  (before, after) = (worlds_of(@steps), worlds_of(copy @steps + [step]))
  people = List.filled_by(4, person => Impact {
    person_id: id_of(person),
    before: @totals(before, person, step.day, closed),
    after: @totals(after, person, step.day, closed),
  })

  var changed_deal_ids = List<Int>()
  for at, Deal { order, won } in @deals {
    if won is none
        and payees(credits_of(before, order, closed)) != payees(credits_of(after, order, closed)) {
      changed_deal_ids.push(at + 1)
    }
  }

  Preview { people: people.filter(impact => impact.before != impact.after), changed_deal_ids }
}

data Statement is Json {
  person_id: Int?,
  credited_cents: Int = 0,
  grace_cents: Int = 0,
  target_cents: Int,
}

fn Company.statement(self, person: Int, first: Int, last: Int) -> Statement? {
  lines = @deals.flat_map(
    deal => if deal.won is some((closed, credits)) and first <= closed <= last {
      copy credits
    } else {
      []
    }
  )
  target_cents = carried(worlds_of(@steps), @goals, person, first, last)
  if target_cents == 0 and not lines.any(line => line.holder.person == person) { return none }

  Statement {
    person_id: id_of(person),
    credited_cents: paid_to(person, lines),
    grace_cents: paid_to(person, lines.filter(line => line.handed_over_on is not none)),
    target_cents,
  }
}

// ## Actions, each on both the server and the model

fn Company.publish(edit self, step: Step, closed: Int) {
  said = admin().post("/previews?closed_on={date_of(closed)}", step.body())
  reply = admin().post("/redraws", step.body())
  if @is_settled(step.day) {
    expect refusal_of(reply) == "409 settled" and said.body == reply.body
  } else if not world.may_publish(@steps, step) {
    expect reply.text_at("code") is "overlap" | "unknown_territory" | "repeated_territory"
      | "repeated_account"
    expect said.body == reply.body
  } else {
    expect reply.status() == 201 and json.decode<Preview>(said.body) == @preview(step, closed)
    @steps.push(step)
    @redraw_ids.push(reply.int_at("id"))
  }
}

fn Company.withdraw(edit self, at: Int) {
  reply = admin().delete("/redraws/{@redraw_ids[at]}")
  var others = copy @steps
  if @is_settled(others.remove(at).day) {
    expect refusal_of(reply) == "409 settled"
  } else if not world.is_always_sound(others) {
    expect refusal_of(reply) is "409 overlap" | "409 unknown_territory"
  } else {
    expect reply.status() == 204
    @steps = others
    _ = @redraw_ids.remove(at)
  }
}

fn Company.open(edit self, order: Order) {
  @deals.push(Deal { order })
  expect add_deal(order.customer + 1, order.value, date_of(order.opened)) == @deals.size
}

fn Company.win(edit self, at: Int, closed: Int) {
  reply = fixtures.win(at + 1, date_of(closed))
  Deal { order, won } = copy @deals[at]
  if won is not none {
    expect refusal_of(reply) == "409 closed"
  } else if closed < order.opened {
    expect refusal_of(reply) == "409 before_opening"
  } else {
    lines = credits_of(worlds_of(@steps), order, closed)
    expect_credits(reply, lines)
    @deals[at].won = (closed, lines)
  }
}

// A won deal's saved credits have to be what the map still says, whatever has changed since.
fn Company.compare_deals(self, edit rng: Rng) {
  worlds = worlds_of(@steps)
  for at, Deal { order, won } in @deals {
    if won is some((closed, lines)) {
      expect credits_of(worlds, order, closed) == lines
      expect_credits(admin().get("/deals/{at + 1}/credits"), lines)
    } else {
      closed = rng.between(order.opened, last_day)
      reply = admin().get("/deals/{at + 1}/forecast?closed_on={date_of(closed)}")
      expect_credits(reply, credits_of(worlds, order, closed))
    }
  }
}

fn Company.compare_statements(self, first: Int, last: Int) {
  reply = admin().get("/statements?first_day={date_of(first)}&last_day={date_of(last)}")
  expected = [0, 1, 2, 3].filter_map(person => @statement(person, first, last))
  listed = json.decode<List<Statement>>(reply.json_at("statements"))
  expect listed == expected
}

data Held is Json { name: Text, covers: Scope, person_id: Int? }
data Named is Json { account_id: Int, person_id: Int? }
data MapView is Json { territories: List<Held>, exceptions: List<Named> }

fn Company.compare_map(self, day: Int) {
  that_day = worlds_of(@steps)[day]
  var expected = MapView { territories: [], exceptions: [] }
  for area, name in area_names {
    covers = json.decode<Scope>(world.scope_of(that_day.zones[area] else continue))
    expected.territories.push(Held { name, covers, person_id: id_of(that_day.holders[area]) })
  }

  for customer, person in that_day.named {
    if person != 0 {
      expected.exceptions.push(Named { account_id: customer + 1, person_id: id_of(person) })
    }
  }

  expected.territories.sort_by(held => held.name[..])
  expect json.decode<MapView>(admin().get("/map?on={date_of(day)}").body) == expected
}

fn Company.add_goal(edit self, goal: Goal) {
  Goal { area, first_day, last_day: last, daily_cents } = goal
  cents = daily_cents * (last - first_day + 1)
  _ = add("/targets", target_body(area_names[area], date_of(first_day), date_of(last), cents))
  @goals.push(goal)
}

// It has the first map, and no targets or deals.
fn Company.founded() -> Company {
  for name in ["Ann", "Bo", "Cy"] { _ = add_representative(name) }
  for cell in world.first_cells {
    _ = add("/accounts", "\{\"name\":\"Acme\",\"profile\":{world.profile_of(cell)}}")
  }

  var company = Company {}
  company.publish(world.first_step(), today)
  company
}

fn Company.new(edit rng: Rng) -> Company {
  var company = Company.founded()
  for (area, first, last) in [(0, 0, 6), (0, 7, 16), (1, 3, 12), (2, 0, 16)] {
    daily_cents = rng.between(1, 1000)
    company.add_goal(Goal { area, first_day: first, last_day: last, daily_cents })
  }

  for number in 0..2 * world.customer_count {
    customer = number % world.customer_count
    company.open(Order { customer, value: rng.between(1000, 1_000_000), opened: rng.below(5) })
  }

  company
}

test "the server agrees with a day-by-day model" (seed: Int) {
  set_time_limit(120s)
  with_server(() => {
    var rng = random.new(seed), company = Company(edit rng)

    // Wins move forward through the days, and changes land on both sides of the latest one.
    for day in 1..=today {
      for _ in 0..2 {
        starts = rng.between(max(day - 2, 0), day + 4)
        step = world.any_step(edit rng, company.steps, starts)
        company.publish(step, rng.between(today, last_day))
      }

      if rng.chance(0.5) and not company.steps.is_empty() {
        company.withdraw(rng.below(company.steps.size))
      }

      if rng.chance(0.6) {
        company.win(rng.below(company.deals.size), day - rng.below(2))
      }

      if day % 3 == 1 {
        company.compare_deals(edit rng)
        first = rng.below(day)
        company.compare_statements(first, rng.between(first, last_day))
      }
    }
  })
}

// Much of this history is older than every deal and target, so the server leaves some of it out.
test "it agrees when the deals and targets are recent, and redraws land on any day" (seed: Int) {
  set_time_limit(120s)
  with_server(() => {
    var rng = random.new(seed), company = Company.founded()
    for customer in 0..world.customer_count {
      company.open(Order { customer, value: 100_000, opened: rng.between(7, today) })
    }

    company.add_goal(Goal {
      area: rng.below(3),
      first_day: rng.between(5, 12),
      last_day,
      daily_cents: 1,
    })

    for _ in 0..12 {
      starts = rng.between(1, 12)
      step = world.any_step(edit rng, company.steps, starts)
      company.publish(step, rng.between(today, last_day))
      company.compare_map(rng.below(last_day))
    }
  })
}
