// Compares the whole server with the day-by-day model in rules/world.tests. A win, a forecast, a
// preview and a statement each load a different part of the map's history, and all have to agree.
import json { Json }
import keys
import random { Rng }
import server/scenarios
import ./fixtures {
  add, add_deal, add_representative, admin, names, refusal_of, target_body, with_server,
}
import ./rules/scope { Profile, Scope }
import ./rules/world {
  Cell, Holder, Line, Order, Step, World, area_names, credits_of, date_of, id_of, last_day,
  worlds_of,
}

with scenarios
with keys.Keys, keys.KeyChecks = fixtures.server_keys()

const today = 10

// Ids count from 1. A deal's `won` has its day, and the credits that it has now.
data Deal { order: Order, won: (Int, List<Line>)? = none }

// The lines of a win or of an adjustment.
data Booked { deal_id: Int, day: Int, is_adjustment: Bool, lines: List<Line> }
data Goal { area: Int, first_day: Int, last_day: Int, daily_cents: Int }

data Company {
  names: List<Text> = List.filled(world.customer_count, "Acme"),
  cells: [Cell; world.customer_count] = world.first_cells,
  steps: List<Step> = [],
  redraw_ids: List<Int> = [],
  deals: List<Deal> = [],
  goals: List<Goal> = [],
  ledger: List<Booked> = [],
}

fn Company.worlds(self) -> List<World> { worlds_of(@steps, @cells) }

fn cents_like(like: Line, lines: [Line]) -> Int {
  lines
    .filter(line => line.holder == like.holder and line.handed_over_on == like.handed_over_on)
    .sum(line => line.cents)
}

// Reductions in their old order, and then increases in their new order.
fn changes(present: [Line], right: [Line]) -> List<Line> {
  reductions = present.map(line => Line { ..line, cents: cents_like(line, right) - line.cents })
  increases = right.map(line => Line { ..line, cents: line.cents - cents_like(line, present) })
  reductions.filter(line => line.cents < 0) + increases.filter(line => line.cents > 0)
}

// What has to be booked, if these become the redraws.
fn Company.needed(self, steps: [Step], day: Int) -> List<Booked> {
  worlds = worlds_of(steps, @cells)
  var needed = List<Booked>()
  for at, deal in @deals {
    (closed, present) = deal.won else continue
    lines = changes(present, credits_of(worlds, deal.order, closed))
    if not lines.is_empty() {
      needed.push(Booked { deal_id: at + 1, day, is_adjustment: true, lines })
    }
  }

  needed
}

// With no day, the request doesn't ask to restate.
fn Company.refusal(self, steps: [Step], booked_on: Int?) -> Text? {
  needed = @needed(steps, today)
  if needed.is_empty() { return none }

  day = booked_on else return "409 settled"
  is_early = @ledger.any(old => old.day > day and needed.any(new => new.deal_id == old.deal_id))
  if is_early { "409 too_early" } else { none }
}

fn Company.restate(edit self, day: Int) {
  worlds = @worlds()
  for booked in @needed(@steps, day) {
    edit deal = @deals[booked.deal_id - 1]
    (closed, _) = deal.won else panic("only a won deal is adjusted")
    deal.won = (closed, credits_of(worlds, deal.order, closed).filter(line => line.cents != 0))
    @ledger.push(booked)
  }
}

fn query_for(booked_on: Int?) -> Text {
  booked_on.map(day => "?restate=true&reason=Late&booked_on={date_of(day)}") else ""
}

fn account_body(name: Str, cell: Cell) -> Text {
  "\{\"name\":{json.quote(name)},\"profile\":{world.profile_of(cell)}}"
}

// What a person carries of these targets, from one day through another.
fn carried(worlds: [World], goals: [Goal], person: Int, first: Int, last: Int) -> Int {
  var cents = 0
  for goal in goals {
    for day in max(first, goal.first_day)..=min(last, goal.last_day) {
      if worlds[day].holders[goal.area] == person { cents += goal.daily_cents }
    }
  }

  cents
}

fn paid_to(person: Int, lines: [Line]) -> Int {
  lines.filter(line => line.holder.person == person).sum(line => line.cents)
}

// ## What the replies have to say

data Credit is Json {
  basis: Text,
  person_id: Int?,
  territory: Text?,
  handed_over_on: Text?,
  cents: Int,
}

fn basis_of(holder: Holder) -> Text {
  if holder.person == 0 {
    "unassigned"
  } else if holder.area is none {
    "exception"
  } else {
    "territory"
  }
}

fn spelled(lines: [Line]) -> Text {
  json.encode(lines.map(line => Credit {
    basis: basis_of(line.holder),
    person_id: id_of(line.holder.person),
    territory: line.holder.area.map(area => copy area_names[area]),
    handed_over_on: line.handed_over_on.map(day => date_of(day)),
    cents: line.cents,
  }))
}

fn expect_credits(reply: scenarios.Reply, lines: [Line], path: Str = "credits") {
  expect json.encode(json.decode_strict<List<Credit>>(reply.json_at(path))) == spelled(lines)
}

data Totals is Json { credit_cents: Int = 0, pipeline_cents: Int = 0, target_cents: Int }
data Impact is Json { person_id: Int?, before: Totals, after: Totals, adjusted_cents: Int }

data Preview is Json {
  people: List<Impact>,
  changed_deal_ids: List<Int>,
  restated_deal_ids: List<Int>,
}

fn Company.totals(self, worlds: [World], person: Int, starts: Int, closed: Int) -> Totals {
  goals = @goals.filter(goal => goal.last_day >= starts)
  var totals = Totals { target_cents: carried(worlds, goals, person, 0, last_day) }
  for Deal { order, .. } in @deals.filter(deal => deal.won is none) {
    totals.credit_cents += paid_to(person, credits_of(worlds, order, closed))
    if worlds[closed].owner(order.customer).person == person {
      totals.pipeline_cents += order.value
    }
  }

  totals
}

fn payees(lines: [Line]) -> List<(Int, Int)> { lines.map(line => (line.holder.person, line.cents)) }

fn Company.preview(self, step: Step, closed: Int) -> Preview {
  (before, after) = (@worlds(), worlds_of(copy @steps + [step], @cells))
  needed = @needed(copy @steps + [step], today)
  people = List.filled_by(4, person => Impact {
    person_id: id_of(person),
    before: @totals(before, person, step.day, closed),
    after: @totals(after, person, step.day, closed),
    adjusted_cents: needed.sum(booked => paid_to(person, booked.lines)),
  })

  var changed_deal_ids = List<Int>()
  for at, Deal { order, won } in @deals {
    if won is none
        and payees(credits_of(before, order, closed)) != payees(credits_of(after, order, closed)) {
      changed_deal_ids.push(at + 1)
    }
  }

  Preview {
    people: people.filter(impact => impact.before != impact.after or impact.adjusted_cents != 0),
    changed_deal_ids,
    restated_deal_ids: needed.map(booked => booked.deal_id),
  }
}

data Statement is Json {
  person_id: Int?,
  credited_cents: Int = 0,
  grace_cents: Int = 0,
  adjusted_cents: Int = 0,
  target_cents: Int,
}

fn Company.statement(self, person: Int, first: Int, last: Int) -> Statement? {
  counted = @ledger.filter(booked => first <= booked.day <= last)
  lines = counted.flat_map(booked => copy booked.lines)
  target_cents = carried(@worlds(), @goals, person, first, last)
  if target_cents == 0 and not lines.any(line => line.holder.person == person) { return none }

  Statement {
    person_id: id_of(person),
    credited_cents: paid_to(person, lines),
    grace_cents: paid_to(person, lines.filter(line => line.handed_over_on is not none)),
    adjusted_cents: counted
      .filter(each => each.is_adjustment)
      .sum(each => paid_to(person, each.lines)),
    target_cents,
  }
}

// ## Actions, each on both the server and the model

fn Company.publish(edit self, step: Step, closed: Int, booked_on: Int? = none) {
  said = admin().post("/previews?closed_on={date_of(closed)}", step.body())
  reply = admin().post("/redraws{query_for(booked_on)}", step.body())
  if not world.may_publish(@steps, step) {
    expect reply.text_at("code") is "overlap" | "unknown_territory" | "repeated_territory"
      | "repeated_account"
    expect said.body == reply.body
    return
  }

  expect json.decode<Preview>(said.body) == @preview(step, closed)
  if @refusal(copy @steps + [step], booked_on) is some(refusal) {
    expect refusal_of(reply) == refusal
  } else {
    expect reply.status() == 201
    @steps.push(step)
    @redraw_ids.push(reply.int_at("id"))
    @restate(booked_on else today)
  }
}

fn Company.withdraw(edit self, at: Int, booked_on: Int?) {
  reply = admin().delete("/redraws/{@redraw_ids[at]}{query_for(booked_on)}")
  var others = copy @steps
  _ = others.remove(at)
  if not world.is_always_sound(others) {
    expect refusal_of(reply) is "409 overlap" | "409 unknown_territory"
  } else if @refusal(others, booked_on) is some(refusal) {
    expect refusal_of(reply) == refusal
  } else {
    expect reply.status() == 204
    @steps = others
    _ = @redraw_ids.remove(at)
    @restate(booked_on else today)
  }
}

fn Company.correct(edit self, at: Int, value: Int, day: Int) {
  reply = fixtures.correct(at + 1, value, date_of(day))
  var next = copy self
  next.deals[at].order.value = value
  if @deals[at].won is none {
    expect refusal_of(reply) == "409 not_won"
  } else if next.refusal(@steps, day) is some(refusal) {
    expect refusal_of(reply) == refusal
  } else {
    expect reply.int_at("value_cents") == value
    @deals[at].order.value = value
    @restate(day)
  }
}

fn Company.has_moved(self, customer: Int) -> Bool {
  @steps.any(
    step => step.day <= today
      and step.edits.any(change => change is :move(who, _) and who == customer)
  )
}

// The model forgets that the account was ever entered any other way.
fn Company.fix(
  edit self,
  customer: Int,
  name: Str,
  cell: Cell,
  replace_first: Bool,
  booked_on: Int?,
) {
  var query = query_for(booked_on)
  if replace_first {
    query += if query.is_empty() { "?replace_first=true" } else { "&replace_first=true" }
  }

  reply = admin().patch("/accounts/{customer + 1}{query}", account_body(name, cell))
  var next = copy self
  next.cells[customer] = cell
  if cell != @cells[customer] and @has_moved(customer) and not replace_first {
    expect refusal_of(reply) == "409 reclassified"
    first = json.decode<Profile>(world.profile_of(@cells[customer]))
    expect ["region", "industry", "employees"].map(field => reply.text_at("details.{field}"))
      == ["{first.region}", "{first.industry}", "{first.employees}"]
  } else if next.refusal(@steps, booked_on) is some(refusal) {
    expect refusal_of(reply) == refusal
  } else {
    expect reply.status() == 204
    @names[customer] = name
    @cells[customer] = cell
    @restate(booked_on else today)
  }
}

fn Company.open(edit self, order: Order) {
  @deals.push(Deal { order })
  expect add_deal(order.customer + 1, order.value, date_of(order.opened)) == @deals.size
}

fn Company.win(edit self, at: Int, closed: Int) {
  reply = fixtures.win(at + 1, date_of(closed))
  Deal { order, won } = copy @deals[at]
  if won is not none {
    expect refusal_of(reply) == "409 closed"
  } else if closed < order.opened {
    expect refusal_of(reply) == "409 before_opening"
  } else {
    lines = credits_of(@worlds(), order, closed)
    expect_credits(reply, lines)
    @ledger.push(Booked { deal_id: at + 1, day: closed, is_adjustment: false, lines })
    @deals[at].won = (closed, lines)
  }
}

// A won deal's saved credits have to be what the map still says, whatever has changed since.
fn Company.compare_deals(self, edit rng: Rng) {
  worlds = @worlds()
  for at, Deal { order, won } in @deals {
    if won is some((closed, lines)) {
      expect credits_of(worlds, order, closed).filter(line => line.cents != 0)
        == lines.filter(line => line.cents != 0)
      saved = admin().get("/deals/{at + 1}/credits")
      expect_credits(saved, lines)

      adjusted = @ledger.filter(booked => booked.deal_id == at + 1 and booked.is_adjustment)
      expect saved.int_at("adjustments.size") == adjusted.size
      for number, booked in adjusted {
        expect saved.text_at("adjustments.{number}.booked_on") == date_of(booked.day)
        expect_credits(saved, booked.lines, "adjustments.{number}.lines")
      }
    } else {
      closed = rng.between(order.opened, last_day)
      reply = admin().get("/deals/{at + 1}/forecast?closed_on={date_of(closed)}")
      expect_credits(reply, credits_of(worlds, order, closed))
    }
  }
}

fn Company.compare_statements(self, first: Int, last: Int) {
  reply = admin().get("/statements?first_day={date_of(first)}&last_day={date_of(last)}")
  expected = [0, 1, 2, 3].filter_map(person => @statement(person, first, last))
  listed = json.decode<List<Statement>>(reply.json_at("statements"))
  expect listed == expected
}

data Held is Json { name: Text, covers: Scope, person_id: Int? }
data Named is Json { account_id: Int, person_id: Int? }
data MapView is Json { territories: List<Held>, exceptions: List<Named> }

fn Company.compare_map(self, day: Int) {
  that_day = @worlds()[day]
  var expected = MapView { territories: [], exceptions: [] }
  for area, name in area_names {
    covers = json.decode<Scope>(world.scope_of(that_day.zones[area] else continue))
    expected.territories.push(Held { name, covers, person_id: id_of(that_day.holders[area]) })
  }

  for customer, person in that_day.named {
    if person != 0 {
      expected.exceptions.push(Named { account_id: customer + 1, person_id: id_of(person) })
    }
  }

  expected.territories.sort_by(held => held.name[..])
  expect json.decode<MapView>(admin().get("/map?on={date_of(day)}").body) == expected
}

data Tenure is Json { starts_on: Text, basis: Text, person_id: Int?, territory: Text? }

fn Company.compare_account(self, customer: Int) {
  worlds = @worlds()
  listed = admin().get("/accounts")
  expect listed.text_at("items.{customer}.name") == @names[customer]
  expect json.decode<Profile>(listed.json_at("items.{customer}.profile"))
    == json.decode<Profile>(world.profile_of(worlds[today].cells[customer]))

  var expected = List<Tenure>(), former = Holder { person: 0, area: none }
  for day, that_day in worlds {
    holder = that_day.owner(customer)
    if holder == former { continue }
    former = holder
    expected.push(Tenure {
      starts_on: date_of(day),
      basis: basis_of(holder),
      person_id: id_of(holder.person),
      territory: holder.area.map(area => copy area_names[area]),
    })
  }

  reply = admin().get("/accounts/{customer + 1}/owners")
  expect json.decode_strict<List<Tenure>>(reply.json_at("owners")) == expected
}

fn Company.add_goal(edit self, goal: Goal) {
  Goal { area, first_day, last_day: last, daily_cents } = goal
  cents = daily_cents * (last - first_day + 1)
  _ = add("/targets", target_body(area_names[area], date_of(first_day), date_of(last), cents))
  @goals.push(goal)
}

// It has the first map, and no targets or deals.
fn Company.founded() -> Company {
  for name in ["Ann", "Bo", "Cy"] { _ = add_representative(name) }
  for cell in world.first_cells { _ = add("/accounts", account_body("Acme", cell)) }

  var company = Company {}
  company.publish(world.first_step(), today)
  company
}

fn Company.new(edit rng: Rng) -> Company {
  var company = Company.founded()
  for (area, first, last) in [(0, 0, 6), (0, 7, 16), (1, 3, 12), (2, 0, 16)] {
    daily_cents = rng.between(1, 1000)
    company.add_goal(Goal { area, first_day: first, last_day: last, daily_cents })
  }

  for number in 0..2 * world.customer_count {
    customer = number % world.customer_count
    company.open(Order { customer, value: rng.between(1000, 1_000_000), opened: rng.below(5) })
  }

  company
}

test "the server agrees with a day-by-day model" (seed: Int) {
  set_time_limit(120s)
  with_server(() => {
    var rng = random.new(seed), company = Company(edit rng)

    // Wins move forward through the days, and changes land on both sides of the latest one.
    for day in 1..=today {
      for _ in 0..2 {
        starts = rng.between(max(day - 2, 0), day + 4)
        step = world.any_step(edit rng, company.steps, starts)
        company.publish(step, rng.between(today, last_day))
      }

      if rng.chance(0.5) and not company.steps.is_empty() {
        company.withdraw(rng.below(company.steps.size), none)
      }

      if rng.chance(0.6) {
        company.win(rng.below(company.deals.size), day - rng.below(2))
      }

      if day % 3 == 1 {
        company.compare_deals(edit rng)
        first = rng.below(day)
        company.compare_statements(first, rng.between(first, last_day))
      }
    }
  })
}

// Much of this history is older than every deal and target, so the server leaves some of it out.
test "it agrees when the deals and targets are recent, and redraws land on any day" (seed: Int) {
  set_time_limit(120s)
  with_server(() => {
    var rng = random.new(seed), company = Company.founded()
    for customer in 0..world.customer_count {
      company.open(Order { customer, value: 100_000, opened: rng.between(7, today) })
    }

    company.add_goal(Goal {
      area: rng.below(3),
      first_day: rng.between(5, 12),
      last_day,
      daily_cents: 1,
    })

    for _ in 0..12 {
      starts = rng.between(1, 12)
      step = world.any_step(edit rng, company.steps, starts)
      company.publish(step, rng.between(today, last_day))
      company.compare_map(rng.below(last_day))
    }
  })
}

test "it agrees when won deals are corrected and restated" (seed: Int) {
  set_time_limit(120s)
  with_server(() => {
    var rng = random.new(seed), company = Company.founded()
    company.add_goal(Goal { area: rng.below(3), first_day: rng.below(8), last_day, daily_cents: 1 })
    for customer in [0, 1, 2, 3, 0] {
      opened = rng.between(2, 6)
      company.open(Order { customer, value: [0, 3, 100_001][rng.below(3)], opened })
      if rng.chance(0.9) { company.win(company.deals.size - 1, rng.between(opened, 8)) }
    }

    // The booking days drift forward, so some are too early.
    for round in 0..8 {
      day = min(today, rng.between(6, 8) + round / 2)
      booked_on: Int? = if rng.chance(0.8) { day } else { none }
      starts = rng.between(1, 8)
      company.publish(world.any_step(edit rng, company.steps, starts), today, booked_on)
      if rng.chance(0.3) and not company.steps.is_empty() {
        company.withdraw(rng.below(company.steps.size), booked_on)
      }

      if rng.chance(0.5) {
        company.correct(rng.below(5), [0, 3, 77_777][rng.below(3)], day)
      }
    }

    company.compare_deals(edit rng)
    for day in 7..=today { company.compare_statements(day - rng.below(3), day) }
  })
}

test "it agrees when accounts are fixed, among redraws and won deals" (seed: Int) {
  set_time_limit(120s)
  with_server(() => {
    var rng = random.new(seed), company = Company(edit rng)

    // Each account has two deals, so it may have won neither, one or both.
    for at in 0..company.deals.size {
      if rng.chance(0.5) { company.win(at, rng.between(4, 8)) }
    }

    for round in 0..8 {
      day = min(today, rng.between(6, 8) + round / 2)
      starts = rng.between(1, 12)
      step = world.any_step(edit rng, company.steps, starts)
      company.publish(step, rng.between(today, last_day), day)

      (customer, cell) = (rng.below(world.customer_count), world.any_cell(edit rng))
      booked_on: Int? = if rng.chance(0.7) { day } else { none }
      company.fix(customer, "Acme {round}", cell, replace_first: rng.chance(0.5), booked_on)
      company.compare_account(customer)
    }

    company.compare_deals(edit rng)
    company.compare_statements(rng.below(today), last_day)
  })
}
