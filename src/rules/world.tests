// A plain model, which walks through a small world one day at a time. It's written from README.md
// and NOTES.md, and calls none of the code that it checks.
import json
import random { Rng }
import time { Date }

pub const last_day = 16
pub const area_count = 4
pub const customer_count = 4

type Early = Int where 0 <= it <= 14
type Area = Int where 0 <= it < area_count  // a territory
type Customer = Int where 0 <= it < customer_count
type Person = Int where 0 <= it <= 3  // 0 is nobody
type Region = Int where 0 <= it <= 2
type Industry = Int where 0 <= it <= 1

// A kind of account. A Zone that picks no region, industry or size takes them all.
pub data Cell { region: Region, industry: Industry, is_large: Bool }
pub data Zone { regions: [Bool; 3], industries: [Bool; 2], is_large: Bool? }

pub type Edit =
  | draw(Area, Zone)
  | retire(Area)
  | assign(Area, Person)
  | name(Customer, Person)
  | move(Customer, Cell)

// One redraw.
pub data Step { day: Early, edits: List<Edit> }

pub const first_cells: [Cell; customer_count] = [
  Cell { region: 0, industry: 0, is_large: false },
  Cell { region: 0, industry: 1, is_large: true },
  Cell { region: 1, industry: 0, is_large: false },
  Cell { region: 2, industry: 1, is_large: false },
]

pub fn first_step() -> Step {
  Step {
    day: 0,
    edits: [
      :draw(0, Zone { regions: [true, false, false], industries: [true, false], is_large: none }),
      :draw(1, Zone { regions: [false, true, true], industries: [true, false], is_large: false }),
      :draw(2, Zone { regions: [false; 3], industries: [false, true], is_large: none }),
      :assign(0, 1),
      :assign(1, 2),
      :assign(2, 3),
    ],
  }
}

pub data World {
  zones: [Zone?; area_count] = [none; area_count],
  holders: [Int; area_count] = [0; area_count],
  named: [Int; customer_count] = [0; customer_count],
  cells: [Cell; customer_count],
}

fn World.make(edit self, change: Edit) {
  match change {
    :draw(area, zone) => @zones[area] = zone
    :retire(area) => {
      @zones[area] = none
      @holders[area] = 0
    }
    :assign(area, person) => @holders[area] = person
    :name(customer, person) => @named[customer] = person
    :move(customer, cell) => @cells[customer] = cell
  }
}

// The world on each day, once these steps have been published in order. The accounts were added
// with `cells`.
pub fn worlds_of(steps: [Step], cells: [Cell; customer_count] = first_cells) -> List<World> {
  var world = World { cells }, worlds = List<World>()
  for day in 0..=last_day {
    for step in steps.filter(step => step.day == day) {
      for change in step.edits { world.make(change) }
    }

    worlds.push(world)
  }

  worlds
}

fn picks(choices: [Bool], choice: Int) -> Bool { choices[choice] or not choices.has(true) }

fn World.areas_with(self, cell: Cell) -> List<Int> {
  List
    .filled_by(area_count, area => area)
    .filter(
      area => @zones[area] is some(zone)
        and picks(zone.regions, cell.region)
        and picks(zone.industries, cell.industry)
        and zone.is_large != not cell.is_large
    )
}

fn World.is_sound(self) -> Bool {
  cells = List.filled_by(12, n => Cell { region: n % 3, industry: n / 3 % 2, is_large: n >= 6 })
  cells.all(cell => @areas_with(cell).size <= 1)
    and List
      .filled_by(area_count, area => area)
      .all(area => @holders[area] == 0 or @zones[area] is not none)
}

pub fn is_always_sound(steps: [Step]) -> Bool { worlds_of(steps).all(world => world.is_sound()) }

// A redraw can't say two things about one subject.
fn Edit.subject(self) -> Text {
  match self {
    :draw(area, _) | :retire(area) => "borders {area}"
    :assign(area, _) => "holder {area}"
    :name(customer, _) => "exception {customer}"
    :move(customer, _) => "profile {customer}"
  }
}

// Whether it's on the map on the next day after `day` that it's drawn or retired.
fn comes_back(steps: [Step], area: Int, day: Int) -> Bool {
  next_day = steps
      .filter(
        step => step.day > day and step.edits.any(change => change.subject() == "borders {area}")
      )
      .map(step => step.day)
      .min()
    else return false
  worlds_of(steps)[next_day].zones[area] is not none
}

pub fn may_publish(steps: [Step], step: Step) -> Bool {
  next = copy steps + [step]
  (before, after) = (worlds_of(steps)[step.day], worlds_of(next)[step.day])
  for change in step.edits {
    if step.edits.count(other => other.subject() == change.subject()) > 1 { return false }
    if change is :retire(area) and before.zones[area] is none { return false }
    if change is :retire(area) and comes_back(next, area, step.day) { return false }
    if change is :assign(area, _) and after.zones[area] is none { return false }
  }

  is_always_sound(next)
}

// ## Credits

// Someone who has no area is named for the account.
pub data Holder { person: Int, area: Int? }

pub fn World.owner(self, customer: Int) -> Holder {
  if @named[customer] != 0 { return Holder { person: @named[customer], area: none } }

  area = @areas_with(@cells[customer]).first()
  if area is some(found) and @holders[found] != 0 {
    Holder { person: @holders[found], area }
  } else {
    Holder { person: 0, area: none }
  }
}

// The grace terms of the redraws on each day.
fn days_on(day: Int) -> Int { day * 5 % 9 }
fn percent_on(day: Int) -> Int { [100, 50, 33][day % 3] }

data Promise { former: Holder, day: Int, held: Int }

fn Promise.worth(self, day: Int) -> Int {
  left = days_on(@day) - (day - @day)
  if left > 0 { @held * percent_on(@day) * left / days_on(@day) / 100 } else { 0 }
}

pub data Order { customer: Int, value: Int, opened: Int }
pub data Line { holder: Holder, handed_over_on: Int?, cents: Int }

pub fn credits_of(worlds: [World], order: Order, closed: Int) -> List<Line> {
  var promises = List<Promise>()
  for day in order.opened + 1..=closed {
    former = worlds[day - 1].owner(order.customer)
    if former.person != 0 and former.person != worlds[day].owner(order.customer).person {
      held = order.value - promises.sum(promise => promise.worth(day))
      promises.push(Promise { former, day, held })
    }

    if worlds[day].named[order.customer] != 0 {
      promises.retain(promise => promise.former.area is none)
    }
  }

  shares = promises
    .map(promise => Line {
      holder: promise.former,
      handed_over_on: promise.day,
      cents: promise.worth(closed),
    })
    .filter(line => line.cents > 0)
  rest = order.value - shares.sum(line => line.cents)
  shares
    + [Line { holder: worlds[closed].owner(order.customer), handed_over_on: none, cents: rest }]
}

// ## Drawing a busy history

pub fn any_cell(edit rng: Rng) -> Cell {
  Cell { region: rng.below(3), industry: rng.below(2), is_large: rng.chance(0.5) }
}

fn any_edit(edit rng: Rng) -> Edit {
  (area, customer, person) = (rng.below(area_count), rng.below(customer_count), rng.below(4))
  match rng.below(10) {
    0..=2 => :draw(area, Zone {
      regions: [rng.chance(0.35), rng.chance(0.35), rng.chance(0.35)],
      industries: [rng.chance(0.5), rng.chance(0.5)],
      is_large: if rng.chance(0.5) { rng.chance(0.5) } else { none },
    })
    3 => :retire(area)
    4..=6 => :assign(area, person)
    7 => :name(customer, if rng.chance(0.4) { 0 } else { person })
    else => :move(customer, any_cell(edit rng))
  }
}

// A redraw with up to five changes. Most are sound, so that the map keeps moving.
pub fn any_step(edit rng: Rng, steps: [Step], day: Int) -> Step {
  size = rng.between(1, 5)
  var step = Step { day, edits: List.filled_by(size, _ => any_edit(edit rng)) }
  for _ in 0..if rng.chance(0.8) { 40 } else { 0 } {
    if may_publish(steps, step) { break }
    step.edits = List.filled_by(size, _ => any_edit(edit rng))
  }

  step
}

// ## The same world, as the API spells it

// These would go wrong in a SQL array that wasn't quoted, or if their case mattered.
const region_names: List<Text> = ["null", "a,\"b\"", "são paulo"]
const typed_region_names: List<Text> = ["NULL", " A,\"B\"", "SÃO Paulo "]
const industry_names: List<Text> = ["tech", "retail"]
pub const area_names: List<Text> = ["NULL", "\{west}", "West", "west"]

// Person 1 is the administrator, and the scenes' clock starts on day 10.
pub fn id_of(person: Int) -> Int? {
  if person == 0 { none } else { person + 1 }
}

pub fn date_of(day: Int) -> Text { "{Date.from_day_number(20_868 + day)}" }

expect date_of(10) == "2027-03-01"

pub fn profile_of(cell: Cell) -> Text {
  json.object()
    .put("region", typed_region_names[cell.region])
    .put("industry", industry_names[cell.industry])
    .put("employees", if cell.is_large { 100 } else { 99 })
    .finish()
}

fn picked(names: [Text], choices: [Bool]) -> Text {
  json.encode(
    List.filled_by(names.size, at => at).filter(at => choices[at]).map(at => copy names[at])
  )
}

pub fn scope_of(zone: Zone) -> Text {
  sizes = match zone.is_large {
    none => ""
    some(true) => `,"min_employees":100`
    some(false) => `,"max_employees":99`
  }

  regions = picked(region_names, zone.regions)
  "\{\"regions\":{regions},\"industries\":{picked(industry_names, zone.industries)}{sizes}}"
}

// The field of a redraw that this goes in, and its JSON.
fn Edit.spelled(self) -> (Text, Text) {
  match self {
    :draw(area, zone) =>
      ("territories", "\{\"name\":{json.quote(area_names[area])},\"covers\":{scope_of(zone)}}")
    :retire(area) => ("retired", json.quote(area_names[area]))
    :assign(area, person) => (
      "assignments",
      json.object().put("territory", area_names[area]).put("person_id", id_of(person)).finish(),
    )
    :name(customer, person) => (
      "exceptions",
      json.object().put("account_id", customer + 1).put("person_id", id_of(person)).finish(),
    )
    :move(customer, cell) =>
      ("reclassified", "\{\"account_id\":{customer + 1},\"profile\":{profile_of(cell)}}")
  }
}

pub fn Step.body(self) -> Text {
  var fields: List<Text> = [
    "\"starts_on\":\"{date_of(@day)}\"",
    "\"grace\":\{\"days\":{days_on(@day)},\"percent\":{percent_on(@day)}}",
  ]
  for field, changes in @edits.map(change => change.spelled()).group_by(spelled => copy spelled.0) {
    fields.push("\"{field}\":[{changes.map(spelled => copy spelled.1).join(",")}]")
  }

  "\{{fields.join(",")}}"
}
