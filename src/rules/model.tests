// Compares the rules with a plain model, which walks through a small world one day at a time. The
// model is written from README.md and NOTES.md, and calls none of the code that it checks.
import json
import ./calendar { Day, Period }
import ./credit { Sale }
import ./plan { Account, Plan }
import ./proration { Target }
import ./redraw { Redraw }
import ./scope { Profile }
import ./values { AccountId, Cents, PersonId }
import ./vetting

const last_day = 16

type Early = Int where 1 <= it <= 8
type Area = Int where 0 <= it <= 2    // a territory
type Person = Int where 0 <= it <= 3  // 0 is nobody

// A kind of account. A Zone's none stands for both.
data Cell { is_north: Bool, is_large: Bool }
data Zone { is_north: Bool?, is_large: Bool? }

// There's one account, which starts out small and in the north.
type Edit = draw(Area, Zone) | retire(Area) | assign(Area, Person) | name(Person) | move(Cell)
data Step { day: Early, change: Edit }

data World {
  zones: [Zone?; 3] = [
    Zone { is_north: true, is_large: none },
    Zone { is_north: false, is_large: false },
    none,
  ],
  holders: [Int; 3] = [1, 2, 0],
  named: Int = 0,
  cell: Cell = Cell { is_north: true, is_large: false },
}

fn world_on(steps: [Step], day: Int) -> World {
  var world = World {}
  for step in steps.filter(step => step.day <= day).sorted_by(step => step.day) {
    match step.change {
      :draw(area, zone) => world.zones[area] = zone
      :retire(area) => {
        world.zones[area] = none
        world.holders[area] = 0
      }
      :assign(area, person) => world.holders[area] = person
      :name(person) => world.named = person
      :move(cell) => world.cell = cell
    }
  }

  world
}

fn World.areas_with(self, cell: Cell) -> List<Int> {
  [0, 1, 2].filter(
    area => @zones[area] is some(zone)
      and zone.is_north != not cell.is_north
      and zone.is_large != not cell.is_large
  )
}

fn World.is_sound(self) -> Bool {
  both = [true, false]
  both.all(is_north => both.all(is_large => @areas_with(Cell { is_north, is_large }).size <= 1))
    and [0, 1, 2].all(area => @holders[area] == 0 or @zones[area] is not none)
}

fn World.owner(self) -> Int {
  if @named != 0 { return @named }
  @holders[@areas_with(@cell).first() else return 0]
}

fn is_always_sound(steps: [Step]) -> Bool {
  List.filled_by(last_day + 1, day => world_on(steps, day)).all(world => world.is_sound())
}

fn may_publish(steps: [Step], step: Step) -> Bool {
  if step.change is :retire(area) | :assign(area, _)
      and world_on(steps, step.day).zones[area] is none {
    return false
  }

  is_always_sound(copy steps + [step])
}

// The grace terms of the redraws on each day.
fn days_on(day: Int) -> Int { day * 5 % 9 }
fn percent_on(day: Int) -> Int { [100, 50, 33][day % 3] }

data Promise { person: Int, was_named: Bool, day: Int, held: Int }

fn Promise.worth(self, day: Int) -> Int {
  left = days_on(@day) - (day - @day)
  if left > 0 { @held * percent_on(@day) * left / days_on(@day) / 100 } else { 0 }
}

// What nobody and each of the three people get.
fn expected_credits(worlds: [World], value: Int, opened: Int, closed: Int) -> [Int; 4] {
  var promises = List<Promise>()
  for day in opened + 1..=closed {
    (yesterday, today) = (worlds[day - 1], worlds[day])
    if yesterday.owner() != 0 and yesterday.owner() != today.owner() {
      held = value - promises.sum(promise => promise.worth(day))
      promises.push(Promise {
        person: yesterday.owner(),
        was_named: yesterday.named != 0,
        day,
        held,
      })
    }

    if today.named != 0 { promises.retain(promise => promise.was_named) }
  }

  var credits = [0; 4]
  for promise in promises { credits[promise.person] += promise.worth(closed) }
  credits[worlds[closed].owner()] += value - credits.sum()
  credits
}

// ## The same world, in the terms of the code

fn region(is_north: Bool) -> Text {
  if is_north { `"north"` } else { `"south"` }
}

fn profile_of(cell: Cell) -> Text {
  employees = if cell.is_large { 100 } else { 99 }
  "\{\"region\":{region(cell.is_north)},\"industry\":\"tech\",\"employees\":{employees}}"
}

fn scope_of(zone: Zone) -> Text {
  sizes = match zone.is_large {
    none => ""
    some(true) => `,"min_employees":100`
    some(false) => `,"max_employees":99`
  }

  "\{\"regions\":[{zone.is_north.map(is_north => region(is_north)) else ""}]{sizes}}"
}

fn id_of(person: Int) -> Text {
  if person == 0 { "null" } else { "{person}" }
}

fn redraw_of(day: Int, change: Edit) -> Redraw {
  changes = match change {
    :draw(area, zone) => "\"territories\":[\{\"name\":\"{area}\",\"covers\":{scope_of(zone)}}]"
    :retire(area) => "\"retired\":[\"{area}\"]"
    :assign(area, person) =>
      "\"assignments\":[\{\"territory\":\"{area}\",\"person_id\":{id_of(person)}}]"
    :name(person) => "\"exceptions\":[\{\"account_id\":1,\"person_id\":{id_of(person)}}]"
    :move(cell) => "\"reclassified\":[\{\"account_id\":1,\"profile\":{profile_of(cell)}}]"
  }

  grace = "\{\"days\":{days_on(day)},\"percent\":{percent_on(day)}}"
  json.decode_strict<Redraw>(
    "\{\"starts_on\":\"{Day { number: day }}\",\"grace\":{grace},{changes}}"
  )
}

fn first_plan() -> Plan {
  var redraws = List<Redraw>()
  for area, zone in World {}.zones {
    redraws.push(redraw_of(0, :draw(area, zone else continue)))
    redraws.push(redraw_of(0, :assign(area, World {}.holders[area])))
  }

  Plan.of(redraws)
}

fn number_of(person_id: PersonId?) -> Int { Int(person_id else PersonId(0)) }

test "the rules agree with a day-by-day model" (proposals: List<Step>, value: Cents) {
  var plan = first_plan(), steps = List<Step>()
  for step in proposals {
    plan = vetting.with_redraw(plan, redraw_of(step.day, step.change)) catch vetting.Flaw(_) {
      expect not may_publish(steps, step)
      continue
    }

    expect may_publish(steps, step)
    steps.push(step)
  }

  // Any of them may be withdrawn, if the map is sound without it.
  for at, step in steps {
    var others = copy steps, remaining = first_plan()
    _ = others.remove(at)
    for other in others { remaining.apply(redraw_of(other.day, other.change)) }
    vetting.check_remaining(remaining, redraw_of(step.day, step.change)) catch vetting.Flaw(_) {
      expect not is_always_sound(others)
      continue
    }

    expect is_always_sound(others)
  }

  worlds = List.filled_by(last_day + 1, day => world_on(steps, day))
  profile = json.decode<Profile>(profile_of(World {}.cell))
  timeline = plan.timeline(Account { id: AccountId(1), profile })
  for opened in 0..=9 {
    for closed in opened..=last_day {
      split = timeline.split(Sale {
        value,
        opened_on: Day { number: opened },
        closed_on: Day { number: closed },
      })

      var credits = [0; 4]
      for share in split.shares { credits[number_of(share.former.person_id)] += share.cents }
      credits[number_of(split.owner?.person_id)] += split.rest
      expect credits == expected_credits(worlds, value, opened, closed)
    }
  }

  // Each target is 7 cents a day.
  period = Period { first_day: Day { number: 0 }, last_day: Day { number: last_day } }
  for area in 0..3 {
    stints = Target { territory: "{area}", period, cents: 7 * worlds.size }.stints(plan, period)
    for person in 0..4 {
      expect stints.filter(stint => number_of(stint.person_id) == person).sum(stint => stint.cents)
        == 7 * worlds.count(world => world.holders[area] == person)
    }
  }
}
