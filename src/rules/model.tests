// Compares the rules with the day-by-day model in world.tests.
import json
import random
import ./calendar { Day, Period }
import ./credit { Owner, Sale, Split }
import ./plan { Account, Plan }
import ./proration { Target }
import ./samples { on, redraw_of }
import ./scope { Profile }
import ./values { AccountId, Cents, PersonId }
import ./vetting
import ./world {
  Edit, Holder, Line, Order, Step, World, area_names, is_always_sound, last_day, may_publish,
}

fn day_of(number: Int) -> Day { on(world.date_of(number)) }

fn number_of(person_id: PersonId?) -> Int { Int(person_id else PersonId(1)) - 1 }

fn holder_of(owner: Owner?) -> Holder {
  area: Int? = if owner?.basis is some(:territory(name)) {
    area_names.find_where(each => each == name)
  } else {
    none
  }

  Holder { person: number_of(owner?.person_id), area }
}

fn lines_of(split: Split, day_zero: Day) -> List<Line> {
  shares = split.shares.map(share => Line {
    holder: holder_of(share.former),
    handed_over_on: share.handed_over_on.days_since(day_zero),
    cents: share.cents,
  })

  shares + [Line { holder: holder_of(split.owner), handed_over_on: none, cents: split.rest }]
}

// The same redraws, as the rules and the model have them.
data Both { plan: Plan, steps: List<Step> }

fn Both.new() -> Both {
  Both { plan: Plan.of([redraw_of(world.first_step().body())]), steps: [world.first_step()] }
}

fn Both.propose(edit self, step: Step) {
  @plan = vetting.with_redraw(@plan, redraw_of(step.body())) catch vetting.Flaw(_) {
    expect not may_publish(@steps, step)
    return
  }

  expect may_publish(@steps, step)
  @steps.push(step)
}

// Any of them may be withdrawn, if the map is sound without it.
fn Both.compare_withdrawals(self) {
  for at in 0..@steps.size {
    var others = copy @steps
    withdrawn = others.remove(at)
    remaining = Plan.of(others.map(other => redraw_of(other.body())))
    vetting.check_remaining(remaining, redraw_of(withdrawn.body())) catch vetting.Flaw(_) {
      expect not is_always_sound(others)
      continue
    }

    expect is_always_sound(others)
  }
}

fn compare_credits(plan: Plan, worlds: [World], value: Cents) {
  days = List.filled_by(last_day + 1, number => day_of(number))
  for customer, cell in world.first_cells {
    profile = json.decode<Profile>(world.profile_of(cell))
    timeline = plan.timeline(Account { id: AccountId(customer + 1), profile })
    for opened in 0..=last_day {
      for closed in opened..=last_day {
        split = timeline.split(Sale { value, opened_on: days[opened], closed_on: days[closed] })
        expect lines_of(split, days[0])
          == world.credits_of(worlds, Order { customer, value, opened }, closed)
      }
    }
  }
}

// Each target is 7 cents a day.
fn compare_targets(plan: Plan, worlds: [World]) {
  period = Period { first_day: day_of(0), last_day: day_of(last_day) }
  for area, territory in area_names {
    stints = Target { territory, period, cents: 7 * worlds.size }.stints(plan, period)
    for person in 0..4 {
      expect stints.filter(stint => number_of(stint.person_id) == person).sum(stint => stint.cents)
        == 7 * worlds.count(each => each.holders[area] == person)
    }
  }
}

fn Both.compare(self, value: Cents) {
  @compare_withdrawals()
  worlds = world.worlds_of(@steps)
  compare_credits(@plan, worlds, value)
  compare_targets(@plan, worlds)
}

type Early = Int where 1 <= it <= 8

test "the rules agree with a day-by-day model" (proposals: List<(Early, Edit)>, value: Cents) {
  var both = Both()
  for (day, change) in proposals { both.propose(Step { day, edits: [change] }) }
  both.compare(value)
}

test "they agree when each redraw makes several changes" (seed: Int, value: Cents) {
  var both = Both(), rng = random.new(seed)
  for _ in 0..12 {
    day = rng.between(1, 14)
    both.propose(world.any_step(edit rng, both.steps, day))
  }

  both.compare(value)
}
