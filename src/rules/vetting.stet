// Decides whether a redraw may be published or withdrawn. It looks at every later day too, since
// other redraws may be scheduled after this one.
import ./calendar { Day }
import ./grace { Grace }
import ./history { Span }
import ./plan { Plan }
import ./redraw { Redraw }
import ./scope { Profile, Scope }
import ./values { AccountId, Name }

pub type Flaw =
  | repeated_territory(Name)
  | repeated_account(AccountId)
  | empty_scope(Name)
  | other_grace(Grace)
  | unknown_territory(Name, Day)
  | overlap(Name, Name, Day)  // The first is the territory that the redraw changes.

// Returns the plan that publishing `proposed` gives, or fails with a Flaw.
pub fn with_redraw(current: Plan, proposed: Redraw) -> Plan {
  check_alone(proposed)

  // An account's owner changes at most once a day, however many redraws have a part in that. So
  // they have to agree on the terms.
  day = proposed.starts_on
  if current.graces.get(day) is some(agreed) and agreed != proposed.grace {
    fail Flaw.other_grace(agreed)
  }

  var next = copy current
  next.apply(proposed)
  for name in proposed.retired { check_exists(current, name, day) }
  for assignment in proposed.assignments { check_exists(next, assignment.territory, day) }
  check_holders(next)
  check_overlaps(next, proposed)
  next
}

// Fails with a Flaw if the plan depends on the redraw that was taken out of it.
pub fn check_remaining(remaining: Plan, withdrawn: Redraw) {
  check_holders(remaining)
  check_overlaps(remaining, withdrawn)
}

fn check_alone(proposed: Redraw) {
  for territory in proposed.territories {
    if territory.covers.is_empty() { fail Flaw.empty_scope(territory.name) }
  }

  drawn = proposed.territories.map(territory => territory.name)
  assigned = proposed.assignments.map(assignment => assignment.territory)
  if (first_repeat(drawn + proposed.retired) else first_repeat(assigned)) is some(name) {
    fail Flaw.repeated_territory(name)
  }

  named = proposed.exceptions.map(exception => exception.account_id)
  reclassified = proposed.reclassified.map(change => change.account_id)
  if (first_repeat(named) else first_repeat(reclassified)) is some(id) {
    fail Flaw.repeated_account(id)
  }
}

fn first_repeat<T: Key + Copy>(items: [T]) -> T? {
  var seen = Set<T>()
  for item in items {
    if not seen.add(item) { return item }
  }

  none
}

fn check_exists(plan: Plan, territory: Name, day: Day) {
  if plan.scope_on(territory, day) is none { fail Flaw.unknown_territory(territory, day) }
}

// Retiring a territory leaves it vacant, so it's enough to look at each holder's first day.
fn check_holders(plan: Plan) {
  for name, history in plan.holders {
    for span in history.spans() { check_exists(plan, name, span.starts_on) }
  }
}

// A territory's borders, for as long as they last.
data Area { name: Name, span: Span<Scope> }

// The plan had no overlaps until this redraw was published or withdrawn. That only changed the
// borders that its own territories have on its day, so a new overlap has to involve one of those.
fn check_overlaps(plan: Plan, redraw: Redraw) {
  day = redraw.starts_on
  touched = Set.of(redraw.territories.map(territory => territory.name) + redraw.retired)
  var changed = List<Area>(), others = List<Area>()
  for name, history in plan.scopes {
    for span in history.spans() {
      if touched.has(name) and span.includes(day) {
        changed.push(Area { name, span })
      } else if span.ends_before is not some(end) or end > day {
        others.push(Area { name, span })
      }
    }
  }

  for area in take changed {
    if area.find_overlap(others) is some(flaw) { fail flaw }
    others.push(area)
  }
}

spec fn Area.has(self, profile: Profile, day: Day) -> Bool {
  @span.includes(day) and @span.value.covers(profile)
}

fn Area.find_overlap(self, others: [Area]) -> Flaw? {
  // If none is found, no account is ever in this area and one of the others on the same day.
  claim if result is none {
    every profile: Profile, day: Day {
      every other in others { not (@has(profile, day) and other.has(profile, day)) }
    }
  }

  other = try others.first_where(candidate => @clashes_with(candidate))
  :overlap(@name, other.name, max(other.span.starts_on, @span.starts_on))
}

fn Area.clashes_with(self, other: Area) -> Bool {
  day = max(@span.starts_on, other.span.starts_on)
  @span.includes(day) and other.span.includes(day) and @span.value.overlaps(other.span.value)
}
