// Decides whether a redraw may be published or withdrawn. It looks at every later day too, since
// other redraws may be scheduled after this one. It needs no earlier day, so a plan may lack those.
import ./calendar { Day }
import ./grace { Grace }
import ./history { Span, entry_in }
import ./plan { Plan }
import ./redraw { Redraw }
import ./scope { Profile, Scope }
import ./values { AccountId, Name }

pub type Flaw =
  | repeated_territory(Name)
  | repeated_account(AccountId)
  | empty_scope(Name)
  | other_grace(Grace)
  | unknown_territory(Name, Day)
  | overlap(Name, Name, Day)  // The first is the territory that the redraw changes.

// Returns the plan that publishing `proposed` gives, or fails with a Flaw.
pub fn with_redraw(current: Plan, proposed: Redraw) -> Plan {
  claim if succeeds and current.has_no_overlap() { result.has_no_overlap() }

  // A retirement lasts. If its territory is ever on the map again, that's a return from another
  // retirement, which had been published already.
  claim if succeeds {
    every name in proposed.retired {
      every later: Day {
        if proposed.starts_on <= later and is_on_map(result, name, later) {
          any gap: Day {
            proposed.starts_on < gap < later and not is_on_map(current, name, gap)
          }
        }
      }
    }
  }

  check_alone(proposed)

  // An account's owner changes at most once a day, however many redraws have a part in that. So
  // they have to agree on the terms.
  day = proposed.starts_on
  if current.graces.get(day) is some(agreed) and agreed != proposed.grace {
    fail Flaw.other_grace(agreed)
  }

  var next = copy current
  next.apply(proposed)
  for name in proposed.retired { check_exists(current, name, day) }
  for assignment in proposed.assignments { check_exists(next, assignment.territory, day) }
  for name in proposed.retired { check_stays_retired(current, name, day) }
  check_holders(next, day)
  check_overlaps(next, proposed)
  next
}

spec fn is_on_map(plan: Plan, name: Name, day: Day) -> Bool {
  entry_in(plan.scopes, name, day)?.value is not none
}

// Fails with a Flaw if the plan depends on the redraw that was taken out of it.
pub fn check_remaining(remaining: Plan, withdrawn: Redraw) {
  claim if succeeds { is_clear_of_others(remaining, withdrawn) }

  check_holders(remaining, withdrawn.starts_on)
  check_overlaps(remaining, withdrawn)
}

fn check_alone(proposed: Redraw) {
  for territory in proposed.territories {
    if territory.covers.is_empty() { fail Flaw.empty_scope(territory.name) }
  }

  drawn = proposed.territories.map(territory => territory.name)
  assigned = proposed.assignments.map(assignment => assignment.territory)
  if (first_repeat(drawn + proposed.retired) else first_repeat(assigned)) is some(name) {
    fail Flaw.repeated_territory(name)
  }

  named = proposed.exceptions.map(exception => exception.account_id)
  reclassified = proposed.reclassified.map(change => change.account_id)
  if (first_repeat(named) else first_repeat(reclassified)) is some(id) {
    fail Flaw.repeated_account(id)
  }
}

fn first_repeat<T: Key + Copy>(items: [T]) -> T? {
  var seen = Set<T>()
  for item in items {
    if not seen.add(item) { return item }
  }

  none
}

fn check_exists(plan: Plan, territory: Name, day: Day) {
  if plan.scope_on(territory, day) is none { fail Flaw.unknown_territory(territory, day) }
}

// A redraw that's already scheduled would put a territory that's retired on `day` back on the map.
fn check_stays_retired(plan: Plan, territory: Name, day: Day) {
  claim if succeeds {
    every later: Day {
      if is_on_map(plan, territory, later)
          and entry_in(plan.scopes, territory, later) is some(drawn)
          and day < drawn.starts_on {
        any gap: Day { day < gap < later and not is_on_map(plan, territory, gap) }
      }
    }
  }

  if plan.scopes.get(territory)?.next_after(day) is some(change) and change.value is not none {
    fail Flaw.unknown_territory(territory, change.starts_on)
  }
}

// Retiring a territory leaves it vacant, so it's enough to look at each holder's first day from
// `day` on.
fn check_holders(plan: Plan, day: Day) {
  for name, history in plan.holders {
    for span in history.spans() {
      first_day = max(span.starts_on, day)
      if span.includes(first_day) { check_exists(plan, name, first_day) }
    }
  }
}

// A territory's borders, for as long as they last.
data Area { name: Name, span: Span<Scope> }

// Whether the redraw mentions this territory, and on `day` it has the borders of the redraw's day.
pub spec fn is_affected(plan: Plan, redraw: Redraw, name: Name, day: Day) -> Bool {
  redraw.borders_of(name) is not none
    and entry_in(plan.scopes, name, day) is some(entry)
    and entry.starts_on <= redraw.starts_on <= day
}

pub spec fn is_clear_of_others(plan: Plan, redraw: Redraw) -> Bool {
  every name: Name, other: Name, profile: Profile, day: Day {
    if is_affected(plan, redraw, name, day)
        and plan.would_take(name, profile, day)
        and plan.would_take(other, profile, day) {
      name == other
    }
  }
}

// The plan had no overlaps until this redraw was published or withdrawn. That only changed the
// borders that its own territories have on its day, so a new overlap has to involve one of those.
fn check_overlaps(plan: Plan, redraw: Redraw) {
  claim if succeeds { is_clear_of_others(plan, redraw) }

  touched = Set.of(redraw.territories.map(territory => territory.name) + redraw.retired)
  prove every name: Name {
    if redraw.borders_of(name) is not none { touched.has(name) }
  }

  var areas = Areas {}
  for name, history in plan.scopes {
    invariant every done: Name, profile: Profile, day: Day {
      if not _rest.has(done) and redraw.starts_on <= day and plan.would_take(done, profile, day) {
        is_among(areas.changed, done, profile, day)
          or (is_among(areas.others, done, profile, day)
            and not is_affected(plan, redraw, done, day))
      }
    }

    areas.add(name, history.spans(), touched.has(name), redraw.starts_on)
  }

  check_apart(areas)
}

// The borders that a redraw changes, and the others that last beyond its first day.
data Areas { changed: List<Area> = [], others: List<Area> = [] }

spec fn is_among(areas: [Area], name: Name, profile: Profile, day: Day) -> Bool {
  any area in areas { area.name == name and area.has(profile, day) }
}

fn Areas.add(
  edit self,
  name: Name,
  take spans: List<Span<Scope>>,
  is_touched: Bool,
  first_day: Day,
) {
  claim every known: Name, profile: Profile, day: Day {
    (if is_among(old @changed, known, profile, day) { is_among(@changed, known, profile, day) })
      and (if is_among(old @others, known, profile, day) { is_among(@others, known, profile, day) })
  }

  claim every span in old spans {
    every profile: Profile, day: Day {
      if first_day <= day and span.includes(day) and span.value.covers(profile) {
        is_among(
          if is_touched and span.starts_on <= first_day { @changed } else { @others },
          name,
          profile,
          day,
        )
      }
    }
  }

  for span in take spans {
    if is_touched and span.includes(first_day) {
      @changed.push(Area { name, span })
    } else if span.ends_before is not some(end) or end > first_day {
      @others.push(Area { name, span })
    }
  }
}

fn check_apart(areas: Areas) {
  claim if succeeds {
    every name: Name, other: Name, profile: Profile, day: Day {
      if is_among(areas.changed, name, profile, day)
          and (is_among(areas.changed, other, profile, day)
            or is_among(areas.others, other, profile, day)) {
        name == other
      }
    }
  }

  for at, area in areas.changed {
    if (area.find_overlap(areas.others) else area.find_overlap(areas.changed[..at])) is some(flaw) {
      fail flaw
    }
  }
}

spec fn Area.has(self, profile: Profile, day: Day) -> Bool {
  @span.includes(day) and @span.value.covers(profile)
}

fn Area.find_overlap(self, others: [Area]) -> Flaw? {
  // If none is found, no account is ever in this area and one of the others on the same day.
  claim if result is none {
    every profile: Profile, day: Day {
      every other in others { not (@has(profile, day) and other.has(profile, day)) }
    }
  }

  other = try others.first_where(candidate => @clashes_with(candidate))
  :overlap(@name, other.name, max(other.span.starts_on, @span.starts_on))
}

fn Area.clashes_with(self, other: Area) -> Bool {
  day = max(@span.starts_on, other.span.starts_on)
  @span.includes(day) and other.span.includes(day) and @span.value.overlaps(other.span.value)
}
