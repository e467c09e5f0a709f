// The map as it is on every day, past and future, once some redraws have been applied.
import sql { Row }
import ./calendar { Day, Period }
import ./credit { Owner, Tenure, Timeline, owner_in }
import ./grace { Grace }
import ./history { History, after_change, entry_in, in_force, record }
import ./redraw { Redraw }
import ./scope { Profile, Scope }
import ./scope_index { ScopeIndex }
import ./values { AccountId, Name, PersonId }

part proofs/plan

// The profile is the one that it was added with, or fixed to, which holds until it's reclassified.
pub data Account is Row { id: AccountId, profile: Profile }

pub type Plan {
  pub readonly scopes: Map<Name, History<Scope>> = Map(),
  pub readonly holders: Map<Name, History<PersonId>> = Map(),
  pub readonly exceptions: Map<AccountId, History<PersonId>> = Map(),
  pub readonly profiles: Map<AccountId, History<Profile>> = Map(),
  pub readonly graces: Map<Day, Grace> = Map(),  // for each day on which a redraw starts
  index: ScopeIndex = ScopeIndex.empty(),
}
  // The index leaves out no territory that could cover an account.
  claim every name: Name, day: Day, profile: Profile {
    if entry_in(@scopes, name, day)?.value is some(scope) and scope.covers(profile) {
      @index.has(name, profile)
    }
  }

// Whether, on every day, each fact is what the latest of these redraws to mention it says.
pub spec fn Plan.follows(self, redraws: [Redraw]) -> Bool {
  (every name: Name, day: Day {
    identical(
      entry_in(@scopes, name, day),
      in_force(redraws.map(each => each.borders_of(name)), day),
    )
  })
    and (every name: Name, day: Day {
      entry_in(@holders, name, day) == in_force(redraws.map(each => each.holder_of(name)), day)
    })
    and (every id: AccountId, day: Day {
      entry_in(@exceptions, id, day) == in_force(redraws.map(each => each.exception_for(id)), day)
    })
    and (every id: AccountId, day: Day {
      entry_in(@profiles, id, day) == in_force(redraws.map(each => each.profile_of(id)), day)
    })
    and (every day: Day {
      @graces.get(day) == redraws.last_where(each => each.starts_on == day)?.grace
    })
}

// The redraws have to be in the order of publishing, since the later of two on one day wins.
pub fn Plan.of(redraws: [Redraw]) -> Plan {
  claim result.follows(redraws)

  var plan = Plan {}
  for at, redraw in redraws {
    invariant plan.follows(redraws[..at])

    plan.apply(redraw)
  }

  plan
}

pub fn Plan.apply(edit self, redraw: Redraw) {
  claim every name: Name, day: Day {
    identical(
      entry_in(@scopes, name, day),
      after_change(entry_in(old @scopes, name, day), redraw.borders_of(name), day),
    )
  }

  claim every name: Name, day: Day {
    entry_in(@holders, name, day)
      == after_change(entry_in(old @holders, name, day), redraw.holder_of(name), day)
  }

  claim every id: AccountId, day: Day {
    entry_in(@exceptions, id, day)
      == after_change(entry_in(old @exceptions, id, day), redraw.exception_for(id), day)
  }

  claim every id: AccountId, day: Day {
    entry_in(@profiles, id, day)
      == after_change(entry_in(old @profiles, id, day), redraw.profile_of(id), day)
  }

  claim every day: Day {
    @graces.get(day) == if day == redraw.starts_on { redraw.grace } else { (old @graces).get(day) }
  }

  day = redraw.starts_on

  // A whole map is often published again, and borders that stay as they were are indexed already.
  for at, territory in redraw.territories {
    invariant every name: Name, profile: Profile {
      if (old @index).has(name, profile) { @index.has(name, profile) }
    }

    invariant every done in redraw.territories[..at] {
      every profile: Profile {
        if done.covers.covers(profile) { @index.has(done.name, profile) }
      }
    }

    if @scope_on(territory.name, day) != territory.covers { @index.add(territory) }
  }

  @graces[day] = redraw.grace
  record(edit @scopes, day, redraw.territories, drawn => drawn.name, drawn => drawn.covers)
  record(edit @scopes, day, redraw.retired, name => name, _ => none)
  record(edit @holders, day, redraw.retired, name => name, _ => none)
  record(edit @holders, day, redraw.assignments, given => given.territory, given => given.person_id)
  record(
    edit @exceptions,
    day,
    redraw.exceptions,
    named => named.account_id,
    named => named.person_id,
  )
  record(
    edit @profiles,
    day,
    redraw.reclassified,
    moved => moved.account_id,
    moved => moved.profile,
  )
}

pub fn Plan.scope_on(self, territory: Name, day: Day) -> read Scope? {
  (try @scopes.get(territory)).on(day)
}

pub fn Plan.holder_on(self, territory: Name, day: Day) -> PersonId? {
  claim result == entry_in(@holders, territory, day)?.value

  (try @holders.get(territory)).on(day)
}

pub fn Plan.same_holder_through(self, territory: Name, period: Period) -> Day {
  history = @holders.get(territory) else return period.last_day
  history.same_through(period)
}

pub fn Plan.named_on(self, account_id: AccountId, day: Day) -> PersonId? {
  (try @exceptions.get(account_id)).on(day)
}

pub fn Plan.profile_on(self, account: Account, day: Day) -> read Profile {
  history = @profiles.get(account.id) else return account.profile
  history.on(day) else account.profile
}

fn Plan.covers_on(self, territory: Name, account: Account, day: Day) -> Bool {
  claim result == @takes(territory, account, day)

  @scope_on(territory, day) is some(scope) and scope.covers(@profile_on(account, day))
}

// Whether a territory has an account on a day, going by its borders and the account's profile then.
pub spec fn Plan.takes(self, name: Name, account: Account, day: Day) -> Bool {
  @would_take(name, entry_in(@profiles, account.id, day)?.value else account.profile, day)
}

pub spec fn Plan.would_take(self, name: Name, profile: Profile, day: Day) -> Bool {
  entry_in(@scopes, name, day)?.value is some(scope) and scope.covers(profile)
}

// No account is ever in two territories, and nor could a new one be.
pub spec fn Plan.has_no_overlap(self) -> Bool {
  every a: Name, b: Name, profile: Profile, day: Day {
    if @would_take(a, profile, day) and @would_take(b, profile, day) { a == b }
  }
}

// Whether README.md's rule gives the account to `owner` on `day`.
pub spec fn Plan.gives(self, account: Account, owner: Owner?, day: Day) -> Bool {
  if entry_in(@exceptions, account.id, day)?.value is some(person_id) {
    return owner == Owner { person_id, basis: :exception }
  }

  match owner {
    some(Owner { basis: :exception, .. }) => false
    some(Owner { person_id, basis: :territory(name) }) =>
      @takes(name, account, day) and entry_in(@holders, name, day)?.value == person_id
    none => (every name: Name { not @takes(name, account, day) })
      or (any name: Name {
        @takes(name, account, day) and entry_in(@holders, name, day)?.value is none
      })
  }
}

spec fn Plan.is_only_in(self, account: Account, territories: [Name]) -> Bool {
  every name: Name, day: Day {
    if @takes(name, account, day) { territories.has(name) }
  }
}

fn Plan.owner_on(self, account: Account, territories: [Name], day: Day) -> Owner? {
  proved require @is_only_in(account, territories)
  claim @gives(account, result, day)

  if @named_on(account.id, day) is some(person_id) { return Owner { person_id, basis: :exception } }

  territory = try territories.first_where(name => @covers_on(name, account, day))
  Owner { person_id: try @holder_on(territory, day), basis: :territory(territory) }
}

fn Plan.territories_ever_covering(self, account: Account) -> List<Name> {
  claim @is_only_in(account, result)

  var profiles: List<Profile> = [account.profile]
  if @profiles.get(account.id) is some(history) {
    profiles.append(history.entries.filter_map(entry => entry.value))
  }

  var names = List<Name>()
  for profile in profiles { @index.find(profile, edit names) }
  names
}

// The days on which the account's owner may change, in order.
fn Plan.turning_days(self, account: Account, territories: [Name]) -> List<Day> {
  claim @only_turns_on(account, territories, result)
  claim every j in 0..result.size {
    every i in 0..j { result[i] < result[j] }
  }

  var days = List<Day>()
  add_days(edit days, @exceptions, account.id)
  add_days(edit days, @profiles, account.id)
  for at, name in territories {
    invariant @only_turns_on(account, territories[..at], days)

    add_days(edit days, @scopes, name)
    add_days(edit days, @holders, name)
  }

  spec found = days
  days.sort()
  days.dedup()
  prove every day in found { days.has(day) }
  days
}

fn add_days<K: Key, T>(edit days: List<Day>, histories: Map<K, History<T>>, key: K) {
  claim only_changes_on(histories, key, days)
  claim every day in old days { days.has(day) }

  if histories.get(key) is some(history) { days.append(history.days()) }
}

pub fn Plan.timeline(self, account: Account) -> Timeline {
  // It has the right owner for every day, and the terms of the redraw that made each handover.
  claim every day: Day { @gives(account, owner_in(result.tenures, day), day) }
  claim every tenure in result.tenures { @graces.get(tenure.starts_on) == tenure.grace }
  claim credit.each_is_a_change(result.tenures)

  territories = @territories_ever_covering(account)
  days = @turning_days(account, territories)
  var tenures = List<Tenure>()
  for at, day in days {
    invariant every tenure in tenures {
      at > 0 and tenure.starts_on <= days[at - 1] and @graces.get(tenure.starts_on) == tenure.grace
    }

    invariant every i in 0..at { @gives(account, owner_in(tenures, days[i]), days[i]) }

    owner = @owner_on(account, territories, day)
    if owner == tenures.last()?.owner { continue }

    grace = @graces.get(day) else panic("every change comes from a redraw")
    tenures.push(Tenure { starts_on: day, owner, grace })
  }

  prove every day: Day { @gives(account, owner_in(tenures, day), day) } by {
    @is_right_between(account, territories, days, tenures, day)
  }

  Timeline(tenures)
}
