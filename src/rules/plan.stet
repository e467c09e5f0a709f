// The map as it is on every day, past and future, once some redraws have been applied.
import sql { Row }
import ./calendar { Day, Period }
import ./credit { Owner, Tenure, Timeline }
import ./grace { Grace }
import ./history { History, after_change, entry_in, in_force, record }
import ./redraw { Redraw }
import ./scope { Label, Profile, Scope }
import ./values { AccountId, Name, PersonId }

// The profile is the one that it was added with, which holds until it's reclassified.
pub data Account is Row { id: AccountId, profile: Profile }

pub type Plan {
  pub readonly scopes: Map<Name, History<Scope>> = Map(),
  pub readonly holders: Map<Name, History<PersonId>> = Map(),
  pub readonly exceptions: Map<AccountId, History<PersonId>> = Map(),
  pub readonly profiles: Map<AccountId, History<Profile>> = Map(),
  pub readonly graces: Map<Day, Grace> = Map(),  // for each day on which a redraw starts

  // A preview looks up every account that has an open deal, so it can't try each territory in turn.
  index: Map<Listing, List<Name>> = Map(),
}

// A territory is listed under each region that it has ever had. If it takes any region, it's listed
// under its industries.
type Listing = region(Label) | industry(Label) | anywhere

fn listings_of(scope: Scope) -> List<Listing> {
  if not scope.regions.is_empty() { return scope.regions.map(label => Listing.region(label)) }
  if not scope.industries.is_empty() {
    return scope.industries.map(label => Listing.industry(label))
  }

  [:anywhere]
}

// Whether, on every day, each fact is what the latest of these redraws to mention it says.
pub spec fn Plan.follows(self, redraws: [Redraw]) -> Bool {
  (every name: Name, day: Day {
    identical(
      entry_in(@scopes, name, day),
      in_force(redraws.map(each => each.borders_of(name)), day),
    )
  })
    and (every name: Name, day: Day {
      entry_in(@holders, name, day) == in_force(redraws.map(each => each.holder_of(name)), day)
    })
    and (every id: AccountId, day: Day {
      entry_in(@exceptions, id, day) == in_force(redraws.map(each => each.exception_for(id)), day)
    })
    and (every id: AccountId, day: Day {
      entry_in(@profiles, id, day) == in_force(redraws.map(each => each.profile_of(id)), day)
    })
    and (every day: Day {
      @graces.get(day) == redraws.last_where(each => each.starts_on == day)?.grace
    })
}

// The redraws have to be in the order of publishing, since the later of two on one day wins.
pub fn Plan.of(redraws: [Redraw]) -> Plan {
  claim result.follows(redraws)

  var plan = Plan {}
  for at, redraw in redraws {
    invariant plan.follows(redraws[..at])

    plan.apply(redraw)
  }

  plan
}

pub fn Plan.apply(edit self, redraw: Redraw) {
  claim every name: Name, day: Day {
    identical(
      entry_in(@scopes, name, day),
      after_change(entry_in(old @scopes, name, day), redraw.borders_of(name), day),
    )
  }

  claim every name: Name, day: Day {
    entry_in(@holders, name, day)
      == after_change(entry_in(old @holders, name, day), redraw.holder_of(name), day)
  }

  claim every id: AccountId, day: Day {
    entry_in(@exceptions, id, day)
      == after_change(entry_in(old @exceptions, id, day), redraw.exception_for(id), day)
  }

  claim every id: AccountId, day: Day {
    entry_in(@profiles, id, day)
      == after_change(entry_in(old @profiles, id, day), redraw.profile_of(id), day)
  }

  claim every day: Day {
    @graces.get(day) == if day == redraw.starts_on { redraw.grace } else { (old @graces).get(day) }
  }

  day = redraw.starts_on
  @graces[day] = redraw.grace
  record(edit @scopes, day, redraw.territories, drawn => drawn.name, drawn => drawn.covers)
  record(edit @scopes, day, redraw.retired, name => name, _ => none)
  record(edit @holders, day, redraw.retired, name => name, _ => none)
  record(edit @holders, day, redraw.assignments, given => given.territory, given => given.person_id)
  record(
    edit @exceptions,
    day,
    redraw.exceptions,
    named => named.account_id,
    named => named.person_id,
  )
  record(
    edit @profiles,
    day,
    redraw.reclassified,
    moved => moved.account_id,
    moved => moved.profile,
  )

  for territory in redraw.territories {
    for listing in listings_of(territory.covers) {
      @index.get_or_insert(listing, []).push(territory.name)
    }
  }
}

pub fn Plan.scope_on(self, territory: Name, day: Day) -> read Scope? {
  (try @scopes.get(territory)).on(day)
}

pub fn Plan.holder_on(self, territory: Name, day: Day) -> PersonId? {
  (try @holders.get(territory)).on(day)
}

pub fn Plan.same_holder_through(self, territory: Name, period: Period) -> Day {
  history = @holders.get(territory) else return period.last_day
  history.same_through(period)
}

pub fn Plan.named_on(self, account_id: AccountId, day: Day) -> PersonId? {
  (try @exceptions.get(account_id)).on(day)
}

pub fn Plan.profile_on(self, account: Account, day: Day) -> read Profile {
  history = @profiles.get(account.id) else return account.profile
  history.on(day) else account.profile
}

fn Plan.covers_on(self, territory: Name, account: Account, day: Day) -> Bool {
  @scope_on(territory, day) is some(scope) and scope.covers(@profile_on(account, day))
}

// `territories` has to have every territory that ever covers the account.
fn Plan.owner_on(self, account: Account, territories: [Name], day: Day) -> Owner? {
  claim if @named_on(account.id, day) is some(person_id) {
    result == Owner { person_id, basis: :exception }
  }

  claim if result is some(Owner { person_id, basis: :territory(name) }) {
    @covers_on(name, account, day) and @holder_on(name, day) == person_id
  }

  if @named_on(account.id, day) is some(person_id) { return Owner { person_id, basis: :exception } }

  territory = try territories.first_where(name => @covers_on(name, account, day))
  Owner { person_id: try @holder_on(territory, day), basis: :territory(territory) }
}

fn Plan.ever_covers(self, territory: Name, profile: Profile) -> Bool {
  @scopes.get(territory) is some(history)
    and history.entries.any(entry => entry.value is some(scope) and scope.covers(profile))
}

fn Plan.territories_ever_covering(self, account: Account) -> List<Name> {
  var profiles: List<Profile> = [account.profile]
  if @profiles.get(account.id) is some(history) {
    profiles.append(history.entries.filter_map(entry => entry.value))
  }

  var names = List<Name>()
  for profile in profiles {
    for listing in [Listing.region(profile.region), :industry(profile.industry), :anywhere] {
      candidates = @index.get(listing) else continue
      for name in candidates {
        if @ever_covers(name, profile) { names.push_unique(name) }
      }
    }
  }

  names
}

// The days on which the account's owner may change, in order.
fn Plan.turning_days(self, account: Account, territories: [Name]) -> List<Day> {
  var days = List<Day>()
  if @exceptions.get(account.id) is some(history) { days.append(history.days()) }
  if @profiles.get(account.id) is some(history) { days.append(history.days()) }
  for name in territories {
    if @scopes.get(name) is some(history) { days.append(history.days()) }
    if @holders.get(name) is some(history) { days.append(history.days()) }
  }

  days.sort()
  days.dedup()
  days
}

pub fn Plan.timeline(self, account: Account) -> Timeline {
  territories = @territories_ever_covering(account)
  var tenures = List<Tenure>()
  for day in @turning_days(account, territories) {
    owner = @owner_on(account, territories, day)
    if owner == tenures.last()?.owner { continue }

    grace = @graces.get(day) else panic("every change comes from a redraw")
    tenures.push(Tenure { starts_on: day, owner, grace })
  }

  Timeline { tenures }
}
