// The map as it is on every day, past and future, once some redraws have been applied.
import sql { Row }
import ./calendar { Day, Period }
import ./credit { Owner, Tenure, Timeline }
import ./grace { Grace }
import ./history { History }
import ./redraw { Redraw }
import ./scope { Label, Profile, Scope }
import ./values { AccountId, Name, PersonId }

// The profile is the one that it was added with, which holds until it's reclassified.
pub data Account is Row { id: AccountId, profile: Profile }

pub type Plan {
  pub readonly scopes: Map<Name, History<Scope>> = Map(),
  pub readonly holders: Map<Name, History<PersonId>> = Map(),
  pub readonly exceptions: Map<AccountId, History<PersonId>> = Map(),
  pub readonly profiles: Map<AccountId, History<Profile>> = Map(),
  pub readonly graces: Map<Day, Grace> = Map(),  // for each day on which a redraw starts

  // A preview looks up every account that has an open deal, so it can't try each territory in turn.
  index: Map<Listing, List<Name>> = Map(),
}

// A territory is listed under each region that it has ever had. If it takes any region, it's listed
// under its industries.
type Listing = region(Label) | industry(Label) | anywhere

fn listings_of(scope: Scope) -> List<Listing> {
  if not scope.regions.is_empty() { return scope.regions.map(label => Listing.region(label)) }
  if not scope.industries.is_empty() {
    return scope.industries.map(label => Listing.industry(label))
  }

  [:anywhere]
}

// The redraws have to be in the order of publishing, since the later of two on one day wins.
pub fn Plan.of(redraws: [Redraw]) -> Plan {
  var plan = Plan {}
  for redraw in redraws { plan.apply(redraw) }
  plan
}

pub fn Plan.apply(edit self, redraw: Redraw) {
  day = redraw.starts_on
  @graces[day] = redraw.grace
  for territory in redraw.territories {
    @scopes.get_or_insert(territory.name, History.empty()).set(day, territory.covers)
    for listing in listings_of(territory.covers) {
      @index.get_or_insert(listing, []).push(territory.name)
    }
  }

  for name in redraw.retired {
    @scopes.get_or_insert(name, History.empty()).set(day, none)
    @holders.get_or_insert(name, History.empty()).set(day, none)
  }

  for assignment in redraw.assignments {
    @holders.get_or_insert(assignment.territory, History.empty()).set(day, assignment.person_id)
  }

  for exception in redraw.exceptions {
    @exceptions.get_or_insert(exception.account_id, History.empty()).set(day, exception.person_id)
  }

  for change in redraw.reclassified {
    @profiles.get_or_insert(change.account_id, History.empty()).set(day, change.profile)
  }
}

pub fn Plan.scope_on(self, territory: Name, day: Day) -> read Scope? {
  (try @scopes.get(territory)).on(day)
}

pub fn Plan.holder_on(self, territory: Name, day: Day) -> PersonId? {
  (try @holders.get(territory)).on(day)
}

pub fn Plan.same_holder_through(self, territory: Name, period: Period) -> Day {
  history = @holders.get(territory) else return period.last_day
  history.same_through(period)
}

pub fn Plan.named_on(self, account_id: AccountId, day: Day) -> PersonId? {
  (try @exceptions.get(account_id)).on(day)
}

pub fn Plan.profile_on(self, account: Account, day: Day) -> read Profile {
  history = @profiles.get(account.id) else return account.profile
  history.on(day) else account.profile
}

fn Plan.covers_on(self, territory: Name, account: Account, day: Day) -> Bool {
  @scope_on(territory, day) is some(scope) and scope.covers(@profile_on(account, day))
}

// `territories` has to have every territory that ever covers the account.
fn Plan.owner_on(self, account: Account, territories: [Name], day: Day) -> Owner? {
  claim if @named_on(account.id, day) is some(person_id) {
    result == Owner { person_id, basis: :exception }
  }

  claim if result is some(Owner { person_id, basis: :territory(name) }) {
    @covers_on(name, account, day) and @holder_on(name, day) == person_id
  }

  if @named_on(account.id, day) is some(person_id) { return Owner { person_id, basis: :exception } }

  territory = try territories.first_where(name => @covers_on(name, account, day))
  Owner { person_id: try @holder_on(territory, day), basis: :territory(territory) }
}

fn Plan.ever_covers(self, territory: Name, profile: Profile) -> Bool {
  @scopes.get(territory) is some(history)
    and history.entries.any(entry => entry.value is some(scope) and scope.covers(profile))
}

fn Plan.territories_ever_covering(self, account: Account) -> List<Name> {
  var profiles: List<Profile> = [account.profile]
  if @profiles.get(account.id) is some(history) {
    profiles.append(history.entries.filter_map(entry => entry.value))
  }

  var names = List<Name>()
  for profile in profiles {
    for listing in [Listing.region(profile.region), :industry(profile.industry), :anywhere] {
      candidates = @index.get(listing) else continue
      for name in candidates {
        if @ever_covers(name, profile) { names.push_unique(name) }
      }
    }
  }

  names
}

// The days on which the account's owner may change, in order.
fn Plan.turning_days(self, account: Account, territories: [Name]) -> List<Day> {
  var days = List<Day>()
  if @exceptions.get(account.id) is some(history) { days.append(history.days()) }
  if @profiles.get(account.id) is some(history) { days.append(history.days()) }
  for name in territories {
    if @scopes.get(name) is some(history) { days.append(history.days()) }
    if @holders.get(name) is some(history) { days.append(history.days()) }
  }

  days.sort()
  days.dedup()
  days
}

pub fn Plan.timeline(self, account: Account) -> Timeline {
  territories = @territories_ever_covering(account)
  var tenures = List<Tenure>()
  for day in @turning_days(account, territories) {
    owner = @owner_on(account, territories, day)
    if owner == tenures.last()?.owner { continue }

    grace = @graces.get(day) else panic("every change comes from a redraw")
    tenures.push(Tenure { starts_on: day, owner, grace })
  }

  Timeline { tenures }
}
