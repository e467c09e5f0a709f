// What an administrator publishes: changes to the map that all take effect on one day. Whatever a
// redraw doesn't mention stays as it was.
import json { Json }
import sql { Row }
import ./calendar { Day }
import ./grace { Grace }
import ./history { Entry }
import ./scope { Profile, Scope }
import ./values { AccountId, Name, PersonId }

// A new territory, or new borders for the one that has this name.
pub data Territory is Json, Row { name: Name, covers: Scope }

// Each is compared with every other, so the work grows with the square of this limit.
pub type Territories = List<Territory> where it.size <= 2_000

// With no person, the territory is vacant.
pub data Assignment is Row { territory: Name, person_id: PersonId? }
pub Assignment is Json { writes_null = true }

// With no person, the account goes back to its territory.
pub data Exception is Row { account_id: AccountId, person_id: PersonId? }
pub Exception is Json { writes_null = true }

// An account that has moved, grown or changed its trade, and so may be in another territory.
pub data Reclassification is Json, Row { account_id: AccountId, profile: Profile }

pub data Redraw is Json {
  starts_on: Day,
  grace: Grace = Grace {},
  territories: Territories = [],
  retired: List<Name> = [],
  assignments: List<Assignment> = [],
  exceptions: List<Exception> = [],
  reclassified: List<Reclassification> = [],
}

// ## What a redraw says of one territory or account
// Each is none if the redraw doesn't mention it.

pub spec fn Redraw.borders_of(self, name: Name) -> Entry<Scope>? {
  if @retired.has(name) { return Entry<Scope> { starts_on: @starts_on, value: none } }

  drawn = try @territories.last_where(territory => territory.name == name)
  Entry<Scope> { starts_on: @starts_on, value: drawn.covers }
}

pub spec fn Redraw.holder_of(self, name: Name) -> Entry<PersonId>? {
  if @assignments.last_where(assignment => assignment.territory == name) is some(given) {
    return Entry<PersonId> { starts_on: @starts_on, value: given.person_id }
  }

  if @retired.has(name) { Entry<PersonId> { starts_on: @starts_on, value: none } } else { none }
}

pub spec fn Redraw.exception_for(self, id: AccountId) -> Entry<PersonId>? {
  named = try @exceptions.last_where(exception => exception.account_id == id)
  Entry<PersonId> { starts_on: @starts_on, value: named.person_id }
}

pub spec fn Redraw.profile_of(self, id: AccountId) -> Entry<Profile>? {
  moved = try @reclassified.last_where(change => change.account_id == id)
  Entry<Profile> { starts_on: @starts_on, value: moved.profile }
}
