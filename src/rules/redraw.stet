// What an administrator publishes: changes to the map that all take effect on one day. Whatever a
// redraw doesn't mention stays as it was.
import json { Json }
import sql { Row }
import ./calendar { Day }
import ./grace { Grace }
import ./scope { Profile, Scope }
import ./values { AccountId, Name, PersonId }

// A new territory, or new borders for the one that has this name.
pub data Territory is Json, Row { name: Name, covers: Scope }

// Each is compared with every other, so the work grows with the square of this limit.
pub type Territories = List<Territory> where it.size <= 2_000

// With no person, the territory is vacant.
pub data Assignment is Row { territory: Name, person_id: PersonId? }
pub Assignment is Json { writes_null = true }

// With no person, the account goes back to its territory.
pub data Exception is Row { account_id: AccountId, person_id: PersonId? }
pub Exception is Json { writes_null = true }

// An account that has moved, grown or changed its trade, and so may be in another territory.
pub data Reclassification is Json, Row { account_id: AccountId, profile: Profile }

pub data Redraw is Json {
  starts_on: Day,
  grace: Grace = Grace {},
  territories: Territories = [],
  retired: List<Name> = [],
  assignments: List<Assignment> = [],
  exceptions: List<Exception> = [],
  reclassified: List<Reclassification> = [],
}
