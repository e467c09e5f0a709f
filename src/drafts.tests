// Writes a redraw as a client would, as in `redraw_on(day).retire("West").draw("Pacific", ["CA"])`.
// It doesn't use the server's own types, so labels go as they're typed, and what a test doesn't set
// is left out of the body.
import json { Json }

data Covers is Json { regions: List<Text> }
data Territory is Json { name: Text, covers: Covers }
data Assignment { territory: Text, person_id: Int? }
Assignment is Json { writes_null = true }
data Exception { account_id: Int, person_id: Int? }
Exception is Json { writes_null = true }
data Profile is Json { region: Text, industry: Text, employees: Int }
data Reclassification is Json { account_id: Int, profile: Profile }
data Grace is Json { days: Int }

pub type Draft {
  starts_on: Text,
  grace: Grace? = none,
  territories: List<Territory> = [],
  retired: List<Text> = [],
  assignments: List<Assignment> = [],
  exceptions: List<Exception> = [],
  reclassified: List<Reclassification> = [],
}

Draft is Json { omits_defaults = true }

pub fn redraw_on(starts_on: Str) -> Draft { Draft { starts_on } }

pub fn handover(territory: Str, person_id: Int?, starts_on: Str) -> Draft {
  redraw_on(starts_on).assign(territory, person_id)
}

pub fn Draft.draw(take self, name: Str, regions: [Str]) -> Draft {
  @territories.push(Territory { name, covers: Covers { regions: regions.map(each => copy each) } })
  self
}

pub fn Draft.retire(take self, territory: Str) -> Draft {
  @retired.push(territory)
  self
}

pub fn Draft.assign(take self, territory: Str, person_id: Int?) -> Draft {
  @assignments.push(Assignment { territory, person_id })
  self
}

pub fn Draft.name_account(take self, account_id: Int, person_id: Int?) -> Draft {
  @exceptions.push(Exception { account_id, person_id })
  self
}

// The account keeps the industry and the size that the fixtures add it with.
pub fn Draft.reclassify(take self, account_id: Int, region: Str) -> Draft {
  profile = Profile { region, industry: "Tech", employees: 50 }
  @reclassified.push(Reclassification { account_id, profile })
  self
}

// The share starts at the default of 50%.
pub fn Draft.grace_days(take self, days: Int) -> Draft {
  @grace = Grace { days }
  self
}

pub fn Draft.body(self) -> Text { json.encode(self) }

expect handover("West", none, "2026-07-01").body()
  == `{"starts_on":"2026-07-01","assignments":[{"territory":"West","person_id":null}]}`
