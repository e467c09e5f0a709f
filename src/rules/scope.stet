// Which accounts a territory covers.
import json { Json }
import sql { Row }
import unicode
import ./values { Name }

// A region or an industry. It's kept in lower case and without outer spaces, so that an account
// can't miss its territory by being typed as "EMEA " instead of "emea".
pub type Label { key: Text }

pub Label is Shown {
  fn text(self) -> Text { @key }
}

pub Label is FromText {
  misfit = "must have 1 to 100 characters, and no NUL"
  fn read(text: Str) -> Label? { Label { key: try Name.of(unicode.name_key(text)) } }
}

pub type Labels = Set<Label> where it.size <= 100
pub type Employees = Int where it >= 0

// The facts about an account that decide its territory.
pub data Profile is Json, Row { region: Label, industry: Label, employees: Employees }

// An empty set means any region, or any industry. Both ends of the range of sizes are included.
pub data Scope is Json, Row {
  regions: Labels = Set(),
  industries: Labels = Set(),
  min_employees: Employees = 0,
  max_employees: Employees? = none,
}

fn allows(labels: Set<Label>, label: Label) -> Bool { labels.is_empty() or labels.has(label) }

fn Scope.allows_size(self, employees: Int) -> Bool {
  employees >= @min_employees and (@max_employees is not some(most) or employees <= most)
}

pub fn Scope.covers(self, profile: Profile) -> Bool {
  @allows_size(profile.employees)
    and allows(@regions, profile.region)
    and allows(@industries, profile.industry)
}

pub fn Scope.is_empty(self) -> Bool { not @allows_size(@min_employees) }

fn share_a_label(a: Set<Label>, b: Set<Label>) -> Bool {
  a.is_empty() or b.is_empty() or a.has_any(b)
}

// Whether both could cover one account, including an account that doesn't exist yet.
pub fn Scope.overlaps(self, other: Scope) -> Bool {
  claim every profile: Profile {
    if @covers(profile) and other.covers(profile) { result }
  }

  smallest = max(@min_employees, other.min_employees)
  @allows_size(smallest)
    and other.allows_size(smallest)
    and share_a_label(@industries, other.industries)
    and share_a_label(@regions, other.regions)
}
