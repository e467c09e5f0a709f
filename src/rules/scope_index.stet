// Finds the territories that cover a profile. A preview looks up every account that has an open
// deal, so it can't try each territory in turn. Nor can it go by one fact alone, since every
// territory may share it. So borders are listed by their sizes, and then by regions or industries.
import ./redraw { Territory }
import ./scope { Employees, Label, Profile, Scope }
import ./values { Name }

pub type ScopeIndex {
  borders: List<Frozen<Territory>> = [],  // A preview copies its plan, and the copy shares these.
  shelves: Map<Band, Shelf> = Map(),
  levels: List<Level> = [],  // of the bands that have a shelf
}
  // Borders can be found from every profile that they cover.
  claim every position, territory in @borders {
    every profile: Profile {
      if territory.covers.covers(profile) {
        any level in @levels { @lists(band_of(profile.employees, level), position, profile) }
      }
    }
  }

pub fn ScopeIndex.empty() -> ScopeIndex { ScopeIndex {} }

// Whether it was given borders for this territory that cover the profile.
pub spec fn ScopeIndex.has(self, name: Name, profile: Profile) -> Bool {
  any territory in @borders { territory.name == name and territory.covers.covers(profile) }
}

spec fn ScopeIndex.lists(self, band: Band, position: Int, profile: Profile) -> Bool {
  @shelves.get(band) is some(shelf) and shelf.lists(position, profile)
}

pub fn ScopeIndex.add(edit self, territory: Territory) {
  claim every name: Name, profile: Profile {
    if (old self).has(name, profile)
        or (name == territory.name and territory.covers.covers(profile)) {
      @has(name, profile)
    }
  }

  band = band_around(territory.covers)
  @levels.push_unique(band.level)
  @shelves.get_or_insert(band, Shelf {}).add(@borders.size, territory.covers)
  @borders.push(Frozen.of(territory))
}

// Adds to `names` each territory that it has for the profile.
pub fn ScopeIndex.find(self, profile: Profile, edit names: List<Name>) {
  claim every name: Name {
    if (old names).has(name) or @has(name, profile) { names.has(name) }
  }

  for at, level in @levels {
    invariant every done in @levels[..at] {
      every position, territory in @borders {
        if @lists(band_of(profile.employees, done), position, profile)
            and territory.covers.covers(profile) {
          names.has(territory.name)
        }
      }
    }

    shelf = @shelves.get(band_of(profile.employees, level)) else continue
    @find_among(shelf.anywhere, profile, edit names)
    if shelf.by_region.get(profile.region) is some(listed) {
      @find_among(listed, profile, edit names)
    }

    if shelf.by_industry.get(profile.industry) is some(listed) {
      @find_among(listed, profile, edit names)
    }
  }
}

fn ScopeIndex.find_among(self, listed: [Int], profile: Profile, edit names: List<Name>) {
  claim every name in old names { names.has(name) }
  claim every position, territory in @borders {
    if listed.has(position) and territory.covers.covers(profile) { names.has(territory.name) }
  }

  for at, next in listed {
    invariant every position, territory in @borders {
      if listed[..at].has(position) and territory.covers.covers(profile) {
        names.has(territory.name)
      }
    }

    territory = @borders[next]
    if territory.covers.covers(profile) { names.push_unique(territory.name) }
  }
}

// ## By size

// The sizes that differ only in their last `level` bits.
data Band { level: Level, first_bits: Int }
type Level = Int where 0 <= it <= 63

fn band_of(employees: Employees, level: Level) -> Band {
  Band { level, first_bits: employees >> level }
}

// The narrowest band that has all of these sizes. They include its middle, so territories that
// are told apart by size never share a band.
fn band_around(scope: Scope) -> Band {
  claim every profile: Profile {
    if scope.covers(profile) { band_of(profile.employees, result.level) == result }
  }

  most = scope.max_employees else Int.max_value()
  for level in 0..63 {
    band = band_of(scope.min_employees, level)
    if band == band_of(most, level) { return band }
  }

  band_of(0, 63)
}

// ## By region or industry

// The borders in one band, as their positions in the index.
type Shelf { by_region: Listings = Map(), by_industry: Listings = Map(), anywhere: List<Int> = [] }
type Listings = Map<Label, List<Int>>

spec fn Shelf.lists(self, position: Int, profile: Profile) -> Bool {
  is_under(@by_region, profile.region, position)
    or is_under(@by_industry, profile.industry, position)
    or @anywhere.has(position)
}

spec fn is_under(listings: Listings, label: Label, position: Int) -> Bool {
  listings.get(label) is some(listed) and listed.has(position)
}

// If it has both regions and industries, either would find it. The less crowded keeps lists short.
fn Shelf.add(edit self, position: Int, scope: Scope) {
  claim every other: Int, profile: Profile {
    if (old self).lists(other, profile) or (other == position and scope.covers(profile)) {
      @lists(other, profile)
    }
  }

  Scope { regions, industries, .. } = scope
  if regions.is_empty() and industries.is_empty() {
    @anywhere.push(position)
  } else if industries.is_empty()
      or (not regions.is_empty()
        and crowding(@by_region, regions) <= crowding(@by_industry, industries)) {
    list_under(edit @by_region, regions, position)
  } else {
    list_under(edit @by_industry, industries, position)
  }
}

// The most that are listed under any of these labels.
fn crowding(listings: Listings, labels: Set<Label>) -> Int {
  labels.map(label => listings.get(label)?.size else 0).max() else 0
}

fn list_under(edit listings: Listings, labels: Set<Label>, position: Int) {
  claim every label: Label, other: Int {
    if is_under(old listings, label, other) or (other == position and labels.has(label)) {
      is_under(listings, label, other)
    }
  }

  for next in labels {
    invariant every label: Label, other: Int {
      if is_under(old listings, label, other)
          or (other == position and labels.has(label) and not _rest.has(label)) {
        is_under(listings, label, other)
      }
    }

    listings.get_or_insert(next, []).push(position)
  }
}
