fn label(text: Str) -> Label { Label.read(text) else panic("that's a label") }

fn profile(region: Str, industry: Str, employees: Employees) -> Profile {
  Profile { region: label(region), industry: label(industry), employees }
}

test "a label ignores case and outer spaces, and can't be blank" {
  expect label(" Île-de-France ") == label("île-de-FRANCE")
  expect Label.read(" ") is none and Label.read("x".repeat(101)) is none
}

test "a label reads back as it was saved" (text: Text) {
  if Label.read(text) is some(read) { expect Label.read("{read}") == read }
}

test "a scope needs the region, the industry and the size to match" {
  scope = json.decode<Scope>(
    `{"regions":["West","North"],"industries":["Tech"],"min_employees":10,"max_employees":99}`
  )
  expect scope.covers(profile("west", "tech", 10)) and scope.covers(profile("north", "tech", 99))
  expect not scope.covers(profile("east", "tech", 50))
  expect not scope.covers(profile("west", "retail", 50))
  expect not scope.covers(profile("west", "tech", 9))
  expect not scope.covers(profile("west", "tech", 100))
}

expect Scope {}.covers(profile("anywhere", "anything", 0))
expect Scope { min_employees: 5, max_employees: 4 }.is_empty()
expect not Scope { min_employees: 5, max_employees: 5 }.is_empty()

fn small_scopes() -> List<Scope> {
  choices = [
    Set<Label>(),
    Set.of([label("a")]),
    Set.of([label("b")]),
    Set.of([label("a"), label("b")]),
  ]
  sizes: [(Employees, Employees?)] = [(0, none), (0, 1), (1, 1), (2, none)]
  var scopes = List<Scope>()
  for regions in choices {
    for industries in choices {
      for (min_employees, max_employees) in sizes {
        scopes.push(Scope { regions, industries, min_employees, max_employees })
      }
    }
  }

  scopes
}

test "two scopes overlap exactly when some account is in both" {
  var profiles = List<Profile>()
  for region in ["a", "b"] {
    for industry in ["a", "b"] {
      for employees in 0..3 { profiles.push(profile(region, industry, employees)) }
    }
  }

  scopes = small_scopes()
  for a in scopes {
    for b in scopes {
      expect a.overlaps(b) == profiles.any(one => a.covers(one) and b.covers(one))
    }
  }
}
