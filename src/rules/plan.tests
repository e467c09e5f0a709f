import ./redraw { Assignment }
import ./samples { account_in, first_map, plan_of, redraw_of }

fn owners(redraws: [Str], account: Account) -> List<Text> {
  plan_of(redraws).timeline(account).tenures.map(tenure => match tenure.owner {
    none => "{tenure.starts_on} nobody"
    some(Owner { person_id, basis: :exception }) => "{tenure.starts_on} {person_id} by name"
    some(Owner { person_id, basis: :territory(name) }) => "{tenure.starts_on} {person_id} in {name}"
  })
}

test "an account follows its region into another territory, and its neighbors stay" {
  moved = `
    {"starts_on":"2027-02-01","territories":[{"name":"West","covers":{"regions":["ca"]}},
     {"name":"East","covers":{"regions":["ny","nv"]}}]}
    `
  expect owners([first_map, moved], account_in("nv"))
    == ["2027-01-01 1 in West", "2027-02-01 2 in East"]
  expect owners([first_map, moved], account_in("ca")) == ["2027-01-01 1 in West"]
  expect owners([first_map, moved], account_in("tx")).is_empty()
}

test "an exception beats the territory until it's lifted, whoever holds that" {
  redraws: List<Str> = [
    first_map,
    `{"starts_on":"2027-02-01","exceptions":[{"account_id":1,"person_id":3}]}`,
    `{"starts_on":"2027-04-01","exceptions":[{"account_id":1,"person_id":null}]}`,
    `{"starts_on":"2027-03-01","assignments":[{"territory":"West","person_id":4}]}`,
  ]
  expect owners(redraws, account_in("ca"))
    == ["2027-01-01 1 in West", "2027-02-01 3 by name", "2027-04-01 4 in West"]
}

test "a retired territory comes back vacant" {
  redraws: List<Str> = [
    first_map,
    `{"starts_on":"2027-02-01","retired":["East"]}`,
    `{"starts_on":"2027-03-01","territories":[{"name":"East","covers":{"regions":["ny"]}}]}`,
  ]
  expect owners(redraws, account_in("ny")) == ["2027-01-01 2 in East", "2027-02-01 nobody"]
}

test "the later of two redraws on one day wins, and leaves no trace of the other" {
  corrected = `{"starts_on":"2027-01-01","assignments":[{"territory":"West","person_id":5}]}`
  expect owners([first_map, corrected], account_in("ca")) == ["2027-01-01 5 in West"]
}

test "a territory may go by industry alone" {
  by_industry = `
    {"starts_on":"2027-01-01",
     "territories":[{"name":"Shops","covers":{"industries":["retail"]}},
                    {"name":"Tech","covers":{"industries":["tech"]}}],
     "assignments":[{"territory":"Shops","person_id":1},{"territory":"Tech","person_id":2}]}
    `
  expect owners([by_industry], account_in("tx")) == ["2027-01-01 2 in Tech"]
}

// A preview lists the owners of every account that has an open deal. If that took time in the
// square of a territory's changes, this would run for minutes.
test "an account's owners are found quickly, however often its territory has changed hands" {
  count = 300_000
  handovers = List.filled_by(count, n => Redraw {
    starts_on: Day { number: 21_000 + n },
    assignments: [Assignment { territory: "West", person_id: PersonId(2 + n % 2) }],
  })

  plan = Plan.of([redraw_of(first_map)] + handovers)
  expect plan.timeline(account_in("ca")).tenures.size == 1 + count
}
