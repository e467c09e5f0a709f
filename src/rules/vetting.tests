import ./samples { first_map, plan_of, redraw_of }

// Proposes these changes for February 1, on top of the `published` redraws.
fn propose(changes: Str, published: [Str] = [first_map]) {
  _ = with_redraw(plan_of(published), redraw_of(`{"starts_on":"2027-02-01",` + changes + "}"))
}

const texas_in_east: Str = `"territories":[{"name":"East","covers":{"regions":["ny","tx"]}}]`

const new_south: Str =
  `{"starts_on":"2027-06-01","territories":[{"name":"South","covers":{"regions":["tx"]}}]}`

test "territories can't overlap, but can trade a region in one redraw" {
  expect propose(`"territories":[{"name":"East","covers":{"regions":["ny","NV"]}}]`) fails :overlap(
    "East",
    "West",
    _,
  )
  propose(
    `"territories":[{"name":"East","covers":{"regions":["nv"]}},{"name":"West","covers":{"regions":["ny"]}}]`
  )
  propose(`"territories":[{"name":"All","covers":{}}],"retired":["West","East"]`)
}

test "a redraw can't overlap one that's scheduled for later" {
  propose(texas_in_east)
  expect propose(texas_in_east, [first_map, new_south]) fails :overlap("East", "South", Day {
    number: 20_970,
  })  // June 1
}

test "only a territory that exists on the day can be assigned or retired" {
  expect propose(`"retired":["west"]`) fails :unknown_territory("west", _)
  expect propose(`"assignments":[{"territory":"South"}]`, [
    first_map,
    new_south,
  ]) fails :unknown_territory("South", _)
  expect propose(
    `"retired":["West"],"assignments":[{"territory":"West","person_id":1}]`
  ) fails :unknown_territory("West", _)
}

test "a territory can't be retired before a scheduled assignment" {
  later = `{"starts_on":"2027-06-01","assignments":[{"territory":"West","person_id":3}]}`
  expect propose(`"retired":["West"]`, [first_map, later]) fails :unknown_territory("West", _)
}

test "a retirement that wouldn't last is refused for that, and not for what it would lead to" {
  published: List<Str> = [
    first_map,
    `{"starts_on":"2027-03-01","assignments":[{"territory":"West","person_id":3}]}`,
    `{"starts_on":"2027-06-01","territories":[{"name":"West","covers":{"regions":["ca"]}}]}`,
  ]
  succeeded = `"retired":["West"],"territories":[{"name":"Coast","covers":{"regions":["ca"]}}]`
  expect propose(succeeded, published) fails :unknown_territory("West", Day { number: 20_970 })
}

test "a redraw can't contradict itself" {
  expect propose(texas_in_east + `,"retired":["East"]`) fails :repeated_territory("East")
  expect propose(
    `"assignments":[{"territory":"West"},{"territory":"West"}]`
  ) fails :repeated_territory("West")
  expect propose(`"exceptions":[{"account_id":1},{"account_id":1}]`) fails :repeated_account(_)
  expect propose(
    `"territories":[{"name":"X","covers":{"min_employees":2,"max_employees":1}}]`
  ) fails :empty_scope("X")
}

test "redraws on one day have to agree on the grace terms" {
  published: List<Str> = [`{"starts_on":"2027-02-01","grace":{"days":30}}`]
  propose(`"grace":{"days":30}`, published)
  expect propose(`"grace":{"days":31}`, published) fails :other_grace(Grace { days: 30, .. })
}

test "a redraw can't be withdrawn while a later one depends on it" {
  retirement = redraw_of(`{"starts_on":"2027-02-01","retired":["West"]}`)
  successor =
    `{"starts_on":"2027-03-01","territories":[{"name":"Coast","covers":{"regions":["ca"]}}]}`
  check_remaining(plan_of([first_map]), retirement)
  expect check_remaining(plan_of([first_map, successor]), retirement) fails :overlap(
    "West",
    "Coast",
    _,
  )

  assigned = `{"starts_on":"2027-03-01","assignments":[{"territory":"West","person_id":3}]}`
  expect check_remaining(plan_of([assigned]), redraw_of(first_map)) fails :unknown_territory(
    "West",
    _,
  )
}

test "a redraw's own territories can't overlap each other" {
  twins = `"territories":[{"name":"A","covers":{"regions":["tx"]}},{"name":"B","covers":{"regions":["tx"]}}]`
  expect propose(twins) fails :overlap("B", "A", _)
}
