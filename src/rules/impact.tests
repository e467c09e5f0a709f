import ./calendar { Period }
import ./samples { account_in, first_map, on, plan_of }

// There's a deal of 1,000 in West and one of 100 in East. West's target is 1 a day.
fn preview(proposed: Str, closed_on: Str) -> Comparison {
  opened_on = on("2027-01-15")
  deals = [
    OpenDeal { deal_id: 1, account: account_in("ca", 1), value_cents: 1_000, opened_on },
    OpenDeal { deal_id: 2, account: account_in("ny", 2), value_cents: 100, opened_on },
  ]
  period = Period { first_day: on("2027-01-01"), last_day: on("2027-02-28") }
  targets = [Target { territory: "West", period, cents: 59 }]
  compare(plan_of([first_map]), plan_of([first_map, proposed]), deals, targets, on(closed_on), [])
}

fn totals(credit_cents: Int, pipeline_cents: Int, target_cents: Int) -> Totals {
  Totals { credit_cents, pipeline_cents, target_cents }
}

test "a handover hurts one person and helps another, and leaves the rest out" {
  found = preview(
    `{"starts_on":"2027-02-01","assignments":[{"territory":"West","person_id":3}]}`,
    "2027-02-01",
  )
  expect found.changed_deal_ids == [1]
  expect found.people == [
    Impact { person_id: PersonId(1), before: totals(1_000, 1_000, 59), after: totals(500, 0, 31) },
    Impact { person_id: PersonId(3), after: totals(500, 1_000, 28) },
  ]
  expect found.people.map(impact => impact.effect()) == [:hurt, :helped]
}

test "a full grace share doesn't hide a loss, and what nobody would own is shown" {
  found =
    preview(`{"starts_on":"2027-02-01","grace":{"percent":100},"retired":["East"]}`, "2027-02-01")
  expect found.people == [
    Impact { person_id: none, after: totals(0, 100, 0) },
    Impact { person_id: PersonId(2), before: totals(100, 100, 0), after: totals(100, 0, 0) },
  ]
  expect found.people[1].effect() == :hurt
}

test "renaming a territory changes nobody's deals" {
  renamed = `
    {"starts_on":"2027-02-01","retired":["East"],
     "territories":[{"name":"Atlantic","covers":{"regions":["ny"]}}],
     "assignments":[{"territory":"Atlantic","person_id":2}]}
    `
  expect preview(renamed, "2027-02-01") == Comparison { people: [], changed_deal_ids: [] }
}

expect Impact { person_id: none, before: totals(5, 5, 0), after: totals(6, 4, 0) }.effect()
  == :mixed

expect Impact { person_id: none, after: totals(0, 0, 9) }.effect() == :neither

expect Impact { person_id: none, adjusted_cents: -1 }.effect() == :hurt
expect Impact { person_id: none, after: totals(1, 1, 0), adjusted_cents: -1 }.effect() == :mixed
