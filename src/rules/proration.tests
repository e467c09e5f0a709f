import ./samples { first_map, on, plan_of }

fn period(first: Str, last: Str) -> Period { Period { first_day: on(first), last_day: on(last) } }

fn moves() -> Plan {
  plan_of([
    first_map,
    `{"starts_on":"2027-01-11","assignments":[{"territory":"West","person_id":1}]}`,
    `{"starts_on":"2027-02-01","assignments":[{"territory":"West","person_id":null}]}`,
    `{"starts_on":"2027-03-01","assignments":[{"territory":"West","person_id":3}]}`,
    `{"starts_on":"2027-12-31","retired":["West"]}`,
  ])
}

// Returns each stint's person, days and cents. Person 0 is nobody.
fn shares(target: Target, window: Period) -> List<(Int, Int, Int)> {
  target.stints(moves(), window)
    .map(stint => (Int(stint.person_id else PersonId(0)), stint.period.days(), Int(stint.cents)))
}

test "a target is shared by days, and vacant days are nobody's" {
  year = period("2027-01-01", "2027-12-31")
  target = Target { territory: "West", period: year, cents: 36_500 }
  expect shares(target, year) == [(1, 31, 3_100), (0, 28, 2_800), (3, 305, 30_500), (0, 1, 100)]
  expect shares(target, period("2027-01-31", "2027-02-01")) == [(1, 1, 100), (0, 1, 100)]
  expect shares(target, period("2028-01-01", "2028-01-01")).is_empty()
}

test "the largest target fits over the longest period" {
  always = period("0001-01-01", "9999-12-31")
  target = Target { territory: "West", period: always, cents: 1_000_000_000_000 }
  expect shares(target, always).sum(share => share.2) == target.cents
}

test "each person's shares of the parts of a year add up to their share of the year" (
  cents: Cents,
) {
  year = period("2027-01-01", "2027-12-31")
  target = Target { territory: "West", period: year, cents }
  parts = [
    period("2026-12-01", "2027-01-17"),
    period("2027-01-18", "2027-06-30"),
    period("2027-07-01", "2028-01-31"),
  ]
  by_part = parts.flat_map(part => shares(target, part))
  for person in [0, 1, 3] {
    expect by_part.filter(share => share.0 == person).sum(share => share.2)
      == shares(target, year).filter(share => share.0 == person).sum(share => share.2)
  }
}
