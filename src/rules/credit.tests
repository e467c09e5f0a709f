fn on(number: Int) -> Day { Day { number } }

fn by_territory(id: Int) -> Owner { Owner { person_id: PersonId(id), basis: :territory("West") } }
fn by_name(id: Int) -> Owner { Owner { person_id: PersonId(id), basis: :exception } }

// Returns the grace shares and then the rest, by person, of a deal worth 1,000. Person 0 is
// unassigned. Each handover leaves half, for ten days.
fn credits(owners: [(Int, Owner?)], opened: Int, closed: Int) -> List<(Int, Int)> {
  tenures =
    owners.map(((day, owner)) => Tenure { starts_on: on(day), owner, grace: Grace { days: 10 } })
  split =
    Timeline { tenures }.split(Sale { value: 1000, opened_on: on(opened), closed_on: on(closed) })
  var lines: List<(Int, Int)> =
    split.shares.map(share => (Int(share.former.person_id), Int(share.cents)))
  lines.push((Int(split.owner?.person_id else PersonId(0)), split.rest))
  lines
}

test "the previous owner's share shrinks from the handover to the end of the grace period" {
  owners: [(Int, Owner?)] = [(0, by_territory(1)), (10, by_territory(2))]
  expect credits(owners, 5, 9) == [(1, 1000)]
  expect credits(owners, 5, 10) == [(1, 500), (2, 500)]
  expect credits(owners, 5, 19) == [(1, 50), (2, 950)]
  expect credits(owners, 5, 20) == [(2, 1000)]
}

test "a deal that's opened on the day of the handover is all the new owner's" {
  owners: [(Int, Owner?)] = [(0, by_territory(1)), (10, by_territory(2))]
  expect credits(owners, 9, 12) == [(1, 400), (2, 600)]
  expect credits(owners, 10, 12) == [(2, 1000)]
}

test "what nobody owns is unassigned" {
  expect credits([], 0, 5) == [(0, 1000)]
  expect credits([(0, by_territory(1)), (10, none)], 5, 12) == [(1, 400), (0, 600)]
  expect credits([(10, by_territory(1))], 5, 12) == [(1, 1000)]
}

test "a second handover shares out what the first one left" {
  owners: [(Int, Owner?)] = [(0, by_territory(1)), (10, by_territory(2)), (12, by_territory(3))]
  expect credits(owners, 5, 12) == [(1, 400), (2, 300), (3, 300)]
  expect credits(owners, 5, 17) == [(1, 150), (2, 150), (3, 700)]
  expect credits(owners, 11, 12) == [(2, 500), (3, 500)]
}

test "keeping an account on another basis isn't a handover" {
  expect credits([(0, by_name(1)), (10, by_territory(1))], 5, 10) == [(1, 1000)]
}

test "an exception ends every share that came from a territory, for good" {
  owners: [(Int, Owner?)] = [
    (0, by_territory(1)),
    (10, by_territory(2)),
    (12, by_name(3)),
    (14, by_territory(2)),
  ]
  expect credits(owners, 5, 12) == [(3, 1000)]
  expect credits(owners, 5, 14) == [(3, 500), (2, 500)]
}

test "someone who hands over a named account keeps a share" {
  expect credits([(0, by_name(1)), (10, by_name(2))], 5, 10) == [(1, 500), (2, 500)]
}

type Few = Int where 0 <= it <= 3
data Move { wait: Few, person: Few, is_named: Bool, days: Few, percent: grace.Percent }

test "no grace share grows when a deal closes a day later" (
  moves: List<Move>,
  value: Cents,
  opened: Few,
) {
  var tenures = List<Tenure>(), last_day = 0
  for move in moves {
    last_day += move.wait + 1
    owner: Owner? = if move.person == 0 {
      none
    } else if move.is_named {
      by_name(move.person)
    } else {
      by_territory(move.person)
    }

    grace = Grace { days: move.days * 4, percent: move.percent }
    tenures.push(Tenure { starts_on: on(last_day), owner, grace })
  }

  timeline = Timeline { tenures }
  for day in opened..last_day + 13 {
    sale = Sale { value, opened_on: on(opened), closed_on: on(day) }
    today = timeline.split(sale).shares
    for share in timeline.split(Sale { ..sale, closed_on: on(day + 1) }).shares {
      expect share.handed_over_on == on(day + 1)
        or today.any(was => was.handed_over_on == share.handed_over_on and was.cents >= share.cents)
    }
  }
}
