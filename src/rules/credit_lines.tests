import ./samples { on }

fn main_credit(person: Int, cents: Int, territory: Str = "West") -> Credit {
  owner = Owner { person_id: PersonId(person), basis: :territory(territory) }
  Credit { owner: Flat(view_owner(owner)), handed_over_on: none, cents }
}

fn share(person: Int, day: Int, cents: Int) -> Credit {
  Credit { ..main_credit(person, cents), handed_over_on: on("2026-07-0{day}") }
}

test "reductions come first in their old order, and then increases in their new order" {
  booked = [share(1, 2, 10), share(2, 4, 20), share(3, 6, 30), share(4, 8, 5), main_credit(5, 35)]
  right = [share(6, 1, 9), share(2, 4, 21), share(3, 6, 29), share(4, 8, 5), main_credit(7, 36)]
  expect difference(booked, right) == [
    share(1, 2, -10),
    share(3, 6, -1),
    main_credit(5, -35),
    share(6, 1, 9),
    share(2, 4, 1),
    main_credit(7, 36),
  ]
}

test "another territory or another handover day is another line" {
  expect difference([main_credit(1, 7)], [main_credit(1, 7, "Pacific")])
    == [main_credit(1, -7), main_credit(1, 7, "Pacific")]
  expect difference([share(1, 2, 7)], [share(1, 1, 7)]) == [share(1, 2, -7), share(1, 1, 7)]
}

test "a line of no cents is the same as no line" {
  expect difference([share(1, 1, 7), main_credit(2, 0)], [share(1, 1, 7), main_credit(3, 0)])
    .is_empty()
}

test "a share that's booked later is still listed before the main credit" {
  expect net([main_credit(1, 10), main_credit(1, -4), share(2, 5, 3), share(3, 1, 1)])
    == [share(3, 1, 1), share(2, 5, 3), main_credit(1, 6)]
}
