fn share_after(grace: Grace, held: Cents, days: Int) -> Cents {
  grace.share(held, Day { number: 0 }, Day { number: days })
}

test "the usual share starts at half, and is gone after 90 days" {
  shares = [0, 45, 89, 90, 91].map(days => share_after(Grace {}, 18_000, days))
  expect shares == [9_000, 4_500, 100, 0, 0]
}

expect share_after(Grace {}, 3, 0) == 1
expect share_after(Grace { days: 0 }, 100, 0) == 0
expect share_after(Grace { days: 3650, percent: 100 }, 1_000_000_000_000, 0) == 1_000_000_000_000
