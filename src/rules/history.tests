type Early = Int where 0 <= it <= 5

test "a day has the value that was last set for the latest day up to it" (
  sets: List<(Early, u8?)>,
) {
  var history = History<u8>.empty()
  for (number, value) in sets { history.set(Day { number }, value) }

  for number in -1..=6 {
    day = Day { number }
    latest = sets.filter(set => set.0 <= number).sorted_by(set => set.0)
    expected = latest.last()?.1
    expect history.on(day) == expected

    in_force = history.spans().filter(span => span.includes(day))
    expect in_force.size <= 1 and in_force.first()?.value == expected
  }
}
