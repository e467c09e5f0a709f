// A fact that changes over time, such as who holds a territory.
import ./calendar { Day, Period }

// The fact has this value, or none, from `starts_on` until the next entry.
pub data Entry<T> { starts_on: Day, value: T? }

pub type History<T> { pub readonly entries: List<Entry<T>> = [] }
  claim every i in 0..@entries.size {
    every j in 0..i { @entries[j].starts_on < @entries[i].starts_on }
  }

pub fn History.empty() -> History<T> { History {} }

// Days may be set in any order. Setting one again replaces its value.
pub fn History.set(edit self, day: Day, take value: T?) {
  entry = Entry { starts_on: day, value }
  match @entries.find_where(other => other.starts_on >= day) {
    none => @entries.push(entry)
    some(at) if @entries[at].starts_on == day => @entries[at] = entry
    some(at) => @entries.insert(at, entry)
  }
}

pub fn History.on(self, day: Day) -> read T? {
  at = try @entries.find_last_where(entry => entry.starts_on <= day)
  @entries[at].value
}

// The last day of `period` up to which the value stays as it is on the first.
pub fn History.same_through<T: Equal>(self, period: Period) -> Day {
  claim period.includes(result)
  claim every day: Day {
    if period.first_day <= day <= result { @on(day) == @on(period.first_day) }
  }

  value = @on(period.first_day)
  change = @entries.first_where(
    entry => entry.starts_on > period.first_day and entry.value != value
  ) else return period.last_day
  min(period.last_day, Day { number: change.starts_on.number - 1 })
}

// The values that it has had, each from its first day until the day that it was replaced, if any.
pub data Span<T> { value: T, starts_on: Day, ends_before: Day? }

pub fn History.spans<T: Copy>(self) -> List<Span<T>> {
  var spans = List<Span<T>>()
  for at, entry in @entries {
    value = entry.value else continue
    spans.push(Span {
      value,
      starts_on: entry.starts_on,
      ends_before: @entries.get(at + 1)?.starts_on,
    })
  }

  spans
}

pub fn Span.includes(self, day: Day) -> Bool {
  @starts_on <= day and (@ends_before is not some(end) or day < end)
}

pub fn History.days(self) -> List<Day> { @entries.map(entry => entry.starts_on) }
