// A fact that changes over time, such as who holds a territory.
import ./calendar { Day, Period }

// The fact has this value, or none, from `starts_on` until the next entry.
pub data Entry<T> { starts_on: Day, value: T? }

pub type History<T> { pub readonly entries: List<Entry<T>> = [] }
  claim every i in 0..@entries.size {
    every j in 0..i { @entries[j].starts_on < @entries[i].starts_on }
  }

pub fn History.empty() -> History<T> { History {} }

// The entry that's in force on `day`.
pub spec fn History.entry_on(self, day: Day) -> Entry<T>? {
  @entries.last_where(entry => entry.starts_on <= day)
}

// What's in force on `day` once `change` is made, if `current` was until then.
pub spec fn after_change<T>(current: Entry<T>?, change: Entry<T>?, day: Day) -> Entry<T>? {
  new = change else return current
  if new.starts_on <= day and (current is not some(was) or was.starts_on <= new.starts_on) {
    new
  } else {
    current
  }
}

// Which of these changes is in force on `day`. It's the latest to have started, and of two that
// started together, the later one in the list.
pub spec fn in_force<T>(changes: [Entry<T>?], day: Day) -> Entry<T>? {
  claim every change in changes {
    if change is some(made) and made.starts_on <= day {
      result is some(winner) and made.starts_on <= winner.starts_on
    }
  }

  claim if result is some(winner) {
    winner.starts_on <= day and any at in 0..changes.size {
      identical(changes[at], result)
        and every later in at + 1..changes.size { changes[later]?.starts_on != winner.starts_on }
    }
  }

  if changes.is_empty() { return none }
  after_change(in_force(changes[..changes.size - 1], day), changes[changes.size - 1], day)
}

// Days may be set in any order. Setting one again replaces its value.
pub fn History.set(edit self, day: Day, take value: T?) {
  claim every other: Day {
    identical(
      @entry_on(other),
      after_change((old self).entry_on(other), Entry { starts_on: day, value: old value }, other),
    )
  }

  entry = Entry { starts_on: day, value }
  count = @count_begun_by(day)
  if count > 0 and @entries[count - 1].starts_on == day {
    @entries[count - 1] = entry
  } else {
    @entries.insert(count, entry)
  }
}

fn History.count_begun_by(self, day: Day) -> Int {
  claim 0 <= result <= @entries.size
  claim every at, entry in @entries { (at < result) == (entry.starts_on <= day) }

  @entries.partition_point(entry => entry.starts_on <= day)
}

pub fn History.on(self, day: Day) -> read T? {
  claim identical(result, @entry_on(day)?.value)

  count = @count_begun_by(day)
  if count == 0 { return none }
  @entries[count - 1].value
}

// The first entry that starts after `day`.
pub fn History.next_after(self, day: Day) -> read Entry<T>? {
  claim if result is some(next) {
    day < next.starts_on and identical(@entry_on(next.starts_on), result)
  }

  claim every later: Day {
    if day <= later and (result is not some(next) or later < next.starts_on) {
      identical(@entry_on(later), @entry_on(day))
    }
  }

  @entries.get(@count_begun_by(day))
}

// The last day of `period` up to which the value stays as it is on the first.
pub fn History.same_through<T: Equal>(self, period: Period) -> Day {
  claim period.includes(result)
  claim every day: Day {
    if period.first_day <= day <= result { @on(day) == @on(period.first_day) }
  }

  value = @on(period.first_day)
  change = @entries.first_where(
    entry => entry.starts_on > period.first_day and entry.value != value
  ) else return period.last_day
  min(period.last_day, Day { number: change.starts_on.number - 1 })
}

// The values that it has had, each from its first day until the day that it was replaced, if any.
pub data Span<T> { value: T, starts_on: Day, ends_before: Day? }

pub fn History.spans<T: Copy>(self) -> List<Span<T>> {
  claim every day: Day {
    if @entry_on(day) is some(entry) and entry.value is some(value) {
      any span in result {
        identical(span.value, value) and span.starts_on == entry.starts_on and span.includes(day)
      }
    }
  }

  var spans = List<Span<T>>()
  for at, entry in @entries {
    invariant every done in 0..at {
      if @entries[done].value is some(had) {
        any span in spans {
          identical(span.value, had)
            and span.starts_on == @entries[done].starts_on
            and span.ends_before == @entries.get(done + 1)?.starts_on
        }
      }
    }

    value = entry.value else continue
    spans.push(Span {
      value,
      starts_on: entry.starts_on,
      ends_before: @entries.get(at + 1)?.starts_on,
    })
  }

  spans
}

pub fn Span.includes(self, day: Day) -> Bool {
  @starts_on <= day and (@ends_before is not some(end) or day < end)
}

pub fn History.days(self) -> List<Day> {
  claim every day: Day {
    if @entry_on(day) is some(entry) { result.has(entry.starts_on) }
  }

  @entries.map(entry => entry.starts_on)
}

// An entry is in force on every day from its first, up to any on which it's in force.
pub proof fn holds_since_start<K: Key, T>(
  histories: Map<K, History<T>>,
  key: K,
  earlier: Day,
  later: Day,
) {
  require earlier <= later
  claim if entry_in(histories, key, later) is some(entry) and entry.starts_on > earlier {
    entry.starts_on <= later
  } else {
    identical(entry_in(histories, key, earlier), entry_in(histories, key, later))
  }
}

// What's in force on `day` for one territory or account.
pub spec fn entry_in<K: Key, T>(histories: Map<K, History<T>>, key: K, day: Day) -> Entry<T>? {
  (try histories.get(key)).entry_on(day)
}

// Makes some changes that all start on `day`. Of two with one key, the later wins.
pub fn record<K: Key + Copy + Owned, T: Owned, C>(
  edit histories: Map<K, History<T>>,
  day: Day,
  changes: [C],
  key_of: pure fn(C) -> K,
  value_of: pure fn(C) -> T?,
) {
  claim every key: K, other: Day {
    change = changes
      .last_where(each => key_of(each) == key)
      .map(last => Entry { starts_on: day, value: value_of(last) })
    identical(
      entry_in(histories, key, other),
      after_change(entry_in(old histories, key, other), change, other),
    )
  }

  for at, next in changes {
    invariant every key: K, other: Day {
      change = changes[..at]
        .last_where(each => key_of(each) == key)
        .map(last => Entry { starts_on: day, value: value_of(last) })
      identical(
        entry_in(histories, key, other),
        after_change(entry_in(old histories, key, other), change, other),
      )
    }

    histories.get_or_insert(key_of(next), History.empty()).set(day, value_of(next))
  }
}

// Taking a change away only matters on the days that it was in force, and then brings back one that
// started no later.
pub proof fn without_a_change<T>(changes: [Entry<T>?], others: [Entry<T>?], at: Int, day: Day) {
  require 0 <= at < changes.size, identical(others, changes.without(at))
  claim identical(in_force(others, day), in_force(changes, day))
    or (changes[at] is some(gone)
      and gone.starts_on <= day
      and identical(in_force(changes, day), changes[at])
      and (in_force(others, day) is not some(back) or back.starts_on <= gone.starts_on))

  if at < changes.size - 1 {
    without_a_change(changes[..changes.size - 1], others[..others.size - 1], at, day)
  }
}
