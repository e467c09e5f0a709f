// Calendar days, which the rules count with and the API shows as dates.
import json { Json }
import sql { Row }
import time { Date }

// The days since 1970 of the years 1 to 9999. Postgres has no year 0.
pub type DayNumber = Int where -719_162 <= it <= 2_932_896

pub data Day { number: DayNumber }
pub Day is Ordered

pub Day is Shown {
  fn text(self) -> Text { "{Date.from_day_number(@number)}" }
}

pub Day is FromText {
  misfit = "must be a date, such as 2027-03-01"
  fn read(text: Str) -> Day? {
    Day { number: try DayNumber.of((try Date.read(text)).day_number()) }
  }
}

pub const start_of_time = Day { number: -719_162 }
const end_of_time = Day { number: 2_932_896 }

pub fn Day.days_since(self, earlier: Day) -> Int { @number - earlier.number }

// Both days are included.
pub data Period is Json, Row { first_day: Day, last_day: Day }
  where first_day <= last_day, "can't end before it starts"

pub const all_time = Period { first_day: start_of_time, last_day: end_of_time }

pub fn Day.alone(self) -> Period { Period { first_day: self, last_day: self } }

pub fn Day.onward(self) -> Period { Period { first_day: self, last_day: end_of_time } }

pub fn Period.days(self) -> Int { @last_day.days_since(@first_day) + 1 }

pub fn Period.includes(self, day: Day) -> Bool { @first_day <= day <= @last_day }

pub spec fn Period.is_within(self, other: Period) -> Bool {
  other.first_day <= @first_day and @last_day <= other.last_day
}

pub fn Period.shared_with(self, other: Period) -> Period? {
  (first_day, last_day) = (max(@first_day, other.first_day), min(@last_day, other.last_day))
  if first_day > last_day { return none }
  Period { first_day, last_day }
}

// The day in UTC.
pub fn day_of(moment: Moment) -> Day { Day { number: time.date(moment).day_number() } }

expect Day.read("1970-01-02") == Day { number: 1 }
expect Day.read("0000-12-31") is none and Day.read("2027-02-29") is none
expect "{start_of_time}" == "0001-01-01"

test "a day reads back" (day: Day) { expect Day.read("{day}") == day }
