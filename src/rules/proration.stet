// Shares a territory's sales target among its holders, by their days in it.
import json { Json }
import sql { Row }
import ./calendar { Day, Period }
import ./plan { Plan }
import ./values { Cents, Name, PersonId }

pub data Target is Json, Row { territory: Name, period: Period, cents: Cents }

// The part of the target that falls on its first `days` days. Every share is the difference between
// two of these, so rounding loses no cent, and the months of a year add up to the year.
fn Target.accrued(self, days: Int) -> Cents {
  require 0 <= days <= @period.days()

  @cents * days / @period.days()
}

pub fn Target.portion(self, part: Period) -> Cents {
  require @period.first_day <= part.first_day and part.last_day <= @period.last_day

  // It's less than a cent from the exact share.
  claim (result * @period.days() - @cents * part.days()).abs() < @period.days()

  days_before = part.first_day.days_since(@period.first_day)
  @accrued(days_before + part.days()) - @accrued(days_before)
}

// An unbroken run of days with one holder, or with none.
pub data Stint { person_id: PersonId?, period: Period, cents: Cents }

// The stints that make up the target's days within `window`, in order.
pub fn Target.stints(self, plan: Plan, window: Period) -> List<Stint> {
  claim if window.first_day <= @period.first_day and @period.last_day <= window.last_day {
    result.sum(stint => stint.cents) == @cents
  }

  // Each of the target's days in the window is in one stint, and no other day is in any.
  claim every day: Day {
    if @period.includes(day) and window.includes(day) {
      any stint in result { stint.period.includes(day) }
    }
  }

  claim every stint in result {
    stint.period.is_within(@period) and stint.period.is_within(window)
  }

  claim every j in 0..result.size {
    every i in 0..j { result[i].period.last_day < result[j].period.first_day }
  }

  claim every stint in result { stint.cents == @portion(stint.period) }
  claim every stint in result {
    every day: Day {
      if stint.period.includes(day) { plan.holder_on(@territory, day) == stint.person_id }
    }
  }

  var stints = List<Stint>()
  wanted = @period.shared_with(window) else return stints
  var first_day = wanted.first_day
  loop {
    invariant wanted.first_day <= first_day <= wanted.last_day
    invariant every day: Day {
      if wanted.first_day <= day < first_day {
        any stint in stints { stint.period.includes(day) }
      }
    }

    invariant every j in 0..stints.size {
      every i in 0..j { stints[i].period.last_day < stints[j].period.first_day }
    }

    invariant stints.sum(stint => stint.cents)
      == @accrued(first_day.days_since(@period.first_day))
        - @accrued(wanted.first_day.days_since(@period.first_day))

    last_day = plan.same_holder_through(@territory, Period { ..wanted, first_day })
    period = Period { first_day, last_day }
    stints.push(Stint {
      person_id: plan.holder_on(@territory, first_day),
      period,
      cents: @portion(period),
    })

    if last_day == wanted.last_day { return stints }
    first_day = Day { number: last_day.number + 1 }
  }
}
