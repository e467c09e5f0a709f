// The shrinking share that a departing representative keeps of a deal.
import json { Json }
import sql { Row }
import ./calendar { Day }
import ./values { Cents }

pub type GraceDays = Int where 0 <= it <= 3650
pub type Percent = Int where 0 <= it <= 100

// The share is `percent` on the day of the handover, and falls evenly to nothing `days` later.
pub data Grace is Json, Row { days: GraceDays = 90, percent: Percent = 50 }

// The terms as README.md gives them, for a deal that closes `days_passed` after the handover.
pub spec fn Grace.promises(self, held: Int, days_passed: Int) -> Int {
  if 0 <= days_passed < @days { held * @percent * (@days - days_passed) / (100 * @days) } else { 0 }
}

// What someone keeps of the `held` cents that they handed over, if the deal closes on `day`. It's
// rounded down, so the odd cent goes to the new owner.
pub fn Grace.share(self, held: Cents, handed_over_on: Day, day: Day) -> Cents {
  claim result == @promises(held, day.days_since(handed_over_on))
  claim result * 100 <= held * @percent
  claim if day.days_since(handed_over_on) >= @days { result == 0 }
  claim if day == handed_over_on and @days > 0 { result == held * @percent / 100 }

  days_left = @days - day.days_since(handed_over_on)
  if day < handed_over_on or days_left <= 0 { return 0 }
  held * @percent * days_left / (100 * @days)
}

pub proof fn share_never_grows(grace: Grace, held: Cents, handover: Day, earlier: Day, later: Day) {
  require handover <= earlier <= later
  claim grace.share(held, handover, later) <= grace.share(held, handover, earlier)
}
