// Splits a deal between the account's owner and those who owned it while the deal was open.
import ./calendar { Day }
import ./grace { Grace }
import ./values { Cents, Name, PersonId }

// Why someone owns an account.
pub type Basis = territory(Name) | exception
pub data Owner { person_id: PersonId, basis: Basis }

// An account has this owner from `starts_on` until its next tenure. `grace` is for the last owner.
pub data Tenure { starts_on: Day, owner: Owner?, grace: Grace }

// Before its first tenure, an account has no owner.
pub data Timeline { tenures: List<Tenure> }
  where every i in 0..tenures.size {
    every j in 0..i { tenures[j].starts_on < tenures[i].starts_on }
  }

// Whether `owner` has the account on `day`.
spec fn Timeline.is_owned_by(self, owner: Owner?, day: Day) -> Bool {
  owner == @tenures.last_where(tenure => tenure.starts_on <= day)?.owner
}

// Whether `former` lost the account on `day`, to someone else or to nobody, with this much grace.
spec fn Timeline.has_handover(self, former: Owner, day: Day, grace_days: Int) -> Bool {
  any at in 1..@tenures.size {
    @tenures[at].starts_on == day
      and @tenures[at - 1].owner == former
      and @tenures[at].owner?.person_id != former.person_id
      and @tenures[at].grace.days >= grace_days
  }
}

pub data Sale { value: Cents, opened_on: Day, closed_on: Day }

pub data GraceShare { former: Owner, handed_over_on: Day, cents: Cents }

// The `rest` is the owner's on the closing day. With no owner, it's unassigned.
pub data Split { shares: List<GraceShare>, owner: Owner?, rest: Cents }

// A former owner's stake in a deal. `held` is what they would have earned on the day of the
// handover, after earlier stakes. So however many handovers there are, no stake is promised twice.
data Stake { former: Owner, handed_over_on: Day, grace: Grace, held: Cents }

fn Stake.worth(self, day: Day) -> Cents { @grace.share(@held, @handed_over_on, day) }

proof fn stakes_only_shrink(stakes: [Stake], earlier: Day, later: Day) {
  require earlier <= later, every stake in stakes { stake.handed_over_on <= earlier }
  claim stakes.sum(stake => stake.worth(later)) <= stakes.sum(stake => stake.worth(earlier))
}

// What's left of `value` after these parts are taken from it.
fn left_after(value: Cents, parts: [Cents]) -> Cents {
  proved require parts.sum() <= value
  claim never panics
  claim result == value - parts.sum()

  var left = value
  for at, part in parts {
    invariant left == value - parts[..at].sum()

    left -= part
  }

  left
}

fn is_named(owner: Owner?) -> Bool { owner is some(Owner { basis: :exception, .. }) }

// Whether `former` keeps a stake in a deal when `next` begins.
fn earns_grace(former: Owner, next: Tenure, opened_on: Day) -> Bool {
  opened_on < next.starts_on and next.owner?.person_id != former.person_id
}

pub fn Timeline.split(self, sale: Sale) -> Split {
  // The credits add up to the deal's value. Their type says that none is negative.
  claim result.shares.sum(share => share.cents) + result.rest == sale.value

  // In particular, the grace shares never come to more than the deal is worth.
  claim never panics

  claim @is_owned_by(result.owner, sale.closed_on)

  // A share only goes to someone who handed the account over while the deal was open, and only
  // during that handover's grace period.
  claim every share in result.shares { sale.opened_on < share.handed_over_on <= sale.closed_on }
  claim every share in result.shares {
    days_passed = sale.closed_on.days_since(share.handed_over_on)
    @has_handover(share.former, share.handed_over_on, days_passed + 1)
  }

  // Nobody earns through a territory on an account that's named for someone.
  claim if is_named(result.owner) {
    every share in result.shares { share.former.basis is :exception }
  }

  var owner: Owner? = none, stakes = List<Stake>()
  spec var as_of = Day { number: -719_162 }
  for at, tenure in @tenures {
    invariant if at == 0 {
      owner is none and stakes.is_empty()
    } else {
      owner == @tenures[at - 1].owner and as_of == @tenures[at - 1].starts_on
    }

    invariant as_of <= sale.closed_on
    invariant every stake in stakes { sale.opened_on < stake.handed_over_on <= as_of }
    invariant every stake in stakes {
      @has_handover(stake.former, stake.handed_over_on, stake.grace.days)
    }

    invariant stakes.sum(stake => stake.worth(as_of)) <= sale.value

    day = tenure.starts_on
    if day > sale.closed_on { break }

    proof stakes_only_shrink(stakes, as_of, day)
    spec as_of = day

    if owner is some(former) and earns_grace(former, tenure, sale.opened_on) {
      held = left_after(sale.value, stakes.map(stake => stake.worth(day)))
      stakes.push(Stake { former, handed_over_on: day, grace: tenure.grace, held })
    }

    if is_named(tenure.owner) { stakes.retain(stake => stake.former.basis is :exception) }
    owner = tenure.owner
  }

  proof stakes_only_shrink(stakes, as_of, sale.closed_on)
  shares = stakes
    .map(stake => GraceShare {
      former: stake.former,
      handed_over_on: stake.handed_over_on,
      cents: stake.worth(sale.closed_on),
    })
    .filter(share => share.cents > 0)
  Split { rest: left_after(sale.value, shares.map(share => share.cents)), shares, owner }
}
