// Splits a deal between the account's owner and those who owned it while the deal was open.
import ./calendar { Day }
import ./grace { Grace }
import ./values { Cents, Name, PersonId }

// Why someone owns an account.
pub type Basis = territory(Name) | exception
pub data Owner { person_id: PersonId, basis: Basis }

// An account has this owner from `starts_on` until its next tenure. `grace` is for the last owner.
pub data Tenure { starts_on: Day, owner: Owner?, grace: Grace }

// Before its first tenure, an account has no owner.
pub data Timeline { tenures: List<Tenure> }
  where every i in 1..tenures.size { tenures[i - 1].starts_on < tenures[i].starts_on }

pub data Sale { value: Cents, opened_on: Day, closed_on: Day }

pub data GraceShare { former: Owner, handed_over_on: Day, cents: Cents }

// The `rest` is the owner's on the closing day. With no owner, it's unassigned.
pub data Split { shares: List<GraceShare>, owner: Owner?, rest: Cents }

// A former owner's stake in a deal. `held` is what they would have earned on the day of the
// handover, after earlier stakes. So however many handovers there are, no stake is promised twice.
data Stake { former: Owner, handed_over_on: Day, grace: Grace, held: Cents }

fn Stake.worth(self, day: Day) -> Cents { @grace.share(@held, @handed_over_on, day) }

fn is_named(owner: Owner?) -> Bool { owner is some(Owner { basis: :exception, .. }) }

// Whether `former` keeps a stake in a deal when `next` begins.
fn earns_grace(former: Owner, next: Tenure, opened_on: Day) -> Bool {
  opened_on < next.starts_on and next.owner?.person_id != former.person_id
}

pub fn Timeline.split(self, sale: Sale) -> Split {
  // The credits add up to the deal's value. Their type says that none is negative.
  claim result.shares.sum(share => share.cents) + result.rest == sale.value

  // Only a deal that was open at a handover earns a share.
  claim every share in result.shares { sale.opened_on < share.handed_over_on <= sale.closed_on }

  // Nobody earns through a territory on an account that's named for someone.
  claim if is_named(result.owner) {
    every share in result.shares { share.former.basis is :exception }
  }

  var owner: Owner? = none, stakes = List<Stake>()
  for tenure in @tenures {
    day = tenure.starts_on
    if day > sale.closed_on { break }

    if owner is some(former) and earns_grace(former, tenure, sale.opened_on) {
      held = sale.value - stakes.sum(stake => stake.worth(day))
      stakes.push(Stake { former, handed_over_on: day, grace: tenure.grace, held })
    }

    if is_named(tenure.owner) { stakes.retain(stake => stake.former.basis is :exception) }
    owner = tenure.owner
  }

  shares = stakes
    .map(stake => GraceShare {
      former: stake.former,
      handed_over_on: stake.handed_over_on,
      cents: stake.worth(sale.closed_on),
    })
    .filter(share => share.cents > 0)
  Split { rest: sale.value - shares.sum(share => share.cents), shares, owner }
}
