// Splits a deal between the account's owner and those who owned it while the deal was open.
import ./calendar { Day }
import ./grace { Grace }
import ./values { Cents, Name, PersonId }

part proofs/credit

// Why someone owns an account.
pub type Basis = territory(Name) | exception
pub data Owner { person_id: PersonId, basis: Basis }

// An account has this owner from `starts_on` until its next tenure. `grace` is for the last owner.
pub data Tenure { starts_on: Day, owner: Owner?, grace: Grace }

// Before its first tenure, an account has no owner.
pub type Timeline { pub readonly tenures: List<Tenure> }
  claim are_in_order(@tenures)

pub spec fn are_in_order(tenures: [Tenure]) -> Bool {
  every i in 0..tenures.size {
    every j in 0..i { tenures[j].starts_on < tenures[i].starts_on }
  }
}

pub fn Timeline.new(take tenures: List<Tenure>) -> Timeline {
  proved require are_in_order(tenures)

  Timeline { tenures }
}

pub spec fn owner_in(tenures: [Tenure], day: Day) -> Owner? {
  tenures.last_where(tenure => tenure.starts_on <= day)?.owner
}

// Whether `former` lost the account on `day`, to someone else or to nobody, with this much grace.
spec fn Timeline.has_handover(self, former: Owner, day: Day, grace_days: Int) -> Bool {
  any at in 1..@tenures.size {
    @tenures[at].starts_on == day
      and @tenures[at - 1].owner == former
      and @tenures[at].owner?.person_id != former.person_id
      and @tenures[at].grace.days >= grace_days
  }
}

pub spec fn each_is_a_change(tenures: [Tenure]) -> Bool {
  every at, tenure in tenures { tenure.owner != tenures.get(at - 1)?.owner }
}

pub data Sale { value: Cents, opened_on: Day, closed_on: Day }

pub data GraceShare { former: Owner, handed_over_on: Day, cents: Cents }

// The `rest` is the owner's on the closing day. With no owner, it's unassigned.
pub data Split { shares: List<GraceShare>, owner: Owner?, rest: Cents }

// Whether tenure `at` took the account from someone while a deal was open, and no exception before
// tenure `until` has ended their share.
spec fn Timeline.leaves_share(self, at: Int, until: Int, opened_on: Day) -> Bool {
  1 <= at < until <= @tenures.size
    and opened_on < @tenures[at].starts_on
    and @tenures[at - 1].owner is some(former)
    and @tenures[at].owner?.person_id != former.person_id
    and (former.basis is :exception
      or every later in at..until { @tenures[later].owner?.basis != :exception })
}

// What's left of a deal on the first day of tenure `at`, after the shares that the first `count`
// tenures have left to others.
spec fn Timeline.left_at(self, at: Int, count: Int, value: Int, opened_on: Day) -> Int {
  opaque

  decreases max(count, 0)

  if not (0 < count <= at < @tenures.size) { return value }

  last = count - 1
  left = @left_at(at, last, value, opened_on)
  if not @leaves_share(last, at, opened_on) { return left }

  days_passed = @tenures[at].starts_on.days_since(@tenures[last].starts_on)
  left - @tenures[last].grace.promises(@left_at(last, last, value, opened_on), days_passed)
}

spec fn Timeline.count_begun_by(self, day: Day) -> Int {
  @tenures.find_where(tenure => tenure.starts_on > day) else @tenures.size
}

// What whoever lost the account to tenure `at` is owed from a sale.
spec fn Timeline.owed(self, at: Int, sale: Sale) -> Int {
  opaque

  if not @leaves_share(at, @count_begun_by(sale.closed_on), sale.opened_on) { return 0 }

  days_passed = sale.closed_on.days_since(@tenures[at].starts_on)
  @tenures[at].grace.promises(@left_at(at, at, sale.value, sale.opened_on), days_passed)
}

spec fn Timeline.is_paid_by(self, at: Int, sale: Sale, share: GraceShare) -> Bool {
  opaque

  1 <= at < @tenures.size
    and @tenures[at - 1].owner == share.former
    and @tenures[at].starts_on == share.handed_over_on
    and @owed(at, sale) == share.cents
}

// A former owner's stake in a deal. `held` is what they would have earned on the day of the
// handover, after earlier stakes. So however many handovers there are, no stake is promised twice.
data Stake { former: Owner, handed_over_on: Day, grace: Grace, held: Cents }

fn Stake.worth(self, day: Day) -> Cents { @grace.share(@held, @handed_over_on, day) }

// What's left of `value` after these parts are taken from it.
fn left_after(value: Cents, parts: [Cents]) -> Cents {
  proved require parts.sum() <= value
  claim never panics
  claim result == value - parts.sum()

  var left = value
  for at, part in parts {
    invariant left == value - parts[..at].sum()

    left -= part
  }

  left
}

fn is_named(owner: Owner?) -> Bool { owner is some(Owner { basis: :exception, .. }) }

// Whether `former` keeps a stake in a deal when `next` begins.
fn earns_grace(former: Owner, next: Tenure, opened_on: Day) -> Bool {
  opened_on < next.starts_on and next.owner?.person_id != former.person_id
}

pub fn Timeline.split(self, sale: Sale) -> Split {
  // The credits add up to the deal's value. Their type says that none is negative.
  claim result.shares.sum(share => share.cents) + result.rest == sale.value

  // In particular, the grace shares never come to more than the deal is worth.
  claim never panics

  claim result.owner == owner_in(@tenures, sale.closed_on)

  // Each departing owner gets exactly what they're owed, once, and there are no other shares.
  claim every at in 1..@tenures.size {
    if @owed(at, sale) > 0 {
      any share in result.shares { @is_paid_by(at, sale, share) }
    }
  }

  claim every share in result.shares {
    share.cents > 0 and any at in 1..@tenures.size { @is_paid_by(at, sale, share) }
  }

  claim every j in 0..result.shares.size {
    every i in 0..j {
      result.shares[i].handed_over_on < result.shares[j].handed_over_on
    }
  }

  // This is for lemmas that compare two splits.
  claim result.shares == @shares_for(sale)

  // A share only goes to someone who handed the account over while the deal was open, and only
  // during that handover's grace period.
  claim every share in result.shares { sale.opened_on < share.handed_over_on <= sale.closed_on }
  claim every share in result.shares {
    days_passed = sale.closed_on.days_since(share.handed_over_on)
    @has_handover(share.former, share.handed_over_on, days_passed + 1)
  }

  // Nobody earns through a territory on an account that's named for someone.
  claim if is_named(result.owner) {
    every share in result.shares { share.former.basis is :exception }
  }

  var owner: Owner? = none, stakes = List<Stake>()
  spec var as_of = calendar.start_of_time  // then the first day of each tenure in turn
  for at, tenure in @tenures {
    invariant if at == 0 {
      owner is none and stakes.is_empty()
    } else {
      owner == @tenures[at - 1].owner and as_of == @tenures[at - 1].starts_on
    }

    invariant as_of <= sale.closed_on
    invariant @is_funded_until(at, sale) and stakes == @stakes_until(at, sale)
    invariant every stake in stakes { sale.opened_on < stake.handed_over_on <= as_of }
    invariant every stake in stakes {
      @has_handover(stake.former, stake.handed_over_on, stake.grace.days)
    }

    invariant stakes.sum(stake => stake.worth(as_of)) <= sale.value

    day = tenure.starts_on
    if day > sale.closed_on { break }

    proof stakes_only_shrink(stakes, as_of, day)
    spec as_of = day
    proof @stakes_add_up(at, sale, day)
    proof @next_stakes(at, sale)

    if owner is some(former) and earns_grace(former, tenure, sale.opened_on) {
      held = left_after(sale.value, stakes.map(stake => stake.worth(day)))
      stakes.push(Stake { former, handed_over_on: day, grace: tenure.grace, held })
    }

    // Without these steps, the invariants about `stakes` take a long search.
    prove stakes == @stakes_until(at, sale) + @new_stakes(at, sale)
    prove stakes.sum(stake => stake.worth(day)) <= sale.value
    proof territory_stakes_only_add(stakes, day)
    if is_named(tenure.owner) { stakes.retain(stake => stake.former.basis is :exception) }
    owner = tenure.owner
  }

  proof stakes_only_shrink(stakes, as_of, sale.closed_on)
  prove stakes == @stakes_until(@count_begun_by(sale.closed_on), sale)
  shares = stakes.map(stake => stake.share_on(sale.closed_on)).filter(share => share.cents > 0)
  proof @shares_are_owed(sale, stakes, shares)
  proof shares_add_up(stakes, sale.closed_on, shares)
  Split { rest: left_after(sale.value, shares.map(share => share.cents)), shares, owner }
}

fn Stake.share_on(self, day: Day) -> GraceShare {
  GraceShare { former: @former, handed_over_on: @handed_over_on, cents: @worth(day) }
}

// If a deal saw just one handover, and that wasn't to an exception, then the departing owner isn't
// left out. They get their percentage of the whole deal, less an equal part for each day since.
pub proof fn one_handover_pays_its_terms(timeline: Timeline, sale: Sale, at: Int, former: Owner) {
  require 1 <= at < timeline.tenures.size
  require timeline.tenures[at - 1].starts_on <= sale.opened_on
  require sale.opened_on < timeline.tenures[at].starts_on <= sale.closed_on
  require timeline.tenures.get(at + 1) is not some(next) or sale.closed_on < next.starts_on
  require timeline.tenures[at - 1].owner == former
  require timeline.tenures[at].owner?.person_id != former.person_id
  require not is_named(timeline.tenures[at].owner)
  claim timeline.split(sale).rest
    == sale.value - timeline.tenures[at].grace.promises(
      sale.value,
      sale.closed_on.days_since(timeline.tenures[at].starts_on),
    )
  claim every share in timeline.split(sale).shares { share.former == former }

  prove timeline.count_begun_by(sale.closed_on) == at + 1

  timeline.nothing_taken_yet(at, at, sale)
  prove every other in 1..timeline.tenures.size { other == at or timeline.owed(other, sale) == 0 }
  prove timeline.split(sale).shares.size <= 1
}

// Closing a deal later never makes a grace share larger, whatever other handovers there are. The
// new owner does gain by waiting.
pub proof fn waiting_never_pays(timeline: Timeline, sale: Sale, later: Day) {
  require sale.closed_on <= later
  claim every share in timeline.split(Sale { ..sale, closed_on: later }).shares {
    share.handed_over_on > sale.closed_on or any was in timeline.split(sale).shares {
      was.former == share.former
        and was.handed_over_on == share.handed_over_on
        and was.cents >= share.cents
    }
  }

  prove every at in 1..timeline.tenures.size {
    if timeline.tenures[at].starts_on <= sale.closed_on
        and timeline.owed(at, Sale { ..sale, closed_on: later }) > 0 {
      timeline.owed(at, Sale { ..sale, closed_on: later }) <= timeline.owed(at, sale)
    }
  } by {
    timeline.owed_only_shrinks(at, sale, later)
  }
}

// A split only depends on who owned the account up to the closing day, and on what terms.
pub proof fn only_the_past_counts(a: Timeline, b: Timeline, sale: Sale) {
  require agree_through(a, b, sale.closed_on)
  claim a.split(sale) == b.split(sale)

  count = a.count_begun_by(sale.closed_on)
  begin_alike(a, b, sale.closed_on, count)
  begin_alike(b, a, sale.closed_on, b.count_begun_by(sale.closed_on))
  same_stakes(a, b, count, sale)
}

pub spec fn agree_through(a: Timeline, b: Timeline, last_day: Day) -> Bool {
  each_is_a_change(a.tenures)
    and each_is_a_change(b.tenures)
    and (every day: Day {
      if day <= last_day { owner_in(a.tenures, day) == owner_in(b.tenures, day) }
    })
    and every ours in a.tenures {
      every theirs in b.tenures {
        if ours.starts_on == theirs.starts_on and ours.starts_on <= last_day {
          ours.grace == theirs.grace
        }
      }
    }
}
