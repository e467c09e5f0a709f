// The steps behind the claims on `Timeline.split`.
part of credit

proof fn stakes_only_shrink(stakes: [Stake], earlier: Day, later: Day) {
  require earlier <= later, every stake in stakes { stake.handed_over_on <= earlier }
  claim stakes.sum(stake => stake.worth(later)) <= stakes.sum(stake => stake.worth(earlier))
}

proof fn territory_stakes_only_add(stakes: [Stake], day: Day) {
  claim stakes.filter(stake => stake.former.basis is :exception).sum(stake => stake.worth(day))
    <= stakes.sum(stake => stake.worth(day))
}

proof fn shares_add_up(stakes: [Stake], day: Day, shares: [GraceShare]) {
  require shares == stakes.map(stake => stake.share_on(day)).filter(share => share.cents > 0)
  claim shares.map(share => share.cents).sum() == stakes.sum(stake => stake.worth(day))
}

// The stake that tenure `at` leaves, if it leaves one. Otherwise this means nothing.
spec fn Timeline.stake_from(self, at: Int, sale: Sale) -> Stake {
  opaque

  nobody = Owner { person_id: PersonId(0), basis: :exception }
  tenure = @tenures.get(at) else Tenure { starts_on: sale.opened_on, owner: none, grace: Grace {} }
  held = @left_at(at, at, sale.value, sale.opened_on)
  Stake {
    former: @tenures.get(at - 1)?.owner else nobody,
    handed_over_on: tenure.starts_on,
    grace: tenure.grace,
    held: if 0 <= held <= sale.value { held } else { 0 },
  }
}

spec fn Timeline.stakes_until(self, until: Int, sale: Sale) -> [Stake] {
  opaque

  claim until > 0 or result.is_empty()

  range_list(0, until)
    .filter(at => @leaves_share(at, until, sale.opened_on))
    .map(at => @stake_from(at, sale))
}

spec fn Timeline.shares_for(self, sale: Sale) -> [GraceShare] {
  @stakes_until(@count_begun_by(sale.closed_on), sale)
    .map(stake => stake.share_on(sale.closed_on))
    .filter(share => share.cents > 0)
}

spec fn Timeline.is_funded_until(self, until: Int, sale: Sale) -> Bool {
  every at in 0..until {
    0 <= @left_at(at, at, sale.value, sale.opened_on) <= sale.value
  }
}

proof fn filter_again<T: Exact>(
  xs: [Int],
  before: fn(Int) -> Bool,
  after: fn(Int) -> Bool,
  make: fn(Int) -> T,
  keep: fn(T) -> Bool,
) {
  require every x in xs { after(x) == (before(x) and keep(make(x))) }
  claim identical(xs.filter(after).map(make), xs.filter(before).map(make).filter(keep))
}

proof fn Timeline.first_stakes_add_up(self, at: Int, count: Int, sale: Sale, day: Day) {
  require 0 <= count <= at < @tenures.size,
    @is_funded_until(at, sale),
    day == @tenures[at].starts_on
  claim @left_at(at, count, sale.value, sale.opened_on)
    == sale.value
      - range_list(0, count)
        .filter(j => @leaves_share(j, at, sale.opened_on))
        .map(j => @stake_from(j, sale))
        .sum(stake => stake.worth(day))

  if count > 0 { @first_stakes_add_up(at, count - 1, sale, day) }
}

proof fn Timeline.stakes_add_up(self, at: Int, sale: Sale, day: Day) {
  require 0 <= at < @tenures.size, @is_funded_until(at, sale), day == @tenures[at].starts_on
  claim @left_at(at, at, sale.value, sale.opened_on)
    == sale.value - @stakes_until(at, sale).sum(stake => stake.worth(day))

  @first_stakes_add_up(at, at, sale, day)
}

spec fn Timeline.new_stakes(self, at: Int, sale: Sale) -> [Stake] {
  former = @tenures.get(at - 1)?.owner else return []
  tenure = @tenures.get(at) else return []
  if earns_grace(former, tenure, sale.opened_on) { [@stake_from(at, sale)] } else { [] }
}

proof fn Timeline.next_stakes(self, at: Int, sale: Sale) {
  require 0 <= at < @tenures.size
  claim @stakes_until(at + 1, sale)
    == if is_named(@tenures[at].owner) {
      (@stakes_until(at, sale) + @new_stakes(at, sale)).filter(
        stake => stake.former.basis is :exception
      )
    } else {
      @stakes_until(at, sale) + @new_stakes(at, sale)
    }

  ends_shares = is_named(@tenures[at].owner)
  filter_again(
    range_list(0, at),
    j => @leaves_share(j, at, sale.opened_on),
    j => @leaves_share(j, at + 1, sale.opened_on),
    j => @stake_from(j, sale),
    stake => not ends_shares or stake.former.basis is :exception,
  )
}

proof fn Timeline.stakes_are_in_order(self, count: Int, until: Int, sale: Sale, stakes: [Stake]) {
  require 0 <= count <= @tenures.size
  require stakes == range_list(0, count)
    .filter(j => @leaves_share(j, until, sale.opened_on))
    .map(j => @stake_from(j, sale))
  claim every stake in stakes {
    count > 0 and stake.handed_over_on <= @tenures[count - 1].starts_on
  }

  claim every j in 0..stakes.size {
    every i in 0..j { stakes[i].handed_over_on < stakes[j].handed_over_on }
  }

  if count > 0 {
    @stakes_are_in_order(
      count - 1,
      until,
      sale,
      range_list(0, count - 1)
        .filter(j => @leaves_share(j, until, sale.opened_on))
        .map(j => @stake_from(j, sale)),
    )
  }
}

proof fn Timeline.stakes_are_owed(self, sale: Sale, stakes: [Stake]) {
  require @is_funded_until(@count_begun_by(sale.closed_on), sale)
  require stakes == @stakes_until(@count_begun_by(sale.closed_on), sale)
  claim every at in 1..@tenures.size {
    if @owed(at, sale) > 0 {
      stakes.has(@stake_from(at, sale))
        and @stake_from(at, sale).worth(sale.closed_on) == @owed(at, sale)
    }
  }

  claim every stake in stakes {
    any at in 1..@tenures.size {
      stake == @stake_from(at, sale)
        and @tenures[at - 1].owner == stake.former
        and stake.worth(sale.closed_on) == @owed(at, sale)
    }
  }

  claim every j in 0..stakes.size {
    every i in 0..j { stakes[i].handed_over_on < stakes[j].handed_over_on }
  }

  until = @count_begun_by(sale.closed_on)
  @stakes_are_in_order(until, until, sale, stakes)
}

proof fn Timeline.shares_are_owed(self, sale: Sale, stakes: [Stake], shares: [GraceShare]) {
  require @is_funded_until(@count_begun_by(sale.closed_on), sale)
  require stakes == @stakes_until(@count_begun_by(sale.closed_on), sale)
  require shares
    == stakes.map(stake => stake.share_on(sale.closed_on)).filter(share => share.cents > 0)
  claim every at in 1..@tenures.size {
    if @owed(at, sale) > 0 {
      any share in shares { @is_paid_by(at, sale, share) }
    }
  }

  claim every share in shares {
    any at in 1..@tenures.size { @is_paid_by(at, sale, share) }
  }

  claim every j in 0..shares.size {
    every i in 0..j { shares[i].handed_over_on < shares[j].handed_over_on }
  }

  @stakes_are_owed(sale, stakes)
}

proof fn Timeline.nothing_taken_yet(self, at: Int, count: Int, sale: Sale) {
  require 0 <= count <= at < @tenures.size
  require every j in 0..count { @tenures[j].starts_on <= sale.opened_on }
  claim @left_at(at, count, sale.value, sale.opened_on) == sale.value
}

proof fn Timeline.owed_only_shrinks(self, at: Int, sale: Sale, later: Day) {
  require 1 <= at < @tenures.size, @tenures[at].starts_on <= sale.closed_on <= later
  require @owed(at, Sale { ..sale, closed_on: later }) > 0
  claim @owed(at, Sale { ..sale, closed_on: later }) <= @owed(at, sale)
}

proof fn Timeline.owner_at(self, at: Int, day: Day) {
  require 0 <= at <= @tenures.size
  require at == 0 or @tenures[at - 1].starts_on <= day
  require at == @tenures.size or day < @tenures[at].starts_on
  claim owner_in(@tenures, day) == @tenures.get(at - 1)?.owner
}

proof fn begin_alike(a: Timeline, b: Timeline, last_day: Day, count: Int) {
  require agree_through(a, b, last_day), 0 <= count <= a.tenures.size
  require count == 0 or a.tenures[count - 1].starts_on <= last_day
  claim count <= b.tenures.size and every at in 0..count { a.tenures[at] == b.tenures[at] }

  if count > 0 {
    at = count - 1
    begin_alike(a, b, last_day, at)
    day = a.tenures[at].starts_on
    if at == b.tenures.size or day < b.tenures[at].starts_on {
      b.owner_at(at, day)
    } else {
      b.owner_at(count, b.tenures[at].starts_on)
    }
  }
}

spec fn share_first(a: Timeline, b: Timeline, count: Int) -> Bool {
  0 <= count <= min(a.tenures.size, b.tenures.size)
    and every at in 0..count { a.tenures[at] == b.tenures[at] }
}

proof fn same_left(a: Timeline, b: Timeline, at: Int, count: Int, sale: Sale) {
  require share_first(a, b, at + 1), 0 <= count <= at
  claim a.left_at(at, count, sale.value, sale.opened_on)
    == b.left_at(at, count, sale.value, sale.opened_on)
  decreases count

  if count > 0 {
    same_left(a, b, at, count - 1, sale)
    same_left(a, b, count - 1, count - 1, sale)
    prove a.leaves_share(count - 1, at, sale.opened_on)
      == b.leaves_share(count - 1, at, sale.opened_on)
  }
}

proof fn same_stakes(a: Timeline, b: Timeline, count: Int, sale: Sale) {
  require share_first(a, b, count)
  claim a.stakes_until(count, sale) == b.stakes_until(count, sale)

  if count > 0 {
    at = count - 1
    same_stakes(a, b, at, sale)
    same_left(a, b, at, at, sale)
    a.next_stakes(at, sale)
    b.next_stakes(at, sale)
  }
}
