// Rules from NOTES.md, proved all the way from a list of redraws to a deal's split. Nothing calls
// this code.
import ./calendar { Day }
import ./credit { Owner, Sale, Split, owner_in }
import ./history { entry_in, without_a_change }
import ./plan { Account, Plan }
import ./redraw { Exception, Redraw }
import ./values { AccountId, Name, PersonId }
import ./vetting

part proofs/guarantees

// What a win or a forecast works out, once it has loaded the redraws.
fn split_under(redraws: [Redraw], account: Account, sale: Sale) -> Split {
  Plan.of(redraws).timeline(account).split(sale)
}

// If redraw `at` names an account for me, and nothing has changed that by the closing day, its deal
// is mine and no territory takes a cent of it, whatever else the redraws say.
pub proof fn exception_beats_any_territory(
  redraws: [Redraw],
  at: Int,
  me: PersonId,
  account: Account,
  sale: Sale,
) {
  require 0 <= at < redraws.size and redraws[at].starts_on <= sale.closed_on
  require redraws[at].exceptions.has(Exception { account_id: account.id, person_id: me })
  require every other in 0..redraws.size {
    every exception in redraws[other].exceptions {
      exception.account_id != account.id
        or exception.person_id == me
        or redraws[other].starts_on > sale.closed_on
        or redraws[other].starts_on < redraws[at].starts_on
        or (redraws[other].starts_on == redraws[at].starts_on and other < at)
    }
  }

  claim if split_under(redraws, account, sale) returns split {
    split.owner == Owner { person_id: me, basis: :exception }
      and every share in split.shares { share.former.basis is :exception }
  }

  prove history.in_force(redraws.map(each => each.exception_for(account.id)), sale.closed_on)?.value
    == me
}

// A withdrawal that passes `vetting.check_remaining` leaves no account in two territories.
// `vetting.with_redraw` claims the same of publishing.
pub proof fn withdrawing_leaves_no_overlap(redraws: [Redraw], at: Int, before: Plan, after: Plan) {
  require 0 <= at < redraws.size, before.follows(redraws), after.follows(redraws.without(at))
  require before.has_no_overlap(), vetting.is_clear_of_others(after, redraws[at])
  claim after.has_no_overlap()

  prove every name: Name, day: Day {
    identical(entry_in(after.scopes, name, day), entry_in(before.scopes, name, day))
      or entry_in(after.scopes, name, day) is none
      or vetting.is_affected(after, redraws[at], name, day)
  } by {
    without_a_change(
      redraws.map(each => each.borders_of(name)),
      redraws.without(at).map(each => each.borders_of(name)),
      at,
      day,
    )
  }
}

// A deal is split in just the same way with or without a redraw that starts after it closed. So
// neither publishing nor withdrawing such a redraw contradicts a won deal.
pub proof fn later_redraws_change_no_split(
  redraws: [Redraw],
  at: Int,
  account: Account,
  sale: Sale,
  others: [Redraw],
) {
  require 0 <= at < redraws.size and sale.closed_on < redraws[at].starts_on
  require identical(others, redraws.without(at))
  claim if Plan.of(redraws) returns plan
      and plan.has_no_overlap()
      and split_under(redraws, account, sale) returns with_it
      and split_under(others, account, sale) returns without_it {
    with_it == without_it
  }

  if Plan.of(redraws) returns plan
      and Plan.of(others) returns other_plan
      and plan.has_no_overlap()
      and plan.timeline(account) returns a
      and other_plan.timeline(account) returns b {
    prove every day: Day {
      if day <= sale.closed_on { agree_on(plan, other_plan, account.id, day) }
    } by {
      same_day(redraws, at, plan, other_plan, account.id, day)
    }

    prove every day: Day {
      if day <= sale.closed_on { owner_in(a.tenures, day) == owner_in(b.tenures, day) }
    } by {
      same_owner(plan, other_plan, account, day, owner_in(a.tenures, day), owner_in(b.tenures, day))
    }

    credit.only_the_past_counts(a, b, sale)
  }
}
