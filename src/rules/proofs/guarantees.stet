// The steps behind `later_redraws_change_no_split`.
part of guarantees

spec fn agree_on(a: Plan, b: Plan, id: AccountId, day: Day) -> Bool {
  a.graces.get(day) == b.graces.get(day)
    and entry_in(a.exceptions, id, day) == entry_in(b.exceptions, id, day)
    and identical(entry_in(a.profiles, id, day), entry_in(b.profiles, id, day))
    and every name: Name {
      identical(entry_in(a.scopes, name, day), entry_in(b.scopes, name, day))
        and entry_in(a.holders, name, day) == entry_in(b.holders, name, day)
    }
}

proof fn same_day(
  redraws: [Redraw],
  at: Int,
  with_it: Plan,
  without_it: Plan,
  id: AccountId,
  day: Day,
) {
  require 0 <= at < redraws.size and day < redraws[at].starts_on
  require with_it.follows(redraws), without_it.follows(redraws.without(at))
  claim agree_on(with_it, without_it, id, day)

  others = redraws.without(at)
  without_a_change(
    redraws.map(each => each.exception_for(id)),
    others.map(each => each.exception_for(id)),
    at,
    day,
  )
  without_a_change(
    redraws.map(each => each.profile_of(id)),
    others.map(each => each.profile_of(id)),
    at,
    day,
  )
  prove every name: Name {
    identical(entry_in(with_it.scopes, name, day), entry_in(without_it.scopes, name, day))
  } by {
    without_a_change(
      redraws.map(each => each.borders_of(name)),
      others.map(each => each.borders_of(name)),
      at,
      day,
    )
  }

  prove every name: Name {
    entry_in(with_it.holders, name, day) == entry_in(without_it.holders, name, day)
  } by {
    without_a_change(
      redraws.map(each => each.holder_of(name)),
      others.map(each => each.holder_of(name)),
      at,
      day,
    )
  }
}

proof fn same_owner(a: Plan, b: Plan, account: Account, day: Day, ours: Owner?, theirs: Owner?) {
  require a.has_no_overlap(), agree_on(a, b, account.id, day)
  require a.gives(account, ours, day), b.gives(account, theirs, day)
  claim ours == theirs

  prove every name: Name { a.takes(name, account, day) == b.takes(name, account, day) }
}
