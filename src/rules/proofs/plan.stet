// The steps behind the claims on `Plan.timeline`. An owner who's right on each day that something
// changes is right on the days in between.
part of plan

spec fn only_changes_on<K: Key, T>(histories: Map<K, History<T>>, key: K, days: [Day]) -> Bool {
  every day: Day {
    if entry_in(histories, key, day) is some(entry) { days.has(entry.starts_on) }
  }
}

spec fn Plan.only_turns_on(self, account: Account, territories: [Name], days: [Day]) -> Bool {
  only_changes_on(@exceptions, account.id, days)
    and only_changes_on(@profiles, account.id, days)
    and every name in territories {
      only_changes_on(@scopes, name, days) and only_changes_on(@holders, name, days)
    }
}

proof fn Plan.owner_stays(
  self,
  account: Account,
  territories: [Name],
  days: [Day],
  owner: Owner?,
  earlier: Day,
  later: Day,
) {
  require @is_only_in(account, territories), @only_turns_on(account, territories, days)
  require earlier <= later, every day in days { not (earlier < day <= later) }
  require @gives(account, owner, earlier)
  claim @gives(account, owner, later)

  history.holds_since_start(@exceptions, account.id, earlier, later)
  history.holds_since_start(@profiles, account.id, earlier, later)
  prove every name: Name {
    @takes(name, account, earlier) == @takes(name, account, later)
  } by {
    history.holds_since_start(@scopes, name, earlier, later)
  }

  prove every name in territories {
    entry_in(@holders, name, earlier) == entry_in(@holders, name, later)
  }
}

proof fn Plan.is_right_between(
  self,
  account: Account,
  territories: [Name],
  days: [Day],
  tenures: [Tenure],
  day: Day,
) {
  require @is_only_in(account, territories), @only_turns_on(account, territories, days)
  require every j in 0..days.size {
    every i in 0..j { days[i] < days[j] }
  }

  require every tenure in tenures { days.has(tenure.starts_on) }
  require every i in 0..days.size { @gives(account, owner_in(tenures, days[i]), days[i]) }
  claim @gives(account, owner_in(tenures, day), day)

  if days.last_where(each => each <= day) is some(turn) {
    @owner_stays(account, territories, days, owner_in(tenures, turn), turn, day)
  } else {
    prove every name: Name { not @takes(name, account, day) }
  }
}
