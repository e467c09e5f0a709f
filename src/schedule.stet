// Saves and loads the published redraws. Each is a row, with a table for each kind of change.
import json { Json }
import sql { Row }
import server/db { Tx }
import server/row
import ./access { Admin }
import ./rules/calendar { Day, Period }
import ./rules/grace { Grace }
import ./rules/plan { Plan }
import ./rules/redraw { Assignment, Exception, Reclassification, Redraw, Territory }
import ./rules/values { AccountId, Name }

pub data Heading is Json, Row { id: Int, starts_on: Day, grace: Grace }
data Change<T> { redraw_id: Int, change: T }
Change<T: Row> is Row
data Retirement is Row { territory: Name }

// Returns the redraw's id.
pub fn save(admin: Admin, edit tx: Tx, redraw: Redraw) -> Int {
  id = row.required(tx.execute_one<Int>("""
    insert into {access.edit_redraws(admin)} (starts_on, days, percent)
    values ({redraw.starts_on}, {redraw.grace.days}, {redraw.grace.percent}) returning id
    """))

  retirements = redraw.retired.map(territory => Retirement { territory })
  _ = tx.insert_all(access.edit_territories(admin), changes_of(id, redraw.territories))
  _ = tx.insert_all(access.edit_retirements(admin), changes_of(id, retirements))
  _ = tx.insert_all(access.edit_assignments(admin), changes_of(id, redraw.assignments))
  _ = tx.insert_all(access.edit_exceptions(admin), changes_of(id, redraw.exceptions))
  _ = tx.insert_all(access.edit_reclassifications(admin), changes_of(id, redraw.reclassified))
  id
}

fn changes_of<T: Copy>(redraw_id: Int, changes: [T]) -> List<Change<T>> {
  changes.map(change => Change { redraw_id, change })
}

// The history only grows, so a caller says which part of it is needed.
pub type Wanted =
  | everything
  | redraw(Int)
  | territories  // their borders and holders, and nothing about accounts
  | holders
  | owners_of(account: AccountId, territories: List<Text>)
  | profiles_of(List<AccountId>)

type BorderFilter {}
type HolderFilter {}
type AccountFilter {}

fn Wanted.borders(self) -> sql.Fragment<BorderFilter> {
  match self {
    :everything | :territories => "true"
    :holders | :profiles_of(_) => "false"
    :redraw(id) => "redraw_id = {id}"
    :owners_of(_, names) => "name = any({names})"
  }
}

// This is for assignments and retirements.
fn Wanted.holdings(self) -> sql.Fragment<HolderFilter> {
  match self {
    :everything | :territories | :holders => "true"
    :profiles_of(_) => "false"
    :redraw(id) => "redraw_id = {id}"
    :owners_of(_, names) => "territory = any({names})"
  }
}

fn Wanted.accounts(self) -> sql.Fragment<AccountFilter> {
  match self {
    :everything => "true"
    :territories | :holders => "false"
    :redraw(id) => "redraw_id = {id}"
    :owners_of(id, _) => "account_id = {id}"
    :profiles_of(ids) => "account_id = any({ids})"
  }
}

// Only a territory that has ever covered one of the account's profiles can bear on who owns it. So
// this has to find every one that `Scope.covers` would.
pub fn wanted_for_account(edit tx: Tx, id: AccountId) -> Wanted {
  :owners_of(id, tx.all<Text>("""
    select distinct name from {access.territories()}, (
      select region, industry, employees from {access.accounts()} where id = {id}
      union
      select region, industry, employees from {access.reclassifications()} where account_id = {id}
    ) profile
    where employees between min_employees and coalesce(max_employees, employees)
      and (cardinality(regions) = 0 or region = any(regions))
      and (cardinality(industries) = 0 or industry = any(industries))
    """))
}

// Returns the redraws by their ids, in the order of publishing. Each has only the wanted changes
// that are in force on some of `days`, so they say nothing reliable of any other day.
pub fn load(edit tx: Tx, wanted: Wanted, days: Period) -> Map<Int, Redraw> {
  var redraws = Map<Int, Redraw>()
  for heading in tx.all<Heading>("select * from {access.redraws()} order by id") {
    redraws[heading.id] = Redraw { starts_on: heading.starts_on, grace: heading.grace }
  }

  borders = Source { table: access.territories(), subject: "name", filter: wanted.borders() }
  holders = Source { table: access.assignments(), subject: "territory", filter: wanted.holdings() }
  ended = Source { table: access.retirements(), subject: "territory", filter: wanted.holdings() }
  named = Source { table: access.exceptions(), subject: "account_id", filter: wanted.accounts() }
  moved = Source {
    table: access.reclassifications(),
    subject: "account_id",
    filter: wanted.accounts(),
  }

  // A retirement replaces both a territory's borders and its holder.
  endings = ended.mentions<Text>()
  territories = borders.in_force<Territory, Text>(edit tx, days, also_replaced_by: endings)
  attach(edit redraws, territories, (redraw, change) => redraw.territories.push(change))

  assigned = holders.in_force<Assignment, Text>(edit tx, days, also_replaced_by: endings)
  attach(edit redraws, assigned, (redraw, change) => redraw.assignments.push(change))

  // What an earlier retirement ended has been left out, so it has nothing to end.
  retired = tx.all<Change<Retirement>>("""
    select redraw_id, territory
    from {access.retirements()} join {access.redraws()} on id = redraw_id
    where {wanted.holdings()} and starts_on between {days.first_day} and {days.last_day}
    order by territory
    """)
  attach(edit redraws, retired, (redraw, change) => redraw.retired.push(change.territory))

  exceptions = named.in_force<Exception, Int>(edit tx, days, also_replaced_by: none)
  attach(edit redraws, exceptions, (redraw, change) => redraw.exceptions.push(change))

  reclassified = moved.in_force<Reclassification, Int>(edit tx, days, also_replaced_by: none)
  attach(edit redraws, reclassified, (redraw, change) => redraw.reclassified.push(change))
  redraws
}

// A table of one kind of change. `subject` is the column that names each change's territory or
// account, and `filter` picks out those that are wanted.
data Source<T, F> { table: sql.Rows<T>, subject: sql.Fragment<T>, filter: sql.Fragment<F> }

// A redraw's change to one territory or account.
data Mention<K> { redraw_id: Int, subject: K }
Mention<K: Row> is Row

fn Source.mentions<T: sql.Named, F: sql.Named, K: Row>(self) -> sql.Rows<Mention<K>> {
  "select redraw_id, {@subject} as subject from {@table} where {@filter}"
}

// Loads each subject's last change up to the first of `days`, and the last on each later one.
fn Source.in_force<T: sql.Named, F: sql.Named, C: Row + Owned, K: Row>(
  self,
  edit tx: Tx,
  days: Period,
  also_replaced_by: sql.Rows<Mention<K>>?,
) -> List<Change<C>> {
  var mentions = @mentions<K>()
  if also_replaced_by is some(others) {
    mentions = "select * from {mentions} own union all select * from {others} other"
  }

  tx.all<Change<C>>("""
    select * from {@table} where (redraw_id, {@subject}) in (
      select distinct on (subject, counts_from) redraw_id, subject from (
        select redraw_id, subject, starts_on, greatest(starts_on, {days.first_day}) as counts_from
        from {mentions} mention join {access.redraws()} on id = redraw_id
        where starts_on <= {days.last_day}) dated
      order by subject, counts_from, starts_on desc, redraw_id desc)
    order by {@subject}
    """)
}

fn attach<T>(
  edit redraws: Map<Int, Redraw>,
  take rows: List<Change<T>>,
  add: fn(edit Redraw, take T),
) {
  for saved in take rows {
    edit redraw = redraws.get(saved.redraw_id) else panic("a foreign key names the redraw")
    add(edit redraw, take saved.change)
  }
}

pub fn load_plan(edit tx: Tx, wanted: Wanted, days: Period) -> Plan {
  Plan.of(load(edit tx, wanted, days).values())
}
