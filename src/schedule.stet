// Saves and loads the published redraws. Each is a row, with a table for each kind of change.
import json { Json }
import sql { Row }
import server/db { Tx }
import server/row
import ./access { Admin }
import ./rules/calendar { Day, Period }
import ./rules/grace { Grace }
import ./rules/plan { Plan }
import ./rules/redraw { Assignment, Exception, Reclassification, Redraw, Territory }
import ./rules/values { AccountId, Name }

pub data Heading is Json, Row { id: Int, starts_on: Day, grace: Grace }
data Change<T> { redraw_id: Int, change: T }
Change<T: Row> is Row
data Retirement is Row { territory: Name }

// Returns the redraw's id.
pub fn save(admin: Admin, edit tx: Tx, redraw: Redraw) -> Int {
  id = row.required(tx.execute_one<Int>("""
    insert into {access.edit_redraws(admin)} (starts_on, days, percent)
    values ({redraw.starts_on}, {redraw.grace.days}, {redraw.grace.percent}) returning id
    """))

  retirements = redraw.retired.map(territory => Retirement { territory })
  _ = tx.insert_all(access.edit_territories(admin), changes_of(id, redraw.territories))
  _ = tx.insert_all(access.edit_retirements(admin), changes_of(id, retirements))
  _ = tx.insert_all(access.edit_assignments(admin), changes_of(id, redraw.assignments))
  _ = tx.insert_all(access.edit_exceptions(admin), changes_of(id, redraw.exceptions))
  _ = tx.insert_all(access.edit_reclassifications(admin), changes_of(id, redraw.reclassified))
  id
}

fn changes_of<T: Copy>(redraw_id: Int, changes: [T]) -> List<Change<T>> {
  changes.map(change => Change { redraw_id, change })
}

// The history only grows, so a caller says which part of it is needed.
pub type Wanted =
  | everything
  | redraw(Int)
  | territories  // their borders and holders, and nothing about accounts
  | holders
  | owners_of(account: AccountId, territories: List<Text>)
  | profiles_of(List<AccountId>)

type BorderFilter {}
type HolderFilter {}
type AccountFilter {}

fn Wanted.borders(self) -> sql.Fragment<BorderFilter> {
  match self {
    :everything | :territories => "true"
    :holders | :profiles_of(_) => "false"
    :redraw(id) => "redraw_id = {id}"
    :owners_of(_, names) => "name = any({names})"
  }
}

// This is for assignments and retirements.
fn Wanted.holdings(self) -> sql.Fragment<HolderFilter> {
  match self {
    :everything | :territories | :holders => "true"
    :profiles_of(_) => "false"
    :redraw(id) => "redraw_id = {id}"
    :owners_of(_, names) => "territory = any({names})"
  }
}

fn Wanted.accounts(self) -> sql.Fragment<AccountFilter> {
  match self {
    :everything => "true"
    :territories | :holders => "false"
    :redraw(id) => "redraw_id = {id}"
    :owners_of(id, _) => "account_id = {id}"
    :profiles_of(ids) => "account_id = any({ids})"
  }
}

// Only a territory that has ever covered one of the account's profiles can bear on who owns it. So
// this has to find every one that `Scope.covers` would.
pub fn owners_of(edit tx: Tx, id: AccountId) -> Wanted {
  :owners_of(id, tx.all<Text>("""
    select distinct name from {access.territories()}, (
      select region, industry, employees from {access.accounts()} where id = {id}
      union
      select region, industry, employees from {access.reclassifications()} where account_id = {id}
    ) profile
    where employees between min_employees and coalesce(max_employees, employees)
      and (cardinality(regions) = 0 or region = any(regions))
      and (cardinality(industries) = 0 or industry = any(industries))
    """))
}

// Returns the redraws by their ids, in the order of publishing. Each has only the wanted changes
// that are in force on some of `days`, so they say nothing reliable of any other day.
pub fn load(edit tx: Tx, wanted: Wanted, days: Period) -> Map<Int, Redraw> {
  var redraws = Map<Int, Redraw>()
  for heading in tx.all<Heading>("select * from {access.redraws()} order by id") {
    redraws[heading.id] = Redraw { starts_on: heading.starts_on, grace: heading.grace }
  }

  // A retirement replaces both a territory's borders and its holder.
  borders: sql.Rows<Mention<Text>> = """
    select redraw_id, name as subject from {access.territories()} where {wanted.borders()}
    union all select redraw_id, territory from {access.retirements()} where {wanted.holdings()}
    """
  territories = tx.all<Change<Territory>>("""
    select * from {access.territories()}
    where (redraw_id, name) in (select * from {in_force(borders, days)} kept) order by name
    """)
  attach(edit redraws, territories, (redraw, change) => redraw.territories.push(change))

  holders: sql.Rows<Mention<Text>> = """
    select redraw_id, territory as subject from {access.assignments()} where {wanted.holdings()}
    union all select redraw_id, territory from {access.retirements()} where {wanted.holdings()}
    """
  assigned = tx.all<Change<Assignment>>("""
    select * from {access.assignments()}
    where (redraw_id, territory) in (select * from {in_force(holders, days)} kept)
    order by territory
    """)
  attach(edit redraws, assigned, (redraw, change) => redraw.assignments.push(change))

  // What an earlier retirement ended has been left out, so it has nothing to end.
  retired = tx.all<Change<Retirement>>("""
    select redraw_id, territory
    from {access.retirements()} join {access.redraws()} on id = redraw_id
    where {wanted.holdings()} and starts_on between {days.first_day} and {days.last_day}
    order by territory
    """)
  attach(edit redraws, retired, (redraw, change) => redraw.retired.push(change.territory))

  named: sql.Rows<Mention<Int>> =
    "select redraw_id, account_id as subject from {access.exceptions()} where {wanted.accounts()}"
  exceptions = tx.all<Change<Exception>>("""
    select * from {access.exceptions()}
    where (redraw_id, account_id) in (select * from {in_force(named, days)} kept)
    order by account_id
    """)
  attach(edit redraws, exceptions, (redraw, change) => redraw.exceptions.push(change))

  moved: sql.Rows<Mention<Int>> = """
    select redraw_id, account_id as subject from {access.reclassifications()}
    where {wanted.accounts()}
    """
  reclassified = tx.all<Change<Reclassification>>("""
    select * from {access.reclassifications()}
    where (redraw_id, account_id) in (select * from {in_force(moved, days)} kept)
    order by account_id
    """)
  attach(edit redraws, reclassified, (redraw, change) => redraw.reclassified.push(change))
  redraws
}

// A redraw's change to one territory or account.
data Mention<K> { redraw_id: Int, subject: K }
Mention<K: Row> is Row

data InForce<K> { redraw_id: Int, subject: K }
InForce<K: Row> is Row

// Keeps each subject's last change up to the first of `days`, and the last on each later one.
fn in_force<K: Row>(mentions: sql.Rows<Mention<K>>, days: Period) -> sql.Rows<InForce<K>> {
  """
    select distinct on (subject, counts_from) redraw_id, subject from (
      select redraw_id, subject, starts_on, greatest(starts_on, {days.first_day}) as counts_from
      from {mentions} mention join {access.redraws()} on id = redraw_id
      where starts_on <= {days.last_day}) dated
    order by subject, counts_from, starts_on desc, redraw_id desc
    """
}

fn attach<T>(
  edit redraws: Map<Int, Redraw>,
  take rows: List<Change<T>>,
  add: fn(edit Redraw, take T),
) {
  for saved in take rows {
    edit redraw = redraws.get(saved.redraw_id) else panic("a foreign key names the redraw")
    add(edit redraw, take saved.change)
  }
}

pub fn load_plan(edit tx: Tx, wanted: Wanted, days: Period) -> Plan {
  Plan.of(load(edit tx, wanted, days).values())
}
