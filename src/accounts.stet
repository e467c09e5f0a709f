// The customers that deals are made with.
import error
import json { Json }
import sql { Row }
import server/db { Page, Tx }
import server/http { Created }
import server/row
import ./access { Admin, User }
import ./adjustments { Restating }
import ./api { Added, Paging }
import ./routes
import ./rules/calendar
import ./rules/credit { Timeline }
import ./rules/plan { Account, Plan }
import ./rules/scope { Profile }
import ./rules/values { AccountId, Name }
import ./schedule

pub fn add_routes(edit router: http.Router<Text>) {
  routes.change(edit router, "POST /accounts", add_account)
  routes.query(edit router, "GET /accounts", list_accounts)

  // A fix may restate as many deals as a redraw does.
  router.with(
    api.large_request,
    group => routes.change(edit group, "PATCH /accounts/:id", fix_account),
  )
}

data NewAccount is Json { name: Name, profile: Profile }
data ListedAccount is Json, Row { id: AccountId, name: Text, profile: Profile }

fn add_account(admin: Admin, edit tx: Tx, new: NewAccount) -> Created<Added> {
  Created(row.required(tx.execute_one<Added>("""
    insert into {access.edit_accounts(admin)} (name, region, industry, employees)
    values ({new.name}, {new.profile.region}, {new.profile.industry}, {new.profile.employees})
    returning id
    """)))
}

// Each is shown with the profile that it has today.
fn list_accounts(_: User, edit tx: Tx, paging: Paging) -> Page<ListedAccount> {
  var page = tx.page<ListedAccount>(access.accounts(), "id", paging.page())
  today = api.today()
  ids = page.items.map(listed => listed.id)
  plan = schedule.load_plan(edit tx, :profiles_of(ids), today.alone())
  for edit listed in page.items {
    listed.profile = plan.profile_on(Account { id: listed.id, profile: listed.profile }, today)
  }

  page
}

data Fix { name: Name?, profile: Profile? }
Fix is Json { null_is_none = false }

data Replacing is http.Query { replace_first: Bool = false }

// An account as it was added, or last fixed.
data Entered is Row { id: AccountId, name: Text, profile: Profile }

// The new profile counts from the start, so it bears on every deal that the account has won.
fn fix_account(
  admin: Admin,
  edit tx: Tx,
  id: AccountId,
  asked: Restating,
  replacing: Replacing,
  fix: Fix,
) {
  // It saves what was sent, keeps what was left out, and settles nothing until then.
  claim before save(_, _, entered, fixed) {
    last find_entered(_, found_id) returned found
      and found_id == id
      and entered == found
      and fixed.id == found.id
      and (if fix.name is some(name) { fixed.name == name } else { fixed.name == found.name })
      and fixed.profile == (fix.profile else found.profile)
      and adjustments.settle.calls.size == 0
  }

  // Another profile never commits unless this account's won deals were settled.
  claim if succeeds {
    save.calls.size == 1
      and last save(_, _, entered, fixed) returned _
      and (fixed.profile == entered.profile
        or any adjustments.settle(_, _, reach, _) returned _ { reach == :account(id) })
  }

  // Once the account has been reclassified, its first profile is only replaced on request.
  claim before save(_, _, entered, fixed) {
    fixed.profile == entered.profile
      or replacing.replace_first
      or any is_reclassified(_, checked) returned found { checked == id and not found }
  }

  // Mending a typo never moves anyone's credit unasked.
  claim before adjustments.settle(_, _, _, terms) { asked.restate or terms is none }

  error.check(fix.name is not none or fix.profile is not none, "a name or a profile is needed")
  terms = asked.booking()
  entered = find_entered(edit tx, id)
  fixed = Entered {
    id: entered.id,
    name: fix.name else entered.name,
    profile: fix.profile else entered.profile,
  }

  // The list shows a reclassified account's later profile, so that may be the one that was meant.
  is_new_profile = fixed.profile != entered.profile
  if is_new_profile and not replacing.replace_first and is_reclassified(edit tx, id) {
    fail reclassified_from(entered.profile)
  }

  save(admin, edit tx, entered, fixed)
  if is_new_profile { adjustments.settle(admin, edit tx, :account(id), terms) }
}

// Whether one of the account's reclassifications has taken effect.
fn is_reclassified(edit tx: Tx, id: AccountId) -> Bool {
  tx.one<Int>("""
    select redraw_id from {access.reclassifications()} join {access.redraws()} on id = redraw_id
    where account_id = {id} and starts_on <= {api.today()} limit 1
    """)
    is not none
}

fn reclassified_from(first: Profile) -> error.Error {
  api.with_details(
    error.conflict(
      "this would replace the profile from before a reclassification",
      code: "reclassified",
    ),
    [
      ("region", "{first.region}"),
      ("industry", "{first.industry}"),
      ("employees", "{first.employees}"),
    ],
  )
}

fn find_entered(edit tx: Tx, id: AccountId) -> Entered {
  error.found(tx.find<Entered>(access.accounts(), id))
}

fn save(admin: Admin, edit tx: Tx, entered: Entered, fixed: Entered) {
  tx.save(access.edit_accounts(admin), entered, fixed)
}

// Who has owned the account, and who is going to. It fails with 404 if there's no such account.
pub fn timeline(edit tx: Tx, id: AccountId) -> Timeline {
  claim if succeeds {
    last find returned account
      and last schedule.load returned loaded
      and result == Plan.of(loaded.values()).timeline(account)
  }

  account = find(edit tx, id)
  wanted = schedule.wanted_for_account(edit tx, id)
  schedule.load_plan(edit tx, wanted, calendar.all_time).timeline(account)
}

fn find(edit tx: Tx, id: AccountId) -> Account {
  error.found(tx.find<Account>(access.accounts(), id))
}
