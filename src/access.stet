// Who is calling, and which rows they may reach. A statement takes each table from one of these
// functions, so a write needs an administrator in hand.

import json { Json }
import keys
import sql { Row }
import server/auth
import server/http { MaybeStaff, SignedIn, Staff }
import server/tables
import ./rules/values { PersonId }

// ## Callers

// In order of rank, since the library knows a role by its number.
pub type Role = representative | admin
pub Role is Json
pub Role is Row

pub type User = SignedIn<Text>
pub type Admin = Staff<Text>
pub type Viewer = MaybeStaff<Text>  // a user, who may or may not be an administrator

// The first migration adds this person.
const first_admin_id: Str = "1"

data TokenOwner is Row { id: Int, role: Role }

// The first administrator's token is a setting. Every other is stored, as its hash.
pub fn sign_in(request: http.SignInRequest, admin_token: keys.Key) -> auth.SignIn<Text> {
  proof = auth.verify_key("ADMIN_TOKEN", request.bearer(), admin_token) catch e {
    return auth.key_unavailable(e)
  }

  if proof is not none {
    return auth.by_proof_lookup(proof, _ => :found(copy first_admin_id, Int(Role.admin)))
  }

  auth.by_hash(request.bearer(), hash => {
    owner = People.whole().find_by_token<TokenOwner>("token_hash", hash) else return :unknown
    :found("{owner.id}", Int(owner.role))
  })
}

// A representative sees only their own statement. The unassigned one has no person.
pub fn may_see_statement(viewer: Viewer, whose: PersonId?) -> Bool {
  viewer.staff is not none or (whose is some(id) and viewer.caller.id == "{id}")
}

// ## Tables

type Editable<T: sql.Named> = sql.Writable<T, sql.Everyone>

pub type People {}
People is tables.Shared { name = "person" }

pub fn people() -> sql.Rows<People> { People.rows().read_only() }
pub fn edit_people(_: Admin) -> Editable<People> { People.rows() }

pub type Accounts {}
Accounts is tables.Shared { name = "account" }

pub fn accounts() -> sql.Rows<Accounts> { Accounts.rows().read_only() }
pub fn edit_accounts(_: Admin) -> Editable<Accounts> { Accounts.rows() }

pub type Redraws {}
Redraws is tables.Shared { name = "redraw" }

pub fn redraws() -> sql.Rows<Redraws> { Redraws.rows().read_only() }
pub fn edit_redraws(_: Admin) -> Editable<Redraws> { Redraws.rows() }

pub type Territories {}
Territories is tables.Shared { name = "territory" }

pub fn territories() -> sql.Rows<Territories> { Territories.rows().read_only() }
pub fn edit_territories(_: Admin) -> Editable<Territories> { Territories.rows() }

pub type Retirements {}
Retirements is tables.Shared { name = "retirement" }

pub fn retirements() -> sql.Rows<Retirements> { Retirements.rows().read_only() }
pub fn edit_retirements(_: Admin) -> Editable<Retirements> { Retirements.rows() }

pub type Assignments {}
Assignments is tables.Shared { name = "assignment" }

pub fn assignments() -> sql.Rows<Assignments> { Assignments.rows().read_only() }
pub fn edit_assignments(_: Admin) -> Editable<Assignments> { Assignments.rows() }

pub type Exceptions {}
Exceptions is tables.Shared { name = "account_exception" }

pub fn exceptions() -> sql.Rows<Exceptions> { Exceptions.rows().read_only() }
pub fn edit_exceptions(_: Admin) -> Editable<Exceptions> { Exceptions.rows() }

pub type Deals {}
Deals is tables.Shared { name = "deal" }

pub fn deals() -> sql.Rows<Deals> { Deals.rows().read_only() }
pub fn edit_deals(_: Admin) -> Editable<Deals> { Deals.rows() }

pub type Credits {}
Credits is tables.Shared { name = "credit" }

pub fn credits() -> sql.Rows<Credits> { Credits.rows().read_only() }
pub fn edit_credits(_: Admin) -> Editable<Credits> { Credits.rows() }

pub type Targets {}
Targets is tables.Shared { name = "target" }

pub fn targets() -> sql.Rows<Targets> { Targets.rows().read_only() }
pub fn edit_targets(_: Admin) -> Editable<Targets> { Targets.rows() }

pub type Reclassifications {}
Reclassifications is tables.Shared { name = "reclassification" }

pub fn reclassifications() -> sql.Rows<Reclassifications> { Reclassifications.rows().read_only() }
pub fn edit_reclassifications(_: Admin) -> Editable<Reclassifications> { Reclassifications.rows() }
