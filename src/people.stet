// Representatives and administrators, and their tokens. People are never deleted, since old deals
// name them.
import json { Json }
import sql { Row }
import server/auth
import server/db { Page, Tx }
import server/http { Created }
import server/row
import ./access { Admin, Role, User }
import ./api { Added, Paging }
import ./routes
import ./rules/values { Name, PersonId }

pub fn add_routes(edit router: http.Router<Text>) {
  routes.change(edit router, "POST /people", add_person)
  routes.read(edit router, "GET /people", list_people)

  // A token is never stored, so a retry can't be sent the same one. It gets a new one.
  routes.change(edit router, "POST /people/:id/token", replace_token, key: :ignored)
  routes.change(edit router, "DELETE /people/:id/token", revoke_token)
}

data NewPerson is Json { name: Name, role: Role }
data Person is Json, Row { id: PersonId, name: Text, role: Role }

fn add_person(admin: Admin, edit tx: Tx, new: NewPerson) -> Created<Added> {
  Created(row.required(tx.execute_one<Added>("""
    insert into {access.edit_people(admin)} (name, role) values ({new.name}, {new.role})
    returning id
    """)))
}

fn list_people(_: User, paging: Paging) -> Page<Person> {
  db.page<Person>(access.people(), "id", paging.page())
}

// The person's last token stops working.
fn replace_token(admin: Admin, edit tx: Tx, id: PersonId) -> http.Response {
  token = auth.new_token()
  tx.must_change("update {access.edit_people(admin)} set token_hash = {token.hash} where id = {id}")
  http.json_with_token(201, "token", token)
}

fn revoke_token(admin: Admin, edit tx: Tx, id: PersonId) {
  tx.must_change("update {access.edit_people(admin)} set token_hash = null where id = {id}")
}
