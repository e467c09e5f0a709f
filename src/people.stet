// Representatives and administrators.
import json { Json }
import sql { Row }
import server/db { Tx }
import server/http { Created }
import server/row
import server/verbs { Verbs }
import ./access { Admin, Role }
import ./rules/values { Name }

pub fn add_routes(edit router: http.Router<Text>) { router.change("POST /people", add_person) }

data NewPerson is Json { name: Name, role: Role }
data Added is Json, Row { id: Int }

fn add_person(admin: Admin, edit tx: Tx, new: NewPerson) -> Created<Added> {
  Created(row.required(tx.execute_one<Added>("""
    insert into {access.edit_people(admin)} (name, role) values ({new.name}, {new.role})
    returning id
    """)))
}
