// The counties and railways that own bridges. Staff keep this list, so that a planner can't choose
// the address that a request goes to.
import error
import json { Json }
import server/db { Page, Tx }
import server/http { Created, SignedIn, Staff }
import server/owned
import server/row
import server/verbs { Verbs }
import ./access { Owner, OwnerKind }
import ./fields { Email, Name }

pub fn add_routes(edit router: http.Router<Text>) {
  router.read("GET /owners", list_owners)
  router.change("POST /owners", add_owner)
  router.change("PUT /owners/:id", replace_owner)
}

fn list_owners(_: SignedIn<Text>, paging: owned.Wanted<100>) -> Page<Owner> {
  db.page<Owner>(access.owners(), "id", paging.page())
}

data OwnerDetails is Json { name: Name, kind: OwnerKind, email: Email }

// If the name is taken, the unique key refuses the row, and the reply is a 409.
fn add_owner(staff: Staff<Text>, edit tx: Tx, new: OwnerDetails) -> Created<Owner> {
  Created(row.required(tx.execute_one<Owner>("""
    insert into {access.owners_for_staff(staff)} (name, kind, email)
    values ({new.name}, {new.kind}, {new.email}) returning *
    """)))
}

fn replace_owner(staff: Staff<Text>, edit tx: Tx, id: Int, new: OwnerDetails) -> Owner {
  error.found(tx.execute_one<Owner>("""
    update {access.owners_for_staff(staff)}
    set name = {new.name}, kind = {new.kind}, email = {new.email}
    where id = {id} returning *
    """))
}
