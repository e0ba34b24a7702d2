// The counties and railways that own bridges. Staff keep this list, so that a planner can't choose
// the address that a request goes to.
import error
import json { Json }
import server/db { Page, Tx }
import server/http { Created, SignedIn, Staff }
import server/owned
import server/row
import server/verbs { Verbs }
import ./access { Owner, OwnerKind }
import ./corrections
import ./fields { Email, Name }

pub fn add_routes(edit router: http.Router<Text>) {
  router.read("GET /owners", list_owners)
  router.change("POST /owners", add_owner)

  // A correction goes through every movement that the address was ever mailed about.
  router.with(
    http.Options { time_limit: 30m },
    group => group.change("PUT /owners/:id", replace_owner),
  )
}

fn list_owners(_: SignedIn<Text>, paging: owned.Wanted<100>) -> Page<Owner> {
  db.page<Owner>(access.owners(), "id", paging.page())
}

data OwnerDetails is Json { name: Name, kind: OwnerKind, email: Email }

// If the name is taken, the unique key refuses the row, and the reply is a 409.
fn add_owner(staff: Staff<Text>, edit tx: Tx, new: OwnerDetails) -> Created<Owner> {
  Created(row.required(tx.execute_one<Owner>("""
    insert into {access.owners_for_staff(staff)} (name, kind, email)
    values ({new.name}, {new.kind}, {new.email}) returning *
    """)))
}

// Only staff know whether an address was wrong or the owner has moved, so they have to say.
data NewDetails is Json {
  name: Name,
  kind: OwnerKind,
  email: Email,
  old_email_was_wrong: Bool? = none,
}

fn replace_owner(staff: Staff<Text>, edit tx: Tx, id: Int, new: NewDetails) -> Owner {
  // Mail is undone just when staff call the address wrong, and for the address that was on file.
  claim if succeeds and new.old_email_was_wrong == true {
    any lock_owner(_, _, locked_id) returned before {
      locked_id == id and any corrections.undo_mail_to(_, _, whose, address) returned _ {
        whose == id and address == before.email
      }
    }
  }

  claim if new.old_email_was_wrong != true { corrections.undo_mail_to never called }

  before = lock_owner(staff, edit tx, id)
  if new.email != before.email and new.old_email_was_wrong is none {
    fail error.bad_request("a change of email needs old_email_was_wrong, as true or false")
  }

  if new.email == before.email and new.old_email_was_wrong == true {
    fail error.bad_request("old_email_was_wrong can't be true unless the email changes")
  }

  // This comes first because a new name blocks rows that refer to the owner, and a change that's
  // adding one has a movement's lock.
  if new.old_email_was_wrong == true { corrections.undo_mail_to(staff, edit tx, id, before.email) }
  row.required(tx.execute_one<Owner>("""
    update {access.owners_for_staff(staff)}
    set name = {new.name}, kind = {new.kind}, email = {new.email}
    where id = {id} returning *
    """))
}

fn lock_owner(staff: Staff<Text>, edit tx: Tx, id: Int) -> Owner {
  error.found(tx.find_for_update<Owner>(access.owners_for_staff(staff), id))
}
