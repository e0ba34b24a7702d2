// Who is calling, and which rows they may reach. A statement takes each table from one of these
// functions, and the library adds the owner's condition, so a handler can't forget it.

import json { Json }
import keys
import sql { Row }
import server/auth
import server/db
import server/http { Staff }
import server/jobs_sql
import server/owned
import server/row
import server/row_ids { Id }
import server/tables

// ## Callers

// In order of rank, since the library knows a role by its number.
pub type Role = planner | staff
pub Role is Json
pub Role is Row

// The first migration adds this account, which is staff.
const admin_id: Str = "1"

data TokenOwner is Row { id: Int, role: Role }

// The admin's token is a setting. Every other is stored, as its hash.
pub fn sign_in(request: http.SignInRequest, admin_token: keys.Key) -> auth.SignIn<Text> {
  proof = auth.verify_key("ADMIN_TOKEN", request.bearer(), admin_token) catch e {
    return auth.key_unavailable(e)
  }

  if proof is not none {
    return auth.by_proof_lookup(proof, _ => :found(copy admin_id, Int(Role.staff)))
  }

  auth.by_hash(request.bearer(), hash => {
    owner = Accounts.whole().find_by_token<TokenOwner>("token_hash", hash) else return :unknown
    :found("{owner.id}", Int(owner.role))
  })
}

// ## Tables

pub type Accounts {}

Accounts is tables.OfMember {
  name = "account"
  member_column = "id"
}

pub fn own_account(me: auth.Owner) -> sql.Rows<Accounts> { Accounts.readable(me) }

pub fn accounts_for_staff(staff: Staff<Text>) -> sql.Writable<Accounts, sql.Everyone> {
  Accounts.whole().for_staff(staff)
}

pub type OwnerKind = county | railway
pub OwnerKind is Json
pub OwnerKind is Row

pub type Owners {}
pub data Owner is Json, Row { id: Id<Owners>, name: Text, kind: OwnerKind, email: Text }

Owners is tables.Unowned {
  name = "bridge_owner"
  Public = Owner
}

pub Owners is row_ids.Table {
  Key = Int
  fn column() -> row_ids.Column { Owners.whole().ids_in("id") }
}

pub fn owners() -> sql.Rows<Owner> { Owners.readable() }

pub fn owners_for_staff(staff: Staff<Text>) -> sql.Writable<Owners, sql.Everyone> {
  Owners.whole().for_staff(staff)
}

// Returns the owner's address, which then can't change until the commit. Only rows that are
// writable can be locked, so these mustn't leave this function.
pub fn hold_address(edit tx: db.Tx, owner_id: Int) -> Text {
  row.required(
    tx.one<Text>("select email from {Owners.whole().shared()} where id = {owner_id} for share")
  )
}

// A movement belongs to the planner who entered it, and so do its consents and requests.

pub type Movements {}

Movements is tables.OfMember {
  name = "movement"
  member_column = "planner_id"
}

pub fn movements(planner: auth.Owner) -> sql.Rows<Movements> { Movements.readable(planner) }

// A movement only changes by an event, so only store.stet may call this.
pub fn movements_to_change(planner: auth.Owner) -> sql.Writable<Movements> {
  Movements.writable(planner)
}

// A correction acts for each movement's planner, so only corrections.stet may call this.
pub fn planner_of_movement(edit tx: db.Tx, id: Int) -> auth.Owner? {
  owned.owner_by_row_in(edit tx, Movements.whole(), "id", id)
}

pub type Consents {}

Consents is tables.OfMember {
  name = "consent"
  member_column = "planner_id"
}

pub fn consents(planner: auth.Owner) -> sql.Writable<Consents> { Consents.writable(planner) }

pub type Requests {}

Requests is tables.OfMember {
  name = "request"
  member_column = "planner_id"
}

pub fn requests(planner: auth.Owner) -> sql.Writable<Requests> { Requests.writable(planner) }

// Staff mustn't be shown these, so only corrections.stet may call this.
pub fn requests_for_staff(staff: Staff<Text>) -> sql.Writable<Requests, sql.Everyone> {
  Requests.whole().for_staff(staff)
}

pub fn request_deadlines() -> jobs_sql.Times<Requests, auth.MemberMarker> {
  jobs_sql.times(Requests.whole(), "due_at", key: "id")
}

// Whoever has a request's link acts on its planner's rows, so only replies.stet may call this.
pub fn planner_of_link(edit tx: db.Tx, hash: [u8; 32]) -> auth.Owner? {
  owned.owner_by_row_in(edit tx, Requests.whole(), "link_hash", hash)
}
