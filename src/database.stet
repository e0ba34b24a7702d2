// The tables, and the releases that changed them. Data from each of those is still in use, so a
// special case for it names its release as "before corrections", "before dates" or "before
// `was_refused`". NOTES.md says how each one's data behaves.
import server/db
import server/db_group
import server/idempotency_sql
import server/jobs_sql

pub type Migrations {}

// At startup the server runs any of these that it hasn't run before. To change a table, add a list
// of steps at the end, and never edit one that has run.
pub Migrations is db.Schema {
  steps = first_steps + correction_steps + date_steps + was_refused_steps
}

const first_steps: List<db.Step> = [
  // Another app has another id, so neither starts on the other's database.
  db.app_id("e584ce52149c3ef0"),
  idempotency_sql.create_table,
  jobs_sql.create_calls_table,
  db.step(
    "create_account",
    """
      create table account (
        id bigserial primary key,
        name text not null,
        role text not null,
        token_hash bytea unique);
      insert into account (name, role) values ('admin', 'staff')
      """,
  ),
  db.step(
    "create_bridge_owner",
    """
      create table bridge_owner (
        id bigserial primary key,
        name text not null unique,
        kind text not null,
        email text not null)
      """,
  ),
  db_group.create_table,
  db.step(
    "create_movement",
    """
      create table movement (
        planner_id bigint not null references account,
        id bigserial primary key,
        description text not null,
        version bigint not null,
        route jsonb not null,
        status text not null,
        unique (planner_id, id));
      create table consent (
        planner_id bigint not null,
        movement_id bigint not null,
        bridge_key text not null,
        owner_id bigint not null references bridge_owner,
        bridge text not null,
        axle_load_kg bigint not null,
        is_critical boolean not null,
        asked_in bigint not null,
        answer text not null,
        answered_at timestamptz,
        reply_by timestamptz,
        primary key (planner_id, movement_id, bridge_key),
        foreign key (planner_id, movement_id) references movement (planner_id, id))
      """,
  ),
  db.step(
    "create_request",
    """
      create table request (
        planner_id bigint not null,
        id bigserial primary key,
        movement_id bigint not null,
        version bigint not null,
        owner_id bigint not null references bridge_owner,
        link_hash bytea not null unique,
        constraint one_request_per_version unique (planner_id, movement_id, version, owner_id),
        foreign key (planner_id, movement_id) references movement (planner_id, id))
      """,
  ),
  db.step(
    "add_request_due_at",
    """
      alter table request add column due_at timestamptz;
      create index request_by_due_at on request (due_at, id) where due_at is not null
      """,
  ),
  db.step("add_account_email", "alter table account add column email text"),
]

// Staff can call an address wrong.
const correction_steps: List<db.Step> = [
  // An older build would mail requests without saving where to, so it mustn't start.
  db.step(
    "add_request_sent_to",
    """
      alter table request add column sent_to text[] not null default '\{}';
      update request set sent_to = array[lower(email collate "C")]
      from bridge_owner where bridge_owner.id = owner_id
      """,
  ).block_rollback(),

  // Every earlier link counts as sent to one address, so it's no matter which gave a refusal.
  db.step(
    "add_consent_refusal",
    """
      alter table consent
        add column refused_at timestamptz,
        add column refused_in bigint,
        add column lifted_in bigint;
      update consent set refused_at = answered_at, refused_in = asked_in where answer = 'no'
      """,
  ),

  // A request whose link has been ended has no hash.
  db.step("allow_ended_links", "alter table request alter column link_hash drop not null"),
]

// A movement has a window.
const date_steps: List<db.Step> = [
  // An older build would clear a movement whatever its dates, so it mustn't start.
  db.step(
    "add_movement_window",
    "alter table movement add column dates jsonb not null default 'null'",
  ).block_rollback(),
  db.step(
    "add_request_window",
    "alter table request add column dates jsonb not null default 'null'",
  ),
  db.step(
    "add_consent_window",
    "alter table consent add column dates jsonb not null default 'null'",
  ),
]

// Every request after a refusal needs a yes, and the planner is shown `was_refused`.
const was_refused_steps: List<db.Step> = [
  // An older build would let silence clear a bridge that was refused, so it mustn't start.
  db.step(
    "add_consent_old_terms",
    """
      alter table consent add column has_old_terms boolean not null default false;
      update consent set has_old_terms = true
      where lifted_in is not null and answer in ('waiting', 'silence')
      """,
  ).block_rollback(),
]
