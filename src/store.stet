// Loads and saves a movement with its consents.
import error
import sql { Row }
import server/auth
import server/db { Tx }
import server/db_group
import server/row
import ./access
import ./consent { Consent }
import ./movement { Event, Movement, Plan, is_live }
import ./notices
import ./reports
import ./requests

// Adds a movement, and returns its id. Give it its first route in the same transaction.
pub fn add(edit tx: Tx, planner: auth.Owner, description: Str) -> Int {
  row.required(tx.execute_one<Int>("""
    insert into {access.movements_to_change(planner)} (description, version, route, status)
    values ({description}, 0, '[]', 'waiting') returning id
    """))
}

// Applies the event while the movement is locked, queues the mail that this calls for, and returns
// the movement as it's now stored. Fails with 404 if the planner has no such movement.
pub fn update(edit tx: Tx, planner: auth.Owner, id: Int, event: Event) -> ignorable Movement {
  // A new version is never saved without its requests, since a failure rolls both back. Nothing
  // else makes a request.
  claim if succeeds {
    any apply_locked(_, _, locked_id, applied, at) returned (before, saved) {
      locked_id == id
        and identical(applied, event)
        and (any Clock.now() returned time { time == at })
        and identical(result, saved)
        and if saved.plan.version == before.version {
          requests.ask_owners never called
        } else {
          any requests.ask_owners(_, _, asked_id, asked) returned _ {
            asked_id == id and identical(asked, saved)
          }
        }
    }
  }

  // Owners are told just when a movement is cancelled that wasn't already over.
  claim if succeeds {
    any apply_locked(_, _, _, _, at) returned (before, saved) {
      if saved.plan.status == :cancelled and is_live(before, at) {
        any notices.tell_owners(_, _, told_id, route) returned _ {
          told_id == id and route == saved.plan.route.value
        }
      } else {
        notices.tell_owners never called
      }
    }
  }

  claim apply_locked.calls.size <= 1 and requests.ask_owners.calls.size <= 1
  claim notices.tell_owners.calls.size <= 1

  now = Clock.now()
  (before, saved) = apply_locked(edit tx, planner, id, event, now)
  if saved.plan.version != before.version { requests.ask_owners(edit tx, planner, id, saved) }
  if saved.plan.status == :cancelled and not before.status_at(now).is_over() {
    notices.tell_owners(edit tx, planner, id, saved.plan.route.value)
  }

  reports.add_if_news(edit tx, planner, id, before, saved.plan, now)
  saved
}

// Returns the plan as it was, and the movement as it's now stored.
fn apply_locked(
  edit tx: Tx,
  planner: auth.Owner,
  id: Int,
  event: Event,
  now: Moment,
) -> (Plan, Movement) {
  key = db_group.owned_tables(access.movements_to_change(planner))
    .with_table(access.consents(planner))
    .key(["{id}"])

  db_group.update(edit tx, key, Movement {}, tables, Movement.is_whole, movement => {
    claim identical(movement, after_event(old movement, event, now)) and result == old movement.plan

    plan = copy movement.plan
    movement.apply(event, now)
    plan
  })
}

// Only the claim above calls this. It makes what's proved of `apply` true of what's saved.
fn after_event(movement: Movement, event: Event, now: Moment) -> Movement {
  var changed = copy movement
  changed.apply(event, now)
  changed
}

fn tables(edit movement: Movement, edit group: db_group.Tables) {
  group.required_row("movement (planner_id, id)", edit movement.plan)
  group.rows_by_text("consent (planner_id, movement_id, bridge_key)", edit movement.consents)
}

pub fn plan_query(planner: auth.Owner, id: Int) -> sql.Statement<Plan> {
  "select * from {access.movements(planner)} where id = {id}"
}

data KeyedConsent is Row { bridge_key: Text, consent: Consent }

// This takes no lock, so `tx` has to be a snapshot for the plan and the consents to agree.
pub fn load(edit tx: Tx, planner: auth.Owner, id: Int) -> Movement {
  plan = error.found(tx.one(plan_query(planner, id)))
  rows = tx.all<KeyedConsent>("select * from {access.consents(planner)} where movement_id = {id}")
  Movement { plan, consents: Map.of(rows, each => (each.bridge_key, each.consent)) }
}
