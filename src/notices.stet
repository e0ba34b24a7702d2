// Mails each owner on a movement's route when it's cancelled.
import json { Json }
import server/auth
import server/db { Tx }
import server/jobs
import server/jobs_sql
import server/row
import ./access
import ./letters { Heading }
import ./outbox { Outbox }
import ./parties
import ./route { Crossing, demands }
import ./store

data Notice { movement_id: Int, owner_id: Int }
Notice is Json { is_saved = true }

data Notices {}

Notices is jobs_sql.Queue<auth.Owner> {
  name = "notices"
  Value = Notice
}

// Call this in the transaction that cancelled the movement.
pub fn tell_owners(edit tx: Tx, planner: auth.Owner, movement_id: Int, route: [Crossing]) {
  // Each of those owners is told once, and nobody else is.
  claim before tell(_, _, id, owner_id) {
    id == movement_id
      and (any crossing in route { crossing.owner_id == owner_id })
      and tell(owner_id: owner_id) never called
  }

  claim if succeeds {
    every crossing in route { tell(owner_id: crossing.owner_id) returned _ }
  }

  for owner_id in Set.of(route.map(crossing => crossing.owner_id)) {
    tell(edit tx, planner, movement_id, owner_id)
  }
}

fn tell(edit tx: Tx, planner: auth.Owner, movement_id: Int, owner_id: Int) {
  claim if succeeds {
    jobs_sql.Queue.add.calls.size == 1 and jobs_sql.Queue.add returned _
  }

  Notices {}.add(edit tx, planner, Notice { movement_id, owner_id })
}

pub fn run_mails(via: Outbox) {
  Notices {}.run_calls(
    :one_peer,
    (planner: auth.Owner, job: jobs.Job<Notice>) => send(via, planner, job),
    outbox.until_accepted,
  )
}

// A cancelled movement's plan never changes, so every try lists the same bridges.
fn send(via: Outbox, planner: auth.Owner, job: jobs.Job<Notice>) {
  Notice { movement_id, owner_id } = job.value
  plan = row.required(db.one(store.plan_query(planner, movement_id)))
  own = demands(plan.route.value.filter(crossing => crossing.owner_id == owner_id))
  letter = letters.notice(
    Heading { movement_id, description: plan.description, window: plan.window.value },
    row.required(db.one(parties.query(planner, owner_id))),
    own.map((_, crossing) => crossing.bridge),
  )

  // This waits for any correction that's under way, since none sends a notice again.
  address = db.transaction(tx => access.hold_address(edit tx, owner_id))
  via.send(job.idempotency_key, address, letter)
}
