// Starts a request's deadline, and turns silence into consent when it passes.
import sql
import server/auth
import server/db { Tx }
import server/row
import ./access
import ./requests { SavedRequest }
import ./store

// Call this once the relay has accepted the request.
pub fn start_deadline(edit tx: Tx, planner: auth.Owner, saved: SavedRequest, reply_by: Moment) {
  claim if succeeds {
    any store.update(_, _, _, event) returned _ { event is :mailed(_, _) }
  }

  tx.must_change("update {access.requests(planner)} set due_at = {reply_by} where id = {saved.id}")
  store.update(edit tx, planner, saved.movement_id, :mailed(saved.request, reply_by))
}

pub fn run() { access.request_deadlines().when_due_as_owner(pass_deadline) }

data Due is sql.Row { movement_id: Int, due_at: Moment }

// This runs once, when the database's clock reaches the row's time. So it goes by that time, and
// not by this machine's clock, which may be a little behind.
fn pass_deadline(planner: auth.Owner, edit tx: Tx, id: Str) {
  claim if succeeds {
    any store.update(_, _, _, event) returned _ { event is :time_reached(_) }
  }

  due = find_due(edit tx, planner, id)
  tx.must_change("update {access.requests(planner)} set due_at = null where id = {id}::int8")
  store.update(edit tx, planner, due.movement_id, :time_reached(due.due_at))
}

fn find_due(edit tx: Tx, planner: auth.Owner, id: Str) -> Due {
  row.required(tx.one<Due>("""
    select movement_id, due_at from {access.requests(planner)}
    where id = {id}::int8 and due_at is not null
    """))
}
