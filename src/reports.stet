// Mails a planner when their movement is cleared or blocked, and when it stops being so, unless
// that's because it's over.
import json { Json }
import server/auth
import server/db { Tx }
import server/jobs
import server/jobs_sql
import server/row
import ./access
import ./letters { Heading }
import ./movement { Plan }
import ./outbox { Outbox }
import ./status { Status }
import ./store

data Report { movement_id: Int, version: Int, status: Status }
Report is Json { is_saved = true }

data Reports {}

Reports is jobs_sql.Queue<auth.Owner> {
  name = "reports"
  Value = Report
}

// Each version of the route is cleared or blocked in its own right, but more waiting isn't news.
fn Report.is_true_of(self, plan: Plan, now: Moment) -> Bool {
  @status == plan.status_at(now) and (@status == :waiting or @version == plan.version)
}

// Call this in the transaction that changed the movement. Its reports go in one line, so that the
// last to be sent is the latest.
pub fn add_if_news(
  edit tx: Tx,
  planner: auth.Owner,
  movement_id: Int,
  before: Plan,
  after: Plan,
  now: Moment,
) {
  if after.status.is_over() { return }

  // A revived movement starts out waiting, as a new one does.
  was: Status = if before.status_at(now).is_over() { :waiting } else { before.status }
  known = Report { movement_id, version: before.version, status: was }
  if known.is_true_of(after, now) { return }
  report = Report { movement_id, version: after.version, status: after.status }
  Reports {}.add(edit tx, planner, report, line: "{movement_id}")
}

pub fn run_mails(via: Outbox) {
  Reports {}.run_calls(
    :one_peer,
    (planner: auth.Owner, job: jobs.Job<Report>) => send(via, planner, job),
    outbox.until_accepted,
  )
}

// A report that's no longer true is dropped, since there's a newer one behind it or the movement is
// over.
fn send(via: Outbox, planner: auth.Owner, job: jobs.Job<Report>) {
  report = job.value
  plan = row.required(db.one(store.plan_query(planner, report.movement_id)))
  if not report.is_true_of(plan, Clock.now()) { return }
  address = db.one<Text>("select email from {access.own_account(planner)} where email is not null")
    else return
  heading = Heading {
    movement_id: report.movement_id,
    description: plan.description,
    window: plan.window.value,
  }

  via.send(job.idempotency_key, address, letters.report(heading, report.version, report.status))
}
