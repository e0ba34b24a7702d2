// The job that mails a request, until the relay accepts it or there's nothing left to ask.
import settings
import server/auth
import server/db { Tx }
import server/jobs
import server/jobs_sql { Queue }
import server/row
import ./access
import ./deadlines
import ./fields
import ./letters { Asking }
import ./outbox { Outbox }
import ./parties
import ./request_settings { RequestSettings }
import ./requests { Mails, SavedRequest, Unsent }
import ./store

pub fn run(via: Outbox) {
  given = settings.Given<RequestSettings>.get()
  Mails {}.run(
    :one_peer,
    (planner: auth.Owner, job: jobs.Job<Unsent>) => send(via, given, planner, job),
    finish,
    outbox.until_accepted,
  )
}

// Returns the deadline, or none if there's nothing to ask. A request only ever loses bridges, so a
// mailbox that keeps just the first copy of its mail misses none.
fn send(
  via: Outbox,
  given: RequestSettings,
  planner: auth.Owner,
  job: jobs.Job<Unsent>,
) -> Moment? {
  // The mail is this request's, goes to the address that was saved for it, and names the period
  // that its owner will be given.
  claim before Outbox.send(_, key, to, letter) {
    key == job.idempotency_key and any requests.find(_, _, id) returned saved {
      id == job.value.request_id
        and (any save_address(_, _, whose) returned address { whose == id and to == address })
        and any still_to_ask(_, _, described) returned asking {
          described == saved and any letters.request(listed, _, period) returned written {
            listed == asking and period == job.value.period(given) and written == letter
          }
        }
    }
  }

  claim if succeeds and result is none { still_to_ask returned none }

  // The whole period is counted from a time that's read after the relay has accepted the mail.
  claim if succeeds and result is some(deadline) {
    Outbox.send returned _
      and after Outbox.send(_, _, _, _) returned _ {
        any Clock.now() returned now { deadline == now + job.value.period(given) }
      }
  }

  // In this order, a link that a correction has ended is never sent on to the new address, since
  // its request then has no bridges left.
  address = db.transaction(tx => save_address(edit tx, planner, job.value.request_id))
  asking = db.snapshot(tx => {
    saved = requests.find(edit tx, planner, job.value.request_id)
    still_to_ask(edit tx, planner, saved)
  }) else return none

  link = "{Str(given.public_url).trim_suffix("/")}/replies/{job.value.token}"
  reply_period = job.value.period(given)
  via.send(job.idempotency_key, address, letters.request(asking, link, reply_period))
  Clock.now() + reply_period
}

// Returns the address of the request's owner, and adds it to those that the link may have reached.
// That comes before each try, since even one that fails may have been delivered. The lock makes a
// change of address either come first, or see this.
fn save_address(edit tx: Tx, planner: auth.Owner, id: Int) -> Text {
  claim if succeeds {
    any requests.find(_, _, found_id) returned saved {
      found_id == id and any access.hold_address(_, whose) returned held {
        whose == saved.request.owner_id and result == held
      }
    }
  }

  owner_id = requests.find(edit tx, planner, id).request.owner_id
  address = access.hold_address(edit tx, owner_id)
  mailbox = fields.mailbox_of(address)
  tx.execute("""
    update {access.requests(planner)} set sent_to = array_append(sent_to, {mailbox})
    where id = {id} and {mailbox} <> all(sent_to)
    """)

  address
}

// Returns none if the movement is over, or later versions have left nothing to ask. `tx` has to be
// a snapshot.
fn still_to_ask(edit tx: Tx, planner: auth.Owner, saved: SavedRequest) -> Asking? {
  claim if succeeds {
    any store.load(_, _, id) returned current {
      id == saved.movement_id
        and any Clock.now() returned now {
          is_needed = current.plan.status_at(now).ending() is none
            and not current.covered_by(saved.request).is_empty()
          match result {
            some(asking) => is_needed and asking == saved.asking(current, asking.parties)
            none => not is_needed
          }
        }
    }
  }

  current = store.load(edit tx, planner, saved.movement_id)
  asking =
    saved.asking(current, row.required(tx.one(parties.query(planner, saved.request.owner_id))))
  if current.plan.status_at(Clock.now()).is_over() or asking.consents.is_empty() { return none }
  asking
}

// The queue calls this with what `send` returned, in the transaction that ends the job.
fn finish(planner: auth.Owner, edit tx: Tx, sent: Unsent, deadline: Moment?) {
  claim if succeeds and deadline is not none { deadlines.start_deadline returned _ }
  claim if succeeds and deadline is none { confirm_dropped returned _ }

  saved = requests.find(edit tx, planner, sent.request_id)
  reply_by = deadline else return confirm_dropped(edit tx, planner, saved)
  deadlines.start_deadline(edit tx, planner, saved, reply_by)
}

// Fails, so that the request is tried again, if it's still needed. A change of dates that began
// just before the window ended may not have been saved when `send` looked. After this it's either
// been seen, or will find the movement expired and so ask afresh.
fn confirm_dropped(edit tx: Tx, planner: auth.Owner, saved: SavedRequest) {
  claim if succeeds {
    any store.update(_, _, id, _) returned current {
      id == saved.movement_id
        and (current.plan.status is :expired | :cancelled
          or current.covered_by(saved.request).is_empty())
    }
  }

  current = store.update(edit tx, planner, saved.movement_id, :expiry_checked)
  if current.plan.status.is_over() or current.covered_by(saved.request).is_empty() { return }
  fail jobs.again_in(1s)
}
