// Mails each owner its request, and starts its deadline once the relay has accepted it.
import codec
import json { Json }
import settings
import sha256
import sql { Row }
import time
import server/auth
import server/db { Tx }
import server/jobs
import server/jobs_sql
import server/row
import ./access
import ./fields
import ./letters { Asking, Heading }
import ./movement { Movement, Request }
import ./outbox { Outbox }
import ./parties { Parties }
import ./store
import ./window { SavedWindow }

pub data Terms { public_url: Url, reply_period: Duration }

pub fn Terms.from_settings() -> Terms {
  public_url = settings.url("PUBLIC_URL") else fail settings.invalid("PUBLIC_URL", "is required")
  if Str(public_url).has('?') { fail settings.invalid("PUBLIC_URL", "can't have a query") }
  reply_period = settings.duration("REPLY_PERIOD") else (24h * 5)
  if not (1s <= reply_period <= 24h * 365) {
    fail settings.invalid("REPLY_PERIOD", "has to be from 1s to 365d")
  }

  Terms { public_url, reply_period }
}

// `window` is that of the request's own version.
pub data SavedRequest { id: Int, movement_id: Int, request: Request, window: SavedWindow }
pub SavedRequest is Row { window as "dates" }

// Every try has to give the same link and period, since a mailbox may keep any one copy. Once the
// mail has gone, only the token's hash is left.
data Unsent { request_id: Int, token: Text, reply_period: time.Milliseconds? = none }
Unsent is Json { is_saved = true }

// Only a job from the very first release, before corrections, has no period of its own.
fn Unsent.period(self, terms: Terms) -> Duration {
  claim if @reply_period is some(own) { result == own }

  @reply_period else terms.reply_period
}

data Mails {}

Mails is jobs_sql.Queue<auth.Owner> {
  name = "requests"
  Value = Unsent
}

// Call this in the transaction that gave the movement a new version.
pub fn ask_owners(edit tx: Tx, planner: auth.Owner, movement_id: Int, changed: Movement) {
  // Each of those owners is asked once, and nobody else is.
  claim before ask(_, _, id, owner_id, version, window) {
    (id, version, window) == (movement_id, changed.plan.version, changed.plan.window)
      and changed.owners_to_ask().has(owner_id)
      and ask(owner_id: owner_id) never called
  }

  claim if succeeds {
    every owner_id in changed.owners_to_ask() { ask(owner_id: owner_id) returned _ }
  }

  for owner_id in changed.owners_to_ask() {
    ask(edit tx, planner, movement_id, owner_id, changed.plan.version, changed.plan.window)
  }
}

fn ask(
  edit tx: Tx,
  planner: auth.Owner,
  movement_id: Int,
  owner_id: Int,
  version: Int,
  window: SavedWindow,
) {
  claim if succeeds {
    jobs_sql.Queue.add.calls.size == 1 and jobs_sql.Queue.add returned _
  }

  token = codec.hex(Random.bytes(32))
  request_id = row.required(tx.execute_one<Int>("""
    insert into {access.requests(planner)} (movement_id, version, owner_id, dates, link_hash)
    values ({movement_id}, {version}, {owner_id}, {window}, {sha256.sha256(token)})
    returning id
    """))

  reply_period = settings.Given<Terms>.get().reply_period
  Mails {}.add(edit tx, planner, Unsent { request_id, token, reply_period })
}

pub fn run_mails(via: Outbox) {
  terms = settings.Given<Terms>.get()
  Mails {}.run(
    :one_peer,
    (planner: auth.Owner, job: jobs.Job<Unsent>) => send(via, terms, planner, job),
    start_deadline,
    outbox.until_accepted,
  )
}

// Returns the deadline, or none if there's nothing to ask. A request only ever loses bridges, so a
// mailbox that keeps just the first copy of its mail misses none.
fn send(via: Outbox, terms: Terms, planner: auth.Owner, job: jobs.Job<Unsent>) -> Moment? {
  // The mail is this request's, goes to the address that was saved for it, and names the period
  // that its owner will be given.
  claim before Outbox.send(_, key, to, letter) {
    key == job.idempotency_key and any find(_, _, id) returned saved {
      id == job.value.request_id
        and (any save_address(_, _, whose) returned address { whose == id and to == address })
        and any still_to_ask(_, _, described) returned asking {
          described == saved and any letters.request(listed, _, period) returned written {
            listed == asking and period == job.value.period(terms) and written == letter
          }
        }
    }
  }

  claim if succeeds and result is none { still_to_ask returned none }

  // The whole period is counted from a time that's read after the relay has accepted the mail.
  claim if succeeds and result is some(deadline) {
    Outbox.send returned _
      and after Outbox.send(_, _, _, _) returned _ {
        any Clock.now() returned now { deadline == now + job.value.period(terms) }
      }
  }

  // In this order, a link that a correction has ended is never sent on to the new address, since
  // its request then has no bridges left.
  address = db.transaction(tx => save_address(edit tx, planner, job.value.request_id))
  asking = db.snapshot(tx => {
    saved = find(edit tx, planner, job.value.request_id)
    still_to_ask(edit tx, planner, saved)
  }) else return none

  link = "{Str(terms.public_url).trim_suffix("/")}/replies/{job.value.token}"
  reply_period = job.value.period(terms)
  via.send(job.idempotency_key, address, letters.request(asking, link, reply_period))
  Clock.now() + reply_period
}

// Returns the address of the request's owner, and adds it to those that the link may have reached.
// That comes before each try, since even one that fails may have been delivered. The lock makes a
// change of address either come first, or see this.
fn save_address(edit tx: Tx, planner: auth.Owner, id: Int) -> Text {
  claim if succeeds {
    any find(_, _, found_id) returned saved {
      found_id == id and any access.hold_address(_, whose) returned held {
        whose == saved.request.owner_id and result == held
      }
    }
  }

  owner_id = find(edit tx, planner, id).request.owner_id
  address = access.hold_address(edit tx, owner_id)
  mailbox = fields.mailbox_of(address)
  tx.execute("""
    update {access.requests(planner)} set sent_to = array_append(sent_to, {mailbox})
    where id = {id} and {mailbox} <> all(sent_to)
    """)

  address
}

// Returns none if the movement is over, or later versions have left nothing to ask. `tx` has to be
// a snapshot.
fn still_to_ask(edit tx: Tx, planner: auth.Owner, saved: SavedRequest) -> Asking? {
  claim if succeeds {
    any store.load(_, _, id) returned current {
      id == saved.movement_id
        and any Clock.now() returned now {
          is_needed = current.plan.status_at(now).ending() is none
            and not current.covered_by(saved.request).is_empty()
          match result {
            some(asking) => is_needed and asking == saved.asking(current, asking.parties)
            none => not is_needed
          }
        }
    }
  }

  current = store.load(edit tx, planner, saved.movement_id)
  asking =
    saved.asking(current, row.required(tx.one(parties.query(planner, saved.request.owner_id))))
  if current.plan.status_at(Clock.now()).is_over() or asking.consents.is_empty() { return none }
  asking
}

fn start_deadline(planner: auth.Owner, edit tx: Tx, sent: Unsent, deadline: Moment?) {
  claim if succeeds and deadline is not none {
    any store.update(_, _, _, event) returned _ { event is :mailed(_, _) }
  }

  claim if succeeds and deadline is none { confirm_dropped returned _ }

  saved = find(edit tx, planner, sent.request_id)
  reply_by = deadline else return confirm_dropped(edit tx, planner, saved)
  tx.must_change("update {access.requests(planner)} set due_at = {reply_by} where id = {saved.id}")
  store.update(edit tx, planner, saved.movement_id, :mailed(saved.request, reply_by))
}

// Fails, so that the request is tried again, if it's still needed. A change of dates that began
// just before the window ended may not have been saved when `send` looked. After this it's either
// been seen, or will find the movement expired and so ask afresh.
fn confirm_dropped(edit tx: Tx, planner: auth.Owner, saved: SavedRequest) {
  claim if succeeds {
    any store.update(_, _, id, _) returned current {
      id == saved.movement_id
        and (current.plan.status is :expired | :cancelled
          or current.covered_by(saved.request).is_empty())
    }
  }

  current = store.update(edit tx, planner, saved.movement_id, :expiry_checked)
  if current.plan.status.is_over() or current.covered_by(saved.request).is_empty() { return }
  fail jobs.again_in(1s)
}

fn find(edit tx: Tx, planner: auth.Owner, id: Int) -> SavedRequest {
  row.required(tx.find<SavedRequest>(access.requests(planner), id))
}

// Returns what's left of the request, now that the movement is `current`.
pub fn SavedRequest.asking(self, current: Movement, names: Parties) -> Asking {
  claim result.consents == current.covered_by(@request) and result.heading.window == @window.value

  Asking {
    heading: Heading {
      movement_id: @movement_id,
      description: current.plan.description,
      window: @window.value,
    },
    parties: names,
    version: @request.version,
    consents: current.covered_by(@request),
  }
}
