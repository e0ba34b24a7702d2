// An owner's request for one version of a route, and how it's queued. request_mail.stet sends it.
import codec
import json { Json }
import settings
import sha256
import sql { Row }
import time
import server/auth
import server/db { Tx }
import server/jobs_sql
import server/row
import ./access
import ./letters { Asking, Heading }
import ./movement { Movement, Request }
import ./parties { Parties }
import ./request_settings { RequestSettings }
import ./window { SavedWindow }

// `window` is that of the request's own version.
pub data SavedRequest { id: Int, movement_id: Int, request: Request, window: SavedWindow }
pub SavedRequest is Row { window as "dates" }

pub fn find(edit tx: Tx, planner: auth.Owner, id: Int) -> SavedRequest {
  row.required(tx.find<SavedRequest>(access.requests(planner), id))
}

// Returns what's left of the request, now that the movement is `current`.
pub fn SavedRequest.asking(self, current: Movement, names: Parties) -> Asking {
  claim result.consents == current.covered_by(@request) and result.heading.window == @window.value

  Asking {
    heading: Heading {
      movement_id: @movement_id,
      description: current.plan.description,
      window: @window.value,
    },
    parties: names,
    version: @request.version,
    consents: current.covered_by(@request),
  }
}

// Every try has to give the same link and period, since a mailbox may keep any one copy. Once the
// mail has gone, only the token's hash is left.
pub data Unsent { request_id: Int, token: Text, reply_period: time.Milliseconds? = none }
pub Unsent is Json { is_saved = true }

// Only a job from the very first release, before corrections, has no period of its own.
pub fn Unsent.period(self, given: RequestSettings) -> Duration {
  claim if @reply_period is some(own) { result == own }

  @reply_period else given.reply_period
}

pub data Mails {}

pub Mails is jobs_sql.Queue<auth.Owner> {
  name = "requests"
  Value = Unsent
}

// Call this in the transaction that gave the movement a new version.
pub fn ask_owners(edit tx: Tx, planner: auth.Owner, movement_id: Int, changed: Movement) {
  // Each of those owners is asked once, and nobody else is.
  claim before ask(_, _, id, owner_id, version, window) {
    (id, version, window) == (movement_id, changed.plan.version, changed.plan.window)
      and changed.owners_to_ask().has(owner_id)
      and ask(owner_id: owner_id) never called
  }

  claim if succeeds {
    every owner_id in changed.owners_to_ask() { ask(owner_id: owner_id) returned _ }
  }

  for owner_id in changed.owners_to_ask() {
    ask(edit tx, planner, movement_id, owner_id, changed.plan.version, changed.plan.window)
  }
}

fn ask(
  edit tx: Tx,
  planner: auth.Owner,
  movement_id: Int,
  owner_id: Int,
  version: Int,
  window: SavedWindow,
) {
  claim if succeeds {
    jobs_sql.Queue.add.calls.size == 1 and jobs_sql.Queue.add returned _
  }

  token = codec.hex(Random.bytes(32))
  request_id = row.required(tx.execute_one<Int>("""
    insert into {access.requests(planner)} (movement_id, version, owner_id, dates, link_hash)
    values ({movement_id}, {version}, {owner_id}, {window}, {sha256.sha256(token)})
    returning id
    """))

  reply_period = settings.Given<RequestSettings>.get().reply_period
  Mails {}.add(edit tx, planner, Unsent { request_id, token, reply_period })
}
