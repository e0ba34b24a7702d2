// The routes by which a planner enters a movement, changes or cancels it, and follows its consents.
import error
import format
import json { Json }
import sql { Row }
import server/db { Page, Tx }
import server/http { Created, SignedIn }
import server/owned
import server/verbs { Verbs }
import ./access
import ./consent { Answer }
import ./fields { Description }
import ./route { Crossing, Route, key_of }
import ./status { Status }
import ./store
import ./window { NewWindow, SavedWindow, Window }

pub fn add_routes(edit router: http.Router<Text>) {
  router.read("GET /movements", list_movements)
  router.query("GET /movements/:id", show_movement)
  router.change("POST /movements", add_movement)
  router.change("PUT /movements/:id/route", change_route)
  router.change("POST /movements/:id/cancel", cancel_movement)
}

data ListedRow is Row {
  id: Int,
  description: Text,
  version: Int,
  status: Status,
  dates: SavedWindow,
}

data Listed { id: Int, description: Text, version: Int, status: Status, window: Window? }
Listed is Json { writes_null = true }

fn list_movements(planner: SignedIn<Text>, paging: owned.Wanted<100>) -> Page<Listed> {
  page = db.page<ListedRow>(access.movements(planner.owner()), "id", paging.page())
  now = Clock.now()
  items = page.items.map(row => Listed {
    id: row.id,
    description: row.description,
    version: row.version,
    status: row.status.at(row.dates.value, now),
    window: row.dates.value,
  })

  Page { items, next: page.next }
}

data Shown {
  id: Int,
  description: Text,
  version: Int,
  status: Status,
  window: Window?,
  route: List<Step>,
}

Shown is Json { writes_null = true }

data Step {
  crossing: format.Flat<Crossing>,
  answer: Answer,
  answered_at: Moment?,
  was_refused: Bool,
  asked_in_version: Int,
  reply_by: Moment?,
}

Step is Json { writes_null = true }

fn show_movement(planner: SignedIn<Text>, edit tx: Tx, id: Int) -> Shown {
  // `standings_of` claims the same of an owner's entries, so the two agree.
  claim if succeeds {
    any store.load(_, _, loaded_id) returned current {
      loaded_id == id
        and result.route.map(step => copy step.crossing.value) == current.plan.route.value
        and every step in result.route {
          current.consents.get(key_of(step.crossing.value))?.answer == step.answer
        }
    }
  }

  current = store.load(edit tx, planner.owner(), id)
  plan = current.plan
  steps = plan.route.value.map(crossing => {
    consent = current.consent_for(crossing)
    Step {
      crossing: format.Flat(crossing),
      answer: consent.answer,
      answered_at: consent.answered_at,
      was_refused: consent.was_refused(),
      asked_in_version: consent.asked_in,
      reply_by: consent.reply_by,
    }
  })

  Shown {
    id,
    description: plan.description,
    version: plan.version,
    status: plan.status_at(Clock.now()),
    window: plan.window.value,
    route: steps,
  }
}

data NewMovement is Json { description: Description, route: Route, window: NewWindow }
data NewRoute is Json { route: Route, window: NewWindow? = none }
data Saved is Json { id: Int, version: Int, status: Status }

fn add_movement(planner: SignedIn<Text>, edit tx: Tx, new: NewMovement) -> Created<Saved> {
  id = store.add(edit tx, planner.owner(), new.description)
  Created(change_route(planner, edit tx, id, NewRoute { route: new.route, window: new.window }))
}

fn change_route(planner: SignedIn<Text>, edit tx: Tx, id: Int, new: NewRoute) -> Saved {
  claim if succeeds {
    any store.update(_, _, changed_id, event) returned _ {
      changed_id == id and event == :route_changed(new.route, new.window)
    }
  }

  claim store.update.calls.size <= 1

  check_owners(edit tx, new.route)
  changed = store.update(edit tx, planner.owner(), id, :route_changed(new.route, new.window))
  if changed.plan.status == :cancelled {
    fail error.conflict("the movement has been cancelled", code: "cancelled")
  }

  // The store goes by one reading of the clock, so it's what finds that a window has ended. Failing
  // rolls its work back.
  if changed.plan.status == :expired {
    if new.window is not none {
      fail error.bad_request("window.ends_at must be in the future")
    }

    fail error.conflict("the movement has expired, so its route needs a window", code: "expired")
  }

  Saved { id, version: changed.plan.version, status: changed.plan.status }
}

fn cancel_movement(planner: SignedIn<Text>, edit tx: Tx, id: Int) -> Saved {
  claim if succeeds {
    any store.update(_, _, changed_id, event) returned _ {
      changed_id == id and event is :cancelled
    }
  }

  changed = store.update(edit tx, planner.owner(), id, :cancelled)
  Saved { id, version: changed.plan.version, status: changed.plan.status }
}

fn check_owners(edit tx: Tx, route: Route) {
  ids = route.map(crossing => crossing.owner_id)
  known = tx.all<Int>("select id from {access.owners()} where id = any({ids})")
  if ids.find_where(id => not known.has(id)) is some(at) {
    fail error.bad_request("route[{at}].owner_id isn't a listed owner", code: "unknown_owner")
  }
}
