// A movement and its consents, as one value. Every change to it is an Event.
import json { Json }
import sql { Row }
import ./consent { Choice, Consent }
import ./route { Crossing, Route, bridge_key, demands }

pub type Status = waiting | cleared | blocked
pub Status is Json
pub Status is Row

// The first route is version 1.
pub data Plan is Row {
  description: Text = "",
  version: Int = 0,
  route: json.AsText<Route> = json.AsText([]),
  status: Status = :waiting,
}

// `consents` has each bridge on the route by its key, and any that was refused before it left.
pub data Movement { plan: Plan = Plan {}, consents: Map<Text, Consent> = Map() }

// An owner has at most one request for each version of the route, so these identify it.
pub data Request is Row { owner_id: Int, version: Int }

// An owner's choices, by the names of their bridges.
pub data Reply { request: Request, choices: Map<Text, Choice>, at: Moment }

pub type Event =
  | route_changed(Route)
  | mailed(Request, reply_by: Moment)
  | replied(Reply)
  | time_reached(Moment)

pub fn Movement.apply(edit self, event: Event) {
  match event {
    :route_changed(route) => @change_route(route)
    :mailed(request, reply_by) => @start_deadline(request, reply_by)
    :replied(reply) => @record(reply)
    :time_reached(now) => @apply_deadlines(now)
  }

  @plan.status = status_of(@plan.route.value, @consents)
}

fn status_of(route: [Crossing], consents: Map<Text, Consent>) -> Status {
  if route.any(crossing => consents.get(crossing.key())?.answer == :no) { return :blocked }
  is_cleared = route.all(crossing => {
    consents.get(crossing.key()) is some(consent) and consent.allows(crossing)
  })

  if is_cleared { :cleared } else { :waiting }
}

fn Movement.change_route(edit self, route: Route) {
  version = @plan.version + 1
  (before, now) = (demands(@plan.route.value), demands(route))
  @consents.retain((key, consent) => now.has(key) or consent.answer == :no)
  for key, demand in now {
    @consents[key] = match @consents.get(key) {
      some(consent) => consent.after_change(before.get(key), demand, version)
      none => Consent { asked: demand, asked_in: version }
    }
  }

  @plan.version = version
  @plan.route = json.AsText(route)
}

fn Movement.start_deadline(edit self, request: Request, reply_by: Moment) {
  for _, edit consent in @consents {
    if request.covers(consent) { consent.reply_by = reply_by }
  }
}

fn Movement.record(edit self, reply: Reply) {
  on_route = demands(@plan.route.value)
  for key, edit consent in @consents {
    if not on_route.has(key) or consent.asked.owner_id != reply.request.owner_id { continue }
    choice = reply.choices.get(consent.asked.bridge) else continue
    consent.record(choice, reply.request.version, reply.at)
  }
}

fn Movement.apply_deadlines(edit self, now: Moment) {
  for _, edit consent in @consents { consent.apply_deadline(now) }
}

// Returns whether every bridge on the route has been put to its owner, at its load or more.
pub fn Movement.is_whole(self) -> Bool {
  @plan.route.value.all(crossing => {
    @consents.get(crossing.key()) is some(consent) and consent.is_about(crossing)
  })
}

pub fn Movement.has_choice(self, owner_id: Int, bridge: Str, choice: Choice) -> Bool {
  @consents.get(bridge_key(owner_id, bridge))?.answer == choice.answer
}

// Returns the owners who need a request for the route's current version.
pub fn Movement.owners_to_ask(self) -> Set<Int> {
  var owners = Set<Int>()
  for _, consent in @consents {
    if consent.asked_in == @plan.version { owners.add(consent.asked.owner_id) }
  }

  owners
}

// Returns the consents that the request still covers, in the route's order. A bridge drops out of
// it by leaving the route, or by being in a later request.
pub fn Movement.covered_by(self, request: Request) -> List<Consent> {
  demands(@plan.route.value)
    .filter_map((key, _) => copy @consents.get(key))
    .filter(consent => request.covers(consent))
}

fn Request.covers(self, consent: Consent) -> Bool {
  consent.asked.owner_id == @owner_id and consent.asked_in == @version
}
