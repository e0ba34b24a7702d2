// A movement and its consents, as one value. Every change to it is an Event.
import json
import sql { Row }
import ./consent { Consent }
import ./route { Route, demands }

// The first route is version 1.
pub data Plan is Row {
  description: Text = "",
  version: Int = 0,
  route: json.AsText<Route> = json.AsText([]),
}

// `consents` has each bridge on the route by its key, and any that was refused before it left.
pub data Movement { plan: Plan = Plan {}, consents: Map<Text, Consent> = Map() }

// An owner has at most one request for each version of the route, so these identify it.
pub data Request is Row { owner_id: Int, version: Int }

pub type Event = route_changed(Route)

pub fn Movement.apply(edit self, event: Event) {
  match event {
    :route_changed(route) => @change_route(route)
  }
}

fn Movement.change_route(edit self, route: Route) {
  version = @plan.version + 1
  (before, now) = (demands(@plan.route.value), demands(route))
  @consents.retain((key, consent) => now.has(key) or consent.answer == :no)
  for key, demand in now {
    @consents[key] = match @consents.get(key) {
      some(consent) => consent.after_change(before.get(key), demand, version)
      none => Consent { asked: demand, asked_in: version }
    }
  }

  @plan.version = version
  @plan.route = json.AsText(route)
}

// Returns the owners who need a request for the route's current version.
pub fn Movement.owners_to_ask(self) -> Set<Int> {
  var owners = Set<Int>()
  for _, consent in @consents {
    if consent.asked_in == @plan.version { owners.add(consent.asked.owner_id) }
  }

  owners
}

// Returns the consents that the request still covers, in the route's order. A bridge drops out of
// it by leaving the route, or by being in a later request.
pub fn Movement.covered_by(self, request: Request) -> List<Consent> {
  demands(@plan.route.value)
    .filter_map((key, _) => copy @consents.get(key))
    .filter(consent => request.covers(consent))
}

fn Request.covers(self, consent: Consent) -> Bool {
  consent.asked.owner_id == @owner_id and consent.asked_in == @version
}
