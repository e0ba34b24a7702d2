import ./fields { Name }
import ./route { Crossing, Kilograms }

const kent = 1
const rail = 2

fn ordinary(owner_id: Int, bridge: Name, axle_load_kg: Kilograms) -> Crossing {
  Crossing { owner_id, bridge, axle_load_kg, is_critical: false }
}

fn critical(owner_id: Int, bridge: Name, axle_load_kg: Kilograms) -> Crossing {
  Crossing { owner_id, bridge, axle_load_kg, is_critical: true }
}

fn planned(route: Route) -> Movement {
  var movement = Movement {}
  movement.apply(:route_changed(route))
  movement
}

// Changes the route, and returns each request that this calls for, as its owner and bridges.
fn Movement.reroute(edit self, route: Route) -> ignorable List<Text> {
  @apply(:route_changed(route))
  @owners_to_ask().map(owner_id => {
    consents = @covered_by(Request { owner_id, version: @plan.version })
    "{owner_id}: {consents.map(consent => copy consent.asked.bridge).join(" ")}"
  })
}

test "each owner gets one request, with its bridges in the route's order" {
  var movement = Movement {}
  route: Route = [ordinary(kent, "B", 10), critical(rail, "A", 10), ordinary(kent, "A", 10)]
  expect movement.reroute(route) == ["1: B A", "2: A"]
}

test "a change asks only about bridges that are new or heavier" {
  var movement = planned([ordinary(kent, "A", 10), ordinary(kent, "B", 10), critical(rail, "C", 9)])
  route: Route = [critical(rail, "C", 9), ordinary(kent, "D", 5), ordinary(kent, "B", 11)]
  expect movement.reroute(route) == ["1: D B"]
  expect movement.reroute(route) == []
  expect movement.covered_by(Request { owner_id: kent, version: 1 }) == []
  expect movement.covered_by(Request { owner_id: rail, version: 1 }).size == 1
}

test "a load may go back up to what the owner was told" {
  var movement = planned([ordinary(kent, "A", 10)])
  expect movement.reroute([ordinary(kent, "A", 8)]) == []
  expect movement.reroute([ordinary(kent, "A", 10)]) == []
  expect movement.reroute([ordinary(kent, "A", 11)]) == ["1: A"]
}

test "an owner who hasn't answered is told when a bridge's flag changes" {
  var movement = planned([ordinary(kent, "A", 10)])
  expect movement.reroute([critical(kent, "A", 10)]) == ["1: A"]
  expect movement.reroute([ordinary(kent, "A", 10)]) == ["1: A"]
}
