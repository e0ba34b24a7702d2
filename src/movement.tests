import ./sample { critical, day, days, ordinary }

const kent = 1
const rail = 2

fn planned(route: Route) -> Movement {
  var movement = Movement {}
  movement.apply(:route_changed(route, none), day(1))
  movement
}

// Changes the route, and returns each request that this calls for, as its owner and bridges.
fn Movement.reroute(edit self, route: Route) -> ignorable List<Text> {
  @apply(:route_changed(route, none), day(1))
  @owners_to_ask().map(owner_id => {
    consents = @covered_by(Request { owner_id, version: @plan.version })
    "{owner_id}: {consents.map(consent => copy consent.asked.bridge).join(" ")}"
  })
}

fn Movement.answer(edit self, owner_id: Int, version: Int, bridge: Text, choice: Choice) {
  choices = Map.of_pairs([(bridge, choice)])
  @apply(:replied(Reply { request: Request { owner_id, version }, choices, at: day(1) }), day(1))
}

// Mails the current version's requests, and lets their deadline pass.
fn Movement.wait_out(edit self) {
  for owner_id in @owners_to_ask() {
    @apply(:mailed(Request { owner_id, version: @plan.version }, day(5)), day(1))
  }

  @apply(:time_reached(day(5)), day(5))
}

test "each owner gets one request, with its bridges in the route's order" {
  var movement = Movement {}
  route: Route = [ordinary(kent, "B", 10), critical(rail, "A", 10), ordinary(kent, "A", 10)]
  expect movement.reroute(route) == ["1: B A", "2: A"]
}

test "a change asks only about bridges that are new or heavier" {
  var movement = planned([ordinary(kent, "A", 10), ordinary(kent, "B", 10), critical(rail, "C", 9)])
  route: Route = [critical(rail, "C", 9), ordinary(kent, "D", 5), ordinary(kent, "B", 11)]
  expect movement.reroute(route) == ["1: D B"]
  expect movement.reroute(route) == []
  expect movement.covered_by(Request { owner_id: kent, version: 1 }) == []
  expect movement.covered_by(Request { owner_id: rail, version: 1 }).size == 1
}

test "a load may go back up to what the owner was told" {
  var movement = planned([ordinary(kent, "A", 10)])
  expect movement.reroute([ordinary(kent, "A", 8)]) == []
  expect movement.reroute([ordinary(kent, "A", 10)]) == []
  expect movement.reroute([ordinary(kent, "A", 11)]) == ["1: A"]
}

test "an owner who hasn't answered is told when a bridge's flag changes" {
  var movement = planned([ordinary(kent, "A", 10)])
  expect movement.reroute([critical(kent, "A", 10)]) == ["1: A"]
  expect movement.reroute([ordinary(kent, "A", 10)]) == ["1: A"]
}

test "silence is consent from the deadline on, and only once the request has gone" {
  var movement = planned([ordinary(kent, "A", 10)])
  movement.apply(:time_reached(day(100_000)), day(100_000))
  expect movement.plan.status == :waiting

  movement.apply(:mailed(Request { owner_id: kent, version: 1 }, day(5)), day(1))
  movement.apply(:time_reached(day(5) - 1ms), day(5) - 1ms)
  expect movement.plan.status == :waiting
  movement.apply(:time_reached(day(5)), day(5))
  expect movement.plan.status == :cleared
}

test "a critical bridge needs a yes, from its own owner" {
  var movement = planned([ordinary(kent, "A", 10), critical(rail, "A", 10)])
  movement.wait_out()
  movement.answer(kent, 1, "A", :yes)
  expect movement.plan.status == :waiting
  movement.answer(rail, 1, "A", :yes)
  expect movement.plan.status == :cleared
}

test "a bridge that becomes critical keeps a yes, but not silence" {
  var movement = planned([ordinary(kent, "A", 10), ordinary(kent, "B", 10)])
  movement.answer(kent, 1, "A", :yes)
  movement.wait_out()
  expect movement.reroute([critical(kent, "A", 10), critical(kent, "B", 10)]) == ["1: B"]
  expect movement.plan.status == :waiting
}

test "a consent is void once its bridge has left the route" {
  var movement = planned([ordinary(kent, "A", 10)])
  movement.answer(kent, 1, "A", :yes)
  expect movement.reroute([]) == [] and movement.plan.status == :cleared
  expect movement.reroute([ordinary(kent, "A", 10)]) == ["1: A"]
  expect movement.plan.status == :waiting
}

test "an old link can refuse a heavier load, but can't consent to it" {
  var movement = planned([ordinary(kent, "A", 10)])
  movement.reroute([ordinary(kent, "A", 11)])
  movement.answer(kent, 1, "A", :yes)
  expect movement.plan.status == :waiting
  movement.answer(kent, 1, "A", :no)
  expect movement.plan.status == :blocked
}

test "a late refusal blocks a movement that silence had cleared" {
  var movement = planned([ordinary(kent, "A", 10)])
  movement.wait_out()
  movement.answer(kent, 1, "A", :no)
  expect movement.plan.status == :blocked
}

test "asking again doesn't turn a refusal into silence" {
  var movement = planned([ordinary(kent, "A", 10)])
  movement.answer(kent, 1, "A", :no)
  expect movement.reroute([critical(kent, "A", 10)]) == []
  expect movement.reroute([ordinary(kent, "A", 9)]) == ["1: A"]
  movement.wait_out()
  expect movement.plan.status == :blocked

  expect movement.reroute([]) == [] and movement.plan.status == :cleared
  movement.answer(kent, 3, "A", :yes)
  expect movement.reroute([ordinary(kent, "A", 9)]) == ["1: A"]
  movement.wait_out()
  expect movement.plan.status == :blocked

  movement.answer(kent, 5, "A", :yes)
  expect movement.plan.status == :cleared
}

test "a lighter load is only asked about once its owner refuses, even after a yes or silence" {
  var movement = planned([ordinary(kent, "A", 10), ordinary(rail, "A", 10)])
  if each(false, true) { movement.answer(kent, 1, "A", :yes) } else { movement.wait_out() }
  route: Route = [ordinary(kent, "A", 7), ordinary(kent, "A", 8), ordinary(rail, "A", 8)]
  expect movement.reroute(route) == []
  movement.answer(kent, 1, "A", :no)
  expect movement.plan.version == 3 and movement.owners_to_ask() == Set.of([kent])
  expect movement.consents["1/A"].asked == ordinary(kent, "A", 8)
}

test "sending the route again mends a refusal that was left at a heavier load before corrections" {
  var movement = planned([ordinary(kent, "A", 120)])
  movement.reroute([ordinary(kent, "A", 12)])
  edit consent = movement.consents["1/A"]
  consent.record(:no, 1, day(1))  // Unlike a reply, this doesn't ask again.
  expect movement.reroute([ordinary(kent, "A", 12)]) == ["1: A"]
  expect movement.reroute([ordinary(kent, "A", 12)]) == []
}

fn Movement.correct(edit self, versions: List<Int>) {
  @apply(:address_corrected(Misdirected { owner_id: kent, versions }), day(1))
}

// Kent refuses A by version 1's link, and lifts that by version 2's.
fn refused_and_lifted() -> Movement {
  var movement = planned([ordinary(kent, "A", 10)])
  movement.answer(kent, 1, "A", :no)
  movement.reroute([ordinary(kent, "A", 9)])
  movement.answer(kent, 2, "A", :yes)
  movement
}

test "a refusal that a wrong address lifted comes back after a heavier load or a detour" {
  var movement = refused_and_lifted()
  has_left = each(false, true)
  if has_left { movement.reroute([]) }
  movement.reroute([ordinary(kent, "A", 11)])
  if each(false, true) { movement.answer(kent, movement.plan.version, "A", :yes) }
  movement.correct(if has_left { [2, 4] } else { [2, 3] })
  expect movement.plan.status == :blocked
}

test "a yes that lifted a refusal is void once its bridge has left the route" {
  var movement = refused_and_lifted()
  expect movement.reroute([]) == [] and movement.plan.status == :cleared
  expect not movement.has_choice(Request { owner_id: kent, version: 2 }, "A", :yes)
  expect movement.reroute([ordinary(kent, "A", 9)]) == ["1: A"]
  expect movement.plan.status == :waiting
}

test "a refusal that the right address lifted stays lifted" {
  var movement = refused_and_lifted()
  movement.reroute([ordinary(kent, "A", 11)])
  movement.answer(kent, 3, "A", :yes)
  movement.correct([3])
  expect movement.plan.status == :waiting and movement.plan.version == 4
}

test "a later yes from another address keeps a refusal lifted, until that's called wrong too" {
  var movement = refused_and_lifted()
  movement.reroute([ordinary(kent, "A", 11)])
  movement.answer(kent, 3, "A", :yes)
  movement.correct([2])
  expect movement.plan.status == :cleared and movement.plan.version == 3
  movement.correct([3])
  expect movement.plan.status == :blocked and movement.plan.version == 4
}

test "a no from a wrong address still blocks, and its bridge is asked about at its present load" {
  var movement = planned([ordinary(kent, "A", 10), ordinary(kent, "B", 10)])
  movement.reroute([ordinary(kent, "A", 10), ordinary(kent, "B", 10), ordinary(kent, "C", 10)])
  movement.answer(kent, 2, "A", :no)
  movement.reroute([ordinary(kent, "A", 10), ordinary(kent, "B", 10), critical(kent, "C", 8)])
  movement.correct([2, 3])
  listed = movement.covered_by(Request { owner_id: kent, version: 4 })
  expect listed.map(each => copy each.asked) == [ordinary(kent, "A", 10), critical(kent, "C", 8)]
  expect movement.plan.status == :blocked
}

test "a wrong address's bridges that have left the route make no version" {
  var movement = planned([ordinary(kent, "A", 10), ordinary(kent, "B", 10)])
  movement.answer(kent, 1, "A", :no)
  movement.reroute([])
  movement.correct([1])
  expect movement.plan.version == 2 and movement.plan.status == :cleared
}

test "a refusal that came back is asked about again if its own address is then called wrong" {
  var movement = refused_and_lifted()
  movement.correct([2])
  movement.correct([1])
  expect movement.plan.status == :blocked and movement.plan.version == 4
}

fn planned_for(window: Window) -> Movement {
  var movement = Movement {}
  movement.apply(:route_changed([ordinary(kent, "A", 10)], window), day(0))
  movement
}

test "a deadline counts just if it's before the end of the window" {
  (deadline, answer) = each((day(3) - 1us, "silence"), (day(3), "waiting"))
  var movement = planned_for(days(1, 3))
  movement.apply(:mailed(Request { owner_id: kent, version: 1 }, deadline), day(0))
  movement.apply(:time_reached(deadline), day(4))
  expect movement.consents["1/A"].answer.name == answer and movement.plan.status == :expired
}

test "a slower clock doesn't undo an expiry that has been seen" {
  var movement = planned_for(days(1, 3))
  movement.apply(:expiry_checked, day(3))
  movement.answer(kent, 1, "A", :yes)
  expect movement.plan.status_at(day(1)) == :expired and movement.consents["1/A"].answer == :waiting
}
