// Compares a Movement with a plain model of the rules in SPEC.md and NOTES.md. The model shares no
// code with it.
import ./consent { Choice }
import ./movement { Misdirected, Movement, Reply, Request }
import ./route { Crossing }
import ./window { Window }

// There are few of everything, so that steps often meet at one bridge.
type OwnerId = Int where 1 <= it <= 2
type BridgeName = mill | ford
type Load = Int where 1 <= it <= 3
type VersionsAgo = Int where 0 <= it <= 2

data Bridge { owner_id: OwnerId, name: BridgeName }
data Entry { bridge: Bridge, load: Load, is_critical: Bool }
type Entries = List<Entry> where it.size <= 4

// Dates as a planner gives them, from today.
type Days = Int where 1 <= it <= 4
data Ahead { ends_in: Days, lasts: Days }

data Span { first: Int, last: Int }

type Step =
  | enter(Entries, Ahead?)
  | move(Ahead)
  | add(Entry)
  | alter(Entry)
  | mail(OwnerId, VersionsAgo)
  | answer(Bridge, VersionsAgo, Choice)
  | next_day
  | wait_out                            // The latest requests go, and their deadline passes.
  | correct(OwnerId, Set<VersionsAgo>)  // These of its links went to the wrong address.

const reply_days = 2

// One question to an owner. `said` is true for a yes, and false for a no.
data Question {
  told: Entry,
  span: Span?,
  version: Int,
  follows_refusal: Bool,
  mailed_on: Int? = none,
  said: Bool? = none,
}

data Model {
  route: List<Entry> = [],
  version: Int = 0,
  span: Span? = none,
  today: Int = 0,
  cancelled_on: Int? = none,
  questions: Map<Bridge, Question> = Map(),
  last_answered_by: Map<Bridge, Int> = Map(),
  last_refused_by: Map<Bridge, Int> = Map(),
  refusal_lifted_by: Map<Bridge, Int> = Map(),
  dead_links: Set<Request> = Set(),
}

fn worst(route: [Entry], bridge: Bridge) -> Entry? {
  entries = route.filter(entry => entry.bridge == bridge)
  load = try entries.map(entry => entry.load).max()
  Entry { bridge, load, is_critical: entries.any(entry => entry.is_critical) }
}

fn Model.has_expired(self) -> Bool { @span is some(span) and @today >= span.last }

fn Model.is_over(self) -> Bool { @has_expired() or @cancelled_on is not none }

fn includes(span: Span?, day: Int) -> Bool {
  span is none or (span is some(it) and it.first <= day <= it.last)
}

fn Model.must_ask(self, wanted: Entry, span: Span?) -> Bool {
  if @has_expired() { return true }
  was = worst(@route, wanted.bridge) else return true
  question = @questions[wanted.bridge]
  if question.said == false { return wanted.load != was.load or span != @span }
  if span is some(new)
      and not (includes(question.span, new.first) and includes(question.span, new.last)) {
    return true
  }

  if wanted.load > question.told.load { return true }
  question.said is none and wanted.is_critical != was.is_critical
}

// Returns the bridges that have to be asked about.
fn Model.enter(edit self, route: List<Entry>, span: Span?) -> Set<Bridge> {
  @version += 1
  asks = route.filter_map(entry => worst(route, entry.bridge)).filter(each => @must_ask(each, span))
  @span = span
  for told in asks { @ask(told) }
  @route = route
  for bridge, edit question in @questions {
    if worst(route, bridge) is none and question.said == true { question.said = none }
  }

  Set.of(asks.map(told => told.bridge))
}

fn Model.ask(edit self, told: Entry) {
  was_refused = @questions.get(told.bridge)?.said == false
  said: Bool? = if was_refused { false } else { none }
  follows_refusal = @last_refused_by.has(told.bridge)
  @questions[told.bridge] = Question { told, span: @span, version: @version, follows_refusal, said }
}

// Returns the bridges that have to be asked about.
fn Model.correct(edit self, owner_id: Int, wrong: [Int]) -> Set<Bridge> {
  var asks = Set<Bridge>()
  for bridge in @questions.keys() {
    if bridge.owner_id != owner_id { continue }
    edit question = @questions[bridge]
    is_void = wrong.has(question.version)
      or (question.said is not none and wrong.has(@last_answered_by[bridge]))
    if is_void { asks.add(bridge) }
    if not wrong.any(version => @refusal_lifted_by.get(bridge) == version) { continue }
    if question.said == true and not is_void {
      @refusal_lifted_by[bridge] = question.version
    } else {
      _ = @refusal_lifted_by.swap_remove(bridge)
      question.said = false
      @last_answered_by[bridge] = @last_refused_by[bridge]  // The yes is void.
      asks.add(bridge)
    }
  }

  // What's asked is in the route's order, and leaves out any bridge that has left it.
  asks = Set.of(@route.map(entry => entry.bridge).filter(bridge => asks.has(bridge)))
  if @is_over() {
    for bridge in asks {
      edit question = @questions[bridge]
      question.mailed_on = none
      if question.said == true { question.said = none }
    }

    return Set()
  }

  if not asks.is_empty() { @version += 1 }
  for bridge in asks { @ask(worst(@route, bridge) else panic("it's on the route")) }
  asks
}

fn Model.answer_for(self, bridge: Bridge) -> Str {
  question = @questions[bridge]
  if question.said is some(is_yes) {
    return if is_yes { "yes" } else { "no" }
  }

  if question.follows_refusal { return "waiting" }
  deadline = (question.mailed_on else return "waiting") + reply_days
  has_passed = deadline <= (@cancelled_on else @today)
  is_too_late = @span is some(span) and deadline >= span.last
  if has_passed and not is_too_late and not question.told.is_critical {
    "silence"
  } else {
    "waiting"
  }
}

fn Model.status(self) -> Str {
  if @cancelled_on is not none { return "cancelled" }
  if @has_expired() { return "expired" }
  if @route.any(entry => @questions[entry.bridge].said == false) { return "blocked" }
  for entry in @route {
    question = @questions[entry.bridge]
    is_past = question.mailed_on is some(day) and @today >= day + reply_days
    needs_yes = entry.is_critical or question.follows_refusal
    if question.said is none and (needs_yes or not is_past) { return "waiting" }
  }

  "cleared"
}

fn date(day: Int) -> Moment { Moment.epoch() + 24h * day }

fn enter(edit real: Movement, edit model: Model, route: List<Entry>, ahead: Ahead? = none) {
  crossings = route.map(entry => Crossing {
    owner_id: entry.bridge.owner_id,
    bridge: entry.bridge.name.name,
    axle_load_kg: entry.load,
    is_critical: entry.is_critical,
  })

  span = ahead.map(it => Span {
    first: model.today + it.ends_in - it.lasts,
    last: model.today + it.ends_in,
  })

  window = span.map(it => Window { starts_at: date(it.first), ends_at: date(it.last) })
  real.apply(:route_changed(crossings, window), date(model.today))
  if model.cancelled_on is not none or (model.has_expired() and span is none) { return }
  asked = model.enter(route, span else model.span)
  expect_requests(real, model, asked)
}

fn expect_requests(real: Movement, model: Model, asked: Set<Bridge>) {
  expect real.owners_to_ask() == Set.of(asked.map(bridge => Int(bridge.owner_id)))
  for owner_id in 1..=2 {
    listed = real.covered_by(Request { owner_id, version: model.version })
    wanted = asked.keys().filter(bridge => bridge.owner_id == owner_id)
    expect listed.map(each => Text(each.asked.bridge)) == wanted.map(each => Text(each.name.name))
  }
}

fn take_step(edit real: Movement, edit model: Model, step: Step) {
  is_over = model.is_over()
  match step {
    :enter(route, ahead) => enter(edit real, edit model, route, ahead)
    :move(ahead) => enter(edit real, edit model, copy model.route, ahead)
    :add(entry) => enter(edit real, edit model, model.route.last_items(3) + [entry])
    :alter(entry) => {
      route = model.route.map(each => if each.bridge == entry.bridge { entry } else { each })
      enter(edit real, edit model, route)
    }
    :mail(owner_id, ago) => {
      request = Request { owner_id, version: model.version - ago }
      for bridge, edit question in model.questions {
        if bridge.owner_id != owner_id or question.version != request.version { continue }
        if question.mailed_on is not none { return }  // A request is only accepted once.
        if not is_over { question.mailed_on = model.today }
      }

      real.apply(:mailed(request, date(model.today + reply_days)), date(model.today))
    }
    :answer(bridge, ago, choice) => {
      request = Request { owner_id: bridge.owner_id, version: model.version - ago }
      if model.dead_links.has(request) { return }
      choices = Map.of_pairs([(Text(bridge.name.name), choice)])
      real.apply(:replied(Reply { request, choices, at: date(model.today) }), date(model.today))
      if is_over { return }
      planned = worst(model.route, bridge) else return
      edit question = model.questions[bridge]
      if choice == :yes and question.version != request.version { return }
      if choice == :yes and question.said == false {
        model.refusal_lifted_by[bridge] = request.version
      }

      if choice == :no {
        model.last_refused_by[bridge] = request.version
        _ = model.refusal_lifted_by.swap_remove(bridge)
      }

      question.said = choice == :yes
      model.last_answered_by[bridge] = request.version
      if choice == :no and (question.told.load > planned.load or question.span != model.span) {
        model.version += 1
        model.ask(planned)
        expect_requests(real, model, Set.of([bridge]))
      }
    }
    :next_day => {
      model.today += 1
      real.apply(:time_reached(date(model.today)), date(model.today))
    }
    :wait_out => {
      for owner_id in 1..=2 { take_step(edit real, edit model, :mail(owner_id, 0)) }
      for _ in 0..reply_days { take_step(edit real, edit model, :next_day) }
    }
    :correct(owner_id, agos) => {
      versions = agos
        .map(ago => model.version - ago)
        .filter(version => not model.dead_links.has(Request { owner_id, version }))
      model.dead_links.extend(versions.map(version => Request { owner_id, version }))
      real.apply(:address_corrected(Misdirected { owner_id, versions }), date(model.today))
      asked = model.correct(owner_id, versions)
      if not asked.is_empty() { expect_requests(real, model, asked) }
    }
  }
}

fn take_steps(edit real: Movement, edit model: Model, steps: [Step]) {
  for step in steps {
    take_step(edit real, edit model, step)
    expect real.plan.status.name == model.status()
    expect real.plan.version == model.version
    expect real.is_whole()
    for entry in model.route {
      consent = real.consents["{entry.bridge.owner_id}/{entry.bridge.name.name}"]
      expect consent.answer.name == model.answer_for(entry.bridge)
      expect consent.was_refused() == model.last_refused_by.has(entry.bridge)
    }

    for owner_id in 1..=2 { expect_listing(real, model, owner_id) }
  }
}

fn expect_listing(real: Movement, model: Model, owner_id: Int) {
  listed = real.standings_of(owner_id).map(each => {
    "{each.crossing.bridge} {each.crossing.axle_load_kg} {each.answer.name}"
  })

  wanted = model.route
    .filter(entry => entry.bridge.owner_id == owner_id)
    .map(entry => "{entry.bridge.name.name} {entry.load} {model.answer_for(entry.bridge)}")
  expect listed == wanted
}

// Cancelling isn't a Step, or few runs would get far before it. A first route with no dates stands
// for one that was saved before dates.
test "a movement agrees with the model" (
  first: Entries,
  ahead: Ahead?,
  steps: List<Step>,
  once_cancelled: List<Step>,
) {
  var real = Movement {}, model = Model {}
  enter(edit real, edit model, first, ahead)
  take_steps(edit real, edit model, steps)

  real.apply(:cancelled, date(model.today))
  model.cancelled_on = model.today
  take_steps(edit real, edit model, once_cancelled)
}
