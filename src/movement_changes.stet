// What each event does to a movement. Only `apply` may call these, since it then works out the
// status.
part of movement

fn Movement.change_route(edit self, route: Route, window: Window?) {
  claim @plan == Plan {
    ..old @plan,
    route: json.AsText(route),
    window: json.AsText(window),
    version: old @plan.version + 1,
    status: :waiting,
  }

  claim if old @plan.status != :expired { keeps_untouched(old self, self) }
  claim asks_about_touched(old self, self, is_revival: old @plan.status == :expired)
  claim leaves_only_refusals(old @consents, self)
  claim remembers_refusals(old @consents, @consents)

  // Each consent on the route either stands as it was, or is asked for afresh. No refusal is lost.
  claim every key, consent in @consents {
    not is_on(route, key)
      or (old @consents).get(key) == consent
      or (consent.asked_in == @plan.version
        and consent.reply_by is none
        and consent.answer is :waiting | :no)
  }

  claim every key, earlier in old @consents {
    if earlier.answer == :no {
      @consents.get(key) is some(consent) and consent.answer == :no
    }
  }

  version = @plan.version + 1

  // Owners couldn't object while it was expired, so a revival takes every bridge as new to the
  // route.
  before = if @plan.status == :expired { Map<Text, Crossing>() } else { demands(@plan.route.value) }
  wanted = demands(route)
  @keep_only_refusals_outside(wanted)
  for key, demand in wanted {
    @consents[key] = match @consents.get(key) {
      some(consent) => consent.after_change(before.get(key), demand, window, version)
      none => Consent { asked: demand, asked_in: version, window: json.AsText(window) }
    }
  }

  prove every key, demand in wanted {
    if (old @consents).get(key) is some(earlier) {
      @consents.get(key) == earlier.after_change(before.get(key), demand, window, version)
    } else {
      @consents.get(key)
        == Consent { asked: demand, asked_in: version, window: json.AsText(window) }
    }
  }

  prove every key, demand in wanted {
    if @plan.status != :expired and (old @consents).get(key) is some(earlier) {
      stays_within(@plan.route.value, route, key, earlier.asked.axle_load_kg)
        == (before.has(key) and demand.axle_load_kg <= earlier.asked.axle_load_kg)
    }
  }

  prove every key, demand in wanted { is_heaviest(route, key, demand.axle_load_kg) }
  prove every key, demand in before { is_heaviest(@plan.route.value, key, demand.axle_load_kg) }
  prove every key, demand in wanted {
    if @plan.status != :expired and (old @consents).get(key) is some(earlier) {
      is_untouched(earlier, @plan.route.value, route, window, key)
        == (before.get(key) is some(was) and not earlier.needs_asking_again(was, demand, window))
    }
  }

  @plan.version = version
  @plan.route = json.AsText(route)
  @plan.window = json.AsText(window)

  // This is what ends an expiry, since `apply` leaves the status of a movement that's over.
  @plan.status = :waiting
}

// A bridge that leaves the route loses its consent, but a refusal is remembered for its return.
fn Movement.keep_only_refusals_outside(edit self, on_route: Map<Text, Crossing>) {
  claim every key: Text {
    @consents.get(key) == match (old @consents).get(key) {
      some(earlier) if on_route.has(key) or is_ever_refused(earlier) =>
        some(once_void(earlier, not on_route.has(key)))
      else => none
    }
  }

  @consents.retain((key, consent) => on_route.has(key) or consent.was_refused())
  for key, edit consent in @consents {
    if not on_route.has(key) { consent = consent.voided() }
  }
}

fn Movement.start_deadline(edit self, request: Request, reply_by: Moment) {
  claim every key: Text { @consents.has(key) == (old @consents).has(key) }
  claim every key, earlier in old @consents {
    @consents.get(key) == once_mailed(earlier, request, reply_by)
  }

  for _, edit consent in @consents {
    if request.covers(consent) { consent.reply_by = reply_by }
  }
}

// A no to a load or dates that are no longer planned leads to asking about the present ones.
fn Movement.take_reply(edit self, reply: Reply) {
  claim @plan == Plan {
    ..old @plan,
    version: old @plan.version + if asks_again(:replied(reply), old self) { 1 } else { 0 },
  }

  claim every key: Text { @consents.has(key) == (old @consents).has(key) }
  claim every key, earlier in old @consents {
    has_become(
      self,
      key,
      once_answered(earlier, reply, is_on(@plan.route.value, key)),
      is_to_ask_again(:replied(reply), earlier, old @plan, key),
    )
  }

  outdated = @outdated_refusals(reply)
  @record(reply)
  @ask_again(outdated)
}

fn Movement.record(edit self, reply: Reply) {
  claim every key: Text { @consents.has(key) == (old @consents).has(key) }
  claim every key, earlier in old @consents {
    @consents.get(key) == once_answered(earlier, reply, is_on(@plan.route.value, key))
  }

  on_route = demands(@plan.route.value)
  for key, edit consent in @consents {
    if on_route.has(key) { reply.record_in(edit consent) }
  }
}

fn Reply.record_in(self, edit consent: Consent) {
  claim consent == once_answered(old consent, self, true)

  if consent.asked.owner_id != @request.owner_id { return }
  choice = @choices.get(consent.asked.bridge) else return
  consent.record(choice, @request.version, @at)
}

// Returns the keys of the bridges that the reply refuses, and whose latest request named a heavier
// load than the route now has, or other dates.
fn Movement.outdated_refusals(self, reply: Reply) -> Set<Text> {
  claim are_to_ask_again(result, :replied(reply), self)

  on_route = demands(@plan.route.value)
  var keys = Set<Text>()
  for key, consent in @consents {
    invariant every done: Text {
      keys.has(done)
        == (not _rest.has(done)
          and @consents.get(done) is some(seen)
          and is_to_ask_again(:replied(reply), seen, @plan, done))
    }

    demand = on_route.get(key) else continue
    is_refused = consent.asked.owner_id == reply.request.owner_id
      and reply.choices.get(consent.asked.bridge) == :no
    is_outdated = demand.axle_load_kg < consent.asked.axle_load_kg or consent.window != @plan.window
    if is_refused and is_outdated { keys.add(key) }
  }

  keys
}

// Undoes what came of those requests, and asks about their bridges again unless it's too late.
fn Movement.correct_address(edit self, wrong: Misdirected) {
  spec is_over = is_saved_as_over(old @plan)
  spec event = Event.address_corrected(wrong)
  claim @plan == Plan {
    ..old @plan,
    version: old @plan.version + if not is_over and asks_again(event, old self) { 1 } else { 0 },
  }

  claim every key: Text { @consents.has(key) == (old @consents).has(key) }
  claim every key, earlier in old @consents {
    is_void = is_to_ask_again(event, earlier, old @plan, key)
    if is_over {
      @consents.get(key) == once_void(once_corrected(earlier, wrong), is_void)
    } else {
      has_become(self, key, once_corrected(earlier, wrong), is_void)
    }
  }

  void = @resting_on(wrong)
  prove void.is_empty() == not asks_again(event, old self)
  @restore_refusals(wrong)
  if @plan.status.is_over() { @void_consents(void) } else { @ask_again(void) }
}

// Returns the keys of the bridges on the route whose standing is owed to those requests.
fn Movement.resting_on(self, wrong: Misdirected) -> Set<Text> {
  claim are_to_ask_again(result, :address_corrected(wrong), self)

  on_route = demands(@plan.route.value)
  var keys = Set<Text>()
  for key, consent in @consents {
    is_owners = consent.asked.owner_id == wrong.owner_id
    if on_route.has(key) and is_owners and consent.rests_on(wrong.versions) { keys.add(key) }
  }

  keys
}

fn Movement.restore_refusals(edit self, wrong: Misdirected) {
  claim every key: Text { @consents.has(key) == (old @consents).has(key) }
  claim every key, earlier in old @consents { @consents.get(key) == once_corrected(earlier, wrong) }

  for _, edit consent in @consents {
    if consent.asked.owner_id == wrong.owner_id { consent.restore_refusal(wrong.versions) }
  }
}

// Makes the next version, with the same route, to ask about those of its bridges that have these
// keys. With none to ask about, it does nothing.
fn Movement.ask_again(edit self, keys: Set<Text>) {
  claim @plan
    == Plan { ..old @plan, version: old @plan.version + if keys.is_empty() { 0 } else { 1 } }
  claim every key: Text { @consents.has(key) == (old @consents).has(key) }
  claim every key, earlier in old @consents {
    has_become(self, key, earlier, keys.has(key) and is_on(@plan.route.value, key))
  }

  if keys.is_empty() { return }
  @plan.version += 1
  on_route = demands(@plan.route.value)
  for key, edit consent in @consents {
    if keys.has(key) and on_route.get(key) is some(demand) {
      consent = consent.asked_again(demand, @plan.window.value, @plan.version)
    }
  }
}

// Nobody is asked about a movement that's over. A revival asks about every bridge.
fn Movement.void_consents(edit self, keys: Set<Text>) {
  claim every key: Text { @consents.has(key) == (old @consents).has(key) }
  claim every key, earlier in old @consents {
    @consents.get(key) == once_void(earlier, keys.has(key))
  }

  for key, edit consent in @consents {
    if keys.has(key) { consent = consent.voided() }
  }
}

// Applies each deadline up to `due`, which may be well behind the clock.
fn Movement.apply_deadlines(edit self, due: Moment) {
  claim every key: Text { @consents.has(key) == (old @consents).has(key) }
  claim every key, earlier in old @consents {
    @consents.get(key) == once_time_is(earlier, due, @plan.window.value)
  }

  for _, edit consent in @consents { consent.apply_deadline(due, @plan.window.value) }
}
