// The terms that a Movement's claims use. The code calls none of them.
part of movement

// This is true of a new movement, and every event keeps it so.
pub spec fn is_sound(movement: Movement) -> Bool {
  route = movement.plan.route.value
  is_each_asked = every crossing in route {
    movement.consents.get(key_of(crossing)) is some(consent)
      and consent.asked.axle_load_kg >= crossing.axle_load_kg
  }

  is_each_asked and every key, consent in movement.consents {
    key_of(consent.asked) == key
      and consent.asked_in <= movement.plan.version
      and (consent.answer == :no or is_on(route, key))
      and (consent.answer is :yes | :no or consent.asked.is_critical == is_critical_on(route, key))
  }
}

// The latest request for each refused bridge on the route names the load that's really planned.
pub spec fn are_refusals_current(movement: Movement) -> Bool {
  route = movement.plan.route.value
  every key, consent in movement.consents {
    if consent.answer == :no and is_on(route, key) {
      is_heaviest(route, key, consent.asked.axle_load_kg)
    }
  }
}

pub proof fn new_movement_is_sound() {
  claim is_sound(Movement {}) and are_refusals_current(Movement {})
}

spec fn is_owners_yes(event: Event, consent: Consent) -> Bool {
  event is :replied(reply)
    and reply.request.owner_id == consent.asked.owner_id
    and reply.request.version == consent.asked_in
    and reply.choices.get(consent.asked.bridge) == :yes
}

spec fn is_owners_no(reply: Reply, consent: Consent) -> Bool {
  reply.request.owner_id == consent.asked.owner_id
    and reply.choices.get(consent.asked.bridge) == :no
}

spec fn is_silent_deadline(event: Event, consent: Consent) -> Bool {
  event is :time_reached(now)
    and consent.answer == :waiting
    and not consent.asked.is_critical
    and consent.reply_by is some(deadline)
    and deadline <= now
}

spec fn is_mailing(event: Event, consent: Consent, deadline: Moment) -> Bool {
  event is :mailed(request, reply_by)
    and request.owner_id == consent.asked.owner_id
    and request.version == consent.asked_in
    and reply_by == deadline
}

spec fn stays_within(before: [Crossing], now: [Crossing], key: Text, load_kg: Int) -> Bool {
  is_on(before, key) and is_on(now, key) and every crossing in now {
    if key_of(crossing) == key { crossing.axle_load_kg <= load_kg }
  }
}

// A route change leaves these consents just as they were, so nobody is asked about them again.
spec fn keeps_untouched(before: Movement, after: Map<Text, Consent>, route: [Crossing]) -> Bool {
  every key, earlier in before.consents {
    if is_untouched(earlier, before.plan.route.value, route, key) { after.get(key) == earlier }
  }
}

// It asks about every other bridge on the route, in the new version and as that version has it.
spec fn asks_about_touched(before: Movement, after: Movement) -> Bool {
  route = after.plan.route.value
  every crossing in route {
    key = key_of(crossing)
    is_kept = before.consents.get(key) is some(earlier)
      and is_untouched(earlier, before.plan.route.value, route, key)
    is_kept
      or (after.consents.get(key) is some(consent) and is_asked_afresh(consent, after.plan, key))
  }
}

spec fn is_asked_afresh(consent: Consent, plan: Plan, key: Text) -> Bool {
  key_of(consent.asked) == key
    and is_heaviest(plan.route.value, key, consent.asked.axle_load_kg)
    and consent.asked.is_critical == is_critical_on(plan.route.value, key)
    and consent.asked_in == plan.version
    and consent.answer is :waiting | :no
    and consent.reply_by is none
}

spec fn is_untouched(consent: Consent, before: [Crossing], now: [Crossing], key: Text) -> Bool {
  is_within = stays_within(before, now, key, consent.asked.axle_load_kg)
  match consent.answer {
    :yes => is_within
    :silence | :waiting => is_within and is_critical_on(now, key) == consent.asked.is_critical
    :no => is_heaviest(before, key, consent.asked.axle_load_kg)
      and is_heaviest(now, key, consent.asked.axle_load_kg)
  }
}

// These are the only reasons for the service itself to ask about a bridge again.
pub spec fn is_to_ask_again(event: Event, consent: Consent, route: [Crossing], key: Text) -> Bool {
  is_on(route, key) and match event {
    :replied(reply) => is_owners_no(reply, consent) and every crossing in route {
      if key_of(crossing) == key { crossing.axle_load_kg < consent.asked.axle_load_kg }
    }
    :address_corrected(wrong) => {
      is_asked_wrongly = is_wrong(wrong, consent, consent.asked_in)
      is_refused_wrongly = consent.answer == :no and is_wrong(wrong, consent, consent.refused_in)
      is_lifted_wrongly =
        consent.answer is :waiting | :silence and is_wrong(wrong, consent, consent.lifted_in)
      is_asked_wrongly or is_refused_wrongly or is_lifted_wrongly
    }
    else => false
  }
}

// The link that this bridge's owner had for `version` went to the wrong address.
pub spec fn is_wrong(wrong: Misdirected, consent: Consent, version: Int?) -> Bool {
  consent.asked.owner_id == wrong.owner_id and version is some(sent) and wrong.versions.has(sent)
}

spec fn has_same_refusal(one: Consent, other: Consent) -> Bool {
  (one.refused_at, one.refused_in, one.lifted_in)
    == (other.refused_at, other.refused_in, other.lifted_in)
}

spec fn remembers_refusals(before: Map<Text, Consent>, after: Map<Text, Consent>) -> Bool {
  every key, consent in after {
    match before.get(key) {
      some(earlier) => has_same_refusal(consent, earlier)
      none => consent.lifted_in is none
    }
  }
}

spec fn are_to_ask_again(keys: Set<Text>, event: Event, movement: Movement) -> Bool {
  every key: Text {
    keys.has(key)
      == (movement.consents.get(key) is some(consent)
        and is_to_ask_again(event, consent, movement.plan.route.value, key))
  }
}

spec fn asks_again(event: Event, movement: Movement) -> Bool {
  any key, consent in movement.consents {
    is_to_ask_again(event, consent, movement.plan.route.value, key)
  }
}

// The bridge's consent is `expected`, unless it's been asked about again. Then only a refusal
// lasts.
spec fn has_become(movement: Movement, key: Text, expected: Consent, is_asked_again: Bool) -> Bool {
  movement.consents.get(key) is some(consent)
    and if is_asked_again {
      is_asked_afresh(consent, movement.plan, key)
        and has_same_refusal(consent, expected)
        and (consent.answer == :no) == (expected.answer == :no)
        and consent.answered_at == if expected.answer == :no { expected.answered_at } else { none }
    } else {
      consent == expected
    }
}

// A request's deadline starts for each of its bridges.
spec fn once_mailed(consent: Consent, request: Request, reply_by: Moment) -> Consent {
  if is_mailing(:mailed(request, reply_by), consent, reply_by) {
    Consent { ..consent, reply_by }
  } else {
    consent
  }
}

// An owner's no is recorded from any of their links, and their yes from the bridge's latest one.
spec fn once_answered(consent: Consent, reply: Reply, is_on_route: Bool) -> Consent {
  if is_on_route and is_owners_no(reply, consent) {
    Consent {
      ..consent,
      answer: :no,
      answered_at: reply.at,
      refused_at: reply.at,
      refused_in: reply.request.version,
      lifted_in: none,
    }
  } else if is_on_route and is_owners_yes(:replied(reply), consent) {
    lifted_in = if consent.answer == :no { some(reply.request.version) } else { consent.lifted_in }
    Consent { ..consent, answer: :yes, answered_at: reply.at, lifted_in }
  } else {
    consent
  }
}

// A deadline that passes in silence becomes consent.
spec fn once_time_is(consent: Consent, now: Moment) -> Consent {
  if is_silent_deadline(:time_reached(now), consent) {
    Consent { ..consent, answer: :silence, answered_at: consent.reply_by }
  } else {
    consent
  }
}

// A refusal that the wrong address lifted is back, unless the bridge has a yes from another.
spec fn once_corrected(consent: Consent, wrong: Misdirected) -> Consent {
  if not is_wrong(wrong, consent, consent.lifted_in) {
    consent
  } else if consent.answer == :yes and not is_wrong(wrong, consent, consent.asked_in) {
    Consent { ..consent, lifted_in: consent.asked_in }
  } else {
    Consent { ..consent, answer: :no, answered_at: consent.refused_at, lifted_in: none }
  }
}
