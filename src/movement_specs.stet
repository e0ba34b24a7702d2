// The spec functions that a Movement's claims use. The code calls none of them.
part of movement

spec fn is_saved_as_over(plan: Plan) -> Bool { plan.status is :expired | :cancelled }

// The movement has neither expired nor been cancelled.
pub spec fn is_live(plan: Plan, now: Moment) -> Bool {
  not is_saved_as_over(plan) and not is_past(plan.window.value, now)
}

// A request with no window named every date.
pub spec fn lies_within(planned: Window?, named: Window?) -> Bool {
  if named is some(outer) {
    planned is some(inner) and inner.starts_at >= outer.starts_at and inner.ends_at <= outer.ends_at
  }
}

// The event is a route change that the movement takes.
pub spec fn is_taken_change(event: Event, plan: Plan, now: Moment) -> Bool {
  event is :route_changed(_, window)
    and plan.status != :cancelled
    and (is_live(plan, now) or window is not none)
}

// This is true of a new movement, and every event keeps it so.
pub spec fn is_sound(movement: Movement) -> Bool {
  route = movement.plan.route.value
  is_each_asked = every crossing in route {
    movement.consents.get(key_of(crossing)) is some(consent)
      and consent.asked.axle_load_kg >= crossing.axle_load_kg
  }

  is_each_asked and every key, consent in movement.consents {
    key_of(consent.asked) == key
      and consent.asked_in <= movement.plan.version
      and (is_on(route, key) or (is_ever_refused(consent) and consent.answer != :yes))
      and (lies_within(movement.plan.window.value, consent.window.value) or not is_on(route, key))
      and (consent.answer is :yes | :no
        or is_saved_as_over(movement.plan)
        or not is_on(route, key)
        or consent.asked.is_critical == is_critical_on(route, key))
  }
}

// The latest request for each refused bridge on the route names the load and the window that are
// really planned, unless the movement is over.
pub spec fn are_refusals_current(movement: Movement) -> Bool {
  route = movement.plan.route.value
  is_saved_as_over(movement.plan) or every key, consent in movement.consents {
    if consent.answer == :no and is_on(route, key) {
      is_heaviest(route, key, consent.asked.axle_load_kg) and consent.window == movement.plan.window
    }
  }
}

pub proof fn new_movement_is_sound() {
  claim is_sound(Movement {}) and are_refusals_current(Movement {})
}

spec fn is_owners_yes(event: Event, consent: Consent) -> Bool {
  event is :replied(reply)
    and reply.request.owner_id == consent.asked.owner_id
    and reply.request.version == consent.asked_in
    and reply.choices.get(consent.asked.bridge) == :yes
}

spec fn is_owners_no(reply: Reply, consent: Consent) -> Bool {
  reply.request.owner_id == consent.asked.owner_id
    and reply.choices.get(consent.asked.bridge) == :no
}

pub spec fn is_open_to_silence(consent: Consent) -> Bool {
  consent.answer == :waiting
    and not consent.asked.is_critical
    and (not is_ever_refused(consent) or consent.request_ignores_refusal)
}

spec fn is_silent_deadline(event: Event, consent: Consent, window: Window?) -> Bool {
  event is :time_reached(due)
    and is_open_to_silence(consent)
    and consent.reply_by is some(deadline)
    and deadline <= due
    and not is_past(window, deadline)
}

spec fn is_mailing(event: Event, consent: Consent, deadline: Moment) -> Bool {
  event is :mailed(request, reply_by)
    and request.owner_id == consent.asked.owner_id
    and request.version == consent.asked_in
    and reply_by == deadline
}

spec fn stays_within(before: [Crossing], after: [Crossing], key: Text, load_kg: Int) -> Bool {
  is_on(before, key) and is_on(after, key) and every crossing in after {
    if key_of(crossing) == key { crossing.axle_load_kg <= load_kg }
  }
}

// A route change leaves these consents just as they were, so nobody is asked about them again.
spec fn keeps_untouched(before: Movement, after: Movement) -> Bool {
  (route, window) = (after.plan.route.value, after.plan.window.value)
  every key, earlier in before.consents {
    if is_untouched(earlier, before.plan.route.value, route, window, key) {
      after.consents.get(key) == earlier
    }
  }
}

// It asks about every other bridge on the route, in the new version and as that version has it.
spec fn asks_about_touched(before: Movement, after: Movement, is_revival: Bool) -> Bool {
  route = after.plan.route.value
  every crossing in route {
    key = key_of(crossing)
    is_kept = not is_revival
      and before.consents.get(key) is some(earlier)
      and is_untouched(earlier, before.plan.route.value, route, after.plan.window.value, key)
    is_kept
      or (after.consents.get(key) is some(consent) and is_asked_afresh(consent, after.plan, key))
  }
}

spec fn is_asked_afresh(consent: Consent, plan: Plan, key: Text) -> Bool {
  key_of(consent.asked) == key
    and is_heaviest(plan.route.value, key, consent.asked.axle_load_kg)
    and consent.asked.is_critical == is_critical_on(plan.route.value, key)
    and consent.asked_in == plan.version
    and consent.window == plan.window
    and consent.answer is :waiting | :no
    and consent.reply_by is none
    and not consent.request_ignores_refusal
}

spec fn is_untouched(
  consent: Consent,
  before: [Crossing],
  after: [Crossing],
  window: Window?,
  key: Text,
) -> Bool {
  is_within = stays_within(before, after, key, consent.asked.axle_load_kg)
    and lies_within(window, consent.window.value)
  match consent.answer {
    :yes => is_within
    :silence | :waiting => is_within and is_critical_on(after, key) == consent.asked.is_critical
    :no => is_heaviest(before, key, consent.asked.axle_load_kg)
      and is_heaviest(after, key, consent.asked.axle_load_kg)
      and window == consent.window.value
  }
}

// These are the only reasons for the service itself to ask about a bridge again.
pub spec fn is_to_ask_again(event: Event, consent: Consent, plan: Plan, key: Text) -> Bool {
  is_on(plan.route.value, key) and match event {
    :replied(reply) => {
      is_lighter = every crossing in plan.route.value {
        if key_of(crossing) == key { crossing.axle_load_kg < consent.asked.axle_load_kg }
      }

      is_owners_no(reply, consent) and (is_lighter or consent.window != plan.window)
    }
    :address_corrected(wrong) => {
      is_asked_wrongly = is_wrong(wrong, consent, consent.asked_in)
      is_refused_wrongly =
        consent.refusal is :in_force(no) and is_wrong(wrong, consent, no.given_in)
      is_refused_again = consent.answer is :waiting | :silence and is_lifted_wrongly(wrong, consent)
      is_asked_wrongly or is_refused_wrongly or is_refused_again
    }
    else => false
  }
}

// The link that this bridge's owner had for `version` went to the wrong address.
pub spec fn is_wrong(wrong: Misdirected, consent: Consent, version: Int) -> Bool {
  consent.asked.owner_id == wrong.owner_id and wrong.versions.has(version)
}

// The bridge has a refusal, whether that stands or has been lifted.
pub spec fn is_ever_refused(consent: Consent) -> Bool {
  consent.answer == :no or consent.refusal is :lifted(_, _)
}

// The link whose yes lifted the bridge's refusal went to the wrong address.
pub spec fn is_lifted_wrongly(wrong: Misdirected, consent: Consent) -> Bool {
  consent.refusal is :lifted(_, version) and is_wrong(wrong, consent, version)
}

spec fn remembers_refusals(before: Map<Text, Consent>, after: Map<Text, Consent>) -> Bool {
  is_each_kept = every key, earlier in before { after.has(key) or not is_ever_refused(earlier) }
  is_each_kept and every key, consent in after {
    match before.get(key) {
      some(earlier) => consent.refusal == earlier.refusal
      none => consent.refusal == :not_refused
    }
  }
}

spec fn leaves_only_refusals(before: Map<Text, Consent>, after: Movement) -> Bool {
  every key, consent in after.consents {
    is_on(after.plan.route.value, key)
      or (before.get(key) is some(earlier)
        and is_ever_refused(earlier)
        and consent == once_void(earlier, true))
  }
}

spec fn are_to_ask_again(keys: Set<Text>, event: Event, movement: Movement) -> Bool {
  every key: Text {
    keys.has(key)
      == (movement.consents.get(key) is some(consent)
        and is_to_ask_again(event, consent, movement.plan, key))
  }
}

spec fn asks_again(event: Event, movement: Movement) -> Bool {
  any key, consent in movement.consents { is_to_ask_again(event, consent, movement.plan, key) }
}

// The bridge's consent is `expected`, unless it's been asked about again. Then only a refusal
// lasts.
spec fn has_become(movement: Movement, key: Text, expected: Consent, is_asked_again: Bool) -> Bool {
  movement.consents.get(key) is some(consent)
    and if is_asked_again {
      is_asked_afresh(consent, movement.plan, key)
        and consent.refusal == expected.refusal
        and (consent.answer == :no) == (expected.answer == :no)
        and consent.answered_at == if expected.answer == :no { expected.answered_at } else { none }
    } else {
      consent == expected
    }
}

// A request's deadline starts for each of its bridges.
spec fn once_mailed(consent: Consent, request: Request, reply_by: Moment) -> Consent {
  if is_mailing(:mailed(request, reply_by), consent, reply_by) {
    Consent { ..consent, reply_by }
  } else {
    consent
  }
}

// An owner's no is recorded from any of their links, and their yes from the bridge's latest one.
spec fn once_answered(consent: Consent, reply: Reply, is_on_route: Bool) -> Consent {
  if is_on_route and is_owners_no(reply, consent) {
    Consent {
      ..consent,
      answer: :no,
      answered_at: reply.at,
      refusal: :in_force(No { at: reply.at, given_in: reply.request.version }),
    }
  } else if is_on_route and is_owners_yes(:replied(reply), consent) {
    refusal: Refusal = if consent.refusal is :in_force(no) {
      :lifted(no, reply.request.version)
    } else {
      consent.refusal
    }

    Consent { ..consent, answer: :yes, answered_at: reply.at, refusal }
  } else {
    consent
  }
}

// A deadline that passes in silence becomes consent.
spec fn once_time_is(consent: Consent, due: Moment, window: Window?) -> Consent {
  if is_silent_deadline(:time_reached(due), consent, window) {
    Consent { ..consent, answer: :silence, answered_at: consent.reply_by }
  } else {
    consent
  }
}

// A refusal that the wrong address lifted is back, unless the bridge has a yes from another.
spec fn once_corrected(consent: Consent, wrong: Misdirected) -> Consent {
  :lifted(no, lifted_in) = consent.refusal else return consent
  if not is_wrong(wrong, consent, lifted_in) {
    consent
  } else if consent.answer == :yes and not is_wrong(wrong, consent, consent.asked_in) {
    Consent { ..consent, refusal: :lifted(no, consent.asked_in) }
  } else {
    Consent { ..consent, answer: :no, answered_at: no.at, refusal: :in_force(no) }
  }
}

// Only a refusal outlasts being voided.
spec fn once_void(consent: Consent, is_void: Bool) -> Consent {
  if not is_void {
    consent
  } else if consent.answer == :no {
    Consent { ..consent, reply_by: none, request_ignores_refusal: false }
  } else {
    Consent {
      ..consent,
      answer: :waiting,
      answered_at: none,
      reply_by: none,
      request_ignores_refusal: false,
    }
  }
}
