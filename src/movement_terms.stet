// The terms that a Movement's claims use. The code calls none of them.
part of movement

spec fn is_owners_yes(event: Event, consent: Consent) -> Bool {
  event is :replied(reply)
    and reply.request.owner_id == consent.asked.owner_id
    and reply.request.version == consent.asked_in
    and reply.choices.get(consent.asked.bridge) == :yes
}

spec fn is_owners_no(reply: Reply, consent: Consent) -> Bool {
  reply.request.owner_id == consent.asked.owner_id
    and reply.choices.get(consent.asked.bridge) == :no
}

spec fn is_silent_deadline(event: Event, consent: Consent) -> Bool {
  event is :time_reached(now)
    and consent.answer == :waiting
    and not consent.asked.is_critical
    and consent.reply_by is some(deadline)
    and deadline <= now
}

spec fn is_mailing(event: Event, consent: Consent, deadline: Moment) -> Bool {
  event is :mailed(request, reply_by)
    and request.owner_id == consent.asked.owner_id
    and request.version == consent.asked_in
    and reply_by == deadline
}

spec fn stays_within(before: [Crossing], now: [Crossing], key: Text, load_kg: Int) -> Bool {
  is_on(before, key) and is_on(now, key) and every crossing in now {
    if crossing.key() == key { crossing.axle_load_kg <= load_kg }
  }
}

// A route change leaves these consents just as they were, so nobody is asked about them again.
spec fn keeps_untouched(before: Movement, after: Map<Text, Consent>, route: [Crossing]) -> Bool {
  every key, earlier in before.consents {
    if is_untouched(earlier, before.plan.route.value, route, key) { after.get(key) == earlier }
  }
}

spec fn is_untouched(consent: Consent, before: [Crossing], now: [Crossing], key: Text) -> Bool {
  is_within = stays_within(before, now, key, consent.asked.axle_load_kg)
  match consent.answer {
    :yes => is_within
    :silence | :waiting => is_within and is_critical_on(now, key) == consent.asked.is_critical
    :no => demands(before).get(key)?.axle_load_kg == demands(now).get(key)?.axle_load_kg
  }
}

// A request's deadline starts for each of its bridges.
spec fn once_mailed(consent: Consent, request: Request, reply_by: Moment) -> Consent {
  if is_mailing(:mailed(request, reply_by), consent, reply_by) {
    Consent { ..consent, reply_by }
  } else {
    consent
  }
}

// An owner's no is recorded from any of their links, and their yes from the bridge's latest one.
spec fn once_answered(consent: Consent, reply: Reply, is_on_route: Bool) -> Consent {
  if is_on_route and is_owners_no(reply, consent) {
    Consent { ..consent, answer: :no, answered_at: reply.at }
  } else if is_on_route and is_owners_yes(:replied(reply), consent) {
    Consent { ..consent, answer: :yes, answered_at: reply.at }
  } else {
    consent
  }
}

// A deadline that passes in silence becomes consent.
spec fn once_time_is(consent: Consent, now: Moment) -> Consent {
  if is_silent_deadline(:time_reached(now), consent) {
    Consent { ..consent, answer: :silence, answered_at: consent.reply_by }
  } else {
    consent
  }
}
