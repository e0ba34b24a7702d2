// The terms that a Movement's claims use. The code calls none of them.
part of movement

spec fn is_owners_yes(event: Event, consent: Consent) -> Bool {
  event is :replied(reply)
    and reply.request.owner_id == consent.asked.owner_id
    and reply.request.version == consent.asked_in
    and reply.choices.get(consent.asked.bridge) == :yes
}

spec fn is_owners_no(reply: Reply, consent: Consent) -> Bool {
  reply.request.owner_id == consent.asked.owner_id
    and reply.choices.get(consent.asked.bridge) == :no
}

spec fn is_silent_deadline(event: Event, consent: Consent) -> Bool {
  event is :time_reached(now)
    and consent.answer == :waiting
    and not consent.asked.is_critical
    and consent.reply_by is some(deadline)
    and deadline <= now
}

spec fn is_mailing(event: Event, consent: Consent, deadline: Moment) -> Bool {
  event is :mailed(request, reply_by)
    and request.owner_id == consent.asked.owner_id
    and request.version == consent.asked_in
    and reply_by == deadline
}

spec fn stays_within(before: [Crossing], now: [Crossing], key: Text, load_kg: Int) -> Bool {
  is_on(before, key) and is_on(now, key) and every crossing in now {
    if crossing.key() == key { crossing.axle_load_kg <= load_kg }
  }
}
