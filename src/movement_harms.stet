// What owners count on, put in their words. Nothing calls this code.
part of movement

// A movement never reads as cleared once its window has ended, or with any moment in that window
// that a bridge's owner wasn't asked about.
pub fn cleared_means_asked_for_every_moment(
  edit movement: Movement,
  event: Event,
  now: Moment,
  read_at: Moment,
  crosses_at: Moment,
) -> ProofOnly<Bool> fails nothing {
  claim result

  movement.apply(event, now)
  if movement.plan.status_at(read_at) != :cleared { return proof_only(true) }
  window = movement.plan.window.value else return proof_only(true)
  proof_only(
    read_at < window.ends_at and every crossing in movement.plan.route.value {
      movement.consents.get(key_of(crossing)) is some(consent)
        and consent.answer is :yes | :silence
        and if consent.window.value is some(named)
            and window.starts_at <= crosses_at <= window.ends_at {
              named.starts_at <= crosses_at <= named.ends_at
            }
    }
  )
}

// No bridge joins the route, carries more than its owner was told, gets other dates or is revived,
// without being in that owner's request for the new version.
pub fn new_load_is_asked_about(
  edit movement: Movement,
  route: Route,
  window: Window?,
  crossing: Crossing,
  now: Moment,
) -> Bool {
  proved require is_sound(movement) and route.has(crossing)
  proved require is_taken_change(:route_changed(route, window), movement.plan, now)
  claim result

  key = crossing.key()
  dates = window else movement.plan.window.value
  is_new = movement.plan.status_at(now) == :expired
    or not movement.plan.route.value.any(each => each.key() == key)
  is_told = movement.consents.get(key) is some(told)
    and crossing.axle_load_kg <= told.asked.axle_load_kg
    and covers(told.window.value, dates)
  if not is_new and is_told { return true }

  movement.apply(:route_changed(route, window), now)
  consent = movement.consents.get(key) else return false
  prove is_asked_afresh(consent, movement.plan, key)
  proof keys_differ(consent.asked, crossing)
  request = Request { owner_id: crossing.owner_id, version: movement.plan.version }
  movement.owners_to_ask().has(crossing.owner_id)
    and movement.covered_by(request).has(consent)
    and consent.asked.bridge == crossing.bridge
    and consent.asked.axle_load_kg >= crossing.axle_load_kg
    and consent.window.value == dates
}

// An owner isn't asked again if their own entries are the same, whatever happens to the rest. Nor
// are they for dates within those that they were asked about, unless they refused.
pub fn bystander_is_not_asked(
  edit movement: Movement,
  route: Route,
  window: Window?,
  owner_id: Int,
  now: Moment,
) -> Bool {
  proved require is_sound(movement) and are_refusals_current(movement)
  proved require is_live(movement.plan, now)
  proved require window is none or are_dates_known(movement, window, owner_id)
  proved require has_same_entries(movement.plan.route.value, route, owner_id)
  claim result

  spec before = movement
  movement.apply(:route_changed(route, window), now)
  prove every key, consent in movement.consents {
    if consent.asked.owner_id == owner_id and is_on(route, key) {
      before.consents.get(key) == consent
    }
  } by {
    own_consent_stands(before, movement, key, consent)
  }

  not movement.owners_to_ask().has(owner_id)
}

// Once a bridge has been refused, no event forgets that, or lets silence consent to it.
pub fn silence_never_follows_a_refusal(
  edit movement: Movement,
  key: Text,
  event: Event,
  now: Moment,
) -> ProofOnly<Bool> fails nothing {
  proved require is_sound(movement) and is_held_for_a_yes(movement, key)
  claim result

  movement.apply(event, now)
  proof_only(is_held_for_a_yes(movement, key))
}

pub spec fn is_held_for_a_yes(movement: Movement, key: Text) -> Bool {
  movement.consents.get(key) is some(consent)
    and is_ever_refused(consent)
    and consent.answer != :silence
    and not consent.request_ignores_refusal
}

// A receipt calls an answer recorded only if that very answer is now on file, or if it's a no and a
// refusal stands. Any other answer has changed nothing.
pub fn receipt_is_true(
  edit movement: Movement,
  reply: Reply,
  bridge: Text,
  choice: Choice,
  now: Moment,
) -> Bool {
  proved require is_sound(movement) and reply.choices.get(bridge) == choice
  claim result

  key = bridge_key(reply.request.owner_id, bridge)
  earlier = copy movement.consents.get(key)
  if earlier is some(consent) {
    proof key_names_bridge(consent.asked, reply.request.owner_id, bridge)
  }

  movement.apply(:replied(reply), now)
  is_told = movement.has_choice(reply.request, bridge, choice)
  if not is_told { return movement.consents.get(key) == earlier }
  filed = movement.consents.get(key) else return false
  filed.answer == choice.answer and (choice == :no or filed.answered_at == reply.at)
}

// Once an address is called wrong, no bridge on the route stands on a request that went there, and
// no refusal stays lifted by one. A yes, a deadline and silence only come of that request. A
// movement that's over makes no new request, so its bridges are left with none of those.
pub fn wrong_address_loses_its_say(
  edit movement: Movement,
  wrong: Misdirected,
  now: Moment,
) -> ProofOnly<Bool> fails nothing {
  proved require is_sound(movement) and are_sent(wrong, movement)
  claim result

  movement.apply(:address_corrected(wrong), now)
  proof_only(owes_nothing_to(movement, wrong))
}

// Nothing that happens afterwards gives it back.
pub fn wrong_address_never_regains_it(
  edit movement: Movement,
  wrong: Misdirected,
  event: Event,
  now: Moment,
) -> ProofOnly<Bool> fails nothing {
  proved require is_sound(movement) and are_sent(wrong, movement)
  proved require owes_nothing_to(movement, wrong)
  claim result

  spec before = movement
  movement.apply(event, now)
  prove every key, consent in movement.consents {
    if is_on(movement.plan.route.value, key) {
      consent.asked_in > before.plan.version
        or (is_on(before.plan.route.value, key)
          and before.consents.get(key) is some(earlier)
          and (earlier.asked, earlier.asked_in) == (consent.asked, consent.asked_in))
    }
  } by {
    cases event
  }

  prove every key, consent in movement.consents {
    if before.consents.get(key) is some(earlier) {
      earlier.asked.owner_id == consent.asked.owner_id
    }
  } by {
    if before.consents.get(key) is some(earlier) { keys_differ(earlier.asked, consent.asked) }
  }

  prove every _, consent in movement.consents { not is_lifted_wrongly(wrong, consent) } by {
    cases event
  }

  proof_only(owes_nothing_to(movement, wrong) and are_sent(wrong, movement))
}

// A refusal that only the wrong address has lifted stays so, whatever the planner sends and however
// long it takes staff to find out. It's then back, with its own time.
pub fn wrong_yes_is_always_undone(
  edit movement: Movement,
  key: Text,
  wrong: Misdirected,
  meanwhile: Event,
  now: Moment,
  later: Moment,
) -> ProofOnly<Bool> fails nothing {
  proved require is_lifted_only_by(movement, key, wrong)
  proved require meanwhile is not :replied(_) | :address_corrected(_)
  proved require is_sound(movement)
  claim result

  spec earlier = movement.consents[key]
  movement.apply(meanwhile, now)
  prove movement.consents.get(key) is some(consent)
      and consent.asked.owner_id == wrong.owner_id by {
    if movement.consents.get(key) is some(consent) { keys_differ(earlier.asked, consent.asked) }
  }

  prove is_lifted_only_by(movement, key, wrong)
  spec is_still_so = is_lifted_only_by(movement, key, wrong)
  movement.apply(:address_corrected(wrong), later)
  proof_only(
    is_still_so
      and movement.consents.get(key) is some(consent)
      and consent.answer == :no
      and earlier.refusal is :lifted(no, _)
      and consent.answered_at == no.at
  )
}

pub spec fn is_lifted_only_by(movement: Movement, key: Text, wrong: Misdirected) -> Bool {
  movement.consents.get(key) is some(consent)
    and is_lifted_wrongly(wrong, consent)
    and (consent.answer != :yes or is_wrong(wrong, consent, consent.asked_in))
}

pub spec fn are_sent(wrong: Misdirected, movement: Movement) -> Bool {
  every version in wrong.versions { version <= movement.plan.version }
}

pub spec fn owes_nothing_to(movement: Movement, wrong: Misdirected) -> Bool {
  every key, consent in movement.consents {
    not is_lifted_wrongly(wrong, consent)
      and if is_on(movement.plan.route.value, key) and is_wrong(wrong, consent, consent.asked_in) {
        is_saved_as_over(movement.plan)
          and consent.answer is :waiting | :no
          and consent.reply_by is none
      }
  }
}

pub spec fn are_dates_known(movement: Movement, window: Window?, owner_id: Int) -> Bool {
  every key, consent in movement.consents {
    if consent.asked.owner_id == owner_id and is_on(movement.plan.route.value, key) {
      consent.answer != :no and lies_within(window, consent.window.value)
    }
  }
}

pub spec fn has_same_entries(one: [Crossing], other: [Crossing], owner_id: Int) -> Bool {
  (every crossing in one { crossing.owner_id != owner_id or other.has(crossing) })
    and (every crossing in other { crossing.owner_id != owner_id or one.has(crossing) })
}
