// The lemmas that a Movement's claims rest on.
part of movement

proof fn event_keeps_it_sound(before: Movement, after: Movement, event: Event, now: Moment) {
  require is_cancelled_for_good(before.plan, after.plan, event)
  require is_expired_until_revived(before.plan, after.plan, event, now)
  require versions_need_a_reason(before, after.plan, event, now)
  require change_asks_just_about_touched(before, after, event, now)
  require change_keeps_refusals(before, after, event, now)
  require other_events_keep_the_bridges(before, after, event, now)
  require other_events_do_just_their_part(before, after, event, now)
  claim stays_sound(before, after)

  if is_sound(before) and not is_taken_change(event, before.plan, now) {
    answers_are_sound(before, after)
  }
}

proof fn event_keeps_refusals_current(
  before: Movement,
  after: Movement,
  event: Event,
  now: Moment,
) {
  require is_cancelled_for_good(before.plan, after.plan, event)
  require is_expired_until_revived(before.plan, after.plan, event, now)
  require versions_need_a_reason(before, after.plan, event, now)
  require change_asks_just_about_touched(before, after, event, now)
  require other_events_keep_the_bridges(before, after, event, now)
  require other_events_do_just_their_part(before, after, event, now)
  claim refusals_stay_current(before, after, event, now) by { cases event }
}

proof fn answers_are_sound(before: Movement, after: Movement) {
  require is_sound(before)
  require after.plan.version >= before.plan.version
  require after.plan.route.value == before.plan.route.value, after.plan.window == before.plan.window
  require is_saved_as_over(after.plan) or not is_saved_as_over(before.plan)
  require every key: Text { after.consents.has(key) == before.consents.has(key) }
  require every key, earlier in before.consents {
    is_on_route = is_on(before.plan.route.value, key)
    after.consents.get(key) is some(consent)
      and ((is_on_route and is_asked_afresh(consent, after.plan, key))
        or ((consent.asked, consent.asked_in) == (earlier.asked, earlier.asked_in)
          and consent.window == earlier.window
          and (consent.answer is :yes | :no
            or earlier.answer is :waiting | :silence
            or is_saved_as_over(after.plan))
          and (is_on_route or (is_ever_refused(consent) and consent.answer != :yes))))
  }

  claim is_sound(after)
}

proof fn own_consent_stands(before: Movement, after: Movement, key: Text, consent: Consent) {
  require is_sound(before), is_sound(after), after.consents.get(key) == consent
  require are_refusals_current(before), not is_saved_as_over(before.plan)
  require keeps_untouched(before, after)
  require after.plan.window == before.plan.window
    or are_dates_known(before, after.plan.window.value, consent.asked.owner_id)
  require is_on(after.plan.route.value, key)
  claim if has_same_entries(
    before.plan.route.value, after.plan.route.value, consent.asked.owner_id,
  ) {
    before.consents.get(key) == consent
  }

  (was, now) = (before.plan.route.value, after.plan.route.value)
  if not has_same_entries(was, now, consent.asked.owner_id) { return }
  prove every crossing in was {
    if key_of(crossing) == key {
      any other in now { key_of(other) == key and identical(other, crossing) }
    }
  } by {
    keys_differ(crossing, consent.asked)
  }

  prove every crossing in now {
    if key_of(crossing) == key {
      any other in was { key_of(other) == key and identical(other, crossing) }
    }
  } by {
    keys_differ(crossing, consent.asked)
  }

  prove before.consents.get(key) is some(earlier)
      and earlier.asked.owner_id == consent.asked.owner_id by {
    if before.consents.get(key) is some(earlier) { keys_differ(earlier.asked, consent.asked) }
  }

  prove before.consents.get(key) is some(earlier)
    and is_untouched(earlier, was, now, after.plan.window.value, key)
}
