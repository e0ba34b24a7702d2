// What `Movement.apply` claims of every event. `before` and `after` are the movement on either side
// of it, and `now` is the clock.
part of movement

// ## The status

spec fn is_cancelled_for_good(before: Plan, after: Plan, event: Event) -> Bool {
  (after.status == :cancelled) == (before.status == :cancelled or event is :cancelled)
}

// Only a new window ends an expiry.
spec fn is_expired_until_revived(before: Plan, after: Plan, event: Event, now: Moment) -> Bool {
  stays_over = not is_live(before, now) and not is_taken_change(event, before, now)
  (after.status == :expired)
    == (after.status != :cancelled and (is_past(after.window.value, now) or stays_over))
}

spec fn is_cleared_just_by_consent(after: Movement, now: Moment) -> Bool {
  (after.plan.status == :cleared)
    == (is_live(after.plan, now) and every crossing in after.plan.route.value {
      after.consents.get(key_of(crossing)) is some(consent)
        and consent.asked.owner_id == crossing.owner_id
        and consent.asked.bridge == crossing.bridge
        and consent.asked.axle_load_kg >= crossing.axle_load_kg
        and lies_within(after.plan.window.value, consent.window.value)
        and (consent.answer == :yes or (consent.answer == :silence and not crossing.is_critical))
    })
}

spec fn is_blocked_just_by_refusal(after: Movement, now: Moment) -> Bool {
  (after.plan.status == :blocked)
    == (is_live(after.plan, now) and any crossing in after.plan.route.value {
      after.consents.get(key_of(crossing)) is some(consent) and consent.answer == :no
    })
}

// ## Where consent comes from

// Nobody is taken to have said yes to anything but what their own request told them.
spec fn yeses_come_from_owners(
  before: Movement,
  after: Movement,
  event: Event,
  now: Moment,
) -> Bool {
  every key, consent in after.consents {
    if consent.answer == :yes {
      before.consents.get(key) is some(earlier)
        and (earlier.asked, earlier.window) == (consent.asked, consent.window)
        and (earlier.answer == :yes
          or (is_live(before.plan, now) and is_owners_yes(event, earlier)))
    }
  }
}

// Silence only counts once a deadline has passed while its owner could still object, and never for
// a bridge that was called critical, or had been refused.
spec fn silence_comes_from_deadlines(before: Movement, after: Movement, event: Event) -> Bool {
  every key, consent in after.consents {
    if consent.answer == :silence {
      before.consents.get(key) is some(earlier)
        and (earlier.asked, earlier.window) == (consent.asked, consent.window)
        and (earlier.answer == :silence
          or (before.plan.status != :cancelled
            and is_silent_deadline(event, earlier, before.plan.window.value)))
    }
  }
}

// A deadline only comes from mailing the request that the bridge is in.
spec fn deadlines_come_from_mailing(before: Movement, after: Movement, event: Event) -> Bool {
  every key, consent in after.consents {
    if consent.reply_by is some(deadline) {
      before.consents.get(key) is some(earlier)
        and (earlier.asked, earlier.asked_in) == (consent.asked, consent.asked_in)
        and earlier.window == consent.window
        and (earlier.reply_by == deadline or is_mailing(event, earlier, deadline))
    }
  }
}

// ## Refusals

// A refusal of a bridge that's on the route always blocks a movement that isn't over.
spec fn a_no_blocks(before: Movement, after: Movement, event: Event, now: Moment) -> Bool {
  every key, earlier in before.consents {
    if is_live(before.plan, now)
        and event is :replied(reply)
        and is_owners_no(reply, earlier)
        and is_on(after.plan.route.value, key) {
      after.plan.status == :blocked
    }
  }
}

// It has to be the owner's, so no change of dates, expiry or revival does.
spec fn only_a_yes_lifts_a_refusal(
  before: Movement,
  after: Movement,
  event: Event,
  now: Moment,
) -> Bool {
  every key, earlier in before.consents {
    if earlier.answer == :no and not (is_live(before.plan, now) and is_owners_yes(event, earlier)) {
      after.consents.get(key) is some(consent) and consent.answer == :no
    }
  }
}

// Only a request from before `was_refused` does.
spec fn no_new_request_ignores_a_refusal(before: Movement, after: Movement) -> Bool {
  every key, consent in after.consents {
    if consent.request_ignores_refusal {
      before.consents.get(key) is some(earlier)
        and earlier.request_ignores_refusal
        and earlier.asked_in == consent.asked_in
    }
  }
}

// No refusal blocks a load or dates that its owner hasn't been asked about. A route change even
// mends one that was left so before corrections.
spec fn refusals_stay_current(
  before: Movement,
  after: Movement,
  event: Event,
  now: Moment,
) -> Bool {
  if is_sound(before)
      and (are_refusals_current(before) or is_taken_change(event, before.plan, now)) {
    are_refusals_current(after)
  }
}

// ## What each event changes

// Only a route change alters the route or the window, and it makes the next version. Any other
// event makes one just if it has something to ask again, and the movement isn't over.
spec fn versions_need_a_reason(before: Movement, after: Plan, event: Event, now: Moment) -> Bool {
  plan = before.plan
  (after.route.value, after.window.value, after.version) == match event {
    :route_changed(route, window) if is_taken_change(event, plan, now) =>
      (route, window else plan.window.value, plan.version + 1)
    else => (
      plan.route.value,
      plan.window.value,
      plan.version + if is_live(plan, now) and asks_again(event, before) { 1 } else { 0 },
    )
  }
}

// A route change leaves each bridge that it doesn't touch as it was, and asks about the others. A
// revival asks about them all.
spec fn change_asks_just_about_touched(
  before: Movement,
  after: Movement,
  event: Event,
  now: Moment,
) -> Bool {
  is_revival = not is_live(before.plan, now)
  if is_taken_change(event, before.plan, now) {
    (is_revival or keeps_untouched(before, after)) and asks_about_touched(before, after, is_revival)
  }
}

// A route change remembers each refusal, and who lifted it, even if its bridge leaves. Nothing else
// outlasts a bridge's place on the route.
spec fn change_keeps_refusals(
  before: Movement,
  after: Movement,
  event: Event,
  now: Moment,
) -> Bool {
  if is_taken_change(event, before.plan, now) {
    remembers_refusals(before.consents, after.consents)
      and leaves_only_refusals(before.consents, after)
  }
}

spec fn other_events_keep_the_bridges(
  before: Movement,
  after: Movement,
  event: Event,
  now: Moment,
) -> Bool {
  every key: Text {
    if not is_taken_change(event, before.plan, now) {
      after.consents.has(key) == before.consents.has(key)
    }
  }
}

// Every other event has its whole effect on each bridge that it's about, and none on the rest.
spec fn other_events_do_just_their_part(
  before: Movement,
  after: Movement,
  event: Event,
  now: Moment,
) -> Bool {
  was_live = is_live(before.plan, now)
  every key, earlier in before.consents {
    match event {
      :route_changed(_, _) if is_taken_change(event, before.plan, now) => true
      :mailed(request, reply_by) if was_live =>
        after.consents.get(key) == once_mailed(earlier, request, reply_by)
      :replied(reply) if was_live => has_become(
        after,
        key,
        once_answered(earlier, reply, is_on(after.plan.route.value, key)),
        is_to_ask_again(event, earlier, before.plan, key),
      )
      :time_reached(due) if before.plan.status != :cancelled =>
        after.consents.get(key) == once_time_is(earlier, due, after.plan.window.value)
      :address_corrected(wrong) if was_live => has_become(
        after,
        key,
        once_corrected(earlier, wrong),
        is_to_ask_again(event, earlier, before.plan, key),
      )
      :address_corrected(wrong) => after.consents.get(key) == once_void(
        once_corrected(earlier, wrong),
        is_to_ask_again(event, earlier, before.plan, key),
      )
      else => after.consents.get(key) == earlier
    }
  }
}

// A sound movement is whole, so the store's check never has to refuse a change.
spec fn stays_sound(before: Movement, after: Movement) -> Bool {
  if is_sound(before) { is_sound(after) }
}
