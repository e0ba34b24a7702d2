// A movement and its consents, as one value. Every change to it is an Event.
part movement_changes, movement_harms, movement_proofs, movement_readings, movement_specs

import json { Json }
import sql { Row }
import ./consent { Answer, Choice, Consent }
import ./route {
  Crossing, Route, bridge_key, demands, entries_of, is_critical_on, is_heaviest, is_on, key_for,
  key_names_bridge, key_of, keys_differ, keys_owned_by,
}
import ./status { Status }
import ./window { SavedWindow, Window, covers, is_past }

// The first route is version 1.
pub data Plan {
  description: Text = "",
  version: Int = 0,
  route: json.AsText<Route> = json.AsText([]),
  window: SavedWindow = json.AsText(none),
  status: Status = :waiting,
}

pub Plan is Row { window as "dates" }

pub fn Plan.status_at(self, now: Moment) -> Status { @status.at(@window.value, now) }

// `consents` has each bridge on the route by its key, and any that was refused before it left.
pub data Movement { plan: Plan = Plan {}, consents: Map<Text, Consent> = Map() }

// An owner has at most one request for each version of the route, so these identify it.
pub data Request is Row { owner_id: Int, version: Int }

// An owner's choices, by the names of their bridges.
pub data Reply { request: Request, choices: Map<Text, Choice>, at: Moment }

// The requests to one owner that went to an address which staff have called wrong.
pub data Misdirected { owner_id: Int, versions: List<Int> }

// A route change with no window keeps the present one, and can't revive an expired movement.
pub type Event =
  | route_changed(Route, Window?)
  | mailed(Request, reply_by: Moment)
  | replied(Reply)
  | time_reached(Moment)
  | address_corrected(Misdirected)
  | expiry_checked
  | cancelled

// Once an event has found the movement expired, so does every later one, even if its `now` was read
// earlier or by a slower clock.
pub fn Movement.apply(edit self, event: Event, now: Moment) {
  spec was_live = is_live(old @plan, now)
  spec is_change = is_taken_change(event, old @plan, now)

  // Cancelling is for good, and only a new window ends an expiry.
  claim (@plan.status == :cancelled) == (old @plan.status == :cancelled or event is :cancelled)
  claim (@plan.status == :expired)
    == (@plan.status != :cancelled
      and (is_past(@plan.window.value, now) or (not was_live and not is_change)))

  claim (@plan.status == :cleared)
    == (is_live(@plan, now) and every crossing in @plan.route.value {
      @consents.get(crossing.key()) is some(consent)
        and consent.asked.owner_id == crossing.owner_id
        and consent.asked.bridge == crossing.bridge
        and consent.asked.axle_load_kg >= crossing.axle_load_kg
        and lies_within(@plan.window.value, consent.window.value)
        and (consent.answer == :yes or (consent.answer == :silence and not crossing.is_critical))
    })

  claim (@plan.status == :blocked)
    == (is_live(@plan, now) and any crossing in @plan.route.value {
      @consents.get(crossing.key()) is some(consent) and consent.answer == :no
    })

  // Nobody is taken to have said yes to anything but what their own request told them.
  claim every key, consent in @consents {
    if consent.answer == :yes {
      (old @consents).get(key) is some(earlier)
        and (earlier.asked, earlier.window) == (consent.asked, consent.window)
        and (earlier.answer == :yes or (was_live and is_owners_yes(event, earlier)))
    }
  }

  // Silence only counts once a deadline has passed while its owner could still object, and never
  // for a bridge that was called critical, or had been refused.
  claim every key, consent in @consents {
    if consent.answer == :silence {
      (old @consents).get(key) is some(earlier)
        and (earlier.asked, earlier.window) == (consent.asked, consent.window)
        and (earlier.answer == :silence
          or (old @plan.status != :cancelled
            and is_silent_deadline(event, earlier, old @plan.window.value)))
    }
  }

  // Only a request from before `was_refused` can ignore a refusal.
  claim every key, consent in @consents {
    if consent.has_old_terms {
      (old @consents).get(key) is some(earlier)
        and earlier.has_old_terms
        and earlier.asked_in == consent.asked_in
    }
  }

  // A deadline only comes from mailing the request that the bridge is in.
  claim every key, consent in @consents {
    if consent.reply_by is some(deadline) {
      (old @consents).get(key) is some(earlier)
        and (earlier.asked, earlier.asked_in) == (consent.asked, consent.asked_in)
        and earlier.window == consent.window
        and (earlier.reply_by == deadline or is_mailing(event, earlier, deadline))
    }
  }

  // A refusal of a bridge that's on the route always blocks a movement that isn't over.
  claim every key, earlier in old @consents {
    if was_live
        and event is :replied(reply)
        and is_owners_no(reply, earlier)
        and is_on(@plan.route.value, key) {
      @plan.status == :blocked
    }
  }

  // No refusal blocks a load or dates that its owner hasn't been asked about. A route change even
  // mends one that was left so before corrections.
  claim if is_sound(old self) and (are_refusals_current(old self) or is_change) {
    are_refusals_current(self)
  }

  // Only its owner's yes lifts a refusal, so no change of dates, expiry or revival does.
  claim every key, earlier in old @consents {
    if earlier.answer == :no and not (was_live and is_owners_yes(event, earlier)) {
      @consents.get(key) is some(consent) and consent.answer == :no
    }
  }

  // Only a route change alters the route or the window, and it makes the next version. Any other
  // event makes one just if it has something to ask again, and the movement isn't over.
  claim (@plan.route.value, @plan.window.value, @plan.version) == match event {
    :route_changed(route, window) if is_change =>
      (route, window else old @plan.window.value, old @plan.version + 1)
    else => (
      old @plan.route.value,
      old @plan.window.value,
      old @plan.version + if was_live and asks_again(event, old self) { 1 } else { 0 },
    )
  }

  // A route change leaves each bridge that it doesn't touch as it was, and asks about the others. A
  // revival asks about them all.
  claim if is_change and was_live { keeps_untouched(old self, self) }
  claim if is_change { asks_about_touched(old self, self, is_revival: not was_live) }

  // A sound movement is whole, so the store's check never has to refuse a change.
  claim if is_sound(old self) { is_sound(self) }

  // Only a refusal outlasts its bridge's place on the route, whether it stands or was lifted.
  claim if is_change { leaves_only_refusals(old @consents, self) }

  // A route change remembers each refusal, and who lifted it, even if its bridge leaves.
  claim if is_change { remembers_refusals(old @consents, @consents) }

  // Every other event has its whole effect on each bridge that it's about, and none on the rest.
  claim every key: Text {
    if not is_change { @consents.has(key) == (old @consents).has(key) }
  }

  claim every key, earlier in old @consents {
    match event {
      :route_changed(_, _) if is_change => true
      :mailed(request, reply_by) if was_live =>
        @consents.get(key) == once_mailed(earlier, request, reply_by)
      :replied(reply) if was_live => has_become(
        self,
        key,
        once_answered(earlier, reply, is_on(@plan.route.value, key)),
        is_to_ask_again(event, earlier, old @plan, key),
      )
      :time_reached(due) if old @plan.status != :cancelled =>
        @consents.get(key) == once_time_is(earlier, due, @plan.window.value)
      :address_corrected(wrong) if was_live => has_become(
        self,
        key,
        once_corrected(earlier, wrong),
        is_to_ask_again(event, earlier, old @plan, key),
      )
      :address_corrected(wrong) => @consents.get(key) == once_void(
        once_corrected(earlier, wrong),
        is_to_ask_again(event, earlier, old @plan, key),
      )
      else => @consents.get(key) == earlier
    }
  }

  @plan.status = @plan.status_at(now)
  is_over = @plan.status.is_over()
  prove is_over == not was_live
  match event {
    :route_changed(route, window) => if not is_over
        or (@plan.status == :expired and window is not none) {
      @change_route(route, window else @plan.window.value)
    }
    :mailed(request, reply_by) => if not is_over { @start_deadline(request, reply_by) }
    :replied(reply) => if not is_over {
      outdated = @outdated_refusals(reply)
      prove are_to_ask_again(outdated, event, old self)
      prove outdated.is_empty() == not asks_again(event, old self)
      @record(reply)
      @ask_again(outdated)
      prove every key, earlier in old @consents {
        has_become(
          self,
          key,
          once_answered(earlier, reply, is_on(@plan.route.value, key)),
          outdated.has(key),
        )
      }
    }
    :time_reached(due) => if @plan.status != :cancelled { @apply_deadlines(due) }
    :address_corrected(wrong) => {
      void = @resting_on(wrong)
      prove are_to_ask_again(void, event, old self)
      prove void.is_empty() == not asks_again(event, old self)
      @restore_refusals(wrong)
      if is_over { @void_consents(void) } else { @ask_again(void) }
      prove every key, earlier in old @consents {
        if is_over {
          @consents.get(key) == once_void(once_corrected(earlier, wrong), void.has(key))
        } else {
          has_become(self, key, once_corrected(earlier, wrong), void.has(key))
        }
      }
    }
    :expiry_checked => {}
    :cancelled => @plan.status = :cancelled
  }

  if not @plan.status.is_over() {
    window = @plan.window.value
    @plan.status = status_of(@plan.route.value, window, @consents).at(window, now)
  }

  prove if is_sound(old self) and is_change { is_sound(self) } by {
    route_change_is_sound(old self, self, not was_live)
  }

  prove if is_sound(old self) and not is_change { is_sound(self) } by {
    answers_are_sound(old self, self)
  }

  prove if is_change { are_refusals_current(self) }
  prove if not was_live and not is_change { is_saved_as_over(@plan) }
  prove if was_live
      and is_sound(old self)
      and are_refusals_current(old self)
      and event is :replied(_) {
    are_refusals_current(self)
  }

  prove if was_live
      and is_sound(old self)
      and are_refusals_current(old self)
      and event is :address_corrected(_) {
    are_refusals_current(self)
  }

  prove if was_live
      and is_sound(old self)
      and are_refusals_current(old self)
      and event is :mailed(_, _) | :time_reached(_) | :expiry_checked | :cancelled {
    are_refusals_current(self)
  }
}

fn status_of(route: [Crossing], window: Window?, consents: Map<Text, Consent>) -> Status {
  if route.any(crossing => consents.get(crossing.key())?.answer == :no) { return :blocked }
  is_cleared = route.all(crossing => {
    consents.get(crossing.key()) is some(consent) and consent.allows(crossing, window)
  })

  if is_cleared { :cleared } else { :waiting }
}
