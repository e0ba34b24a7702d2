// A movement and its consents, as one value. Every change to it is an Event.
part movement_changes
part movement_harms
part movement_proofs
part movement_readings
part movement_rules
part movement_specs

import json { Json }
import sql { Row }
import ./consent { Answer, Choice, Consent }
import ./refusal { No, Refusal }
import ./route {
  Crossing, Route, bridge_key, demands, entries_of, is_critical_on, is_heaviest, is_on, key_for,
  key_names_bridge, key_of, keys_differ, keys_owned_by,
}
import ./status { Status }
import ./window { SavedWindow, Window, covers, is_past }

// The first route is version 1.
pub data Plan {
  description: Text = "",
  version: Int = 0,
  route: json.AsText<Route> = json.AsText([]),
  window: SavedWindow = json.AsText(none),
  status: Status = :waiting,
}

pub Plan is Row { window as "dates" }

pub fn Plan.status_at(self, now: Moment) -> Status { @status.at(@window.value, now) }

// `consents` has each bridge on the route by its key, and any that was refused before it left.
pub data Movement { plan: Plan = Plan {}, consents: Map<Text, Consent> = Map() }

// An owner has at most one request for each version of the route, so these identify it.
pub data Request is Row { owner_id: Int, version: Int }

// An owner's choices, by the names of their bridges.
pub data Reply { request: Request, choices: Map<Text, Choice>, at: Moment }

// The requests to one owner that went to an address which staff have called wrong.
pub data Misdirected { owner_id: Int, versions: List<Int> }

// A route change with no window keeps the present one, and can't revive an expired movement.
pub type Event =
  | route_changed(Route, Window?)
  | mailed(Request, reply_by: Moment)
  | replied(Reply)
  | time_reached(Moment)
  | address_corrected(Misdirected)
  | expiry_checked
  | cancelled

// Once an event has found the movement expired, so does every later one, even if its `now` was read
// earlier or by a slower clock.
pub fn Movement.apply(edit self, event: Event, now: Moment) {
  // movement_rules.stet spells out each of these.
  claim is_cancelled_for_good(old @plan, @plan, event)
  claim is_expired_until_revived(old @plan, @plan, event, now)
  claim is_cleared_just_by_consent(self, now)
  claim is_blocked_just_by_refusal(self, now)
  claim yeses_come_from_owners(old self, self, event, now)
  claim silence_comes_from_deadlines(old self, self, event)
  claim deadlines_come_from_mailing(old self, self, event)
  claim a_no_blocks(old self, self, event, now)
  claim only_a_yes_lifts_a_refusal(old self, self, event, now)
  claim no_new_request_ignores_a_refusal(old self, self)
  claim versions_need_a_reason(old self, @plan, event, now)
  claim change_asks_just_about_touched(old self, self, event, now)
  claim change_keeps_refusals(old self, self, event, now)
  claim other_events_keep_the_bridges(old self, self, event, now)
  claim other_events_do_just_their_part(old self, self, event, now)
  claim stays_sound(old self, self) by { event_keeps_it_sound(old self, self, event, now) }
  claim refusals_stay_current(old self, self, event, now) by {
    event_keeps_refusals_current(old self, self, event, now)
  }

  @plan.status = @plan.status_at(now)
  is_over = @plan.status.is_over()
  match event {
    :route_changed(route, window) => {
      is_revival = @plan.status == :expired and window is not none
      if not is_over or is_revival { @change_route(route, window else @plan.window.value) }
    }
    :mailed(request, reply_by) => if not is_over { @start_deadline(request, reply_by) }
    :replied(reply) => if not is_over { @take_reply(reply) }
    :time_reached(due) => if @plan.status != :cancelled { @apply_deadlines(due) }
    :address_corrected(wrong) => @correct_address(wrong)
    :expiry_checked => {}
    :cancelled => @plan.status = :cancelled
  }

  if not @plan.status.is_over() {
    window = @plan.window.value
    @plan.status = status_of(@plan.route.value, window, @consents).at(window, now)
  }
}

fn status_of(route: [Crossing], window: Window?, consents: Map<Text, Consent>) -> Status {
  if route.any(crossing => consents.get(crossing.key())?.answer == :no) { return :blocked }
  is_cleared = route.all(crossing => {
    consents.get(crossing.key()) is some(consent) and consent.allows(crossing, window)
  })

  if is_cleared { :cleared } else { :waiting }
}
