// Proves that an owner's page and receipt depend on no other owner's bridges or answers. Nothing
// calls this code.
import ./movement { Event, Movement, Reply, is_sound }
import ./pages
import ./parties { Parties }
import ./replies
import ./requests { SavedRequest }
import ./route { Crossing, entries_of, is_on, key_for, key_names_bridge, key_of, keys_owned_by }

// The two may differ in anything else, including whether they're waiting, cleared or blocked.
spec fn have_same_share(one: Movement, other: Movement, owner_id: Int, now: Moment) -> Bool {
  one.plan.description == other.plan.description
    and one.plan.status_at(now).ending() == other.plan.status_at(now).ending()
    and entries_of(one.plan.route.value, owner_id) == entries_of(other.plan.route.value, owner_id)
    and every bridge: Text {
      one.consents.get(key_for(owner_id, bridge)) == other.consents.get(key_for(owner_id, bridge))
    }
}

// A page shows the present dates unless the movement is over, and a receipt never does.
spec fn show_same_dates(one: Movement, other: Movement, now: Moment) -> Bool {
  one.plan.status_at(now).is_over() or one.plan.window == other.plan.window
}

pub fn page_is_private(
  one: Movement,
  other: Movement,
  saved: SavedRequest,
  now: Moment,
  names: Parties,
) -> ProofOnly<Bool> fails nothing {
  proved require have_same_share(one, other, saved.request.owner_id, now)
  proved require show_same_dates(one, other, now)
  claim result

  keys = keys_owned_by(one.plan.route.value, saved.request.owner_id)
  other_keys = keys_owned_by(other.plan.route.value, saved.request.owner_id)
  prove keys == other_keys
  listed = one.covered_by(saved.request)
  other_listed = other.covered_by(saved.request)
  prove listed == other_listed
  standings = one.standings_of(saved.request.owner_id)
  other_standings = other.standings_of(saved.request.owner_id)
  prove standings == other_standings
  first = pages.request(replies.view_of(saved, one, names, now))
  second = pages.request(replies.view_of(saved, other, names, now))
  proof_only(identical(first, second))
}

pub fn receipt_is_private(
  edit one: Movement,
  edit other: Movement,
  reply: Reply,
  token: Str,
  now: Moment,
) -> ProofOnly<Bool> fails nothing {
  proved require have_same_share(one, other, reply.request.owner_id, now)
  claim result

  owner_id = reply.request.owner_id
  prove every bridge: Text {
    is_on(one.plan.route.value, key_for(owner_id, bridge))
      == is_on(other.plan.route.value, key_for(owner_id, bridge))
  } by {
    own_entries_decide(one.plan.route.value, owner_id, bridge)

    // The same goes for the other route, and both have the same entries for this owner.
    own_entries_decide(other.plan.route.value, owner_id, bridge)
  }

  one.apply(:replied(reply), now)
  other.apply(:replied(reply), now)
  prove every bridge, choice in reply.choices {
    one.has_choice(reply.request, bridge, choice) == other.has_choice(reply.request, bridge, choice)
  }

  first = replies.receipt(one, reply, token)
  second = replies.receipt(other, reply, token)
  proof_only(identical(first, second))
}

// Nor does mailing another owner, their reply or a correction of their address make a difference to
// the share or the dates that those show.
pub fn others_leave_share_alone(
  edit movement: Movement,
  event: Event,
  owner_id: Int,
  now: Moment,
) -> ProofOnly<Bool> fails nothing {
  proved require is_sound(movement)
  claim result

  other_id = match event {
    :mailed(request, _) => request.owner_id
    :replied(reply) => reply.request.owner_id
    :address_corrected(wrong) => wrong.owner_id
    :route_changed(_, _) | :time_reached(_) | :expiry_checked | :cancelled =>
      return proof_only(true)
  }

  if other_id == owner_id { return proof_only(true) }
  spec before = movement
  prove every bridge: Text {
    if before.consents.get(key_for(owner_id, bridge)) is some(consent) {
      consent.asked.owner_id == owner_id
    }
  } by {
    if before.consents.get(key_for(owner_id, bridge)) is some(consent) {
      key_names_bridge(consent.asked, owner_id, bridge)
    }
  }

  movement.apply(event, now)
  proof_only(
    have_same_share(before, movement, owner_id, now) and show_same_dates(before, movement, now)
  )
}

proof fn own_entries_decide(route: [Crossing], owner_id: Int, bridge: Text) {
  claim is_on(route, key_for(owner_id, bridge))
    == is_on(entries_of(route, owner_id), key_for(owner_id, bridge))

  prove every crossing in route {
    if key_of(crossing) == key_for(owner_id, bridge) { crossing.owner_id == owner_id }
  } by {
    key_names_bridge(crossing, owner_id, bridge)
  }
}
