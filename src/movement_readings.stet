// The ways of reading a movement.
part of movement

// Returns whether every bridge on the route has been put to its owner, at its load or more.
pub fn Movement.is_whole(self) -> Bool {
  claim if is_sound(self) { result }
  claim every crossing in @plan.route.value {
    if result {
      @consents.get(key_of(crossing)) is some(consent)
        and (consent.asked.owner_id, consent.asked.bridge) == (crossing.owner_id, crossing.bridge)
        and consent.asked.axle_load_kg >= crossing.axle_load_kg
    }
  }

  @plan.route.value.all(crossing => {
    @consents.get(crossing.key()) is some(consent) and consent.is_about(crossing)
  })
}

// Returns whether a choice that was sent by the request's link is the bridge's answer. A yes to a
// later request was about another load, flag or window, and a movement that's over takes none.
pub fn Movement.has_choice(self, request: Request, bridge: Str, choice: Choice) -> Bool {
  claim result
    == (not is_saved_as_over(@plan)
      and @consents.get(key_for(request.owner_id, bridge)) is some(consent)
      and consent.answer == choice.answer
      and (choice == :no or consent.asked_in == request.version))

  if @plan.status.is_over() { return false }
  consent = @consents.get(bridge_key(request.owner_id, bridge)) else return false
  consent.answer == choice.answer and (choice == :no or request.version == consent.asked_in)
}

// Returns the owners who need a request for the route's current version.
pub fn Movement.owners_to_ask(self) -> Set<Int> {
  claim every owner_id: Int {
    result.has(owner_id) == any _, consent in @consents {
      consent.asked.owner_id == owner_id and consent.asked_in == @plan.version
    }
  }

  var owners = Set<Int>()
  for _, consent in @consents {
    if consent.asked_in == @plan.version { owners.add(consent.asked.owner_id) }
  }

  owners
}

// Returns the consents that the request still covers, in the route's order. A bridge drops out of
// it by leaving the route, or by being in a later request.
pub fn Movement.covered_by(self, request: Request) -> List<Consent> {
  claim every consent in result {
    consent.asked.owner_id == request.owner_id and consent.asked_in == request.version
  }

  claim every key, consent in @consents {
    if is_on(@plan.route.value, key)
        and key_of(consent.asked) == key
        and consent.asked.owner_id == request.owner_id
        and consent.asked_in == request.version {
      result.has(consent)
    }
  }

  prove every _, consent in @consents {
    every crossing in @plan.route.value {
      if key_of(crossing) == key_of(consent.asked) { crossing.owner_id == consent.asked.owner_id }
    }
  }

  keys_owned_by(@plan.route.value, request.owner_id)
    .map(key => copy @consents.get(key))
    .filter_map(found => copy found)
    .filter(consent => request.covers(consent))
}

// An entry of the present route, and where its bridge stands.
pub data Standing { crossing: Crossing, answer: Answer }

// Returns the owner's entries in the route's order, whichever request asked about them.
pub fn Movement.standings_of(self, owner_id: Int) -> List<Standing> {
  claim result.map(each => copy each.crossing) == entries_of(@plan.route.value, owner_id)
  claim every each in result { @consents.get(key_of(each.crossing))?.answer == each.answer }

  @plan.route.value
    .filter(crossing => crossing.owner_id == owner_id)
    .map(crossing => Standing { crossing, answer: @consent_for(crossing).answer })
}

// The crossing has to be on the route.
pub fn Movement.consent_for(self, crossing: Crossing) -> Consent {
  @consents.get(crossing.key()) else panic("every bridge on a route has a consent")
}

fn Request.covers(self, consent: Consent) -> Bool {
  consent.asked.owner_id == @owner_id and consent.asked_in == @version
}
