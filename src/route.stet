// A route, as a planner enters it.
import json { Json }
import sql { Row }
import ./fields { Name }

pub type Kilograms = Int where it >= 1

// A bridge is known by its owner and its name, since two owners may both have a "Bridge 12".
// `axle_load_kg` is the load that the movement puts on it.
pub data Crossing is Json, Row {
  owner_id: Int,
  bridge: Name,
  axle_load_kg: Kilograms,
  is_critical: Bool,
}

pub const max_crossings = 500

pub type Route = List<Crossing> where it.size <= max_crossings

// Identifies a bridge within a movement. It's stored, so don't change its form.
pub fn bridge_key(owner_id: Int, bridge: Str) -> Text { "{owner_id}/{bridge}" }

pub proof fn keys_differ(a: Crossing, b: Crossing) {
  claim (key_of(a) == key_of(b)) == (a.owner_id == b.owner_id and a.bridge == b.bridge)
}

pub proof fn key_names_bridge(crossing: Crossing, owner_id: Int, bridge: Text) {
  claim (key_of(crossing) == key_for(owner_id, bridge))
    == (crossing.owner_id == owner_id and crossing.bridge == bridge)
}

pub fn Crossing.key(self) -> Text {
  claim result == key_of(self)

  bridge_key(@owner_id, @bridge)
}

// Returns what the route asks of each bridge, by its key and in the order that they're reached. A
// bridge that's crossed more than once gets its heaviest load, and is critical if any entry says
// so.
pub fn demands(route: [Crossing]) -> Map<Text, Crossing> {
  claim every key: Text { result.has(key) == is_on(route, key) }
  claim every key, demand in result { demand.key() == key }
  claim every key, demand in result { demand.is_critical == is_critical_on(route, key) }
  claim every crossing in route {
    result.get(crossing.key()) is some(demand) and demand.axle_load_kg >= crossing.axle_load_kg
  }

  claim every key, demand in result {
    any crossing in route {
      crossing.key() == key and crossing.axle_load_kg == demand.axle_load_kg
    }
  }

  var by_key = Map<Text, Crossing>()
  for crossing in route {
    edit demand = by_key.get_or_insert(crossing.key(), crossing)
    demand.axle_load_kg = max(demand.axle_load_kg, crossing.axle_load_kg)
    demand.is_critical = demand.is_critical or crossing.is_critical
  }

  by_key
}

// Returns the keys of the owner's bridges, in the order that they're reached.
pub fn keys_owned_by(route: [Crossing], owner_id: Int) -> List<Text> {
  claim every crossing in route {
    crossing.owner_id != owner_id or result.has(key_of(crossing))
  }

  claim every key in result {
    any crossing in route { crossing.owner_id == owner_id and key_of(crossing) == key }
  }

  demands(route.filter(crossing => crossing.owner_id == owner_id)).keys()
}

// The spec functions below use this and not `key`, which a proof doesn't know to return.
pub spec fn key_of(crossing: Crossing) -> Text { key_for(crossing.owner_id, crossing.bridge) }

pub spec fn key_for(owner_id: Int, bridge: Str) -> Text { "{owner_id}/{bridge}" }

pub spec fn is_on(route: [Crossing], key: Text) -> Bool {
  any crossing in route { key_of(crossing) == key }
}

pub spec fn entries_of(route: [Crossing], owner_id: Int) -> [Crossing] {
  route.filter(crossing => crossing.owner_id == owner_id)
}

pub spec fn is_critical_on(route: [Crossing], key: Text) -> Bool {
  any crossing in route { key_of(crossing) == key and crossing.is_critical }
}

pub spec fn is_heaviest(route: [Crossing], key: Text, load_kg: Int) -> Bool {
  is_reached = any crossing in route {
    key_of(crossing) == key and crossing.axle_load_kg == load_kg
  }

  is_reached and every crossing in route {
    if key_of(crossing) == key { crossing.axle_load_kg <= load_kg }
  }
}
