// Short ways to write a route and its dates in a test.
import ./fields { Name }
import ./route { Crossing, Kilograms }
import ./window { Window }

pub fn ordinary(owner_id: Int, bridge: Name, axle_load_kg: Kilograms) -> Crossing {
  Crossing { owner_id, bridge, axle_load_kg, is_critical: false }
}

pub fn critical(owner_id: Int, bridge: Name, axle_load_kg: Kilograms) -> Crossing {
  Crossing { owner_id, bridge, axle_load_kg, is_critical: true }
}

// A scene begins just after day 0 does, on 1 March 2027 at 09:00 UTC.
pub fn day(number: Int) -> Moment { Moment.from_seconds(1_803_891_600) + 24h * number }

pub fn days(first: Int, last: Int) -> Window {
  Window { starts_at: day(first), ends_at: day(last) }
}

// The usual bridges, where Kent is the first owner and the railway the second.
pub const mill: Crossing = ordinary(1, "Mill", 12_000)
pub const ford: Crossing = ordinary(1, "Ford", 12_000)
pub const weir: Crossing = ordinary(1, "Weir", 12_000)
pub const arch: Crossing = ordinary(2, "Arch", 12_000)
pub const critical_mill: Crossing = critical(1, "Mill", 12_000)

pub fn mill_at(axle_load_kg: Kilograms) -> Crossing { ordinary(1, "Mill", axle_load_kg) }
