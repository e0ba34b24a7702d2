// Short ways to write a route in a test.
import ./fields { Name }
import ./route { Crossing, Kilograms }

pub fn ordinary(owner_id: Int, bridge: Name, axle_load_kg: Kilograms) -> Crossing {
  Crossing { owner_id, bridge, axle_load_kg, is_critical: false }
}

pub fn critical(owner_id: Int, bridge: Name, axle_load_kg: Kilograms) -> Crossing {
  Crossing { owner_id, bridge, axle_load_kg, is_critical: true }
}
