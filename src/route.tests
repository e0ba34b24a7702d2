fn crossing(owner_id: Int, bridge: Name, axle_load_kg: Kilograms, is_critical: Bool) -> Crossing {
  Crossing { owner_id, bridge, axle_load_kg, is_critical }
}

test "a bridge that's crossed twice is asked for once, at its worst" {
  route = [crossing(1, "A", 8, true), crossing(2, "A", 5, false), crossing(1, "A", 9, false)]
  expect demands(route).values() == [crossing(1, "A", 9, true), crossing(2, "A", 5, false)]
}

test "different bridges have different keys" (a: Crossing, b: Crossing) {
  expect (a.key() == b.key()) == (a.owner_id == b.owner_id and a.bridge == b.bridge)
}

expect crossing(1, "1/A", 5, false).key() != crossing(11, "A", 5, false).key()
