import ./sample { critical, ordinary }

test "a bridge that's crossed twice is asked for once, at its worst" {
  route = [critical(1, "A", 8), ordinary(2, "A", 5), ordinary(1, "A", 9)]
  expect demands(route).values() == [critical(1, "A", 9), ordinary(2, "A", 5)]
}

test "different bridges have different keys" (a: Crossing, b: Crossing) {
  expect (a.key() == b.key()) == (a.owner_id == b.owner_id and a.bridge == b.bridge)
}

expect ordinary(1, "1/A", 5).key() != ordinary(11, "A", 5).key()
