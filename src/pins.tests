import ./batch { Kind }

test "of pages that were pinned together, only a metered one runs out by its cost" {
  var pins = Pins.new()
  pins.cover(1)
  pins.add(0, 0b011, 0b110, 1)

  // With pages of 4 bytes, this is half of each of the first two.
  halves = Access { kind: each(Kind.all), address: 2, size: 4 }
  for expected in [u64(0b011), 0b001] {
    pins.charge(halves, 2, 0, 0b011)
    pins.expire(0, 2, 10)
    expect pins.pinned(0) == expected
  }

  // Its next pin starts afresh, and outlasts the older one.
  pins.add(0, 0b010, 0b010, 2)
  pins.charge(halves, 2, 0, 0b011)
  pins.expire(0, 11, 10)
  expect pins.pinned(0) == 0b010
}
