import random

test "converting in groups agrees with converting one at a time" (seed: u64, count: u8) {
  var rng = random.new(seed), bytes = rng.bytes(Int(count) * float_size)
  for at in 0..bytes.size by float_size {
    if rng.chance(0.1) { bytes[at + 6..at + 8].fill(0xff) }  // This makes a NaN.
  }

  values = decode(bytes)
  expected = List.filled_by(count, at => F64.from_bits(bytes.load_le64(at * float_size)).bits())
  expect values.map(value => value.bits()) == expected

  encode(values, edit bytes)
  expect bytes.load_le64s(word => word) == expected
}
