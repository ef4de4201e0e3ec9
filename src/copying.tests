import random

test "copying in parts agrees with copying a byte at a time, however moves overlap" (seed: u64) {
  var rng = random.new(seed)
  source = rng.bytes(100)
  var target = rng.bytes(rng.below(100))
  moves = List.filled_by(rng.below(6), _ => {
    size = rng.between(0, target.size)
    Move { from: rng.between(0, source.size - size), to: rng.between(0, target.size - size), size }
  })

  var expected = copy target
  for move in moves {
    for at in 0..move.size { expected[move.to + at] = source[move.from + at] }
  }

  copy_in_parts(moves, source, edit target)
  expect target == expected
}
