// Compares the package with its plain version, on workloads that are mostly drawn.

import random
import uvm { Access, Advice, Array, Kind, NotAllocated, Options, Pinning, Side, float_size }
import ./comparison { Twins, expect_refused }
import ./helpers { touches }
import ./worlds {
  World, random_advice, random_batch, random_overwrites, random_pass, random_side, random_world,
  scattered_batch, world_with_pages,
}

test "bytes, placement and traffic agree with the plain version" (seed: u64) {
  var rng = random.new(seed), twins = Twins(random_world(edit rng))
  for _ in 0..40 {
    side = random_side(edit rng)
    accesses = random_batch(edit rng, twins.world.arrays)
    twins.run(side, accesses, edit rng)
    twins.expect_same_placement()
  }
}

test "pages of any size, and batches of many accesses, agree with the plain version" (seed: u64) {
  set_time_limit(120s)
  var rng = random.new(seed)
  page_size = 1 << rng.below(14)
  var twins = Twins(world_with_pages(edit rng, page_size))
  for _ in 0..12 {
    side = random_side(edit rng)
    count = rng.below(100)
    accesses = if count < 25 {
      random_batch(edit rng, twins.world.arrays)
    } else {
      scattered_batch(edit rng, twins.world, count - 20)
    }

    twins.run(side, accesses, edit rng)
    twins.expect_same_placement()
  }
}

test "batches that are large enough for threads agree with the plain version" (seed: u64) {
  set_time_limit(120s)
  var rng = random.new(seed)
  frames = 1 + (rng.below(12_000) >> rng.below(6))
  options = Options { page_size: 8, pinning: Pinning { crossings: rng.between(1, 3), duration: 2 } }

  // One array has hundreds of blocks, and the other's few pages are named again and again.
  var twins = Twins(World(frames, options, [260 * 64 * 8 + 3, 100 * 8]))
  for side in [Side.accelerator, random_side(edit rng), :accelerator] {
    count = [4095, 4096, 5000][rng.below(3)]
    twins.run(side, scattered_batch(edit rng, twins.world, count), edit rng)
    twins.expect_same_placement()
  }
}

test "long accesses that threads share agree with the plain version" {
  var rng = random.new(1), twins = Twins(World(each(100, 1000), Options {}, [2 << 20]))
  matrix = twins.world.arrays[0]
  for (side, kind) in [
    (Side.accelerator, Kind.write),
    (:host, :read),
    (:host, :write),
    (:accelerator, :read),
  ] {
    // They overlap, and come to more than 1 MiB.
    accesses = List.filled_by(30, _ => {
      Access { kind, address: matrix.address + rng.below(matrix.size - 50_000), size: 50_000 }
    })

    twins.run(side, accesses, edit rng)
    twins.expect_same_placement()
  }
}

test "arrays that come and go between batches agree with the plain version" (seed: u64) {
  is_advised = each(false, true)
  var rng = random.new(seed), twins = Twins(random_world(edit rng))
  var live = copy twins.world.arrays, freed = List<Array>()
  for _ in 0..40 {
    if live.size > 1 and rng.chance(0.15) {
      array = live.remove(rng.below(live.size))
      twins.free(array)
      freed.push(array)
    }

    if rng.chance(0.15) {
      live.push(twins.allocate(rng.below(130 * twins.world.options.page_size)))
    }

    side = random_side(edit rng)
    accesses = random_batch(edit rng, live)

    // The plain version isn't told of a refused batch, so it would differ if that changed anything.
    if rng.choice(freed) is some(array) {
      stray = Access { kind: :write, address: array.address, size: rng.between(0, array.size) }
      expect_refused(edit twins.world.memory, side, accesses + [stray], edit rng)
      expect twins.world.memory.free(array) fails NotAllocated { .. }
      expect twins.world.memory.advise(array, random_advice(edit rng)) fails NotAllocated { .. }
    }

    if is_advised and rng.chance(0.3) {
      twins.advise(live[rng.below(live.size)], random_advice(edit rng))
    }

    twins.run(side, accesses, edit rng)
    twins.expect_same_placement()
  }

  twins.expect_same_report()
}

test "advice that changes between batches agrees with the plain version" (seed: u64) {
  set_time_limit(120s)
  var rng = random.new(seed), twins = Twins(random_world(edit rng))
  change_chance = rng.float() / 2.0
  for step in 0..40 {
    for array in copy twins.world.arrays {
      if step == 0 or rng.chance(change_chance) { twins.advise(array, random_advice(edit rng)) }
    }

    side = random_side(edit rng)
    twins.run(side, random_batch(edit rng, twins.world.arrays), edit rng)
    twins.expect_same_placement()
  }

  twins.expect_same_report()
}

test "overwrites among other accesses, in any order, agree with the plain version" (seed: u64) {
  set_time_limit(120s)
  var rng = random.new(seed)
  page_size = 2 << rng.below(4)
  var twins = Twins(world_with_pages(edit rng, page_size))
  for _ in 0..30 {
    if rng.chance(0.2) {
      array = twins.world.arrays[rng.below(twins.world.arrays.size)]
      twins.advise(array, random_advice(edit rng))
    }

    count = rng.below(20)
    var accesses =
      random_overwrites(edit rng, twins.world) + scattered_batch(edit rng, twins.world, count)
    rng.shuffle(edit accesses)
    twins.run(random_side(edit rng), accesses, edit rng)
    twins.expect_same_placement()
  }
}

test "each of the calls that take one access agrees with the plain version" (seed: u64) {
  set_time_limit(120s)
  var rng = random.new(seed)
  page_size = 4 << rng.below(6)
  var twins = Twins(world_with_pages(edit rng, page_size))
  for step in 0..24 {
    (side, array) = (random_side(edit rng), twins.world.arrays[rng.between(1, 2)])
    count = rng.between(0, array.size / float_size) >> rng.below(6)
    address = array.address + rng.between(0, array.size - count * float_size)
    access = Access { kind: Kind.all[rng.below(2)], address, size: count * float_size }

    // No byte has its top bits set, so none of these is a NaN even when it's read out of step.
    bytes = rng.bytes(access.size).map(byte => byte & 0x3f)
    twins.run_alone(side, access, step % 2 == 0, bytes)
    twins.expect_same_placement()
  }
}

test "repeated passes over columns agree with the plain version" (seed: u64) {
  set_time_limit(120s)
  var rng = random.new(seed)
  (page_count, batches) = random_pass(edit rng)
  used = Set.of(batches.flat_map(pages => pages)).size
  page_size = each(1, 2)
  frames = 1 + used * rng.between(60, 120) / 100
  var twins = Twins(World(frames, Options { page_size }, [page_count * page_size]))
  matrix = twins.world.arrays[0]
  for _ in 0..3 {
    for pages in batches {
      accesses = touches(Kind.all[rng.below(2)], matrix, pages, page_size)
      twins.run(:accelerator, accesses, edit rng)
    }

    twins.expect_same_placement()
  }
}

test "advice for arrays that have wrong guesses agrees with the plain version" (seed: u64) {
  set_time_limit(120s)
  var rng = random.new(seed)
  page_size = each(1, 2)
  sizes = [128, 128, 64, 64].map(pages => pages * page_size)
  var twins = Twins(World(rng.between(20, 200), Options { page_size }, sizes))
  arrays = copy twins.world.arrays
  for _ in 0..40 {
    if rng.chance(0.5) { twins.advise(arrays[rng.below(4)], random_advice(edit rng)) }

    // Three pages of each four bring the fourth, which is seldom used.
    var accesses = List<Access>()
    for _ in 0..rng.between(1, 3) {
      array = arrays[rng.below(4)]
      (first, kind) = (rng.below(array.size / page_size / 32) * 32, Kind.all[rng.below(2)])
      for start in first..first + 32 by 4 {
        pages = List.filled_by(if rng.chance(0.03) { 4 } else { 3 }, at => start + at)
        accesses.extend(touches(kind, array, pages, page_size))
      }
    }

    twins.run(:accelerator, accesses, edit rng)
    twins.expect_same_placement()
  }
}

test "with a page in each of many blocks, evictions under advice agree with the plain version" (
  seed: u64,
) {
  set_time_limit(120s)
  var rng = random.new(seed)
  sizes = List.filled(3, 3 * 64 + 1)
  var twins = Twins(World(rng.between(2, 11), Options { page_size: 1 }, sizes))
  arrays = copy twins.world.arrays
  for _ in 0..60 {
    if rng.chance(0.4) {
      advice = if rng.chance(0.5) { Advice.automatic } else { random_advice(edit rng) }
      twins.advise(arrays[rng.below(3)], advice)
    }

    accesses = List.filled_by(rng.between(1, 3), _ => {
      Access { kind: :read, address: arrays[rng.below(3)].address + rng.below(4) * 64, size: 1 }
    })

    twins.run(:accelerator, accesses, edit rng)
  }

  twins.expect_same_placement()
}

test "up to the first eviction, it agrees with a plain version that never backs off" (seed: u64) {
  var rng = random.new(seed), twins = Twins(random_world(edit rng))
  twins.model.backs_off = false
  for _ in 0..40 {
    side = random_side(edit rng)
    twins.run(side, random_batch(edit rng, twins.world.arrays), edit rng)
    twins.expect_same_placement()
    if twins.model.traffic.any(traffic => traffic.evicted_pages > 0) { return }
  }
}

test "arrays that all fit agree with a plain version that has no rules for those that don't" (
  seed: u64,
) {
  set_time_limit(120s)
  var rng = random.new(seed)
  World { options, arrays: sized, .. } = random_world(edit rng)
  sizes = sized.map(array => array.size >> rng.below(4))
  frames = max(sizes.sum(size => size.ceil_div(options.page_size)), 1)
  var twins = Twins(World(frames, options, sizes))
  twins.model.minds_crowding = false
  arrays = copy twins.world.arrays
  for _ in 0..40 {
    if rng.chance(0.3) { twins.advise(arrays[rng.below(3)], random_advice(edit rng)) }

    side = random_side(edit rng)
    twins.run(side, random_batch(edit rng, arrays), edit rng)
    twins.expect_same_placement()
  }
}

test "a small drought study agrees with the plain version" {
  (plants, row_size, frames) = (64, 128, 128)
  sizes = [plants * row_size, row_size, float_size]
  var rng = random.new(1), twins = Twins(World(frames, Options { page_size: 16 }, sizes))
  arrays = copy twins.world.arrays
  rows = List.filled_by(plants, plant => {
    Access { kind: :read, address: arrays[0].address + plant * row_size, size: row_size }
  })

  effects = Access { kind: :read, address: arrays[1].address, size: row_size }
  progress = Access { kind: :read, address: arrays[2].address, size: float_size }
  var batches: List<(Side, List<Access>)> = rows.map(row => (:host, [as_write(row)]))
  for _ in 0..2 {
    for plant, row in rows {
      for access in [row, effects, as_write(effects), progress, as_write(progress)] {
        batches.push((:accelerator, [access]))
      }

      if plant % 4 == 0 { batches.push((:host, [progress])) }
    }

    for _ in 0..10 {
      scattered = List.filled_by(32, _ => {
        row = rows[rng.below(if rng.chance(0.9) { 4 } else { plants })]
        word = word_in(row, rng.below(row_size / float_size))
        if rng.chance(0.25) { as_write(word) } else { word }
      })

      batches.push((:accelerator, scattered))
    }

    for _ in 0..24 {
      column = rng.below(row_size / float_size)
      batches.push((:accelerator, rows.map(row => word_in(row, column))))
    }

    batches.push((:accelerator, rows[..plants / 2].map(as_write)))
    for access in [effects, rows[0], rows[30]] { batches.push((:host, [access])) }
  }

  for (side, accesses) in batches { twins.run(side, accesses, edit rng) }
  twins.expect_same_placement()
  expect twins.model.traffic[0].pinned_pages > 0 and twins.model.traffic[2].pinned_pages > 0
}

fn as_write(access: Access) -> Access { Access { ..access, kind: :write } }

fn word_in(row: Access, column: Int) -> Access {
  Access { ..row, address: row.address + column * float_size, size: float_size }
}
