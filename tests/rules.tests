// Checks the rules of NOTES.md from outside, knowing nothing of how pages are chosen.

import random { Rng }
import uvm { Access, Advice, Memory, Options, Pinning, Side, Traffic }
import ./helpers { touch, touches }
import ./worlds {
  World, pages_of, random_advice, random_batch, random_overwrites, random_pass, random_side,
  random_world,
}

const batch_count = 40

test "both sides see one plain array of bytes, with advice or without" (seed: u64) {
  is_advised = each(false, true)
  var rng = random.new(seed), world = random_world(edit rng)
  var flat = List.filled(world.arrays[2].address + world.arrays[2].size, u8(0))
  for _ in 0..batch_count {
    if is_advised { change_advice(edit world, edit rng) }
    accesses = random_batch(edit rng, world.arrays)
    var buffer = rng.bytes(accesses.sum(access => access.size))
    expected = run_in_order(edit flat, accesses, buffer)
    world.memory.run(random_side(edit rng), accesses, edit buffer)
    expect buffer == expected
  }

  for array in world.arrays {
    expected = flat[array.address..array.address + array.size]
    for side in Side.all {
      expect world.memory.read(side, array.address, array.size) == expected
    }
  }
}

test "words, short ranges and long ones keep their order in a batch" (seed: u64) {
  var rng = random.new(seed), memory = Memory(4, Options { page_size: 64 })
  arrays = [memory.allocate("soil", 4096), memory.allocate("rain", 2500)]
  var flat = List.filled(arrays[1].address + arrays[1].size, u8(0))
  for _ in 0..4 {
    accesses = List.filled_by(rng.below(10), _ => {
      array = arrays[Int(rng.chance(0.2))]
      size = [0, 8, 8, 100, 2047, 2048, 2048, 2500][rng.below(8)]
      address = array.address + rng.between(0, array.size - size)
      Access { kind: if rng.chance(0.5) { :write } else { :read }, address, size }
    })

    var buffer = rng.bytes(accesses.sum(access => access.size))
    expected = run_in_order(edit flat, accesses, buffer)
    memory.run(random_side(edit rng), accesses, edit buffer)
    expect buffer == expected
  }
}

test "a batch keeps the pages that it needs, or else doesn't speculate" (seed: u64) {
  is_advised = each(false, true)
  var rng = random.new(seed), world = random_world(edit rng)
  page_size = world.options.page_size
  for _ in 0..batch_count {
    if is_advised { change_advice(edit world, edit rng) }
    side = random_side(edit rng)
    accesses = random_batch(edit rng, world.arrays)
    before = resident(world)
    sent_before = total(world, traffic => traffic.bytes_to_accelerator)
    prefetched_before = total(world, traffic => traffic.prefetched_pages)
    var buffer = rng.bytes(accesses.sum(access => access.size))
    world.memory.run(side, accesses, edit buffer)

    after = resident(world)
    expect after.size == world.memory.resident_pages() and after.size <= world.frames
    if side is :host { continue }

    var needed = Set.of(accesses.flat_map(access => pages_of(access, page_size)))
    needed.retain(page => world.memory.placement(page * page_size) is not :pinned)
    sent = (total(world, traffic => traffic.bytes_to_accelerator) - sent_before) / page_size
    prefetched = total(world, traffic => traffic.prefetched_pages) - prefetched_before
    lacked = needed.difference(before)
    expect sent == lacked.difference(overwritten_pages(accesses, page_size)).size + prefetched
    expect if needed.size <= world.frames { after.has_all(needed) } else { prefetched == 0 }
  }
}

test "a kept page goes last and for no guess, and a remote one never takes a frame" (seed: u64) {
  set_time_limit(120s)
  var rng = random.new(seed), world = random_world(edit rng)
  page_size = world.options.page_size

  // Pages that have stayed on the accelerator since it touched them, and so are no guesses.
  var used = Set<Int>()
  for _ in 0..batch_count {
    change_advice(edit world, edit rng)
    used = used.intersection(resident(world))
    side = random_side(edit rng)
    accesses = random_batch(edit rng, world.arrays)
    prefetched_before = total(world, traffic => traffic.prefetched_pages)
    var buffer = rng.bytes(accesses.sum(access => access.size))
    world.memory.run(side, accesses, edit buffer)

    (after, kept) = (resident(world), advised_pages(world, :keep))
    expect not after.has_any(advised_pages(world, :remote))
    expect kept.all(page => world.memory.placement(page * page_size) is not :pinned)
    if side is :host { continue }

    needed = Set.of(accesses.flat_map(access => pages_of(access, page_size)))
    if not after.has_all(used.intersection(kept)) {
      expect total(world, traffic => traffic.prefetched_pages) == prefetched_before
      expect after.size == world.frames and kept.union(needed).has_all(after)

      // A batch that doesn't fit takes just one frame from kept pages.
      frames_needed = needed.count(page => world.memory.placement(page * page_size) is not :pinned)
      expect frames_needed <= world.frames or after.difference(kept).size <= 1
    }

    used.add_all(needed)
  }
}

test "a batch that only overwrites whole pages fetches nothing, whatever came before" (seed: u64) {
  var rng = random.new(seed), world = random_world(edit rng)
  for _ in 0..batch_count {
    change_advice(edit world, edit rng)
    earlier = random_batch(edit rng, world.arrays)
    var buffer = rng.bytes(earlier.sum(access => access.size))
    world.memory.run(random_side(edit rng), earlier, edit buffer)

    side = random_side(edit rng)
    overwrites = random_overwrites(edit rng, world)
    before = (received(world, side), total(world, traffic => traffic.prefetched_pages))
    buffer = rng.bytes(overwrites.sum(access => access.size))
    world.memory.run(side, overwrites, edit buffer)
    expect (received(world, side), total(world, traffic => traffic.prefetched_pages)) == before
  }
}

test "if the sides share no page and there's room, traffic stops and nothing is pinned" (
  seed: u64,
) {
  var rng = random.new(seed)
  page_count = rng.between(1, 150)

  // A page has to cross once to be used at all, so at 1 every page would count as bouncing.
  pinning = Pinning { crossings: rng.between(2, 4), duration: rng.between(1, 8) }
  page_size = each(1, 2)
  options = Options { page_size, pinning: if rng.chance(0.7) { pinning } else { none } }
  var memory = Memory(page_count, options)
  soil = memory.allocate("soil", page_count * page_size)

  // The array is cut into rows. Most are given to one side, and the rest are left alone.
  var rows = List<(Side, List<Access>)>(), start = 0
  while start < page_count {
    size = min(1 + (rng.below(40) >> rng.below(5)), page_count - start)
    kind: uvm.Kind = if rng.chance(0.7) { :write } else { :read }
    accesses = touches(kind, soil, List.filled_by(size, at => start + at), page_size)
    if rng.chance(0.8) { rows.push((random_side(edit rng), accesses)) }
    start += size
  }

  // A page that's wrongly prefetched in the first round may go back in the second.
  for round in 0..8 {
    before = memory.traffic(soil)
    rng.shuffle(edit rows)
    for (side, accesses) in rows {
      var buffer = rng.bytes(accesses.size)
      memory.run(side, accesses, edit buffer)
    }

    after = memory.traffic(soil)
    expect after.pinned_pages == 0
    expect round < 2 or after.transfers == before.transfers
  }
}

test "a repeated calculation stops moving pages if the ones that it uses fit" (seed: u64) {
  set_time_limit(120s)
  var rng = random.new(seed)
  (page_count, batches) = random_pass(edit rng)
  used = Set.of(batches.flat_map(pages => pages)).size
  frames = used + (rng.below(used) >> rng.below(8))
  pinning = Pinning { crossings: rng.between(2, 4), duration: rng.between(1, 8) }
  page_size = each(1, 2)
  options = Options { page_size, pinning: if rng.chance(0.5) { pinning } else { none } }
  var memory = Memory(frames, options)
  soil = memory.allocate("soil", page_count * page_size)
  kinds = batches.map(_ => uvm.Kind.all[rng.below(2)])
  for pass in 0..30 {
    before = memory.traffic(soil)
    for at, pages in batches {
      touch(edit memory, :accelerator, kinds[at], soil, pages, page_size)
    }

    expect pass < 20 or memory.traffic(soil) == before
  }
}

// Runs a batch on ordinary memory, and returns what it leaves in the buffer.
fn run_in_order(edit flat: [u8], accesses: [Access], buffer: [u8]) -> List<u8> {
  var after = List<u8>()
  for access in accesses {
    for address in access.address..access.address + access.size {
      if access.kind is :write { flat[address] = buffer[after.size] }
      after.push(flat[address])
    }
  }

  after
}

// Returns the pages whose first access in the batch writes every byte of them.
fn overwritten_pages(accesses: [Access], page_size: Int) -> Set<Int> {
  var seen = Set<Int>(), overwritten = Set<Int>()
  for access in accesses {
    for page in pages_of(access, page_size) {
      is_whole = access.address <= page * page_size <= access.address + access.size - page_size
      if seen.add(page) and is_whole and access.kind is :write { overwritten.add(page) }
    }
  }

  overwritten
}

fn change_advice(edit world: World, edit rng: Rng) {
  if rng.chance(0.3) {
    world.memory.advise(world.arrays[rng.below(world.arrays.size)], random_advice(edit rng))
  }
}

fn advised_pages(world: World, advice: Advice) -> Set<Int> {
  arrays = world.arrays.filter(array => world.memory.advice(array) == advice)
  Set.of(arrays.flat_map(array => {
    pages_of(
      Access { kind: :read, address: array.address, size: array.size },
      world.options.page_size,
    )
  }))
}

fn resident(world: World) -> Set<Int> {
  var pages = Set<Int>()
  page_size = world.options.page_size
  for array in world.arrays {
    for page in array.address / page_size..(array.address + array.size).ceil_div(page_size) {
      if world.memory.placement(page * page_size) is :accelerator | :shared { pages.add(page) }
    }
  }

  pages
}

fn received(world: World, side: Side) -> Int {
  total(world, traffic => if side is :host {
    traffic.bytes_to_host
  } else {
    traffic.bytes_to_accelerator
  })
}

fn total(world: World, count: fn(Traffic) -> Int) -> Int {
  world.arrays.sum(array => count(world.memory.traffic(array)))
}
