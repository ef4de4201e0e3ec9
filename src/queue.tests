import random

test "blocks that join in the middle keep the queue in order, and each lane too" (seed: u64) {
  var rng = random.new(seed), queue = Queue.new(), times = List.filled(1000, 0)
  queue.cover(times.size)

  // Few blocks are in a lane, so those are drawn more often.
  in_lanes = List.filled_by(times.size, block => block).filter(block => lanes_with(block) > 0)
  var members = Set<Int>()
  for now in 1..300 {
    block = if rng.chance(0.5) { in_lanes[rng.below(in_lanes.size)] } else { rng.below(times.size) }
    if rng.chance(0.2) {
      queue.remove(block)
      _ = members.swap_remove(block)
      continue
    }

    members.add(block)
    if rng.chance(0.3) {
      times[block] = now
      queue.touch(block)
    } else {
      times[block] = rng.below(now)
      queue.insert(block, other => (times[other], other) > (times[block], block))
    }
  }

  expected = members.keys().sorted_by(block => (times[block], block))
  expect listed(queue.blocks) == expected
  for at, lane in queue.lanes {
    expect listed(lane).map(member => block_of(member, at))
      == expected.filter(block => lanes_with(block) > at)
  }
}

fn listed(recency: Recency) -> List<Int> {
  var members = List<Int>(), next = recency.oldest()
  while next is some(member) {
    members.push(member)
    next = recency.after(member)
  }

  members
}
