import random

test "items that join in the middle keep the list in order, and each lane too" (seed: u64) {
  var rng = random.new(seed), list = SkipList.new(), times = List.filled(1000, 0)
  list.cover(times.size)

  // Few items are in a lane, so those are drawn more often.
  in_lanes = List.filled_by(times.size, item => item).filter(item => lanes_with(item) > 0)
  var members = Set<Int>()
  for now in 1..300 {
    item = if rng.chance(0.5) { in_lanes[rng.below(in_lanes.size)] } else { rng.below(times.size) }
    if rng.chance(0.2) {
      list.remove(item)
      _ = members.swap_remove(item)
      continue
    }

    members.add(item)
    if rng.chance(0.3) {
      times[item] = now
      list.put_last(item)
    } else {
      times[item] = rng.below(now)
      list.insert(item, other => (times[other], other) > (times[item], item))
    }
  }

  expected = members.keys().sorted_by(item => (times[item], item))
  expect listed(list.items) == expected
  for at, lane in list.lanes {
    expect listed(lane).map(group => item_for(group, at))
      == expected.filter(item => lanes_with(item) > at)
  }
}

fn listed(list: LinkedList) -> List<Int> {
  var members = List<Int>(), next = list.first()
  while next is some(member) {
    members.push(member)
    next = list.after(member)
  }

  members
}
