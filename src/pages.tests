import random

test "the blocks of each rank stay in order of use, whatever is advised and judged" (seed: u64) {
  var rng = random.new(seed), pages = Pages.new(100, 0)
  for array in 0..4 { pages.add(2 * 64, 2 * array + 2) }
  for now in 1..60 {
    block = rng.below(8)
    first = block - block % 2
    if rng.chance(0.3) {
      pages.advise(first, first + 2, if rng.chance(0.5) { :keep } else { :automatic })
    } else if rng.chance(0.3) {
      pages.set_wrong(block, pages.wrong(block) | u64(rng.below(4)))
    } else {
      pages.start_batch()
      pages.set_wrong(block, 0)
      pages.touch(block, 0b11, now)
      pages.fetch(:accelerator, block, 0b11 & ~pages.residency(block).held(:accelerator), 0)
    }

    for rank in Rank.all {
      expect pages.list_blocks(rank).map(other => pages.last_use(other)).is_sorted()
    }
  }
}

fn Pages.list_blocks(self, rank: Rank) -> List<Int> {
  var blocks = List<Int>(), next = @blocks_by_use(rank).first()
  while next is some(block) {
    blocks.push(block)
    next = @blocks_by_use(rank).after(block)
  }

  blocks
}
