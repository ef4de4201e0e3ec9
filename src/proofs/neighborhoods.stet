// Shows that judging a whole level in one word agrees with counting each node's pages.

part of neighborhoods

spec fn level_at(height: Int) -> Level {
  if height <= 2 {
    quads
  } else if height == 3 {
    eights
  } else if height == 4 {
    sixteens
  } else if height == 5 {
    halves
  } else {
    whole
  }
}

// Each node's count of these pages, in the node's own bits.
spec fn counts_at(height: Int, pages: PageSet) -> u64 {
  var counts = pairs.add_children(pages)
  if height >= 2 { counts = quads.add_children(counts) }
  if height >= 3 { counts = eights.add_children(counts) }
  if height >= 4 { counts = sixteens.add_children(counts) }
  if height >= 5 { counts = halves.add_children(counts) }
  if height >= 6 { counts = whole.add_children(counts) }
  counts
}

// The top bit of each node that's more than half faults or held.
spec fn mostly_wanted(height: Int, faults: PageSet, held: PageSet, movable: PageSet) -> u64 {
  candidates = movable & ~(faults | held)
  level_at(height).exceeds(counts_at(height, movable & ~candidates), counts_at(height, candidates))
}

// The pages that `grow` chooses at one level.
spec fn judged(height: Int, faults: PageSet, held: PageSet, movable: PageSet) -> PageSet {
  level = level_at(height)
  level.pages_of(mostly_wanted(height, faults, held, movable) & level.nodes_with(faults))
}

proof fn level_is_judged(height: Int, faults: PageSet, held: PageSet, movable: PageSet) {
  require 2 <= height <= 6
  claim every page in 0..64 {
    has_bit(judged(height, faults, held, movable), page)
      == is_wanted(page, height, faults, held, movable)
  }

  prove every page in 0..64 {
    has_bit(judged(height, faults, held, movable), page)
      == is_wanted(page, height, faults, held, movable)
  } by {
    page_is_judged(page, height, faults, held, movable)
  }
}

proof fn page_is_judged(page: Int, height: Int, faults: PageSet, held: PageSet, movable: PageSet) {
  require 0 <= page < 64, 2 <= height <= 6
  claim has_bit(judged(height, faults, held, movable), page)
    == is_wanted(page, height, faults, held, movable)

  prove has_bit(judged(2, faults, held, movable), page)
    == is_wanted(page, 2, faults, held, movable) by bits
  prove has_bit(judged(3, faults, held, movable), page)
    == is_wanted(page, 3, faults, held, movable) by bits
  prove has_bit(judged(4, faults, held, movable), page)
    == is_wanted(page, 4, faults, held, movable) by bits
  prove has_bit(judged(5, faults, held, movable), page)
    == is_wanted(page, 5, faults, held, movable) by bits
  prove has_bit(judged(6, faults, held, movable), page)
    == is_wanted(page, 6, faults, held, movable) by bits
}

proof fn skipped_nodes_add_nothing(faults: PageSet, held: PageSet, movable: PageSet) {
  spec candidates = movable & ~(faults | held)
  claim every page in 0..64 {
    not (has_bit(candidates, page) and is_wanted(page, 1, faults, held, movable))
  } by bits

  claim if faults == 0 or mostly_wanted(2, faults, held, movable) == 0 {
    every page in 0..64 {
      every height in 2..7 { not is_wanted(page, height, faults, held, movable) }
    }
  }

  prove if faults == 0 or mostly_wanted(2, faults, held, movable) == 0 {
    judged(2, faults, held, movable) == 0
  } by bits

  level_is_judged(2, faults, held, movable)
  prove if faults == 0 or mostly_wanted(2, faults, held, movable) == 0 {
    judged(3, faults, held, movable) == 0
  } by bits

  level_is_judged(3, faults, held, movable)
  prove if faults == 0 or mostly_wanted(2, faults, held, movable) == 0 {
    judged(4, faults, held, movable) == 0
  } by bits

  level_is_judged(4, faults, held, movable)
  prove if faults == 0 or mostly_wanted(2, faults, held, movable) == 0 {
    judged(5, faults, held, movable) == 0
  } by bits

  level_is_judged(5, faults, held, movable)
  prove if faults == 0 or mostly_wanted(2, faults, held, movable) == 0 {
    judged(6, faults, held, movable) == 0
  } by bits

  level_is_judged(6, faults, held, movable)
}
