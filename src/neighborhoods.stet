// Grows faults into neighborhoods.
//
// A block's pages are the leaves of a binary tree, and each node is a neighborhood: an aligned run
// of 2, 4, 8, 16, 32 or 64 pages. The tree is never built. A whole level is judged at once, with
// each node's count of pages kept in that node's own bits of a word.

import ./page_set { PageSet }

// `lowest_bits` has the first bit of each of the level's nodes.
type Level { width: Int, lowest_bits: u64 }

const pairs = Level { width: 2, lowest_bits: 0x5555_5555_5555_5555 }

const quads = Level { width: 4, lowest_bits: 0x1111_1111_1111_1111 }

// A pair that's mostly wanted has nothing left to fetch, so pairs are counted but not judged.
const larger_levels = [
  quads,
  Level { width: 8, lowest_bits: 0x0101_0101_0101_0101 },
  Level { width: 16, lowest_bits: 0x0001_0001_0001_0001 },
  Level { width: 32, lowest_bits: 0x0000_0001_0000_0001 },
  Level { width: 64, lowest_bits: 0x0000_0000_0000_0001 },
]

// Returns the pages to fetch besides the faults: the rest of each neighborhood that has a fault,
// and more than half of whose pages are faults or already held. Only `movable` pages count.
pub inline fn grow(faults: PageSet, held: PageSet, movable: PageSet) -> PageSet {
  claim (result & (faults | held | ~movable)) == 0

  candidates = movable & ~(faults | held)
  if faults == 0 or candidates == 0 { return 0 }

  var wanted_counts = pairs.add_children(movable & ~candidates)
  var unwanted_counts = pairs.add_children(candidates)

  // A node can't be mostly wanted unless one of its quads is, which in a sparse block is rare.
  if quads.exceeds(quads.add_children(wanted_counts), quads.add_children(unwanted_counts)) == 0 {
    return 0
  }

  var chosen: PageSet = 0
  for level in larger_levels {
    wanted_counts = level.add_children(wanted_counts)
    unwanted_counts = level.add_children(unwanted_counts)
    nodes = level.exceeds(wanted_counts, unwanted_counts) & level.nodes_with(faults)
    chosen |= level.pages_of(nodes)
  }

  chosen & candidates
}

// Turns the counts of the level below into this level's.
inline fn Level.add_children(self, counts: u64) -> u64 {
  half = @width / 2
  lower_halves = (@lowest_bits << half) - @lowest_bits
  (counts & lower_halves) + ((counts >> half) & lower_halves)
}

// Returns the top bit of each node whose count in `a` is more than its count in `b`. A count is too
// small to reach that bit, so the subtraction borrows it just when `a` is greater.
inline fn Level.exceeds(self, a: u64, b: u64) -> u64 {
  top_bits = @lowest_bits << (@width - 1)
  ~((b | top_bits) - a) & top_bits
}

// Returns the top bit of each node that has one of these pages. Any below that bit carries into it.
inline fn Level.nodes_with(self, pages: PageSet) -> u64 {
  top_bits = @lowest_bits << (@width - 1)
  (((pages & ~top_bits) + ~top_bits) | pages) & top_bits
}

// Returns all the pages of the nodes whose top bit is set.
inline fn Level.pages_of(self, top_bits: u64) -> PageSet {
  top_bits | (top_bits - (top_bits >> (@width - 1)))
}
