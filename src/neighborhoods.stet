// Grows faults into neighborhoods.
//
// A block's pages are the leaves of a binary tree, and each node is a neighborhood: an aligned run
// of 2, 4, 8, 16, 32 or 64 pages. The tree is never built. A whole level is judged at once, with
// each node's count of pages kept in that node's own bits of a word.

part proofs/neighborhoods

import ./page_set { PageSet }

// `lowest_bits` has the first bit of each of the level's nodes.
type Level { width: Int, lowest_bits: u64 }

const pairs = Level { width: 2, lowest_bits: 0x5555_5555_5555_5555 }
const quads = Level { width: 4, lowest_bits: 0x1111_1111_1111_1111 }
const eights = Level { width: 8, lowest_bits: 0x0101_0101_0101_0101 }
const sixteens = Level { width: 16, lowest_bits: 0x0001_0001_0001_0001 }
const halves = Level { width: 32, lowest_bits: 0x0000_0001_0000_0001 }
const whole = Level { width: 64, lowest_bits: 0x0000_0000_0000_0001 }

// A pair that's mostly wanted has nothing left to fetch, so pairs are counted but not judged.
const larger_levels = [quads, eights, sixteens, halves, whole]

// Returns the pages to fetch besides the faults: the rest of each neighborhood that has a fault,
// and more than half of whose pages are faults or already held. Only `movable` pages count, and
// only nodes that are at most `widest` pages wide.
pub inline fn grow(faults: PageSet, held: PageSet, movable: PageSet, widest: Int) -> PageSet {
  claim (result & (faults | held | ~movable)) == 0
  claim if faults == 0 { result == 0 }

  // It fetches all of those pages, and no others.
  claim every page in 0..64 {
    has_bit(result, page)
      == (has_bit(movable & ~(faults | held), page)
        and is_in_a_wanted_node(page, 6, faults, held, movable, widest))
  }

  candidates = movable & ~(faults | held)
  proof skipped_nodes_add_nothing(faults, held, movable)
  if faults == 0 or candidates == 0 { return 0 }

  var wanted_counts = pairs.add_children(movable & ~candidates)
  var unwanted_counts = pairs.add_children(candidates)

  // A node can't be mostly wanted unless one of its quads is, which in a sparse block is rare.
  if quads.exceeds(quads.add_children(wanted_counts), quads.add_children(unwanted_counts)) == 0 {
    return 0
  }

  var chosen: PageSet = 0
  for at, level in larger_levels {
    invariant wanted_counts == counts_at(at + 1, movable & ~candidates) by { cases at }
    invariant unwanted_counts == counts_at(at + 1, candidates) by { cases at }
    invariant every page in 0..64 {
      if has_bit(candidates, page) {
        has_bit(chosen, page) == is_in_a_wanted_node(page, at + 1, faults, held, movable, widest)
      }
    }

    proof level_is_judged(at + 2, faults, held, movable)
    wanted_counts = level.add_children(wanted_counts)
    unwanted_counts = level.add_children(unwanted_counts)
    nodes = level.exceeds(wanted_counts, unwanted_counts) & level.nodes_with(faults)
    prove level.pages_of(nodes) == judged(at + 2, faults, held, movable) by { cases at }
    prove level.width == 1 << (at + 2) by { cases at }
    if level.width <= widest { chosen |= level.pages_of(nodes) }
  }

  chosen & candidates
}

// Whether the page is in a node of at most 2^height pages that's to be fetched.
spec fn is_in_a_wanted_node(
  page: Int,
  height: Int,
  faults: PageSet,
  held: PageSet,
  movable: PageSet,
  widest: Int,
) -> Bool {
  require 0 <= page < 64, height <= 6

  any lower in 1..height + 1 {
    1 << lower <= widest and is_wanted(page, lower, faults, held, movable)
  }
}

// Whether the page's node of 2^height pages has a fault, and is more than half faults or held.
spec fn is_wanted(
  page: Int,
  height: Int,
  faults: PageSet,
  held: PageSet,
  movable: PageSet,
) -> Bool {
  require 0 <= page < 64, 1 <= height <= 6

  node = (page_set.every_page >> (64 - (1 << height))) <<% (page >> height << height)
  (node & faults) != 0
    and 2 * (node & movable & (faults | held)).count_ones() > (node & movable).count_ones()
}

// Turns the counts of the level below into this level's.
inline fn Level.add_children(self, counts: u64) -> u64 {
  half = @width / 2
  lower_halves = (@lowest_bits << half) - @lowest_bits
  (counts & lower_halves) + ((counts >> half) & lower_halves)
}

// Returns the top bit of each node whose count in `a` is more than its count in `b`. A count is too
// small to reach that bit, so the subtraction borrows it just when `a` is greater.
inline fn Level.exceeds(self, a: u64, b: u64) -> u64 {
  top_bits = @lowest_bits << (@width - 1)
  ~((b | top_bits) - a) & top_bits
}

// Returns the top bit of each node that has one of these pages. Any below that bit carries into it.
inline fn Level.nodes_with(self, pages: PageSet) -> u64 {
  top_bits = @lowest_bits << (@width - 1)
  (((pages & ~top_bits) + ~top_bits) | pages) & top_bits
}

// Returns all the pages of the nodes whose top bit is set.
inline fn Level.pages_of(self, top_bits: u64) -> PageSet {
  top_bits | (top_bits - (top_bits >> (@width - 1)))
}
