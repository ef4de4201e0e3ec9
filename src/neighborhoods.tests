import random
import ./page_set { every_page, span }

test "a neighborhood is fetched once more than half of it is wanted" {
  expect grow(0b0011, 0, every_page, 64) == 0
  expect grow(0b1011, 0, every_page, 64) == 0b0100
  expect grow(span(0, 31), 0, every_page, 64) == 0
  expect grow(span(32, 32), span(0, 31), every_page, 64) == span(33, 63)
}

test "a neighborhood with no fault is left alone" {
  expect grow(span(40, 40), 0b0111, every_page, 64) == 0
}

test "pages that can't move are neither counted nor fetched" {
  expect grow(0b011, 0, 0b111, 64) == 0b100
}

test "a neighborhood that's too wide is left alone, but not those inside it" {
  expect grow(span(34, 34), span(0, 33), every_page, 63) == span(35, 35)
}

// Visits each node of the tree in turn, and counts its pages one by one.
fn plain_grow(faults: PageSet, held: PageSet, movable: PageSet, widest: Int) -> PageSet {
  var grown: PageSet = 0
  for width in [1, 2, 4, 8, 16, 32, 64].filter(it => it <= widest) {
    for first in 0..64 by width {
      node = List.filled_by(width, at => u64(1) << (first + at))
      pages = node.filter(page => (page & movable) != 0)
      wanted = pages.count(page => (page & (faults | held)) != 0)
      if node.any(page => (page & faults) != 0) and 2 * wanted > pages.size {
        for page in pages { grown |= page }
      }
    }
  }

  grown & ~faults & ~held
}

// Sparse and dense sets are as likely as ones that are half full.
fn random_pages(edit rng: random.Rng) -> PageSet {
  density = rng.float()
  var pages: PageSet = 0
  for page in 0..64 {
    if rng.chance(density) { pages |= u64(1) << page }
  }

  pages
}

test "judging a level at once agrees with visiting each node" (seed: u64) {
  var rng = random.new(seed)
  for _ in 0..20 {
    faults = random_pages(edit rng) & random_pages(edit rng)
    held = random_pages(edit rng)
    for movable in [every_page, random_pages(edit rng)] {
      for widest in [64, rng.below(64)] {
        expect grow(faults, held, movable, widest) == plain_grow(faults, held, movable, widest)
      }
    }
  }
}
