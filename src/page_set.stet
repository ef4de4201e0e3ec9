// Pages are managed in aligned blocks of 64, so that any set of a block's pages is one word.

pub const block_shift = 6
pub const pages_per_block = 1 << block_shift

// Bit n stands for the block's page n.
pub type PageSet = u64

pub const every_page: PageSet = u64.max_value()

// Returns a page's number within its block.
pub inline fn member_of(page: Int) -> Int { page & (pages_per_block - 1) }

// Returns the pages from `first` to `last`, including both.
pub inline fn span(first: Int, last: Int) -> PageSet {
  require 0 <= first <= last < pages_per_block
  claim every page in 0..64 { has_bit(result, page) == (first <= page <= last) }

  (every_page <<% first) & (every_page >> (pages_per_block - 1 - last))
}

pub inline fn only(page: Int) -> PageSet {
  require 0 <= page < pages_per_block

  u64(1) << page
}

// Returns the `count` lowest pages, or all of them if there are fewer.
pub fn lowest(pages: PageSet, count: Int) -> PageSet {
  require count >= 0
  claim (result & ~pages) == 0 and result.count_ones() == min(pages.count_ones(), count)
  claim if pages.count_ones() <= count { result == pages }
  claim if pages == every_page {
    every page in 0..64 { has_bit(result, page) == (page < count) }
  }

  claim never panics

  if pages.count_ones() <= count { return pages }
  var rest = pages
  for done in 0..count {
    invariant (rest & ~pages) == 0 and rest.count_ones() == pages.count_ones() - done
    invariant if pages == every_page { rest == every_page <<% done }

    rest &= rest - 1
  }

  pages & ~rest
}

pub proof fn count_of_union(a: PageSet, b: PageSet) {
  require (a & b) == 0
  claim (a | b).count_ones() == a.count_ones() + b.count_ones()
}

pub proof fn count_of_removal(whole: PageSet, pages: PageSet) {
  claim (whole & ~pages).count_ones() == whole.count_ones() - (pages & whole).count_ones()
}

pub proof fn subset_is_disjoint(part: PageSet, whole: PageSet, other: PageSet) {
  require (part & ~whole) == 0, (whole & other) == 0
  claim (part & other) == 0
}

// Counts the stretches of consecutive pages.
pub inline fn run_count(pages: PageSet) -> Int { (pages & ~(pages <<% 1)).count_ones() }

pub type Members { rest: PageSet }

// Iterates over the pages in ascending order.
pub inline fn members(pages: PageSet) -> Members { Members { rest: pages } }

pub Members is Iterator {
  fn next(edit self) -> Int? {
    if @rest == 0 { return none }
    page = @rest.trailing_zeros()
    @rest &= @rest - 1
    page
  }
}
